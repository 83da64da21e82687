// What one tick may do to the guests and the cars, starting from `is_fair_tick`. Nothing here runs.
// src/shift and src/car do the work, and are proved against this.
//
// `before` and `after` are the guests at the two ends of one tick, and `cars` are as it left them.
// `was` and `car` are one car at those two ends.
//
// A car's *move* is its share of a tick, and a guest's *offer* is their chance to get on a car. To
// *turn* is only ever to reverse.
part proofs/rules

import ./building { CarId, Floor }
import ./car { Car }
import ./crowd { everyone_left_knows_why, load }
import ./guest { Guest, Reason, Trip }
import ./refit { standard_door_ticks, standard_floor_ticks }
import ./shift { Shift }
import ./traffic { Arrival }

// ## A whole tick

// Whether `end` is one tick after `start`, and that tick kept the rules.
//
// Two kinds of rule in this file aren't a part of it. Those about a single moment, such as
// `holds_its_load`, are claims on every Shift. `shuts_on_time`, `turns_on_request` and
// `sets_off_at_once` are claims on one car's move, in `Car.tick`.
pub spec fn is_fair_tick(start: Shift, end: Shift) -> Bool {
  is_one_tick_later(start, end)
    and is_fair_to_guests(guests_found(start, end), end.crowd.guests, end.cars, start.now)
    and every id, car in end.cars {
      is_proper_move(start.cars[id], car, end.crowd.guests)
        and has_the_right_stops(start, start.cars[id], car, end.crowd.guests)
    }
}

// It's the same morning, and its crowd has only grown.
pub spec fn is_one_tick_later(start: Shift, end: Shift) -> Bool {
  end.now == start.now + 1
    and end.day == start.day
    and end.schedule == start.schedule
    and start.crowd.guests.size <= end.crowd.guests.size <= end.schedule.size
}

// The guests as a tick finds them: those who were here, and then those who have just come.
pub spec fn guests_found(start: Shift, end: Shift) -> [Guest] {
  with_newcomers(start.crowd.guests, end.schedule, end.crowd.guests.size)
}

// These guests, and then the next ones on the schedule, until there are `count`.
pub spec fn with_newcomers(guests: [Guest], schedule: [Arrival], count: Int) -> [Guest] {
  guests + schedule[guests.size..count].map(due => Guest { trip: due.trip })
}

// Each car boards fairly, each guest goes only where they can, and nobody loses more than one tick
// of patience.
pub spec fn is_fair_to_guests(before: [Guest], after: [Guest], cars: [Car], now: Size) -> Bool {
  after.size == before.size
    and (every id, car in cars { car.id == id and all_boarded_fairly(before, after, car) })
    and every i in 0..after.size {
      can_follow(before[i], after[i], cars, now)
        and before[i].waited <= after[i].waited <= before[i].waited + 1
    }
}

// What holds of every car's move, whether or not it has the attendant.
pub spec fn is_proper_move(was: Car, car: Car, guests: [Guest]) -> Bool {
  car.refits == was.refits
    and leaves_as_shown(was, car, guests)
    and has_no_served_stop(car, guests)
    and keeps_its_request(was, car)
    and opens_where_it_turns(was, car)
}

// ## A guest's trip

// A guest gets on only through open doors on their own floor, and gets off only through open doors
// at their destination. Only open doors change a reason, and a trip that has ended stays as it
// ended.
pub spec fn can_follow(before: Guest, after: Guest, cars: [Car], now: Size) -> Bool {
  after.trip == before.trip and match (before.place, after.place) {
    (:waiting(was), :waiting(reason) | :took_stairs(_, reason)) => reason == was
      or any car in cars { car.is_open_at(before.trip.from) }
    (:waiting(_), :riding(id)) => id < cars.size and cars[id].is_open_at(before.trip.from)
    (:riding(id), :delivered(time)) => {
      id < cars.size and cars[id].is_open_at(before.trip.to) and time == now
    }
    else => after == before
  }
}

// A car costs nobody patience, and sends nobody to the stairs.
pub spec fn only_moved(before: Guest, after: Guest) -> Bool {
  after.waited == before.waited
    and (after.place is :took_stairs(_, _)) == (before.place is :took_stairs(_, _))
}

// A guest's patience has drained by exactly the ticks that they've stood in line since they `came`,
// and they take the stairs on the tick that it runs out.
pub spec fn has_waited_by_the_clock(each: Guest, came: Int, now: Int) -> Bool {
  match each.place {
    :waiting(_) => each.waited == now - came and each.waited < each.trip.patience()
    :took_stairs(time, _) => each.waited == time + 1 - came == each.trip.patience() and time < now
    :riding(_) | :delivered(_) => each.waited < min(now - came, each.trip.patience())
  }
}

// A ride takes no longer than it would if a car with no refits opened at every floor on the way.
pub spec fn longest_ride(trip: Trip) -> Int {
  (trip.to - trip.from).abs() * (standard_door_ticks + standard_floor_ticks)
}

// A rider's car is heading for their floor, and they get off within `longest_ride` of getting on.
pub spec fn rides_on_time(each: Guest, came: Int, now: Int, cars: [Car]) -> Bool {
  deadline = came + each.waited + longest_ride(each.trip)
  match each.place {
    :riding(id) => id < cars.size
      and cars[id].is_bound_for(each.trip.to)
      and now + cars[id].most_ticks_to(each.trip.to) <= deadline + 1
    :delivered(time) => time <= deadline
    :waiting(_) | :took_stairs(_, _) => true
  }
}

// A rider's car is still bound for their floor, and is nearer to it unless they've just got on.
pub spec fn rode_on(before: Guest, after: Guest, were: [Car], cars: [Car]) -> Bool {
  :riding(id) = after.place else return true
  to = after.trip.to
  id < min(were.size, cars.size)
    and cars[id].is_bound_for(to)
    and (before.place is :waiting(_) or cars[id].most_ticks_to(to) < were[id].most_ticks_to(to))
}

// ## Boarding

pub spec fn holds_its_load(car: Car, guests: [Guest]) -> Bool {
  load(guests, car.id) <= car.refits.capacity()
}

// The spaces taken by those of a car's riders who aren't getting off here.
pub spec fn load_staying(guests: [Guest], car: Car) -> Int {
  guests.sum(each => if each.place == :riding(car.id) and each.trip.to != car.floor {
    each.trip.kind.space
  } else {
    0
  })
}

// The room that a car has when it's offered to guest `i`. It holds its old riders and those who
// arrived earlier and got on, and nobody who arrived later.
pub spec fn room_offered(before: [Guest], after: [Guest], i: Int, car: Car) -> Int {
  if not 0 <= i <= min(before.size, after.size) { return 0 }
  car.refits.capacity() - load(after[..i], car.id) - load_staying(before[i..], car)
}

// Guest `i` got on this car exactly if it was open for them, going their way and had room at their
// offer, and an earlier car hadn't taken them.
spec fn boarded_fairly(before: [Guest], after: [Guest], i: Int, car: Car) -> Bool {
  if not 0 <= i < min(before.size, after.size) { return false }
  trip = before[i].trip
  before[i].place is not :waiting(_)
    or (after[i].place == :riding(car.id))
      == (car.is_open_at(trip.from)
        and (car.direction is :up) == (trip.to > trip.from)
        and trip.kind.space <= room_offered(before, after, i, car)
        and not (after[i].place is :riding(other) and other < car.id))
}

pub spec fn all_boarded_fairly(before: [Guest], after: [Guest], car: Car) -> Bool {
  opaque
  every i in 0..after.size { boarded_fairly(before, after, i, car) }
}

// Whether `earlier` was left behind, though they were going the same way as `later` and needed no
// more room.
spec fn was_jumped(earlier: Guest, later: Guest) -> Bool {
  earlier.place is not :riding(_)
    and later.place is :riding(_)
    and earlier.trip.from == later.trip.from
    and (earlier.trip.to > earlier.trip.from) == (later.trip.to > later.trip.from)
    and earlier.trip.kind.space <= later.trip.kind.space
}

// The harm that the rule above is there to prevent, said without counting spaces.
pub proof fn nobody_jumps_the_line(
  before: [Guest],
  after: [Guest],
  cars: [Car],
  now: Size,
  earlier: Int,
  later: Int,
) {
  require is_fair_to_guests(before, after, cars, now) and 0 <= earlier < later < before.size
  require before[earlier].place is :waiting(_) and before[later].place is :waiting(_)
  claim not was_jumped(after[earlier], after[later])

  if after[later].place is :riding(id) { room_shrinks(before, after, earlier, later, cars[id]) }
}

// ## Being left behind

// Why this trip can't be made in an open car, or none if it can.
spec fn true_reason(trip: Trip, car: Car, guests: [Guest]) -> Reason? {
  if (car.direction is :up) != (trip.to > trip.from) { return :wrong_way }
  if trip.kind.space > car.refits.capacity() - load(guests, car.id) { :no_room } else { none }
}

// No car that's open for a guest in line could take them, and they show the last one's reason.
spec fn knows_why(left: Guest, guests: [Guest], cars: [Car]) -> Bool {
  :waiting(shown) = left.place else return true
  every id, car in cars {
    if car.is_open_at(left.trip.from) {
      true_reason(left.trip, car, guests) is some(reason)
        and (shown == reason
          or any later in id + 1..cars.size { cars[later].is_open_at(left.trip.from) })
    }
  }
}

pub spec fn everyone_knows_why(guests: [Guest], cars: [Car]) -> Bool {
  opaque
  every each in guests { knows_why(each, guests, cars) }
}

// Doors shut on a guest in line only as the car sets off the way that it was showing. So nobody is
// told "wrong way", and then watches the car go their way or stay where it is.
pub spec fn leaves_as_shown(was: Car, car: Car, guests: [Guest]) -> Bool {
  was.phase is not :open(_) or car.phase is :open(_) or every each in guests {
    if each.place is :waiting(_) and each.trip.from == was.floor {
      car.phase is :moving(_) and car.direction == was.direction
    }
  }
}

// ## Stops and doors

pub spec fn nobody_waits_at(guests: [Guest], floor: Floor) -> Bool {
  every each in guests { each.place is not :waiting(_) or each.trip.from != floor }
}

// If the attendant's car has work to find, it sets off with that one stop. No other tick adds a
// stop to any car.
spec fn has_the_right_stops(start: Shift, was: Car, car: Car, guests: [Guest]) -> Bool {
  if was.refits.has(:attendant) and has_work_to_find(was, start.cars, start.crowd.guests) {
    car.phase == :moving(0)
      and car.stops.size == 1
      and is_most_urgent(car.stops[0], start.cars, start.crowd.guests)
  } else {
    keeps_its_stops(was, car, guests)
  }
}

// A car's move adds no stop, and takes one away only as the doors open there. Doors that were
// already open serve a stop only once nobody is left in line.
pub spec fn keeps_its_stops(was: Car, car: Car, guests: [Guest]) -> Bool {
  (every stop in car.stops { was.stops.has(stop) }) and every stop in was.stops {
    car.stops.has(stop)
      or (was.phase is not :open(_) and car.is_open_at(stop))
      or (was.is_open_at(stop) and nobody_waits_at(guests, stop))
  }
}

// Open doors don't keep a stop for an empty line.
pub spec fn has_no_served_stop(car: Car, guests: [Guest]) -> Bool {
  every stop in car.stops { not (car.is_open_at(stop) and nobody_waits_at(guests, stop)) }
}

// A parked car sets off as soon as it has somewhere else to go.
pub spec fn sets_off_at_once(was: Car, car: Car) -> Bool {
  if was.phase is :parked and not was.stops.is_empty() and not was.stops.has(was.floor) {
    car.phase == :moving(0) and car.stops == was.stops
  } else {
    true
  }
}

// Doors stay open past their time only for a line, and only if the car is empty and has no stop
// ahead. So a stop on its own floor makes no difference. Here `guests` are as the car found them.
pub spec fn shuts_on_time(was: Car, car: Car, guests: [Guest]) -> Bool {
  :open(ticks) = was.phase else return car.phase is not :open(_) or car.phase == :open(0)
  if ticks + 1 < was.refits.door_ticks() { return car.phase is :open(next) and next == ticks + 1 }
  is_held = not nobody_waits_at(guests, was.floor)
    and (every each in guests { each.place != :riding(was.id) })
    and every stop in was.stops { not was.is_bound_for(stop) }
  if is_held { car.phase == was.phase } else { car.phase is not :open(_) }
}

// ## The attendant

// Whether a guest is in line on a floor where no car has a stop.
spec fn needs_a_car(each: Guest, cars: [Car]) -> Bool {
  each.place is :waiting(_) and every car in cars { not car.stops.has(each.trip.from) }
}

// The car is parked with no stops and nobody in line on its floor, and someone needs a car.
pub spec fn has_work_to_find(car: Car, cars: [Car], guests: [Guest]) -> Bool {
  car.phase is :parked
    and car.stops.is_empty()
    and nobody_waits_at(guests, car.floor)
    and any each in guests { needs_a_car(each, cars) }
}

spec fn time_left(each: Guest) -> Int { each.trip.patience() - each.waited }

// Of those who need a car, the one with the least time left is on this floor, and any who tie with
// them are no lower.
pub spec fn is_most_urgent(floor: Floor, cars: [Car], guests: [Guest]) -> Bool {
  any urgent in guests {
    needs_a_car(urgent, cars) and urgent.trip.from == floor and every other in guests {
      if needs_a_car(other, cars) {
        time_left(urgent) < time_left(other)
          or (time_left(urgent) == time_left(other) and floor <= other.trip.from)
      }
    }
  }
}

// The harm that an attendant could do, said without the rule for choosing a floor.
pub proof fn attendant_never_meddles(start: Shift, end: Shift, id: CarId, floor: Floor) {
  require is_fair_tick(start, end)

  spec was = start.cars[id]
  claim if end.cars[id].stops.has(floor) and not was.stops.has(floor) {
    was.refits.has(:attendant)
      and was.stops.is_empty()
      and every each in start.crowd.guests { each.place != :riding(id) }
  }

  claim if was.stops.has(floor) and not end.cars[id].stops.has(floor) {
    was.is_open_at(floor) or end.cars[id].is_open_at(floor)
  }
}

// ## Turning

// A stop is behind a car if it lies the other way from its arrow, or is the floor that it has just
// left. A parked car has no arrow.
pub spec fn has_a_stop_behind(car: Car) -> Bool {
  car.phase is not :parked
    and any stop in car.stops { not car.is_bound_for(stop) and not car.is_open_at(stop) }
}

pub spec fn has_no_stale_request(car: Car) -> Bool {
  not car.has_turn_request or has_a_stop_behind(car)
}

// A tick makes no request, and ends one exactly if the car turns. No car turns between floors.
pub spec fn keeps_its_request(was: Car, car: Car) -> Bool {
  has_turned = car.direction != was.direction
  car.has_turn_request == (was.has_turn_request and not has_turned)
    and not (has_turned and was.phase is :moving(_) and car.floor == was.floor)
}

// A car with a request turns as soon as it's at a floor with no rider who is going
// further, unless it's shutting its doors on a line. Here `guests` are as the car found them.
pub spec fn turns_on_request(was: Car, car: Car, guests: [Guest]) -> Bool {
  is_at_floor = was.phase is :open(_) or car.floor != was.floor
  is_empty = every each in guests { each.place != :riding(was.id) or each.trip.to == car.floor }
  shuts_on_line =
    was.phase is :open(_) and car.phase is not :open(_) and not nobody_waits_at(guests, was.floor)
  not was.has_turn_request
    or (car.direction != was.direction) == (is_at_floor and is_empty and not shuts_on_line)
}

// A car that turns on a floor where it has a stop, for whatever reason, does so at open doors. If
// they're just shutting, `leaves_as_shown` says that nobody is left in line.
pub spec fn opens_where_it_turns(was: Car, car: Car) -> Bool {
  if car.direction != was.direction and was.stops.has(car.floor) {
    was.is_open_at(car.floor) or car.phase is :open(_)
  } else {
    true
  }
}
