// One morning's work: the guests, the four cars and the clock.
//
// This is the code that runs a tick. What a tick may do is defined in src/rules, and the claims
// here say which function keeps which of those rules.
import ./attendant
import ./building { CarId, Floor, car_count }
import ./car { Car }
import ./crowd { Crowd, tally }
import ./guest { Guest, ticks_per_second }
import ./refit { Fleet }
import ./rules {
  all_boarded_fairly, can_follow, everyone_knows_why, guests_found, has_no_served_stop,
  has_no_stale_request, has_waited_by_the_clock, has_work_to_find, holds_its_load, is_fair_tick,
  is_fair_to_guests, is_most_urgent, is_one_tick_later, is_proper_move, keeps_its_request,
  keeps_its_stops, leaves_as_shown, nobody_waits_at, only_moved, opens_where_it_turns,
  rides_on_time, rode_on, sets_off_at_once, with_newcomers,
}
import ./traffic { Arrival, is_in_hotel, is_in_order }
import ./week { Day, closing_time }

// The shift is lost at this many complaints.
pub const max_complaints = 10

pub type Shift {
  pub readonly day: Day,
  pub readonly now: Size = 0,
  pub readonly schedule: List<Arrival>,
  pub readonly crowd: Crowd,
  pub readonly cars: [Car; car_count],
}
  // The crowd is exactly the guests whose time has come, once each.
  claim @crowd.guests.size <= @schedule.size
  claim every i, due in @schedule { (i < @crowd.guests.size) == (due.time < @now) }
  claim every i in 0..@crowd.guests.size { @crowd.guests[i].trip == @schedule[i].trip }
  claim is_in_order(@schedule)
  // Nobody waits on a floor that hasn't been built, or wants to go to one.
  claim every due in @schedule { is_in_hotel(due.trip, @day) }
  claim every id in 0..car_count { @cars[id].id == id }
  claim @cars.count(car => car.refits.has(:attendant)) <= 1
  claim @now > 0 or every car in @cars { car.phase is :parked }
  // No car leaves its shaft.
  claim every car in @cars { car.is_within(@day.top_floor) }
  // A request to turn stands only while its car has a stop behind it.
  claim every car in @cars { has_no_stale_request(car) }
  // No car is overfilled.
  claim every car in @cars { holds_its_load(car, @crowd.guests) }
  // Nobody is early or late to the stairs.
  claim every i, each in @crowd.guests { has_waited_by_the_clock(each, @schedule[i].time, @now) }
  // Anyone who is standing by open doors has a true reason.
  claim everyone_knows_why(@crowd.guests, @cars)
  // Whatever stops the player gives or cancels, a rider is taken to their floor.
  claim every i, each in @crowd.guests { rides_on_time(each, @schedule[i].time, @now, @cars) }

pub fn Shift.new(day: Day, arrivals: [Arrival], fleet: Fleet = Fleet.new()) -> Shift {
  proved require every arrival in arrivals { is_in_hotel(arrival.trip, day) }
  claim result.day == day and result.now == 0 and result.crowd.guests.is_empty()
  claim is_permutation(result.schedule, arrivals)
  claim every id, car in result.cars { car.refits == fleet.cars[id] }

  Shift {
    day,
    schedule: arrivals.sorted_by(arrival => arrival.time),
    crowd: Crowd.new(),
    cars: [Car.new(0, fleet), Car.new(1, fleet), Car.new(2, fleet), Car.new(3, fleet)],
  }
}

pub fn Shift.complaints(self) -> Size { tally(@crowd.guests).took_stairs }

pub type Outcome = survived | lost

// Returns none while the shift is still on. After closing, the last guests are still served.
pub fn Shift.outcome(self) -> Outcome? {
  claim (result == :lost)
    == (@crowd.guests.count(each => each.place is :took_stairs(_, _)) >= max_complaints)
  claim (result == :survived)
    == (result != :lost
      and @now >= closing_time
      and @crowd.guests.all(each => each.place is :delivered(_) | :took_stairs(_, _)))

  // Everyone who was due has come.
  claim if result == :survived { @crowd.guests.size == @schedule.size }

  counts = tally(@crowd.guests)
  if counts.took_stairs >= max_complaints { return :lost }
  if @now >= closing_time and counts.waiting + counts.riding == 0 { :survived } else { none }
}

// Every morning ends, even if the player keeps the cars as busy as they can.
pub proof fn ends_soon_after_closing(morning: Shift) {
  // That's the longest wait, and then the longest ride.
  require morning.now >= closing_time + 54 * ticks_per_second
  claim morning.outcome() is not none
}

// Cars can only be refitted before the morning starts.
pub fn Shift.refit(edit self, fleet: Fleet) {
  proved require @now == 0
  claim every id, car in @cars { car.refits == fleet.cars[id] }

  for edit car in @cars { car.refit(fleet) }
}

// The key for a floor that hasn't been built yet does nothing.
pub fn Shift.toggle_stop(edit self, car: CarId, floor: Floor) {
  if floor <= @day.top_floor { @cars[car].toggle_stop(floor) }
}

pub fn Shift.clear_stops(edit self, car: CarId) { @cars[car].clear_stops() }

pub fn Shift.toggle_turn(edit self, car: CarId) { @cars[car].toggle_turn() }

// The attendant goes first, and so sees what the player saw, and gives a stop just as a key would.
pub fn Shift.tick(edit self) {
  claim is_fair_tick(old self, self)

  // A panic here would come back on every tick, and freeze the game. The exception is for the
  // clock, which would overflow after millions of years.
  claim never panics except [Shift.advance]

  @attend()
  @advance()
}

fn Shift.attend(edit self) {
  claim every id, was in old @cars {
    if was.refits.has(:attendant) and has_work_to_find(was, old @cars, @crowd.guests) {
      @cars[id].stops.size == 1 and is_most_urgent(@cars[id].stops[0], old @cars, @crowd.guests)
    } else {
      @cars[id] == was
    }
  }

  id = @cars.find_where(car => car.refits.has(:attendant)) else return
  if attendant.next_stop(@cars[id], @cars, @crowd) is some(floor) { @toggle_stop(id, floor) }
}

// The cars move before patience drains, so doors that open at the last moment are in time.
fn Shift.advance(edit self) {
  claim is_one_tick_later(old self, self)
  claim is_fair_to_guests(guests_found(old self, self), @crowd.guests, @cars, old @now)
  claim every id, was in old @cars { is_proper_move(was, @cars[id], @crowd.guests) }
  claim every id, was in old @cars { keeps_its_stops(was, @cars[id], @crowd.guests) }
  claim every id, was in old @cars { sets_off_at_once(was, @cars[id]) }
  claim never panics except [Shift.advance]

  admit(edit @crowd, @schedule, @now)
  spec before = @crowd.guests
  run_cars(edit @cars, edit @crowd, @now, proof_only(@day.top_floor))
  spec served = @crowd.guests
  @crowd.pass_tick(@now)
  proof rules.still_knows_why(served, @crowd.guests, @cars)
  prove every car in @cars { all_boarded_fairly(before, @crowd.guests, car) } by {
    rules.stays_fair(before, served, @crowd.guests, car)
  }

  prove every id, car in @cars { keeps_its_stops((old @cars)[id], car, @crowd.guests) }
  spec moved = @cars
  drop_served_stops(edit @cars, @crowd)
  prove every id, car in @cars { keeps_its_stops((old @cars)[id], car, @crowd.guests) } by {
    rules.still_keeps_its_stops((old @cars)[id], moved[id], car, @crowd.guests)
  }

  prove every car in @cars { has_no_served_stop(car, @crowd.guests) }
  @now += 1
}

// This comes last in a tick, since a line can empty after a car's move, into a later car or down
// the stairs.
fn drop_served_stops(edit cars: [Car], crowd: Crowd) {
  claim every id, was in old cars { was.phase is :open(_) or cars[id] == was }
  claim every id, was in old cars {
    every floor: Floor {
      cars[id].stops.has(floor)
        == (was.stops.has(floor)
          and not (was.is_open_at(floor) and nobody_waits_at(crowd.guests, floor)))
    }
  }

  for edit car in cars { car.drop_stop_if_served(crowd) }
}

// Adds the guests who are due by `now` and haven't come yet.
fn admit(edit crowd: Crowd, schedule: [Arrival], now: Size) {
  proved require crowd.guests.size <= schedule.size and is_in_order(schedule)
  claim old crowd.guests.size <= crowd.guests.size <= schedule.size
  claim crowd.guests == with_newcomers(old crowd.guests, schedule, crowd.guests.size)
  claim every i in old crowd.guests.size..schedule.size {
    (i < crowd.guests.size) == (schedule[i].time <= now)
  }

  while schedule.get(crowd.guests.size) is some(next) and next.time <= now {
    crowd.arrive(next.trip)
  }
}

// Gives each car its move, in the order A, S, D, F. `top` is the hotel's top floor.
fn run_cars(edit cars: [Car], edit crowd: Crowd, now: Size, top: ProofOnly<Floor>) {
  proved require cars.size == car_count and every id, car in cars { car.id == id }
  proved require every car in cars { car.is_carrying_everyone_onward(crowd.guests) }
  proved require every car in cars { car.is_within(top) and has_no_stale_request(car) }
  proved require every each in crowd.guests { each.trip.to <= top }
  proved require every car in cars { holds_its_load(car, crowd.guests) }
  claim never panics
  claim every car in cars { holds_its_load(car, crowd.guests) }
  claim every id, car in cars { car.id == id }
  claim crowd.guests.size == old crowd.guests.size
  claim every i, before in old crowd.guests { rode_on(before, crowd.guests[i], old cars, cars) }
  claim every i, before in old crowd.guests {
    can_follow(before, crowd.guests[i], cars, now) and only_moved(before, crowd.guests[i])
  }

  claim every car in cars { all_boarded_fairly(old crowd.guests, crowd.guests, car) }
  claim everyone_knows_why(crowd.guests, cars)
  claim every id, car in cars { leaves_as_shown((old cars)[id], car, crowd.guests) }
  claim every id, car in cars { keeps_its_stops((old cars)[id], car, crowd.guests) }
  claim every id, was in old cars { was.phase is not :open(_) or cars[id].floor == was.floor }
  claim every id, car in cars { sets_off_at_once((old cars)[id], car) }
  claim every id, car in cars { keeps_its_request((old cars)[id], car) }
  claim every id, car in cars { opens_where_it_turns((old cars)[id], car) }
  claim every car in cars { car.is_within(top) and has_no_stale_request(car) }

  spec start = crowd.guests
  for id in 0..cars.size {
    invariant crowd.guests.size == start.size
    invariant every car in cars { holds_its_load(car, crowd.guests) }
    invariant every i, before in start {
      if crowd.guests[i].place is :riding(done) and done < id {
        rode_on(before, crowd.guests[i], old cars, cars)
      }
    }

    invariant every i, before in start {
      can_follow(before, crowd.guests[i], cars[..id], now) and only_moved(before, crowd.guests[i])
    }

    // The cars that have made their move still keep the rules, whatever the later ones do.
    invariant every done in 0..id { all_boarded_fairly(start, crowd.guests, cars[done]) }
    invariant everyone_knows_why(crowd.guests, cars[..id])

    spec found = crowd.guests
    cars[id].tick(edit crowd, now)
    proof rules.knows_why_after_move(found, crowd.guests, cars, id, now)
    proof rules.was_fair_from_start(start, found, crowd.guests, cars[id])
    prove every done in 0..id { all_boarded_fairly(start, crowd.guests, cars[done]) } by {
      rules.stays_fair(start, found, crowd.guests, cars[done])
    }
  }
}
