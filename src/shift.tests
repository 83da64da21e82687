import ./crowd { Tally }
import ./guest { Place, Trip }

fn calling(count: Size, time: Size, from: Floor, to: Floor) -> List<Arrival> {
  List.filled(count, Arrival { time, trip: Trip { kind: :regular, from, to } })
}

fn Shift.run(edit self, ticks: Int) {
  for _ in 0..ticks { @tick() }
}

fn Shift.finish(edit self) -> Outcome {
  loop {
    if @outcome() is some(outcome) { return outcome }
    @tick()
  }
}

test "nine complaints are survived, and the tenth ends the shift at once" {
  var lucky = Shift.new(:monday, calling(9, 0, 3, 1))
  expect lucky.finish() == :survived and lucky.now == closing_time

  var unlucky = Shift.new(:monday, calling(10, 0, 3, 1) + calling(1, 100, 4, 1))
  expect unlucky.finish() == :lost and unlucky.now == unlucky.schedule[0].trip.patience()
  expect tally(unlucky.crowd.guests) == Tally { took_stairs: 10, waiting: 1 }
}

test "the shift goes on after closing until the last guest is delivered" {
  var shift = Shift.new(:monday, calling(1, closing_time - 1, 0, 5))
  expect shift.finish() == :survived and shift.now > closing_time
  expect tally(shift.crowd.guests) == Tally { delivered: 1 }
}

test "cars that open together share a line, and nobody gets on two" {
  var shift = Shift.new(:monday, calling(14, 0, 3, 1))
  for car in 0..car_count { shift.toggle_stop(car, 3) }
  shift.run(3 * car.ticks_per_floor + 1)
  expect shift.cars.map(each => shift.crowd.riders(each.id).size) == [6, 6, 2, 0]
  expect shift.finish() == :survived and tally(shift.crowd.guests) == Tally { delivered: 14 }
}

test "doors that open on a guest's last tick are in time" {
  var shift = Shift.new(:monday, calling(1, 0, 1, 0))
  lateness = each(0, 1)
  shift.run(shift.schedule[0].trip.patience() - car.ticks_per_floor - 1 + lateness)
  shift.toggle_stop(0, 1)
  expect shift.finish() == :survived and shift.complaints() == lateness
}

test "a car can't be sent above the roof" {
  var shift = Shift.new(:monday, [])
  shift.toggle_stop(0, Day.monday.top_floor + 1)
  shift.toggle_stop(1, Day.monday.top_floor)
  expect shift.cars[0].stops.is_empty() and shift.cars[1].stops == [Day.monday.top_floor]
}

// With only a few floors in use, the cars often meet.
type LowFloor = Int where 0 <= it <= 3

type Key = toggle(CarId, Floor) | clear(CarId) | send_all(LowFloor)

data Party { delay: u8, size: PartySize, trip: Trip, is_low: Bool }

type PartySize = Int where 1 <= it <= 9

fn arrivals_of(parties: [Party]) -> List<Arrival> {
  parties.flat_map(party => {
    (from, to) = (party.trip.from % if party.is_low { 4 } else { 12 }, party.trip.to)
    trip = Trip { ..party.trip, from, to: if to == from { 11 } else { to } }
    List.filled(party.size, Arrival { time: Int(party.delay), trip })
  })
}

// Ticks, and follows each rider. Doors stay open for 1.5 s, and a floor takes 0.6 s.
fn Shift.watch_tick(edit self, edit ticks_ridden: List<Int>) {
  (before, cars_before) = (@crowd.guests, @cars)
  @tick()
  for i, each in @crowd.guests {
    was = before.get(i)?.place else Place.waiting(none)
    if was is :riding(id) {
      lift = @cars[id]
      ticks_ridden[i] += 1
      expect ticks_ridden[i] <= 42 * (each.trip.to - each.trip.from).abs()
      expect lift.floor - cars_before[id].floor is 0
        or lift.floor - cars_before[id].floor == each.trip.direction().step
      expect each.place == if lift.floor == each.trip.to { :delivered(@now - 1) } else { was }
    } else if was is :waiting(_) {
      expect each.place is not :delivered(_)
      if each.place is :riding(id) { expect @cars[id].floor == each.trip.from }
    }
  }
}

test "whatever keys are pressed, every rider is delivered in time and every stop is served" (
  parties: [Party],
  keys: [(Key, u8)],
) {
  var shift = Shift.new(:sunday, arrivals_of(parties.first_items(12)))
  var ticks_ridden = List.filled(shift.schedule.size, 0)
  for (key, pause) in keys.first_items(30) {
    match key {
      :toggle(id, floor) => shift.toggle_stop(id, floor)
      :clear(id) => shift.clear_stops(id)
      :send_all(floor) => for id in 0..car_count { shift.toggle_stop(id, floor) }
    }

    for _ in 0..pause % 50 { shift.watch_tick(edit ticks_ridden) }
  }

  // A stop is crossed off only by opening there.
  var owed = shift.cars.map(lift => lift.stops)
  for _ in 0..1500 {
    shift.watch_tick(edit ticks_ridden)
    for lift in shift.cars {
      if lift.phase is :open(_) { owed[lift.id].retain(stop => stop != lift.floor) }
    }
  }

  expect owed.all(stops => stops.is_empty()) and shift.cars.all(lift => lift.phase is :parked)
  expect shift.crowd.guests.size == shift.schedule.size
  expect shift.crowd.guests.all(each => each.place is :delivered(_) | :took_stairs(_))
}

test "the slowest ride, with a stop at every floor, takes 23.1 seconds" {
  var shift = Shift.new(:sunday, calling(1, 0, 0, 11))
  for floor in 1..=10 { shift.toggle_stop(0, floor) }
  shift.toggle_stop(0, 0)
  shift.run(500)
  expect shift.crowd.guests[0].place == :delivered(462)
}
