import ./building
import ./crowd { Tally }
import ./guest { Place, Trip }
import ./openings { openings_while }
import ./refit { Refit, standard_floor_ticks }
import ./setup { at, coming, fleet_of }

fn Shift.run(edit self, ticks: Int) {
  for _ in 0..ticks { @tick() }
}

fn Shift.finish(edit self) -> Outcome {
  loop {
    if @outcome() is some(outcome) { return outcome }
    @tick()
  }
}

// Gives car A each of these keys.
fn Shift.press(edit self, keys: Str) {
  for key in keys.chars {
    if key == 'T' { @toggle_turn(0) } else { @toggle_stop(0, at(key)) }
  }
}

// Sends car A to a floor, and runs until its doors open there.
fn Shift.open_at(edit self, key: Char) {
  @toggle_stop(0, at(key))
  while @cars[0].floor != at(key) or @cars[0].phase != :open(0) { @tick() }
}

// Runs until car A parks, and returns the keys of the floors at which it opened.
fn Shift.openings(edit self) -> Text {
  openings_while(edit self, shift => shift.cars[0].phase is not :parked).keys(0)
}

const tour_group = coming('3', 'L', :tourist, count: 8)

test "nine complaints are survived, and the tenth ends the shift at once" {
  var lucky = Shift.new(:monday, coming('2', 'B', count: 9))
  expect lucky.finish() == :survived and lucky.now == closing_time

  var unlucky = Shift.new(:monday, coming('2', 'B', count: 10) + coming('3', 'B', time: 100))
  expect unlucky.finish() == :lost and unlucky.now == unlucky.schedule[0].trip.patience()
  expect tally(unlucky.crowd.guests) == Tally { took_stairs: 10, waiting: 1 }
}

test "the shift goes on after closing until the last guest is delivered" {
  var shift = Shift.new(:monday, coming('L', '4', time: closing_time - 1))
  expect shift.finish() == :survived and shift.now > closing_time
  expect tally(shift.crowd.guests) == Tally { delivered: 1 }
}

test "cars that open together share a line, and nobody gets on two" {
  var shift = Shift.new(:monday, coming('2', 'B', count: 14))
  for car in 0..car_count { shift.toggle_stop(car, at('2')) }
  shift.run(3 * standard_floor_ticks + 1)
  expect shift.cars.map(each => shift.crowd.riders(each.id).size) == [6, 6, 2, 0]
  expect shift.finish() == :survived and tally(shift.crowd.guests) == Tally { delivered: 14 }
}

test "doors that open on a guest's last tick are in time" {
  var shift = Shift.new(:monday, coming('B', 'L'))
  lateness = each(0, 1)
  shift.run(shift.schedule[0].trip.patience() - standard_floor_ticks - 1 + lateness)
  shift.toggle_stop(0, at('B'))
  expect shift.finish() == :survived and shift.complaints() == lateness
}

test "a car can't be sent above the roof" {
  var shift = Shift.new(:monday, [])
  shift.toggle_stop(0, Day.monday.top_floor + 1)
  shift.toggle_stop(1, Day.monday.top_floor)
  expect shift.cars[0].stops.is_empty() and shift.cars[1].stops == [Day.monday.top_floor]
}

// With only a few floors in use, the cars often meet.
type LowFloor = Int where 0 <= it <= 3

type Key =
  | toggle(CarId, Floor)
  | clear(CarId)
  | send_all(LowFloor)
  | call_back(CarId)
  | turn(CarId)
  | turn_back_to(CarId, LowFloor)

data Party { delay: u8, size: PartySize, trip: Trip, is_low: Bool }

type PartySize = Int where 1 <= it <= 9

fn arrivals_for(parties: [Party]) -> List<Arrival> {
  parties.flat_map(party => {
    (from, to) = (party.trip.from % if party.is_low { 4 } else { 12 }, party.trip.to)
    trip = Trip { ..party.trip, from, to: if to == from { at('R') } else { to } }
    List.filled(party.size, Arrival { time: Int(party.delay), trip })
  })
}

// The stop that the attendant should give this car, found by looking at each floor from the ground
// up.
fn Shift.attendants_choice(self, car: Car) -> List<Floor> {
  if not car.refits.has(:attendant) or car.phase is not :parked { return [] }
  if not car.stops.is_empty() or not @crowd.line_at(car.floor).is_empty() { return [] }
  var best: List<Floor> = [], least = Int.max_value()
  for floor in 0..=@day.top_floor {
    if @cars.any(other => other.stops.has(floor)) { continue }
    for waiting in @crowd.line_at(floor) {
      left = waiting.trip.patience() - waiting.waited
      if left < least {
        best = [floor]
        least = left
      }
    }
  }

  best
}

// Ticks, and follows each stop and each rider. At most, doors take 1.5 s and a floor 0.6 s.
fn Shift.watch_tick(edit self, edit ticks_ridden: List<Int>) {
  (before, cars_before) = (@crowd.guests, @cars)
  choices = @cars.map(car => @attendants_choice(car))
  @tick()

  for id, car in @cars {
    expect car.stops.filter(stop => not cars_before[id].stops.has(stop)) == choices[id]
    if not choices[id].is_empty() { expect car.phase == :moving(0) }
  }

  // A stop is crossed off only by opening there, or by doors that were open on an empty line.
  for was in cars_before {
    car = @cars[was.id]
    for stop in was.stops.filter(floor => not car.stops.has(floor)) {
      expect car.floor == stop
      expect if was.phase is :open(_) {
        @crowd.line_at(stop).is_empty()
      } else {
        car.phase == :open(0)
      }
    }
  }

  for car in @cars {
    load = @crowd.riders(car.id).sum(rider => rider.trip.kind.space)
    expect load <= if car.refits.has(:big_cabin) { 8 } else { 6 }
  }

  for i, each in @crowd.guests {
    was = before.get(i)?.place else Place.waiting(none)
    if was is :riding(id) {
      car = @cars[id]
      ticks_ridden[i] += 1
      expect ticks_ridden[i] <= 42 * (each.trip.to - each.trip.from).abs()
      expect car.floor - cars_before[id].floor is 0
        or car.floor - cars_before[id].floor == each.trip.direction().step
      expect each.place == if car.floor == each.trip.to { :delivered(@now - 1) } else { was }
    } else if was is :waiting(_) {
      expect each.place is not :delivered(_)
      if each.place is :riding(id) { expect @cars[id].floor == each.trip.from }
    }
  }
}

test "whatever keys are pressed, every rider is delivered in time and every stop is served" (
  parties: [Party],
  keys: [(Key, u8)],
  refits: [(CarId, Refit)],
) {
  var shift = Shift.new(:sunday, arrivals_for(parties.first_items(12)), fleet_of(refits))
  var ticks_ridden = List.filled(shift.schedule.size, 0)
  for (key, pause) in keys.first_items(30) {
    match key {
      :toggle(id, floor) => shift.toggle_stop(id, floor)
      :clear(id) => shift.clear_stops(id)
      :send_all(floor) => for id in 0..car_count { shift.toggle_stop(id, floor) }
      :call_back(id) => shift.toggle_stop(id, shift.cars[id].floor)
      :turn(id) => shift.toggle_turn(id)
      :turn_back_to(id, floor) => {
        shift.toggle_stop(id, floor)
        shift.toggle_turn(id)
      }
    }

    for _ in 0..pause % 50 { shift.watch_tick(edit ticks_ridden) }
  }

  for _ in 0..1500 { shift.watch_tick(edit ticks_ridden) }
  expect shift.cars.all(car => car.stops.is_empty() and car.phase is :parked)
  expect shift.crowd.guests.size == shift.schedule.size
  expect shift.crowd.guests.all(each => each.place is :delivered(_) | :took_stairs(_, _))
}

test "the slowest ride, with a stop at every floor, takes 23.1 seconds" {
  var shift = Shift.new(:sunday, coming('L', 'R'))
  shift.press("B123456789L")
  shift.run(500)
  expect shift.crowd.guests[0].place == :delivered(462)
}

test "a full car that's called back shuts its doors on time, and returns for the rest" {
  var shift = Shift.new(:monday, tour_group)
  shift.open_at('3')
  pressed = each(0, 10, 29)
  shift.run(pressed)
  shift.press("3")
  shift.run(29 - pressed)
  expect shift.cars[0].stops == [at('3')] and shift.cars[0].phase is :open(_)

  shift.tick()
  expect shift.cars[0].phase is :moving(_) and shift.openings() == "L3L"
  expect tally(shift.crowd.guests) == Tally { delivered: 8 }
}

test "a full car doesn't come back if it isn't called, or the call is canceled" {
  var shift = Shift.new(:monday, tour_group)
  shift.open_at('3')
  shift.run(10)
  (keys, is_cleared) = each(("", false), ("33", false), ("3", true))
  for key in keys.chars {
    shift.toggle_stop(0, at(key))
    shift.tick()
  }

  if is_cleared { shift.clear_stops(0) }
  expect shift.openings() == "L" and shift.finish() == :survived
  expect tally(shift.crowd.guests) == Tally { delivered: 6, took_stairs: 2 }
}

test "a call back to a floor with nobody left is gone after the next tick" {
  var shift = Shift.new(:monday, coming('3', 'L'))
  shift.open_at('3')
  shift.run(each(0, 10, 29))
  shift.press("3")
  shift.tick()
  expect shift.cars[0].stops.is_empty() and shift.openings() == "L"
}

test "a car can be called back for a guest who's going the other way" {
  var shift = Shift.new(:tuesday, coming('3', 'L') + coming('3', '5', time: 1))
  shift.open_at('3')
  shift.press("3")
  expect shift.openings() == "L35" and tally(shift.crowd.guests) == Tally { delivered: 2 }
}

test "a latecomer who gets on doesn't cost the others the stop that's kept for them" {
  early = coming('L', '2') + coming('2', 'L')
  var shift = Shift.new(:monday, early + coming('2', '4', time: 75))
  shift.tick()
  shift.press("4")
  shift.open_at('2')
  expect shift.crowd.guests.map(each => each.place) == [:delivered(66), :waiting(:wrong_way)]

  shift.run(15)
  expect shift.crowd.guests[2].place == :riding(0) and shift.cars[0].stops.has(at('2'))
  expect shift.openings() == "42L" and tally(shift.crowd.guests) == Tally { delivered: 3 }
}

// Car A has been called back for two tourists, who give up this many ticks after its doors opened.
fn called_back_late(ticks_left: Int, others: [Arrival] = []) -> Shift {
  var shift = Shift.new(:monday, tour_group + others)
  shift.run(599 - 4 * standard_floor_ticks - ticks_left)
  shift.open_at('3')
  shift.run(10)
  shift.press("3")
  shift.run(ticks_left - 11)
  expect shift.cars[0].stops == [at('3')] and shift.complaints() == 0

  shift.tick()
  expect shift.complaints() == 2
  shift
}

test "a call back goes if the line gives up before the doors shut, and not if it does after" {
  (ticks_left, opened) = each((20, "L"), (29, "L"), (30, "L3"))
  var shift = called_back_late(ticks_left)
  expect shift.openings() == opened
}

test "a call back goes even if the line is empty for only one tick" {
  var shift = called_back_late(20, coming('3', 'L', time: 600))
  expect shift.openings() == "L" and shift.crowd.guests[8].place == :waiting(:no_room)
}

test "a call back goes when another car takes the rest of the line" {
  var shift = Shift.new(:monday, tour_group)
  shift.press("3")
  shift.run(10)
  shift.toggle_stop(1, at('3'))
  shift.run(4 * standard_floor_ticks - 5)
  shift.press("3")
  shift.run(5)
  expect shift.cars[0].stops == [at('3')]

  shift.tick()
  expect shift.crowd.riders(1).size == 2 and shift.cars[0].stops.is_empty()
}

test "quick doors and a fast motor speed up their own car, and no other" {
  (refits, on_3_ms, at_lobby_ms): (List<(CarId, Refit)>, Int, Int) = each(
    ([(0, :quick_doors), (0, :fast_motor)], 1600, 4200),
    ([(1, :quick_doors), (1, :fast_motor)], 2400, 6300),
    ([(0, :quick_doors)], 2400, 5800),
    ([(0, :fast_motor)], 1600, 4700),
  )

  var shift = Shift.new(:monday, coming('3', 'L'), fleet_of(refits))
  shift.open_at('3')

  // The car set off on tick 0.
  expect (shift.now - 1) * 50 == on_3_ms
  expect shift.openings() == "L" and shift.crowd.guests[0].place == :delivered(at_lobby_ms / 50)
}

test "cars that open together each fill to their own size" {
  var shift =
    Shift.new(:monday, coming('2', 'B', count: 30), fleet_of([(1, :big_cabin), (2, :big_cabin)]))
  for car in 0..car_count { shift.toggle_stop(car, at('2')) }
  shift.run(3 * standard_floor_ticks + 1)
  expect shift.cars.map(each => shift.crowd.riders(each.id).size) == [6, 8, 8, 6]
  expect shift.crowd.line_at(at('2')).map(each => each.place)
    == List.filled(2, Place.waiting(:no_room))
}

// Car A is on its way to 4, and is between 2 and 3.
fn climbing(arrivals: [Arrival]) -> Shift {
  var shift = Shift.new(:tuesday, arrivals)
  shift.press("4")
  shift.run(40)
  shift
}

test "a car that's asked to turn serves the stops behind it first, and the rest on the way back" {
  var shift = climbing([])
  (keys, opened) = each(("5L2T", "2L45"), ("5L2", "452L"), ("5L2TT", "452L"), ("L2T2", "L4"))
  shift.press(keys)
  expect shift.openings() == opened
}

test "a car can't be asked to turn while it's parked, or for the floor that it's open on" {
  var shift = Shift.new(:monday, tour_group)
  shift.open_at('3')
  shift.press("3T")
  expect not shift.cars[0].has_turn_request

  shift = Shift.new(:monday, [])
  shift.open_at('2')
  _ = shift.openings()
  shift.press("14T")
  expect not shift.cars[0].has_turn_request

  shift.tick()
  expect shift.openings() == "41"
}

test "a request waits for the riders, and for those who get on meanwhile" {
  var shift = Shift.new(:tuesday, coming('L', '3') + coming('2', '4'))
  shift.tick()
  shift.press("25")
  shift.run(60)
  shift.press("BT")
  expect shift.openings() == "234B5" and tally(shift.crowd.guests) == Tally { delivered: 2 }
}

test "a car turns before anyone gets on, and keeps its stop for those going the old way" {
  var shift = climbing(coming('3', '5'))
  shift.press("31T")
  shift.run(9)
  expect shift.cars[0].phase == :open(0) and shift.cars[0].direction is :down
  expect shift.crowd.guests[0].place == :waiting(:wrong_way)
  expect shift.openings() == "1345" and tally(shift.crowd.guests) == Tally { delivered: 1 }
}

test "a car opens where it turns, even if it was keeping that stop for the way back" {
  var shift = climbing(coming('3', 'L'))
  shift.press("31T")
  expect shift.openings() == "31L4" and tally(shift.crowd.guests) == Tally { delivered: 1 }
}

test "a car that can't turn yet for its rider still passes a stop that it's keeping" {
  var shift = Shift.new(:tuesday, coming('L', '4') + coming('3', 'L'))
  shift.run(70)
  shift.press("31T")
  expect shift.cars[0].has_turn_request and shift.openings() == "431L"
}

test "at the end of a sweep, a request comes before the first guest in line" {
  var shift = climbing(coming('4', '5'))
  shift.run(10)
  (keys, opened) = each(("1T", "4145"), ("1", "451"))
  shift.press(keys)
  expect shift.openings() == opened
}

test "open doors shut on time, and a car that turns at them takes those going the new way" {
  var shift = climbing(coming('3', 'L', time: 50))
  shift.press("3")
  pressed = each(2, 15, 28)
  shift.run(9 + pressed)
  expect shift.crowd.guests[0].place == :waiting(:wrong_way)

  shift.press("1T")
  shift.run(29 - pressed)
  expect shift.cars[0].phase == :open(29) and shift.crowd.guests[0].place == :riding(0)

  shift.tick()
  expect shift.cars[0].phase == :moving(0) and shift.openings() == "1L4"
}

test "a car that's asked to turn as its doors shut on a line turns at the next floor" {
  (count, leaves) = each((0, building.Direction.down), (1, :up))
  var shift = climbing(coming('3', 'L', count: count, time: 50))
  shift.press("543")
  shift.run(9 + 29)
  shift.press("1T")
  shift.tick()
  expect shift.cars[0].phase == :moving(0) and shift.cars[0].direction == leaves
  expect shift.openings() == "15"
}

test "no amount of asking a car to turn delays a rider" {
  var shift = Shift.new(:sunday, coming('L', 'R'))
  while shift.now < 200 {
    shift.tick()
    if shift.cars[0].phase is :moving(_) and shift.cars[0].stops.is_empty() { shift.press("L") }
    if not shift.cars[0].has_turn_request { shift.press("T") }
  }

  expect shift.crowd.guests[0].place == :delivered(30 + 11 * standard_floor_ticks)
}
