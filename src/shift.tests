import ./crowd { Tally }
import ./guest { Trip }

fn calling(count: Size, time: Size, from: Floor, to: Floor) -> List<Arrival> {
  List.filled(count, Arrival { time, trip: Trip { kind: :regular, from, to } })
}

fn Shift.run(edit self, ticks: Int) {
  for _ in 0..ticks { @tick() }
}

fn Shift.finish(edit self) -> Outcome {
  loop {
    if @outcome() is some(outcome) { return outcome }
    @tick()
  }
}

test "nine complaints are survived, and the tenth ends the shift at once" {
  var lucky = Shift.new(:monday, calling(9, 0, 3, 1))
  expect lucky.finish() == :survived and lucky.now == closing_time

  var unlucky = Shift.new(:monday, calling(10, 0, 3, 1) + calling(1, 100, 4, 1))
  expect unlucky.finish() == :lost and unlucky.now == unlucky.schedule[0].trip.patience()
  expect tally(unlucky.crowd.guests) == Tally { took_stairs: 10, waiting: 1 }
}

test "the shift goes on after closing until the last guest is delivered" {
  var shift = Shift.new(:monday, calling(1, closing_time - 1, 0, 5))
  expect shift.finish() == :survived and shift.now > closing_time
  expect tally(shift.crowd.guests) == Tally { delivered: 1 }
}

test "cars that open together share a line, and nobody gets on two" {
  var shift = Shift.new(:monday, calling(14, 0, 3, 1))
  for car in 0..car_count { shift.toggle_stop(car, 3) }
  shift.run(3 * car.ticks_per_floor + 1)
  expect shift.cars.map(each => shift.crowd.riders(each.id).size) == [6, 6, 2, 0]
  expect shift.finish() == :survived and tally(shift.crowd.guests) == Tally { delivered: 14 }
}

test "doors that open on a guest's last tick are in time" {
  var shift = Shift.new(:monday, calling(1, 0, 1, 0))
  lateness = each(0, 1)
  shift.run(shift.schedule[0].trip.patience() - car.ticks_per_floor - 1 + lateness)
  shift.toggle_stop(0, 1)
  expect shift.finish() == :survived and shift.complaints() == lateness
}

test "a car can't be sent above the roof" {
  var shift = Shift.new(:monday, [])
  shift.toggle_stop(0, Day.monday.top_floor + 1)
  shift.toggle_stop(1, Day.monday.top_floor)
  expect shift.cars[0].stops.is_empty() and shift.cars[1].stops == [Day.monday.top_floor]
}
