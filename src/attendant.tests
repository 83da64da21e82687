import ./building { CarId }
import ./openings { openings_while }
import ./setup { at, coming, fleet_of }
import ./shift { Shift }
import ./traffic { Arrival }

const car_s: CarId = 1
const car_f: CarId = 3

fn attended(arrivals: [Arrival]) -> Shift {
  Shift.new(:tuesday, arrivals, fleet_of([(car_f, :attendant)]))
}

// Runs for 40 seconds, and returns the keys of the floors at which F opened.
fn openings(edit morning: Shift) -> Text {
  end = morning.now + 800
  openings_while(edit morning, shift => shift.now < end).keys(car_f)
}

test "the attendant goes to whoever has the least time left, unless a car has a stop there" {
  var morning = attended(coming('1', 'L', :cart) + coming('2', 'L') + coming('4', 'L', :executive))
  (is_covered, expected) = each((false, "4L2L1L"), (true, "2L1L"))
  if is_covered { morning.toggle_stop(car_s, at('4')) }
  expect openings(edit morning) == expected
  expect morning.crowd.guests.all(each => each.place is :delivered(_))
}

test "a tie goes to the lower floor" {
  var morning = attended(coming('3', 'L') + coming('2', 'L'))
  expect openings(edit morning) == "2L3L"
}

test "it's the time left that counts, and not the kind of guest or the time waited" {
  (came, expected) = each((119, "B4L1L"), (120, "B1L4L"), (121, "B1L4L"))
  var morning = attended(coming('1', 'L') + coming('4', 'L', :executive, time: came))

  // The player keeps F busy until both have come.
  for _ in 0..125 {
    if morning.now % 31 == 0 { morning.toggle_stop(car_f, at('L')) }
    morning.tick()
  }

  morning.toggle_stop(car_f, at('B'))
  expect openings(edit morning) == expected
}

test "the attendant waits until the car has served the player's stop and parked" {
  var morning = attended(coming('4', 'L', :executive))
  morning.toggle_stop(car_f, at('1'))
  morning.tick()
  while morning.cars[car_f].phase is not :parked {
    expect morning.cars[car_f].stops.all(stop => stop == at('1'))
    morning.tick()
  }

  expect morning.cars[car_f].floor == at('1') and morning.cars[car_f].stops.is_empty()
  expect openings(edit morning) == "4L"
}

test "the car sets off as soon as a guest is seen, and its stop can be canceled or added to" {
  var morning = attended(coming('4', 'L'))
  for _ in 0..2 { morning.tick() }
  expect morning.cars.map(car => car.stops) == [[], [], [], [at('4')]]
  expect morning.cars[car_f].phase == :moving(0)

  for key in "42".chars { morning.toggle_stop(car_f, at(key)) }
  expect openings(edit morning) == "24L"
}

test "the car stays if nobody needs it, or another car takes a guest as they come" {
  var morning = attended(coming('L', 'B', time: 200))
  morning.toggle_stop(car_f, at('3'))
  expect openings(edit morning) == "3" and morning.cars[car_f].floor == at('3')
}
