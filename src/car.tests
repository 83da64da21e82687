import ./guest { Place, Trip }
import ./openings { Openings }
import ./setup { at, going }

type Scene { car: Car = Car { id: 0 }, crowd: Crowd = Crowd.new() }

fn Scene.call(edit self, from: Char, to: Char) { @crowd.arrive(going(from, to)) }

fn Scene.give(edit self, keys: Str) {
  for key in keys.chars { @car.toggle_stop(at(key)) }
}

// Returns the keys of the floors at which the doors opened. Nobody loses patience here.
fn Scene.run(edit self, ticks: Int = 1000) -> Text {
  var openings = Openings()
  for now in 0..ticks {
    @car.tick(edit @crowd, now)
    openings.note([@car], now)
  }

  openings.keys(@car.id)
}

test "stops are served in a sweep, whatever order they were given in" {
  var scene = Scene { car: Car { id: 0, floor: at('2') } }
  scene.give("5B31")
  expect scene.run() == "351B"
  expect scene.car.phase is :parked and scene.car.stops.is_empty()
}

test "a stop that's given twice is canceled, and the car parks at the next floor" {
  var scene = Scene {}
  scene.give("4")
  _ = scene.run(standard_floor_ticks + 3)
  scene.give("4")
  expect scene.run().is_empty() and scene.car.floor == at('1')
}

test "a car passes guests who are going the other way, and stops for them on the way back" {
  var scene = Scene {}
  for from in "123".chars { scene.call(from, 'B') }
  scene.give("123")
  expect scene.run() == "321B"
  expect scene.crowd.guests.all(each => each.place is :delivered(_))
}

test "a car that lets a rider off beside guests going the other way still comes back for them" {
  var scene = Scene {}
  scene.call('L', '1')
  _ = scene.run(1)
  scene.call('1', 'L')
  scene.give("13")
  expect scene.run() == "131L"
}

test "a car doesn't stop for guests unless it's told to" {
  var scene = Scene {}
  scene.call('1', '4')
  scene.give("3")
  expect scene.run() == "3" and scene.crowd.guests[0].place == :waiting(none)
}

test "a parked car opens for guests on its floor, and the first in line chooses the way" {
  var scene = Scene { car: Car { id: 0, floor: at('2') } }
  scene.call('2', 'L')
  scene.call('2', '4')
  scene.call('2', 'B')
  expect scene.run() == "2BL"
  expect scene.crowd.line_at(at('2')).map(each => each.place) == [Place.waiting(:wrong_way)]
}

test "a latecomer gets on while the doors are open" {
  var scene = Scene {}
  scene.call('L', '1')
  _ = scene.run(standard_door_ticks - 1)
  scene.call('L', '2')
  expect scene.run() == "12"
}

test "a car that's turned around as its doors shut takes the guest who was told 'wrong way'" {
  var scene = Scene {}
  scene.call('L', '2')
  scene.call('2', 'L')
  _ = scene.run(1)
  scene.give("4")
  expect scene.run(2 * standard_door_ticks + 3 * standard_floor_ticks - 1) == "2"
  expect scene.car.phase == :open(standard_door_ticks - 1)
  expect scene.crowd.guests[1].place == :waiting(:wrong_way)

  // The stop above is canceled, and one below is given.
  scene.give("4B")
  expect scene.run() == "BL"
  expect scene.crowd.guests.all(each => each.place is :delivered(_))
}

test "clearing a car's stops doesn't strand its riders" {
  var scene = Scene {}
  scene.call('L', '3')
  _ = scene.run(1)
  scene.give("13")
  scene.car.clear_stops()
  expect scene.run() == "3"
}

type Step = call(Trip) | give(Floor) | clear | wait(u8)

// Does what a step says, apart from waiting. Returns the ticks that are to pass before the next.
fn Scene.start(edit self, step: Step) -> Int {
  match step {
    :call(trip) => @crowd.arrive(trip)
    :give(floor) => @car.toggle_stop(floor)
    :clear => @car.clear_stops()
    :wait(ticks) => return ticks
  }

  0
}

test "whatever the player does, riders are carried toward their floors and get there" (
  steps: [Step],
) {
  var scene = Scene {}
  for step in steps.first_items(40) {
    ticks = scene.start(step)
    for _ in 0..ticks {
      _ = scene.run(1)
      expect scene.crowd.riders(0)
        .all(rider => (rider.trip.to - scene.car.floor).sign() == scene.car.direction.step)
    }
  }

  // The longest ride stops at every floor.
  riding = scene.crowd.guests.map(each => each.place is :riding(_))
  _ = scene.run(11 * (standard_floor_ticks + standard_door_ticks))
  for i, each in scene.crowd.guests { expect not riding[i] or each.place is :delivered(_) }
}

test "asking a car to turn changes where it next opens only if it turns at a stop" (steps: [Step]) {
  var scene = Scene {}
  for step in steps.first_items(40) {
    ticks = scene.start(step)
    for _ in 0..ticks % 50 {
      var requested = copy scene
      was = copy scene.car
      requested.car.toggle_turn()
      _ = requested.run(1)
      _ = scene.run(1)
      turns_at_stop = was.phase is :moving(_)
        and requested.car.direction != was.direction
        and was.stops.has(requested.car.floor)
      expect requested.car.floor == scene.car.floor
      expect requested.car.phase == if turns_at_stop { :open(0) } else { scene.car.phase }
    }
  }
}
