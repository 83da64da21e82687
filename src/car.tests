import ./guest { Place, Trip }

type Scene { car: Car = Car { id: 0 }, crowd: Crowd = Crowd.new() }

fn Scene.call(edit self, from: Floor, to: Floor) {
  @crowd.arrive(Trip { kind: :regular, from, to })
}

fn Scene.give(edit self, stops: [Floor]) {
  for stop in stops { @car.toggle_stop(stop) }
}

// Returns the floors at which the doors opened. Nobody loses patience here.
fn Scene.run(edit self, ticks: Int = 1000) -> List<Floor> {
  var opened = List<Floor>()
  for now in 0..ticks {
    @car.tick(edit @crowd, now)
    if @car.phase == :open(0) { opened.push(@car.floor) }
  }

  opened
}

test "stops are served in a sweep, whatever order they were given in" {
  var scene = Scene { car: Car { id: 0, floor: 3 } }
  scene.give([6, 1, 4, 2])
  expect scene.run() == [4, 6, 2, 1]
  expect scene.car.phase is :parked and scene.car.stops.is_empty()
}

test "a stop that's given twice is canceled, and the car parks at the next floor" {
  var scene = Scene {}
  scene.give([5])
  _ = scene.run(standard_floor_ticks + 3)
  scene.give([5])
  expect scene.run().is_empty() and scene.car.floor == 2
}

test "a car passes guests who are going the other way, and stops for them on the way back" {
  var scene = Scene {}
  for from in [2, 3, 4] { scene.call(from, 1) }
  scene.give([2, 3, 4])
  expect scene.run() == [4, 3, 2, 1]
  expect scene.crowd.guests.all(each => each.place is :delivered(_))
}

test "a car that lets a rider off beside guests going the other way still comes back for them" {
  var scene = Scene {}
  scene.call(0, 2)
  _ = scene.run(1)
  scene.call(2, 0)
  scene.give([2, 4])
  expect scene.run() == [2, 4, 2, 0]
}

test "a car doesn't stop for guests unless it's told to" {
  var scene = Scene {}
  scene.call(2, 5)
  scene.give([4])
  expect scene.run() == [4] and scene.crowd.guests[0].place == :waiting(none)
}

test "a parked car opens for guests on its floor, and the first in line chooses the way" {
  var scene = Scene { car: Car { id: 0, floor: 3 } }
  scene.call(3, 0)
  scene.call(3, 5)
  scene.call(3, 1)
  expect scene.run() == [3, 1, 0]
  expect scene.crowd.line_at(3).map(each => each.place) == [Place.waiting(:wrong_way)]
}

test "a latecomer gets on while the doors are open" {
  var scene = Scene {}
  scene.call(0, 2)
  _ = scene.run(standard_door_ticks - 1)
  scene.call(0, 3)
  expect scene.run() == [2, 3]
}

test "a car that's turned around as its doors shut takes the guest who was told 'wrong way'" {
  var scene = Scene {}
  scene.call(0, 3)
  scene.call(3, 0)
  _ = scene.run(1)
  scene.give([5])
  expect scene.run(2 * standard_door_ticks + 3 * standard_floor_ticks - 1) == [3]
  expect scene.car.phase == :open(standard_door_ticks - 1)
  expect scene.crowd.guests[1].place == :waiting(:wrong_way)

  // The stop above is canceled, and one below is given.
  scene.give([5, 1])
  expect scene.run() == [1, 0]
  expect scene.crowd.guests.all(each => each.place is :delivered(_))
}

test "clearing a car's stops doesn't strand its riders" {
  var scene = Scene {}
  scene.call(0, 4)
  _ = scene.run(1)
  scene.give([2, 4])
  scene.car.clear_stops()
  expect scene.run() == [4]
}

type Step = call(Trip) | give(Floor) | clear | wait(u8)

test "whatever the player does, riders are carried toward their floors and get there" (
  steps: [Step],
) {
  var scene = Scene {}
  for step in steps.first_items(40) {
    match step {
      :call(trip) => scene.crowd.arrive(trip)
      :give(floor) => scene.give([floor])
      :clear => scene.car.clear_stops()
      :wait(ticks) => for _ in 0..ticks {
        _ = scene.run(1)
        expect scene.crowd.riders(0)
          .all(rider => (rider.trip.to - scene.car.floor).sign() == scene.car.direction.step)
      }
    }
  }

  // The longest ride stops at every floor.
  riding = scene.crowd.guests.map(each => each.place is :riding(_))
  _ = scene.run(11 * (standard_floor_ticks + standard_door_ticks))
  for i, each in scene.crowd.guests { expect not riding[i] or each.place is :delivered(_) }
}

test "asking a car to turn changes where it next opens only if it turns at a stop" (steps: [Step]) {
  var scene = Scene {}
  for step in steps.first_items(40) {
    match step {
      :call(trip) => scene.crowd.arrive(trip)
      :give(floor) => scene.give([floor])
      :clear => scene.car.clear_stops()
      :wait(ticks) => for _ in 0..ticks % 50 {
        var asked = copy scene
        was = copy scene.car
        asked.car.toggle_turn()
        _ = asked.run(1)
        _ = scene.run(1)
        turns_at_stop = was.phase is :moving(_)
          and asked.car.direction != was.direction
          and was.stops.has(asked.car.floor)
        expect asked.car.floor == scene.car.floor
        expect asked.car.phase == if turns_at_stop { :open(0) } else { scene.car.phase }
      }
    }
  }
}
