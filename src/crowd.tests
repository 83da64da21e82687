import ./guest { Kind }

fn going(kind: Kind, from: Floor, to: Floor) -> Trip { Trip { kind, from, to } }

fn crowd_of(trips: [Trip]) -> Crowd {
  var crowd = Crowd.new()
  for trip in trips { crowd.arrive(trip) }
  crowd
}

test "each floor has its own line, in arrival order" {
  crowd = crowd_of([going(:cart, 3, 0), going(:regular, 4, 1), going(:executive, 3, 5)])
  expect crowd.line_at(3).map(each => each.trip.kind) == [:cart, :executive]
  expect crowd.line_at(2).is_empty()
}

test "a guest takes the stairs on the tick that their patience runs out" {
  trip = going(each(Kind.all), 3, 0)
  var crowd = crowd_of([trip])
  for now in 1..trip.patience() { crowd.pass_tick(now) }
  expect tally(crowd.guests) == Tally { waiting: 1 }

  crowd.pass_tick(trip.patience())
  crowd.pass_tick(trip.patience() + 1)
  expect crowd.guests[0].place == :took_stairs(trip.patience())
  expect tally(crowd.guests) == Tally { took_stairs: 1 } and crowd.line_at(3).is_empty()
}
