import ./guest { Kind }
import ./setup { at, going }

fn crowd_of(trips: [Trip]) -> Crowd {
  var crowd = Crowd.new()
  for trip in trips { crowd.arrive(trip) }
  crowd
}

test "each floor has its own line, in arrival order" {
  crowd = crowd_of([going('2', 'L', :cart), going('3', 'B'), going('2', '4', :executive)])
  expect crowd.line_at(at('2')).map(each => each.trip.kind) == [:cart, :executive]
  expect crowd.line_at(at('1')).is_empty()
}

test "a guest takes the stairs on the tick that their patience runs out" {
  trip = going('2', 'L', each(Kind.all))
  var crowd = crowd_of([trip])
  for now in 1..trip.patience() { crowd.pass_tick(now) }
  expect tally(crowd.guests) == Tally { waiting: 1 }

  crowd.pass_tick(trip.patience())
  crowd.pass_tick(trip.patience() + 1)
  expect crowd.guests[0].place == :took_stairs(trip.patience(), none)
  expect tally(crowd.guests) == Tally { took_stairs: 1 } and crowd.line_at(at('2')).is_empty()
}

fn places(crowd: Crowd) -> List<Place> { crowd.guests.map(each => each.place) }

test "the first six get on, and the seventh shows that there's no room" {
  var crowd = crowd_of(List.filled(7, going('2', 'B')))
  crowd.board(2, 6, at('2'), :down)
  expect places(crowd) == List.filled(6, Place.riding(2)) + [:waiting(:no_room)]
}

test "a guest who's going the other way says so, and other floors aren't touched" {
  var crowd = crowd_of([going('2', '4'), going('2', 'L'), going('1', 'L')])
  crowd.board(0, 6, at('2'), :down)
  expect places(crowd) == [:waiting(:wrong_way), :riding(0), :waiting(none)]
}

test "a cart that doesn't fit is passed over, and is first onto the next car" {
  (single, cart) = (going('2', 'L'), going('2', 'L', :cart))
  var crowd = crowd_of([cart, single, cart, single, single, single])
  crowd.board(0, 6, at('2'), :down)
  expect places(crowd)
    == [:riding(0), :riding(0), :waiting(:no_room), :riding(0), :riding(0), :waiting(:no_room)]

  crowd.board(1, 6, at('2'), :down)
  expect crowd.riders(1).map(each => each.trip) == [cart, single]
}

test "riders get off at their own floor, which makes room" {
  var crowd = crowd_of([going('2', 'B', :cart), going('2', 'L', :cart), going('B', 'L', :cart)])
  crowd.board(0, 6, at('2'), :down)
  crowd.let_off(1, at('B'), 8)
  crowd.let_off(0, at('B'), 9)
  crowd.board(0, 6, at('B'), :down)
  expect places(crowd) == [:delivered(9), :riding(0), :riding(0)]
}

test "a rider loses no patience" {
  var crowd = crowd_of([going('2', 'L', :executive)])
  crowd.board(0, 6, at('2'), :down)
  for now in 0..2000 { crowd.pass_tick(now) }
  expect crowd.guests[0].waited == 0 and places(crowd) == [:riding(0)]
}

test "a guest leaves with the last mark that they showed" {
  trip = going('2', 'L')
  var crowd = crowd_of(List.filled(7, trip))
  crowd.board(0, 6, at('2'), :down)
  crowd.board(1, 6, at('2'), :up)
  for now in 1..=trip.patience() { crowd.pass_tick(now) }
  expect crowd.guests[6].place == :took_stairs(trip.patience(), :wrong_way)
}
