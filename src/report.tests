import ./dispatcher
import ./game { Command, staged, survived }
import ./setup { at, coming }
import ./week { closing_time }

fn numbers(line: Str) -> List<Int> { line.words().filter_map(word => word.to_int()) }

test "the printed numbers account for everyone who was due, at any point in any game" (
  seed: u64,
  orders: [(Command, u8)],
) {
  var state = Game.new(seed)
  for (command, ticks) in orders.first_items(20) {
    state.apply(:play)
    state.apply(command)
    for _ in 0..ticks { state.apply(:tick) }
  }

  rows = lines(state)[1..6].map(line => numbers(line))
  for row in rows { expect row.size == 5 and row[0] == row[1..].sum() }
  for column in 0..5 { expect rows[..4].sum(row => row[column]) == rows[4][column] }
  expect numbers(lines(state)[7]).sum() == rows[4][2]
  for i, kind in Kind.all {
    due = state.shift.schedule.filter(arrival => arrival.time < state.shift.now)
    expect rows[i][0] == due.count(arrival => arrival.trip.kind == kind)
  }
}

test "all through a morning, each row has its own guests in the right columns" {
  var state = Game.new(3), used = [false; 5]
  state.apply(:play)
  while state.stage is :running {
    dispatcher.give_order(edit state)
    for _ in 0..130 { state.apply(:tick) }
    kinds = [
      ("Regular guests", Kind.regular),
      ("Executives", :executive),
      ("Luggage carts", :cart),
      ("Tourists", :tourist),
    ]
    for (name, kind) in kinds {
      places =
        state.shift.crowd.guests.filter(each => each.trip.kind == kind).map(each => each.place)
      counts: List<Int> = [
        places.size,
        places.count(place => place is :delivered(_)),
        places.count(place => place is :took_stairs(_, _)),
        places.count(place => place is :riding(_)),
        places.count(place => place is :waiting(_)),
      ]

      expect lines(state).filter(line => line.starts_with(name)).map(line => numbers(line))
        == [counts]
      for column, count in counts {
        if count > 0 { used[column] = true }
      }
    }
  }

  expect used == [true; 5]
}

test "each count is under its own heading" {
  where_now = Tally { delivered: 4, took_stairs: 3, riding: 2, waiting: 1 }
  expect lines(Game.new(1))[0]
    == "                     Came  Delivered     Stairs   In a car    In line"
  expect row_line("Everyone", Row { came: 10, where_now })
    == "Everyone               10          4          3          2          1"
}

test "the title says how the shift ended" {
  var state = Game.new(1)
  expect title(state) == "Monday at 7:00: you clocked out early"
  state.apply(:play)
  for _ in 0..closing_time { state.apply(:tick) }
  expect title(state).ends_with("too many complaints, so the shift is over")
}

test "if nobody has given up, the line has three zeros" {
  expect lines(Game.new(1)).has("Gave up: 0 no car, 0 no room, 0 wrong way")
}

test "the report's lines fit on a card, even with a week's score" {
  state = survived(:saturday, banked: 99_000)
  expect title(state) == "Saturday at 10:00: you survived, and the hotel gains a floor"
  expect lines(state).last() == "Today 0 + bonus 500 + earlier mornings 99,000 = score 99,500"
  expect lines(state).all(line => line.size <= 70)
}

test "the report counts those who gave up by the mark that they left with" {
  arrivals = coming('3', 'L', :tourist, count: 8) + coming('3', '5') + coming('1', 'L', :executive)
  var state = staged(:tuesday, arrivals)
  state.apply(:play)
  state.apply(:toggle_stop(at('3')))
  for _ in 0..31 * 20 { state.apply(:tick) }
  expect lines(state).has("Everyone               10          6          4          0          0")
  expect lines(state).has("Gave up: 1 no car, 2 no room, 1 wrong way")
}
