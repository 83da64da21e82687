import ./guest { Trip }
import ./report
import ./traffic { Arrival }

fn Game.run(edit self, ticks: Int) {
  for _ in 0..ticks { @apply(:tick) }
}

fn under_way() -> Game {
  var game = Game.new(1)
  game.apply(:play)
  game.run(200)
  game
}

// A morning on which nobody comes, played to its report.
fn survived(day: Day) -> Game {
  var game = Game { rng: random.new(1), shift: Shift.new(day, []), stage: :running }
  game.run(week.closing_time)
  game
}

test "nothing happens until the player starts" {
  var game = Game.new(1)
  game.run(100)
  expect game.stage is :briefing and game.shift.now == 0
}

test "stops go to the chosen car" {
  var game = under_way()
  for command in [Command.toggle_stop(4), :choose(2), :toggle_stop(3), :toggle_stop(5)] {
    game.apply(command)
  }

  expect game.shift.cars.map(car => car.stops) == [[4], [], [3, 5], []]
  game.apply(:clear_stops)
  expect game.shift.cars.map(car => car.stops) == [[4], [], [], []]
}

test "a paused game takes no orders, and carries on as if it had never stopped" {
  var game = under_way(), unbroken = under_way()
  game.apply(each(Command.pause(:asked), :resize(true)))
  game.apply(:toggle_stop(3))
  game.run(5000)
  game.apply(:play)
  game.run(100)
  unbroken.run(100)
  expect game.shift == unbroken.shift and game.shift.now == 300
}

test "the game can't be resumed until it fits the screen again" {
  var game = under_way()
  game.apply(:resize(false))
  game.apply(:play)
  expect game.stage == :paused(:resized)

  game.apply(:resize(true))
  game.apply(:play)
  expect game.stage is :running
}

test "a lost morning is tried again with new guests, and without its points" {
  var game = under_way()
  game.apply(:toggle_stop(game.shift.crowd.guests[0].trip.from))
  game.run(week.closing_time)
  expect game.stage == :report(:lost) and game.score() > 0

  lost = game.shift
  game.apply(:next_morning)
  expect game.stage is :briefing and game.shift.day is :monday and game.score() == 0
  expect game.shift.schedule != lost.schedule
}

test "a survived morning banks its score and adds a floor" {
  var game = survived(:monday)
  expect game.stage == :report(:survived) and not game.is_won()
  game.apply(:next_morning)
  expect game.stage is :briefing and game.shift.day.top_floor == 6 and game.score() == 500
}

test "each morning starts with car A chosen" {
  var lost = under_way()
  lost.run(week.closing_time)
  var game = Game { ..each(lost, survived(:monday)), chosen: 2 }
  game.apply(:next_morning)
  expect game.stage is :briefing and game.chosen == 0
}

test "surviving Sunday wins, and its score is counted once" {
  var game = survived(:sunday)
  game.apply(:next_morning)
  expect game.is_won() and game.score() == 500
  expect report.title(game).ends_with("You win!")
}

test "the report's lines fit on a card, even with a week's score" {
  game = Game { ..survived(:saturday), banked: 99_000 }
  expect report.title(game) == "Saturday at 10:00: you survived, and the hotel gains a floor"
  expect report.lines(game).last() == "Today 0 + bonus 500 + earlier mornings 99,000 = score 99,500"
  expect report.lines(game).all(line => line.size <= 70)
}

test "the report counts those who gave up by the mark that they left with" {
  trips = List.filled(8, Trip { kind: :tourist, from: 4, to: 0 })
    + [Trip { kind: :regular, from: 4, to: 6 }, Trip { kind: :executive, from: 2, to: 0 }]
  shift = Shift.new(:tuesday, trips.map(trip => Arrival { time: 0, trip }))
  var game = Game { rng: random.new(1), shift, stage: :running }
  game.apply(:toggle_stop(4))
  game.run(31 * 20)
  lines = report.lines(game)
  expect lines.has("Everyone               10          6          4          0          0")
  expect lines.has("Gave up: 1 no car, 2 no room, 1 wrong way")
}
