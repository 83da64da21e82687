// The workshop, as the player sees it. src/game.tests has the rules of the till.
import ./player { at_briefing, player_at, smallest_window }
import ./setup { keys_of }
import ./week { Day }

test "the workshop shows the till, the refits and who has them, and how short I am" {
  var player = at_briefing(:tuesday)
  points = player.game.score()
  expect player.shows("Till {points.with_commas()} Price [A] S D F")
  expect player.shows("1 Quick doors Open for 1 s, not 1.5 s 1,500 [·] · · ·")
  expect player.shows("3 Big cabin Eight spaces, not six 2,500 [·] · · ·")
  expect player.shows("4 Attendant Finds its own work 6,000 [·] · · ·")
  expect player.shows("A S D F choose a car.") and player.shows("1234 buy/sell")

  player.press(each("s2", "S2"))
  expect player.shows("Till {(points - 2500).with_commas()} Price A [S] D F")
  expect player.shows("2 Fast motor 0.4 s a floor, not 0.6 s 2,500 · [»] · ·")
  expect player.shows("Score {points.with_commas()}") and not player.shows("short.")

  player.press("1")
  expect player.shows("You're {(4000 - points).with_commas()} short.")
  expect player.shows("1,500 · [·] · ·")

  player.press("2")
  expect player.shows("Till {points.with_commas()}") and not player.shows("short.")
  expect not player.screen().contains("»")
}

test "the workshop says how short I am until a car or a refit is chosen" {
  var player = player_at(:workshop)
  for key in ["4", "Q", "W", "5", "\r"] {
    player.press(key)
    expect player.shows(">>> You're 2,830 short. <<<")
  }

  player.resize((40, 10))
  player.press("S")
  player.resize(smallest_window)
  expect player.shows(">>> You're 2,830 short. <<<") and player.shows("Price [A] S D F")

  player.press("A")
  expect not player.shows("short.")
}

test "each digit trades its own refit, and the other keys trade none" {
  var player = at_briefing(:thursday)
  (keys, bought): (Str, List<Refit>) = each(
    ("1", [:quick_doors]),
    ("2", [:fast_motor]),
    ("3", [:big_cabin]),
    ("4", [:attendant]),
    ("056789lbrx\x7f", []),
  )

  player.press("d{keys}")
  expect Refit.all.filter(refit => player.game.shift.cars[2].refits.has(refit)) == bought
  expect player.game.shift.cars.all(car => car.stops.is_empty())
}

test "the workshop's keys do nothing on Monday, or in a window that's too small" {
  (day, size) = each((Day.monday, (80, 18)), (:tuesday, (79, 18)), (:tuesday, (80, 17)))
  var player = at_briefing(day)
  before = player.screen()
  player.resize_without_drawing(size)
  player.press("s21")
  player.resize(smallest_window)
  expect player.screen() == before and player.game.fleet.price() == 0
}

test "the morning starts with A chosen, and a pause doesn't reopen the workshop" {
  var player = at_briefing(:tuesday)
  player.press("s2 ")
  expect player.screen().count("[ A  ]") == 2
  player.press(" s2 2")
  expect player.game.shift.cars.map(car => keys_of(car.stops)) == ["2", "", "", ""]
  expect player.game.shift.cars[1].refits.has(:fast_motor)
}
