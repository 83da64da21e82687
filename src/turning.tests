// T, as the player sees it. src/shift.tests has the finer points of when a car turns.
import ./picture { expect_everyone_shown }
import ./player { Player, playing_with, smallest_window }
import ./setup { coming, fleet_of }

// The keys of the cars that show a request. The rest of the picture has to be right too.
fn Player.requests_shown(edit self) -> Text {
  frame = @frame()
  expect_everyone_shown(frame, @game.shift)
  ["A", "S", "D", "F"].filter(key => frame.text().contains("{key} turn")).join("")
}

test "T turns a moving car at the next floor, even for the floor that it has just left" {
  (keys, openings): (Str, List<Text>) = each(
    ("1T", ["1 at 3.60", "4 at 6.90"]),
    ("1", ["4 at 3.00", "1 at 6.30"]),
    ("2T", ["2 at 3.00", "4 at 5.70"]),
  )

  var player = playing_with(:monday)
  player.press("4")
  player.run_until(2s)
  player.press(keys)
  player.run_until(20s)
  expect player.openings.times(0) == openings
}

test "a car that's turned for an executive delivers them, and then serves its first stop" {
  var player = playing_with(:monday, coming('1', 'L', :executive, time: 30))
  player.press("4")
  player.run_until(2s)
  player.press("1t")
  player.run_until(20s)
  expect player.openings.times(0) == ["1 at 3.60", "L at 6.30", "4 at 10.80"]
  expect player.game.shift.crowd.guests[0].place is :delivered(_)
}

test "a car that's turned at a stop opens there for its usual time" {
  var player = playing_with(:monday)
  player.press("34")
  player.run_until(each(2s, 3s))
  player.press("1T")
  player.run_until(20s)
  expect player.openings.times(0) == ["3 at 2.40", "1 at 5.10", "4 at 8.40"]
}

test "a car that turns at its stop takes an executive who's going its new way" {
  var player = playing_with(:sunday, coming('3', 'L', :executive))
  player.press("3R")
  player.run_until(2s)
  player.press("LT")
  player.run_until(30s)
  expect player.openings.times(0) == ["3 at 2.40", "L at 6.30", "R at 14.40"]
  expect player.game.shift.crowd.guests[0].place is :delivered(_)
}

test "a car opens for a guest going down only if it turns there and has that stop" {
  (stops, keys, openings): (Str, Str, List<Text>) = each(
    ("34", "1T", ["3 at 2.40", "1 at 5.10", "L at 7.80", "4 at 12.30"]),
    ("34", "1", ["4 at 3.00", "3 at 5.10", "1 at 7.80", "L at 10.50"]),
    ("4", "1T", ["1 at 3.60", "4 at 6.90"]),
  )

  var player = playing_with(:monday, coming('3', 'L'))
  player.press(stops)
  player.run_until(2s)
  player.press(keys)
  player.run_until(30s)
  expect player.openings.times(0) == openings
}

test "a car that turns at its stop marks a guest who's going its old way, and comes back" {
  var player = playing_with(:monday, coming('3', '4'))
  player.press("34")
  player.run_until(2s)
  player.press("1T")
  player.run_until(2.4s)
  expect player.screen().contains("4▲↕")

  player.run_until(30s)
  expect player.openings.times(0) == ["3 at 2.40", "1 at 5.10", "3 at 7.80", "4 at 9.90"]
}

test "a refitted car turns on Sunday, and the line of keys is whole" {
  fleet = fleet_of([(0, :quick_doors), (0, :fast_motor), (0, :big_cabin)])
  var player = playing_with(:sunday, [], fleet)
  player.press("4")
  player.run_until(1.4s)
  player.press("1T")
  expect player.requests_shown() == "A"
  expect player.row(17).trim()
    == "A S D F car  LB123456789R add/cancel stop  X clear  T turn  Space pause  QQ quit"

  player.run_until(20s)
  expect player.openings.times(0) == ["1 at 2.40", "4 at 4.60"]
}

test "no request stands if T came too soon, twice or in a pause, or its stop was canceled" {
  var player = playing_with(:monday)
  player.press("4")
  player.run_until(2s)
  player.press(each("T1", "1TT", "1T11", "1 T ", "1Tx41"))
  expect player.requests_shown() == ""

  player.run_until(20s)
  expect player.openings.times(0) == ["4 at 3.00", "1 at 6.30"]
}

test "a request is for one car, and outlasts choosing another, a pause and a resize" {
  var player = playing_with(:monday)
  player.press("a4s4")
  player.run_until(2s)
  player.press("a1s1Td ")
  expect player.requests_shown() == "S"

  if each(false, true) {
    player.resize((40, 10))
    player.resize(smallest_window)
  }

  player.press(" ")
  player.run_until(2.35s)
  expect player.requests_shown() == "S"

  player.run_until(2.4s)
  expect player.requests_shown() == "" and player.game.shift.cars[1].direction is :down

  player.run_until(20s)
  expect player.openings.times(0) == ["4 at 3.00", "1 at 6.30"]
  expect player.openings.times(1) == ["1 at 3.60", "4 at 6.90"]
}
