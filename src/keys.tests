// The keys that order the cars, pause and move on. T, Q and the workshop's keys have their own
// files: src/turning.tests, src/quitting.tests and src/workshop.tests.
import ./game { survived }
import ./player { Player, Start, other_key, player_at, playing, smallest_window }
import ./setup { fleet_of, keys_of }

test "keys choose a car and give it stops, in either case" {
  var player = playing()
  player.press("3s2bD4L9f1xa33")
  expect player.game.shift.cars.map(car => keys_of(car.stops)) == ["3", "2B", "4L", ""]
  expect player.screen().contains("[ A  ]") and player.screen().contains("◆ 3  ◆")
}

test "the car that takes the keys is the one that's shown as chosen" {
  var player = playing()
  (key, shown) = each(("a", "[ A  ]"), ("s", "[ S  ]"), ("d", "[ D  ]"), ("f", "[ F  ]"))
  player.press("{key}134")
  expect player.screen().count(shown) == 2 and player.screen().count("◆") == 6
  player.press(each("x", "X", "\x7f"))
  expect player.screen().count("◆") == 0
}

test "a pause costs nothing, however long it is" {
  var player = playing()
  player.wait(100)
  before = player.game.shift

  // Most of a tick has passed when the key is pressed.
  player.session.advance(49ms)
  player.press(each(" ", "p", "P", "\x1b", "q", "Q"))
  player.wait(100)
  player.session.advance(2h)
  expect player.screen().contains("PAUSED")

  player.press(" ")
  expect player.game.shift == before and player.game.stage is :running
  player.wait(1)
  expect player.game.shift.now == 101
}

test "Enter leaves the report for the workshop, and never starts a morning or ends a pause" {
  var player = Player(survived(:monday, banked: 2670), smallest_window)
  player.press("\r\r\r")
  player.session.advance(1m)
  expect player.screen().contains("WORKSHOP") and player.screen().contains("Tuesday 7:00")

  player.press("2")
  expect player.game.fleet == fleet_of([(0, :fast_motor)])

  player.press(" ")
  expect player.game.stage is :running

  player.press(" \r")
  expect player.game.stage is :paused(_)
}

test "Enter does nothing at Monday's briefing" {
  var player = player_at(:monday_briefing)
  player.press("\r")
  expect player.game.stage is :briefing
}

fn Player.expect_no_skipping(edit self, key: Str) {
  (before, screen, is_won) = (copy @game.stage, @screen(), @game.is_won())
  @press(key)
  expect (before is not :running and @game.stage is :running)
    == (key is " " | "p" and before is :briefing | :paused(_))
  if before is :report(_) {
    expect @game.stage == if key == "\r" and not is_won { :briefing } else { before }
  }

  if key == "\r" and before is not :report(_) { expect @screen() == screen }
}

test "only Space or P starts the clock, and only Enter leaves a report, whatever came before" (
  choices: [u8],
) {
  var player = player_at(each(Start.all))
  for choice in choices.first_items(12) {
    // Each key is pressed twice, as by a finger that bounces.
    key = other_key(choice)
    for _ in 0..2 { player.expect_no_skipping(key) }
  }
}

test "no other byte starts the clock or leaves a report, at any stage" {
  var player = player_at(each(Start.all))

  // Q, Ctrl-C and Ctrl-Z would end the session.
  for byte in 0..128 {
    key = "{Char(u8(byte))}"
    if not " pPqQ\r\x03\x1a".contains(key) { player.expect_no_skipping(key) }
  }
}

test "however a terminal sends a key, it does the same thing, whatever came before" (
  choices: [u8],
) {
  start = each(Start.all)
  var before = player_at(start)
  for choice in choices.first_items(8) { before.press(other_key(choice)) }

  // Each pair is a key, and another way to send it or its equal. Clearing needs a stop to clear.
  before.press("4")
  for (key, other) in [("x", "X"), ("x", "\x7f"), ("x", "\x08"), ("\r", "\x1bOM"), (" ", "P")] {
    var player = copy before, twin = copy before
    player.press(key)
    twin.press(other)
    expect twin.game.shift == player.game.shift and twin.screen() == player.screen()
  }
}
