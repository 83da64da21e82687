// The timer, the window and what surrounds the hotel. src/keys.tests has the keys.
import ./dispatcher
import ./picture { expect_everyone_shown }
import ./player { Player, at_briefing, playing, playing_with, smallest_window }
import ./score
import ./setup { at }
import ./week { Day }

test "the clock runs at twenty ticks a second" {
  var player = playing()
  player.wait(40)
  expect player.game.shift.now == 40 and player.screen().contains("Monday 7:02")
}

test "every beat of a morning is exactly one tick" {
  var player = playing(), beats = 0
  while player.game.stage is :running {
    if beats % 10 == 0 { player.press(dispatcher.next_keys(player.game.shift)) }
    player.wait(1)
    beats += 1
    expect player.game.shift.now == beats
  }

  expect beats > closing_time
}

test "a moving car is drawn between rows" {
  var player = playing()
  player.press("4")
  player.wait(3)
  expect player.screen().contains("▄▄▄▄▄▄▄▄")
}

test "a resize pauses the game, even if a tick is due" {
  var player = playing()
  player.wait(100)
  before = player.game.shift
  player.resize_without_drawing(each((120, 40), (80, 23), (79, 24), (80, 17), (1, 1), (0, 0)))
  player.wait(100)
  expect player.game.shift == before and player.game.stage == :paused(:by_resize)
}

test "the last row says that a resize paused the game, until the player pauses it too" {
  var player = playing()
  player.resize((100, 30))
  expect player.row(29).trim() == "PAUSED, since the window changed size.  Space carries on."
  player.press("W")
  expect player.row(29).trim() == "PAUSED, since the window changed size.  Space carries on."

  player.press("\x1b")
  expect player.row(29).trim() == "PAUSED.  Space to carry on, or Q twice to quit."
  player.resize((80, 24))
  expect player.row(23).trim() == "PAUSED.  Space to carry on, or Q twice to quit."
}

test "a window that's too small says what it needs, and the game can't start in it" {
  var player = Player(size: each((60, 24), (79, 18), (80, 17)))
  expect player.screen().contains("80 columns and 18 rows")
  player.press(" ")
  expect player.game.stage is :briefing
}

test "a screen of any size can be drawn" (columns: u8, rows: u8) {
  var player = playing()
  player.press("4")
  player.wait(3)
  player.resize((Int(columns), Int(rows)))
}

test "a guest who gives up is seen on the stairs, and in the complaints" {
  var player = playing()
  while player.game.shift.complaints() == 0 { player.wait(1) }
  expect player.screen().contains("@*!") and player.screen().contains("Complaints !·")
}

test "the header counts every complaint" {
  var player = playing()
  while player.game.stage is :running {
    count = player.game.shift.complaints()
    expect player.screen().contains("Complaints {"!".repeat(count)}{"·".repeat(10 - count)}")
    for _ in 0..20 { player.game.apply(:tick) }
  }

  expect player.screen().contains("Complaints !!!!!!!!!!")
}

test "the header's bar fills a cell for each quarter of an hour" {
  (clock, filled, rush) = each(
    ("7:14", 0, "Breakfast"),
    ("7:15", 1, "Breakfast"),
    ("8:29", 5, "Breakfast"),
    ("8:30", 6, "Checkout"),
  )

  var player = playing_with(:monday)
  while clock_text(player.game.shift.now) != clock { player.game.apply(:tick) }
  expect player.shows("Monday {clock} {rush} {"━".repeat(filled)}{"─".repeat(12 - filled)} Score")
}

fn Player.expect_legend(edit self) {
  legend = @row(@size.1 - 2).words().list().join(" ")
  expect legend == "calm restless furious $ executive ### cart & tourist × no room ↕ wrong way"
}

test "the legend explains the colors, the kinds and the marks, at every stage and size" {
  var player = Player(size: (each(80..=90), each(18, 19, 24)))
  for keys in ["", " ", "p", "p"] {
    player.press(keys)
    player.expect_legend()
  }

  for _ in 0..closing_time { player.game.apply(:tick) }
  expect player.game.stage is :report(_)
  player.expect_legend()
}

test "every briefing can be read in the smallest window" {
  day = each(Day.all)
  var player = at_briefing(day)
  screen = player.screen()
  expect screen.contains(day.title) and screen.contains("Space to start")
  expect screen.contains("WORKSHOP") == (day is not :monday)
  lines = briefing.lines(day) + if day is :monday { [] } else { workshop.lines(player.game) }
  expect lines.all(line => line.char_count() <= 70 and screen.contains(line))
  player.expect_legend()
}

test "Monday's briefing explains the marks in a shaft, even in the smallest window" {
  var player = Player(size: smallest_window)
  expect player.screen().contains("◆ marks a stop that you gave, and ◇ a rider's floor")
}

test "Monday's briefing and the line of keys mention T, even in the smallest window" {
  var player = Player(size: smallest_window)
  expect player.shows("T turn it to the stops behind it, once it's empty")
  expect player.shows("X clear T turn")
}

test "the report stays up until Enter, and fits the smallest window" {
  var player = playing()
  for _ in 0..closing_time { player.game.apply(:tick) }
  player.resize_without_drawing(smallest_window)
  player.press("a3 s4px\x1b")
  screen = player.screen()
  expect screen.contains("too many complaints") and screen.contains("try this morning again")
  expect report.lines(player.game).all(line => screen.contains(line))

  player.press("\r")
  expect player.game.stage is :briefing
}

test "README.md's first morning delivers a guest from 4 to breakfast" {
  var player = Player(Game.new(7))
  player.press(" 4")
  player.run_until(6.85s)
  expect player.shows("Score 0") and player.row(16).contains("Breakfast")

  player.run_until(6.9s)
  expect player.openings.times(0) == ["4 at 3.00", "B at 6.90"] and player.shows("Score 20")
  expect player.row(16).contains("+20") and not player.row(16).contains("Breakfast")
}

// Plays from the briefing to the report by the keys. It gives an order twice a second, and reads
// the screen every five seconds.
fn Player.play_morning(edit self, earlier_points: Int) {
  @press(" ")
  while @game.stage is :running {
    morning = @game.shift
    if morning.now % 100 == 0 {
      frame = @frame()
      expect_everyone_shown(frame, morning)
      expect frame.text().contains("Score {(earlier_points + score.total(morning)).with_commas()} ")
      rush = ["Breakfast", "Checkout", "Last guests"][morning.now / checkout_time]
      expect frame.text().lines()[0].contains(rush)
      expect frame.text().contains(" {"LB123456789R"[..=morning.day.top_floor]} add/cancel stop")
    }

    keys = dispatcher.next_keys(morning)
    if not keys.is_empty() { @press(keys) }
    for _ in 0..10 { @game.apply(:tick) }
  }
}

test "a whole week shows every guest, grows the hotel and adds up its mornings" {
  var player = Player(size: smallest_window), points = 0
  for i, day in Day.all {
    expect player.screen().contains("HOTEL ELEVATOR RUSH: {day.title}")
    expect player.game.shift.day.top_floor == at('4') + i
    player.play_morning(points)

    earlier = points
    points += score.total(player.game.shift)
    screen = player.screen()
    expect screen.contains("mornings {earlier.with_commas()} = score {points.with_commas()} ")
    expect screen.contains("You win!") == (day is :sunday)
    expect screen.contains("Enter for the next morning") == (day is not :sunday)
    player.press("\r")
  }

  expect player.game.is_won() and player.game.score() == points
}

test "a week of spending the till shows every guest and refit, and scores every point" {
  var player = Player(size: smallest_window), points = 0
  for keys in ["", "a3", "s3d1", "", "f4", "d3f3", "f2a1"] {
    player.press(keys)
    expect player.game.shortfall is none
    player.play_morning(points)
    points += score.total(player.game.shift)
    player.press("\r")
  }

  expect player.game.is_won() and player.game.score() == points
  expect player.game.fleet.price() == 21_500
}
