// When Q quits, and what the screen says about it. src/main.tests has what happens afterward.
import sockets { FakeSignals }
import system { FakeEnv, FakeStdin, FakeStdout }
import unix { FakeTerminal }
import ./game { lost_on, survived }
import ./main { play_on_terminal }
import ./player { Player, Start, other_key, other_keys, player_at, playing, smallest_window }
import ./setup { fleet_of }

fn Player.is_asking(edit self) -> Bool { not @session.has_quit() and @screen().contains("Q again") }

test "Q asks first while the game is running" {
  var player = playing()
  player.press("q")
  expect player.is_asking()
  player.press("q")
  expect player.session.has_quit()
}

// A terminal sends Alt-Q as Esc and Q.
test "Alt-Q only ever asks, and so does Q in a pause or after a resize" {
  var player = playing()
  for _ in 0..2 {
    player.press("\x1bq")
    expect player.is_asking() and player.game.stage is :paused(_)
  }

  player.press(" ")
  expect not player.is_asking() and player.game.stage is :running

  player.press(" q")
  expect player.is_asking()

  player.resize((40, 10))
  expect not player.is_asking()
  player.press("q")
  expect player.is_asking()

  player.press("q")
  expect player.session.has_quit()
}

test "a slip from 1 to Q in the workshop only asks, and 1 still buys" {
  var player = player_at(:workshop)
  player.press("Q")
  expect player.is_asking()

  player.press("1")
  expect not player.screen().contains("Q again") and player.screen().contains("Till 1,670")
  expect player.game.fleet == fleet_of([(0, :quick_doors)])

  player.press("Q")
  expect player.is_asking()

  player.press("Q")
  expect player.session.has_quit() and player.game.score() == 3170
}

test "Q asks at a report, and Enter then leaves it as usual" {
  var player = Player(each(survived(:monday), lost_on(:tuesday)), smallest_window)
  player.press("q")
  expect player.is_asking()

  player.press("\r")
  expect player.game.is_in_workshop() and player.game.shift.day is :tuesday
  expect not player.screen().contains("Q again")
}

test "one Q quits at Monday's briefing, on any try, and at the report of a won week" {
  (game, keys) = each((Game.new(1), "q"), (lost_on(:monday), "\rq"), (survived(:sunday), "q"))
  var player = Player(game, smallest_window)
  player.press(keys)
  expect player.session.has_quit()
}

test "any other key takes the question back, at every stage" {
  var player = player_at(each(Start.workshop, :running, :paused, :survived_monday, :lost_sunday))
  for key in other_keys {
    player.press("q")
    expect player.is_asking()
    player.press(key)
    expect not player.screen().contains("Q again")
  }
}

// This runs on a fake terminal, because a ui.Session takes no more keys after Ctrl-Z.
test "Ctrl-Z, Ctrl-L and a resize of the terminal each take Q's question back"
    with Env = FakeEnv.new(),
      Signals = FakeSignals.new(),
      Stdin = FakeStdin { input: [], stays_open: true },
      Stdout = FakeStdout.new(),
      Terminal = FakeTerminal.new() {
  run_as_written()
  var state = Game.new(1)
  Stdin.after(1s, " q")
  if each(false, true) {
    Stdin.after(2s, each("\x1a", "\x0c"))
  } else {
    Terminal.after(2s, 40, 10)
    Signals.after(2s, :winch)
  }

  // This Q only asks, so the game is still there for Ctrl-C.
  Stdin.after(3s, "q")
  Stdin.after(4s, "\x03")
  expect play_on_terminal(edit state) is :interrupted
}

test "the prompts say how many times to press Q, and fit the smallest window" {
  (start, prompt, question): (Start, Str, Str) = each(
    (:monday_briefing, "Space to start, or Q to quit", ""),
    (:workshop, "Space to start, or Q twice to quit", "Press Q again to quit, or Space to start"),
    (:paused, "PAUSED.  Space to carry on, or Q twice to quit.", "quit, or Space to carry on."),
    (:survived_monday, "next morning, or Q twice to quit", "quit, or Enter for the next morning"),
    (:lost_sunday, "again, or Q twice to quit", "quit, or Enter to try this morning again"),
    (:won, " Q to quit", ""),
  )

  var player = player_at(start)
  expect player.screen().contains(prompt)
  expect player.screen().contains(" Q quit") == question.is_empty()

  player.resize((40, 10))
  expect player.screen().contains(if question.is_empty() { "Q to quit." } else { "Q twice" })

  player.resize(smallest_window)
  player.press("q")
  if not question.is_empty() {
    expect player.screen().contains(question)
    expect player.row(17).contains("Press Q again to quit")
  }
}

const window_sizes: [(Int, Int); 4] = [(80, 18), (120, 40), (40, 10), (24, 1)]

type Input = q(Bool) | other_key(u8) | resize(u8) | wait

test "whatever is pressed, Q quits only if it has just asked, or there's no week to lose" (
  inputs: [Input],
) {
  start = each(Start.all)

  // The twin is never asked. It's given Esc, which only pauses, for each Q.
  var player = player_at(start), twin = player_at(start), is_asking = false
  for input in inputs.first_items(20) + [Input.q(false)] {
    match input {
      :q(is_capital) => {
        has_no_week = (player.game.stage, player.game.shift.day) is (:briefing, :monday)
          | (:report(:survived), :sunday)
        player.press(if is_capital { "Q" } else { "q" })
        expect player.session.has_quit() == (is_asking or has_no_week)
        if player.session.has_quit() { return }
        twin.press("\x1b")
        is_asking = true
      }
      :other_key(choice) => {
        player.press(other_key(choice))
        twin.press(other_key(choice))
        is_asking = false
      }
      :resize(choice) => {
        size = window_sizes[Int(choice) % window_sizes.size]
        if size != player.size { is_asking = false }
        player.resize(size)
        twin.resize(size)
      }
      :wait => {
        player.session.advance(1h)
        twin.session.advance(1h)
      }
    }

    (screen, unasked) = (player.screen(), twin.screen())
    expect not player.session.has_quit() and screen.contains("Q again") == is_asking
    expect player.game.shift == twin.game.shift and (is_asking or screen == unasked)
    expect not is_asking or player.game.stage is not :running
  }
}
