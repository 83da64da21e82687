// These tests run the real main on a fake terminal. Time is simulated, so waiting takes no time.
import sockets { FakeSignals }
import system { FakeEnv, FakeLog, FakeStdin, FakeStdout }
import tasks
import unix { FakeTerminal }
import ./dispatcher
import ./setup { keys_of }

with Env = FakeEnv.new(),
  Log = FakeLog.new(),
  Signals = FakeSignals.new(),
  Stdin = FakeStdin { input: [], stays_open: true },
  Stdout, Console = FakeStdout.new(),
  Terminal = FakeTerminal.new()

// For src/quitting.tests, which has the tests of when Q quits.
pub fn play_on_terminal(edit state: Game) -> ui.Ending { run_on_screen(edit state) }

test "q quits, and the terminal is put back" {
  // If the q were lost, the program would rightly keep running.
  run_as_written()
  Stdin.after(1s, " ")
  Stdin.after(2s, "qq")
  expect main() == 0 and Terminal.mode is :normal
  expect Stdout.out.contains("Monday")
}

test "Ctrl-C isn't a success" {
  run_as_written()
  Stdin.after(1s, "\x03")
  expect main() == 130
}

test "the terminal is put back after SIGTERM" {
  run_as_written()  // If the signal were lost, the program would rightly keep running.
  Signals.after(1s, :term)
  _ = main()
  expect Terminal.mode is :normal and Signals.exit_signal == :term
}

test "it says so if there's no terminal" {
  Terminal.attached = false
  expect main() == 1 and Log.lines.any(line => line.contains("can't use the terminal"))
}

// This is here because a ui.Session takes no more keys after Ctrl-Z.
test "the game comes back from Ctrl-Z paused, and can carry on" {
  run_as_written()
  var state = Game.new(1)
  Stdin.after(1s, " ")
  Stdin.after(2025ms, "\x1a")
  Stdin.after(1h, " ")
  Stdin.after(1h + 1025ms, "qq")
  expect run_on_screen(edit state) is :quit and state.shift.now == 40
}

test "Esc pauses, even if another key follows at once" {
  run_as_written()
  var state = Game.new(1)
  Stdin.after(1s, " ")
  Stdin.after(2025ms, "\x1b3")
  Stdin.after(1m, "qq")
  expect run_on_screen(edit state) is :quit and state.shift.now == 20
}

test "a Backspace that's sent as Ctrl-H clears a car's stops, but not in a pause" {
  run_as_written()
  (keys, stops) = each((" 34\x08", ""), (" 34 \x08", "34"))
  var state = Game.new(7)
  Stdin.after(1s, keys)
  Stdin.after(1225ms, "qq")
  expect run_on_screen(edit state) is :quit and keys_of(state.shift.cars[0].stops) == stops
}

test "a resize of the terminal stops the clock" {
  run_as_written()
  var state = Game.new(1)
  Stdin.after(1s, " ")
  Terminal.after(2025ms, 100, 30)
  Signals.after(2025ms, :winch)
  Stdin.after(1h, "qq")
  expect run_on_screen(edit state) is :quit and state.shift.now == 20
}

fn printed_report(state: Game) -> Text {
  "{report.title(state)}\n{report.lines(state).join("\n")}\n"
}

test "quitting in the middle of a shift prints the report, and so does Ctrl-C" {
  run_as_written()
  (keys, exit_code): (Str, u8) = each(("qq", 0), ("\x03", 130), (" \x03", 130), ("q\x03", 130))
  var expected = Game.new(7)
  expected.apply(:play)
  for _ in 0..200 { expected.apply(:tick) }

  Env.arguments = ["--seed", "7"]
  Stdin.after(1s, " ")
  Stdin.after(11025ms, keys)
  expect main() == exit_code and Terminal.mode is :normal
  expect Stdout.out.contains("Monday at 7:12: you clocked out early\n")
  expect Stdout.out.contains("\nEveryone ") and Stdout.out.contains("\nGave up: 0 no car, ")

  // It comes last, or it would be lost along with the game's screen.
  expect Stdout.out.ends_with(printed_report(expected))
}

test "--seed chooses the guests, and a shift that's ignored is lost" {
  run_as_written()
  var expected = Game.new(7)
  expected.apply(:play)
  while expected.stage is :running { expected.apply(:tick) }

  Env.arguments = ["--seed", "7"]
  Stdin.after(1s, " ")
  Stdin.after(5m, "qq")
  expect main() == 0 and expected.stage == :report(:lost)
  expect Stdout.out.ends_with(printed_report(expected))
}

test "README.md's first morning prints the report that it shows" {
  run_as_written()
  Env.arguments = ["--seed", "7"]
  Stdin.after(1s, " 4")
  Stdin.after(8325ms, "QQ")
  expect main() == 0
  expect Stdout.out.contains(
    "\nEveryone                5          1          0          0          4\n"
  )
  expect Stdout.out.ends_with("\nToday 20 + bonus 0 + earlier mornings 0 = score 20\n")
}

test "a wrong option is refused in one line, without taking over the screen" {
  Env.arguments =
    each(["--seed", "abc"], ["--seed", "-1"], ["--seed", "18446744073709551616"], ["--fast"])

  expect main() == 2 and Stdout.out.is_empty() and Terminal.mode is :normal
  expect Log.lines.size == 1 and Log.lines[0].ends_with("(see --help)")
}

test "the largest seed is taken, and leaving Monday's briefing prints no report or score" {
  run_as_written()
  (key, exit_code): (Str, u8) = each(("Q", 0), ("\x03", 130))
  Env.arguments = ["--seed", "18446744073709551615"]
  Stdin.after(1s, key)
  expect main() == exit_code and Stdout.out.contains("HOTEL ELEVATOR RUSH: Monday")
  expect Console.print never called
}

// All that's drawn and printed in the first ten seconds of a game.
fn opening() -> List<u8> {
  start = Stdout.out.size
  Stdin.after(1s, " ")
  Stdin.after(11025ms, "qq")
  expect main() == 0
  copy Stdout.out[start..]
}

test "each game has new guests, unless it's given a seed" {
  run_as_written()
  expect opening() != opening()
  Env.arguments = ["--seed", "7"]
  expect opening() == opening()
}

test "leaving before the next morning starts still prints the score, whatever was spent" {
  run_as_written()
  var expected = Game.new(7)
  expected.apply(:play)
  Stdin.after(1s, " ")
  while expected.stage is :running {
    morning = expected.shift
    if morning.now % 20 == 0 {
      keys = dispatcher.next_keys(morning)
      if not keys.is_empty() { Stdin.after(1025ms + 50ms * morning.now, keys) }
      dispatcher.give_order(edit expected)
    }

    expected.apply(:tick)
  }

  Env.arguments = ["--seed", "7"]
  Stdin.after(5m, each("\rqq", "\rs2qq", "\rQ1QQ"))
  expect main() == 0 and expected.stage == :report(:survived)
  expect Stdout.out.ends_with("Score {expected.score().with_commas()}\n")
}

// How long the terminal will be over each of the game's next frames, as on a bad connection.
type Delays { left: List<Duration> }

fn Delays.next(edit self) -> Duration {
  if @left.is_empty() { 0s } else { @left.remove(0) }
}

shared port Lag = Delays { next }

type SlowOutput { slow_from: MonotonicTime }

SlowOutput is Stdout {
  forward write, flush

  fn write_unbuffered(self, data: [u8], more_ms: Int) -> Stdout.write_unbuffered {
    delay = if Clock.monotonic() < @slow_from { 0s } else { Lag.next() }
    if delay > 0s and tasks.sleep(delay) is not :woke { return :canceled }
    Stdout.write_unbuffered(data, more_ms)
  }
}

// Starts a morning, and quits after this long.
fn play_with_delays(delays: List<Duration>, length: Duration) -> Game {
  var state = Game.new(7)
  Stdin.after(1s, " ")
  Stdin.after(1s + length, "qq")
  with Lag = Delays { left: delays }, Stdout = SlowOutput { slow_from: Clock.monotonic() + 1s } {
    expect run_on_screen(edit state) is :quit
  }

  state
}

test "a morning isn't lost while the terminal is frozen" {
  run_as_written()
  state = play_with_delays([0s, 1m], 62s)
  expect state.shift.complaints() == 0 and state.stage is :paused(_) and state.is_asking_to_quit
}

test "the clock runs for just the time that the terminal keeps up, however it stalls" (
  lags: [u16],
) {
  run_as_written()
  delays = lags.first_items(8).map(lag => Duration.from_ms(lag))
  stalled = Duration.from_ms(delays.sum(delay => delay.ms()))
  state = play_with_delays(delays, stalled + 10025ms)

  // Ten seconds are 200 ticks. Each delay may add the tick that was due in it, and a part of one.
  expect 200 <= state.shift.now <= 200 + 2 * delays.size
}
