// elevator-rush [--seed N]
//
// Runs the game on the terminal until the player quits, and then prints the closing report.
import cli
import io
import screen_io { ScreenIo }
import terminal
import extra/term_ui as ui
import ./display { Backlog, Drawing, Watched }
import ./game { Game }
import ./report
import ./view

// Direct four elevators through a hotel's morning rush.
data Options {
  seed: u64?,  // play the same guests each time
}

Options is cli.Cli { seed as "--seed N" }

// How long the program has to finish after a signal such as SIGTERM.
const time_to_stop = 5s

// Without `uses_alt: false`, a key that's pressed right after Esc would be lost.
const screen_options = ui.Options { uses_mouse: false, uses_alt: false }

fn run_view(edit state: Game) -> ui.Ending {
  with Drawing = Backlog.new(), ScreenIo = Watched {} {
    ui.run(edit state, screen_options, (edit draft, edit provider) => with ui.View = edit provider {
      view.show(edit draft, ScreenIo.size(), Drawing.is_behind())
    })
  }
}

// Takes over the terminal, runs the view until it ends, and then puts the terminal back.
fn run_on_screen(edit state: Game) -> ui.Ending {
  (ending, received) = terminal.full_screen(time_to_stop, screen => with ScreenIo = screen.io() {
    run_view(edit state)
  })

  // If a signal stopped the program, it exits by that signal once main has returned.
  if received is some(signal) { Signals.exit_with_signal(signal) }
  ending
}

fn main() -> u8 {
  options = cli.read<Options>("elevator-rush") catch e { return cli.report(e) }
  var state = Game.new(options.seed else u64(Random.below(Int.max_value())))
  ending = run_on_screen(edit state) catch e {
    return io.report(1, "elevator-rush: can't use the terminal: {e}")
  }

  // Before a morning starts, there's nobody to account for, but there may be a score.
  if state.stage is not :briefing {
    Console.print(report.title(state))
    for line in report.lines(state) { Console.print(line) }
  } else if state.score() > 0 {
    Console.print("Score {state.score().with_commas()}")
  }

  match ending {
    :quit => 0
    :interrupted => 130  // as a shell reports Ctrl-C
  }
}
