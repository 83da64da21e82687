// Notices when the terminal isn't keeping up with what's drawn on it.
//
// term_ui holds its timers for a stalled terminal for only half a second. After that they run on,
// though the player can't see what they do.
import screen_io { ScreenIo }

pub type Backlog { frames: Size }

pub fn Backlog.new() -> Backlog { Backlog { frames: 0 } }

fn Backlog.begin_frame(edit self) { @frames += 1 }

fn Backlog.end_frame(edit self) { @frames -= 1 }

fn Backlog.is_behind(self) -> Bool { @frames > 0 }

// The frames that are still on their way to the terminal.
pub shared port Drawing = Backlog { begin_frame, end_frame, is_behind }

// Passes everything on to the terminal, and keeps `Drawing` up to date.
pub data Watched {}

pub Watched is ScreenIo {
  forward size, palette, is_full_screen, hold, release, write, read, wait_for_resize, suspend

  fn draw(self, text: Str) -> ScreenIo.draw {
    Drawing.begin_frame()
    outcome = ScreenIo.draw(text)
    Drawing.end_frame()
    outcome
  }
}
