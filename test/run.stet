// Types into the built program, PROGRAM, on a terminal of its own, and checks what it draws.
//
// It delivers one guest in real time, pauses and quits. Whole screens are tested in src/.
import exec
import net
import settings
import tasks
import extra/tui

// Plays the program's output on `screen`, which is a terminal emulator, until that shows `text`,
// or until it no longer does.
fn wait_for(terminal: net.Conn, edit screen: tui.Pane, text: Str, is_gone: Bool = false) {
  while screen.frame(0).text().contains(text) == is_gone {
    output = tasks.limit_waits(10s, () => terminal.next()) catch _ { none }
    _ = screen.push(output else panic("it stalled at {text}, showing {screen.frame(0).text()}"))
  }
}

fn main() {
  program = settings.program("PROGRAM") else panic("PROGRAM isn't set")
  options = exec.Start {
    input: :terminal,
    output: :terminal,
    rows: 24,
    columns: 80,
    input_permit: exec.any_input(),
  }

  :started(child) = exec.start(program, options) else panic("it didn't start")
  terminal = Exec.stream(child, :input) else panic("it has no terminal")
  var screen = tui.Pane.new(80, 24, 0)
  wait_for(terminal, edit screen, "HOTEL ELEVATOR RUSH")
  terminal.add(" ".bytes)

  // The first guest is always on one of the four bedroom floors, going down.
  wait_for(terminal, edit screen, "▼")
  terminal.add("a1s2d3f4".bytes)
  wait_for(terminal, edit screen, "[ F  ]")

  // The guest pays on getting off.
  wait_for(terminal, edit screen, "Score 0", is_gone: true)

  terminal.add(" ".bytes)
  wait_for(terminal, edit screen, "PAUSED")
  clock = copy screen.frame(0).text().words().get(1) else panic("it shows no clock")
  _ = tasks.sleep(2s)
  terminal.add("q".bytes)
  wait_for(terminal, edit screen, "Press Q again to quit")
  terminal.add("q".bytes)
  wait_for(terminal, edit screen, "Monday at {clock}: you clocked out early")
  wait_for(terminal, edit screen, "Everyone")

  // Read to the end, since it can't end while the terminal's buffer is full.
  while tasks.limit_waits(10s, () => terminal.next()) is not none {}
  if not exec.wait_for_end(child) is :exited(0) { panic("it didn't end cleanly") }
}
