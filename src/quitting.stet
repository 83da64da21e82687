// All that the screen says about Q. src/view only chooses where it goes.
import ./game { Game }

// What Q would do if it were pressed now.
table NextQ | hint: Str               | key_label: Str {
  quits     | "Q to quit"             | "Q quit"
  asks      | "Q twice to quit"       | "QQ quit"
  answers   | "Press Q again to quit" | "Q quit"
}

fn next_q(state: Game) -> NextQ {
  if state.is_asking_to_quit { :answers } else if state.may_quit() { :quits } else { :asks }
}

// For the line of keys.
pub fn key_label(state: Game) -> Text { next_q(state).key_label }

// For a stage where quitting is all that's left to do.
pub fn hint(state: Game) -> Text { next_q(state).hint }

// `way_on` says how to keep playing. It comes first, unless Q has just asked.
pub fn prompt(state: Game, way_on: Str) -> Text {
  if next_q(state) is :answers {
    "{hint(state)}, or {way_on}"
  } else {
    "{way_on}, or {hint(state)}"
  }
}

// The question by itself, for as long as it stands.
pub fn question(state: Game) -> Text? {
  if next_q(state) is :answers { "{hint(state)}." } else { none }
}

// Adds a line about Q. The question goes first, so that it shows even if there's only one row.
pub fn lines_with_hint(state: Game, lines: [Text]) -> List<Text> {
  if question(state) is some(asked) { [asked] + lines } else { lines + ["{hint(state)}."] }
}
