// What the screen shows, and what each key does.
import extra/term_ui as ui
import extra/tui { Frame }
import ./briefing
import ./building { car_labels, floor_labels }
import ./cutaway
import ./game { Command, Game }
import ./guest { ticks_per_second }
import ./hall
import ./paint { Area, bold, ink, solid }
import ./quitting
import ./refit { Refit }
import ./report
import ./shift { Outcome, max_complaints }
import ./week { checkout_time, clock_text, closing_time }
import ./workshop

// The tallest hotel fits in this, with one row for each floor.
const min_columns = 80
const min_rows = 18

fn is_large_enough(size: (Int, Int)) -> Bool { size.0 >= min_columns and size.1 >= min_rows }

// This runs again after every key or timer, so the game changes only inside a handler.
//
// The caller passes the terminal's size. `ui.with_size` learns of a resize only after the timers
// have run, which would let one more tick through. `is_behind` says that the terminal hasn't yet
// taken the last frame.
pub fn show(edit state: Game, size: (Int, Int), is_behind: Bool) {
  fits = is_large_enough(size)
  if ui.has_changed("size", "{size}") or fits != state.fits_screen { state.apply(:resize(fits)) }

  ui.intercept_keys(event => handle_key(edit state, event))

  // The timer exists only while the game runs, so it starts afresh after a pause. A beat that the
  // player wouldn't see is dropped, so a stalled terminal slows the game down and drains nobody.
  is_due = state.stage is :running and ui.every("tick", 1s / ticks_per_second)
  if is_due and not is_behind { state.apply(:tick) }

  ui.canvas((edit frame) => draw(edit frame, state))
}

// Returns whether the key was used up.
fn handle_key(edit state: Game, event: tui.Event) -> Bool {
  match event {
    // Ctrl-Z goes on to suspend the program, which then comes back paused.
    :key(:char('z'), :ctrl) => {
      state.apply(:pause(:by_player))
      return false
    }
    // Some terminals send Backspace as Ctrl-H.
    :key(:char('h'), :ctrl) => return handle_key(edit state, :key(:backspace, :plain))
    :key(:char('q' | 'Q'), :plain) => {
      if state.may_quit() { ui.quit() } else { state.apply(:ask_to_quit) }
    }
    :key(key, :plain) if command_for(state, key) is some(command) => state.apply(command)
    else => {
      state.apply(:stay)
      return false
    }
  }

  true
}

fn command_for(state: Game, key: tui.Key) -> Command? {
  match key {
    :char(' ' | 'p' | 'P') => if state.stage is :running { :pause(:by_player) } else { :play }
    :escape => :pause(:by_player)
    :enter => :next_morning
    :char('x' | 'X') | :backspace => :clear_stops
    :char('t' | 'T') => :toggle_turn
    :char(digit) if state.stage is :briefing and digit is '1'..='9' => {
      :trade(try Refit.all.get(Int(digit) - Int('1')))
    }
    :char(typed) => {
      label = typed.upper_ascii()
      if car_labels.find(label) is some(id) { return :choose(id) }
      :toggle_stop(try floor_labels.find(label))
    }
    else => none
  }
}

fn draw(edit frame: Frame, state: Game) {
  screen = Area { left: 0, top: 0, width: frame.columns, height: frame.rows }
  paint.fill(edit frame, screen, ink(paint.chalk))
  if not is_large_enough((frame.columns, frame.rows)) { return draw_too_small(edit frame, state) }

  draw_header(edit frame, state)
  cutaway.draw(
    edit frame,
    Area { ..screen, top: 1, height: screen.height - 3 },
    state.shift,
    state.chosen,
  )
  draw_footer(edit frame, state)
  match state.stage {
    :briefing => draw_briefing(edit frame, state)
    :report(outcome) => draw_report(edit frame, state, outcome)
    :running | :paused(_) => {}
  }
}

fn draw_briefing(edit frame: Frame, state: Game) {
  title = "HOTEL ELEVATOR RUSH: {state.shift.day.title}"
  var lines = briefing.lines(state.shift.day)
  if state.is_in_workshop() { lines += [""] + workshop.lines(state) }
  paint.put_card(edit frame, title, paint.gold, lines, quitting.prompt(state, "Space to start"))
}

// Only Enter leaves the report, so the keys that were meant for the cars can't skip it.
fn draw_report(edit frame: Frame, state: Game, outcome: Outcome) {
  (accent, keys) = match outcome {
    :survived if state.is_won() => (paint.gold, quitting.hint(state))
    :survived => (paint.green, quitting.prompt(state, "Enter for the next morning"))
    :lost => (paint.red, quitting.prompt(state, "Enter to try this morning again"))
  }

  paint.put_card(edit frame, report.title(state), accent, report.lines(state), keys)
}

fn draw_too_small(edit frame: Frame, state: Game) {
  needs: List<Text> = ["Paused: the hotel needs", "{min_columns} columns and {min_rows} rows."]
  for row, line in quitting.lines_with_hint(state, needs) {
    frame.put(0, row, line, ink(paint.chalk))
  }
}

fn draw_header(edit frame: Frame, state: Game) {
  now = state.shift.now
  rush = if now < checkout_time {
    "Breakfast"
  } else if now < closing_time {
    "Checkout"
  } else {
    "Last guests"
  }

  frame.put(1, 0, "{state.shift.day.title} {clock_text(now)}", bold(paint.chalk))
  frame.put(17, 0, rush, ink(paint.gold))
  frame.put(29, 0, "─".repeat(12), ink(paint.faint))
  frame.put(29, 0, "━".repeat(min(now, closing_time) * 12 / closing_time), ink(paint.gold))
  frame.put(43, 0, "Score {state.score().with_commas()}", bold(paint.chalk))

  // A group that gives up together can take the count past the limit.
  marks = min(state.shift.complaints(), max_complaints)
  left = frame.columns - max_complaints - 1
  frame.put(left - 11, 0, "Complaints {"·".repeat(max_complaints)}", ink(paint.steel))
  frame.put(left, 0, "!".repeat(marks), solid(paint.red))
}

// What's shown in place of the line of keys.
fn banner(state: Game) -> Text? {
  match state.stage {
    :paused(:by_player) => "PAUSED.  {quitting.prompt(state, "Space to carry on")}."
    :paused(:by_resize) => "PAUSED, since the window changed size.  Space carries on."
    :briefing | :running | :report(_) => quitting.question(state)
  }
}

fn draw_footer(edit frame: Frame, state: Game) {
  hall.draw_legend(edit frame, frame.rows - 2)
  row = frame.rows - 1
  if banner(state) is some(message) {
    paint.fill_row(edit frame, row, solid(paint.gold))
    return paint.put_centered(edit frame, row, message, solid(paint.gold))
  }

  floors = floor_labels[..=state.shift.day.top_floor].map(label => "{label}").join("")
  quit = quitting.key_label(state)
  keys = if state.is_in_workshop() {
    "A S D F car   1234 buy/sell   Space start   {quit}"
  } else {
    "A S D F car  {floors} add/cancel stop  X clear  T turn  Space pause  {quit}"
  }

  paint.put_centered(edit frame, row, keys, ink(paint.chalk))
}
