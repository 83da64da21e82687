// A player who presses keys and reads the screen. A Session runs the view with no terminal.
import extra/term_ui as ui
import extra/tui { Frame }
import ./dispatcher
import ./game { Game }
import ./openings { Openings }
import ./refit { Fleet }
import ./traffic { Arrival }
import ./view
import ./week { Day }

pub const smallest_window = (80, 18)

pub data Player { game: Game, size: (Int, Int), session: ui.Session, openings: Openings }

// The first frame is drawn at once.
pub fn Player.new(take game: Game = Game.new(1), size: (Int, Int) = (80, 24)) -> Player {
  var player = Player { game, size, session: ui.Session.new(size), openings: Openings() }
  _ = player.frame()
  player
}

pub fn Player.frame(edit self) -> Frame {
  @session.render((edit provider) => with ui.View = edit provider {
    view.show(edit @game, @size, is_behind: false)
  })
}

pub fn Player.screen(edit self) -> Text { @frame().text() }

// One row of the screen, from this column on.
pub fn Player.row(edit self, index: Int, from: Int = 0) -> Text {
  @screen().lines()[index].char_list()[from..].map(char => "{char}").join("")
}

// Whether the screen has these words in a row, however far apart they are.
pub fn Player.shows(edit self, words: Str) -> Bool {
  @screen().lines().any(line => "{line.words().list().join(" ")} ".contains("{words} "))
}

pub fn Player.press(edit self, keys: Str) {
  @session.send_keys(keys, uses_alt: false)
  _ = @frame()
}

pub fn Player.resize(edit self, size: (Int, Int)) {
  @resize_without_drawing(size)
  _ = @frame()
}

// The game then learns of the new size in the same frame as the next key or tick.
pub fn Player.resize_without_drawing(edit self, size: (Int, Int)) {
  @size = size
  @session.resize(size)
}

// Lets the view's own timer send the ticks, and draws each of them.
pub fn Player.wait(edit self, ticks: Int) {
  for _ in 0..ticks {
    @session.advance(50ms)
    _ = @frame()
  }
}

// Ticks the game without drawing it, and logs its openings. Times count from the first tick, on
// which the cars set off.
pub fn Player.run_until(edit self, time: Duration) {
  for now in @game.shift.now..=time.ms() / 50 {
    @game.apply(:tick)
    @openings.note(@game.shift.cars, now)
  }
}

// The player has just started the morning.
pub fn playing(take game: Game = Game.new(1), size: (Int, Int) = (80, 24)) -> Player {
  var player = Player(game, size)
  player.press(" ")
  player
}

// The same, with these guests and refits, in the smallest window.
pub fn playing_with(day: Day, arrivals: [Arrival] = [], fleet: Fleet = Fleet.new()) -> Player {
  playing(game.staged(day, arrivals, fleet), smallest_window)
}

// The robot has played the mornings before this one, and the window is the smallest.
pub fn at_briefing(day: Day) -> Player {
  var state = Game.new(1)
  while state.shift.day != day {
    state.apply(:play)
    while state.stage is :running {
      dispatcher.give_order(edit state)
      for _ in 0..10 { state.apply(:tick) }
    }

    state.apply(:next_morning)
  }

  Player(state, smallest_window)
}

// Each stage that a test may start from.
pub type Start =
  | monday_briefing
  | workshop
  | running
  | paused
  | lost_monday
  | survived_monday
  | lost_sunday
  | won

// The window is the smallest.
pub fn player_at(start: Start) -> Player {
  var state = match start {
    :monday_briefing => Game.new(1)
    :workshop => game.workshop_with(3170)
    :running | :paused => game.under_way()
    :lost_monday => game.lost_on(:monday)
    :survived_monday => game.survived(:monday)
    :lost_sunday => game.lost_on(:sunday)
    :won => game.survived(:sunday)
  }

  if start is :paused { state.apply(:pause(:by_player)) }
  Player(state, smallest_window)
}

// Any key but Q: keys that the game uses, keys that it doesn't, keys with Ctrl or Shift, and a
// pasted Q.
pub const other_keys: List<Text> = [
  " ", "p", "\r", "\x1b", "s", "1", "3", "x", "t", "\x7f", "w", "é", "\t", "\x1b[A", "\x1b[Z",
  "\x1bOQ", "\x08", "\x0c", "\x11", "\x1b[200~q\x1b[201~",
]

// Chooses one of those for a drawn number.
pub fn other_key(choice: u8) -> Text { other_keys[Int(choice) % other_keys.size] }
