// The picture of one floor's hall. Its line starts at the elevators, on the left.
import extra/tui { Color, Frame, Run, Style }
import ./building { Floor, floor_labels }
import ./furniture
import ./guest { Guest, Kind, Mood, Reason, ticks_per_second }
import ./paint { Area, bold, ink, solid }
import ./score
import ./shift { Shift }

table mood_color(mood: Mood) -> Color {
  :calm     => paint.green
  :restless => paint.gold
  :furious  => paint.red
}

table badge(kind: Kind) -> Str {
  :regular   => " "
  :executive => "$"
  :cart      => "###"
  :tourist   => "&"
}

table squeezed_badge(kind: Kind) -> Str {
  :executive           => "$"
  :cart                => "#"
  :regular or :tourist => ""
}

// A guest's head and body. The pose shows the mood even where there's no color.
table figure(kind: Kind, mood: Mood) -> [Str; 2] {
  :cart | :calm     => ["▗▄ o ", `o═/|\`]
  :cart | :restless => ["▗▄ o ", "o═<|>"]
  :cart | :furious  => [`▗▄\o/`, "o═ Λ "]
  _     | :calm     => [" o ", `/|\`]
  _     | :restless => [" o ", "<|>"]
  _     | :furious  => [`\o/`, " Λ "]
}

table mark(reason: Reason) -> Str {
  :wrong_way => "↕"
  :no_room   => "×"
}

table explanation(reason: Reason) -> Str {
  :wrong_way => "wrong way"
  :no_room   => "no room"
}

// Marks come in this order wherever they're listed, after a count and in the legend. Spelled out
// after a line, the reasons come the other way around. Nothing depends on the difference, but it's
// what players see, so making the two agree would change the picture.
const order_of_marks: [Reason; 2] = [:no_room, :wrong_way]
const order_of_words: [Reason; 2] = [:wrong_way, :no_room]

table room_name(floor: Floor) -> Str {
  building.lobby          => "Lobby"
  building.breakfast_room => "Breakfast"
  building.roof_suite     => "Suite"
  else                    => ""
}

// The columns by the elevators that are never furnished.
const landing = 6

pub fn draw(edit frame: Frame, area: Area, wall: Color, morning: Shift, floor: Floor) {
  line_end = draw_line(edit frame, area, wall, morning.crowd.line_at(floor), morning.now)

  paid = recent_points(morning, floor)
  (sign, style) = if paid > 0 {
    ("+{paid}", bold(paint.green, wall))
  } else {
    (copy room_name(floor), ink(paint.faint, wall))
  }

  left = area.right() - sign.char_count() - 1
  if left > line_end { frame.put(left, area.bottom_row(), sign, style) }

  furnished = Area {
    ..area,
    left: area.left + landing,
    width: area.width - landing - room_name(floor).size - 2,
  }

  furniture.draw(edit frame, furnished, wall, floor, free_from: line_end + 1, free_to: left - 1)
}

fn anyone_shows(guests: [Guest], reason: Reason) -> Bool {
  guests.any(each => each.place == :waiting(reason))
}

// Spells out each mark that a guest in this line is showing.
fn reasons_text(line: [Guest]) -> Text {
  order_of_words
    .filter(reason => anyone_shows(line, reason))
    .map(reason => " {explanation(reason)}")
    .join(",")
}

// Each mark that any of these guests is showing, once.
fn marks_text(guests: [Guest]) -> Text {
  order_of_marks
    .filter(reason => anyone_shows(guests, reason))
    .map(reason => copy mark(reason))
    .join("")
}

fn recent_points(morning: Shift, floor: Floor) -> Int {
  morning.crowd.guests
    .filter(each => each.trip.to == floor)
    .filter(each => each.place is :delivered(time) and morning.now - time <= ticks_per_second)
    .sum(each => score.points(each))
}

fn tag(waiting: Guest, is_squeezed: Bool) -> Text {
  (trip, label) = (waiting.trip, floor_labels[waiting.trip.to])
  if is_squeezed { return "{squeezed_badge(trip.kind)}{label}" }
  "{badge(trip.kind)}{label}{trip.direction().arrow}"
}

// A tag is followed by a column for its mark.
fn tag_width(waiting: Guest, is_squeezed: Bool) -> Int {
  tag(waiting, is_squeezed).char_count() + 1
}

// The ways to draw a line, from the best to the worst.
type Form =
  // Full tags, and then the reasons in words.
  | explained
  | full
  | squeezed
  // This many squeezed tags, and then a count of the rest.
  | counted(Size)

// The first form that fits.
fn choose_form(line: [Guest], width: Size) -> Form {
  full_width = line.sum(each => tag_width(each, false))
  if full_width + reasons_text(line).size <= width { return :explained }
  if full_width <= width { return :full }
  if line.sum(each => tag_width(each, true)) <= width { return :squeezed }
  :counted(tags_before_count(line, width))
}

// How many squeezed tags fit, with room after them to count the rest and show their marks.
fn tags_before_count(line: [Guest], width: Size) -> Size {
  var used = 0
  for at, each in line {
    used += tag_width(each, true)
    rest = line[at + 1..]
    if used + "+{rest.size}{marks_text(rest)}".char_count() > width { return at }
  }

  line.size
}

// Returns the first column that the line leaves free. A counted line leaves none, however short its
// count is, so for that it's the hall's edge.
fn draw_line(edit frame: Frame, area: Area, wall: Color, line: [Guest], now: Size) -> Int {
  match choose_form(line, area.width) {
    :explained => {
      left = draw_guests(edit frame, area, wall, line, now, is_squeezed: false)
      reasons = reasons_text(line)
      frame.put(left, tag_row(area), reasons, bold(paint.lamp, wall))
      left + reasons.size
    }
    :full => draw_guests(edit frame, area, wall, line, now, is_squeezed: false)
    :squeezed => draw_guests(edit frame, area, wall, line, now, is_squeezed: true)
    :counted(shown) => {
      left = draw_guests(edit frame, area, wall, line[..shown], now, is_squeezed: true)
      draw_count(edit frame, Area { ..area, left }, wall, line[shown..])
      area.right()
    }
  }
}

// Returns the column after the last one's mark.
fn draw_guests(
  edit frame: Frame,
  area: Area,
  wall: Color,
  guests: [Guest],
  now: Size,
  is_squeezed: Bool,
) -> Int {
  var left = area.left
  for each in guests {
    draw_guest(edit frame, Area { ..area, left }, wall, each, is_squeezed, now)
    left += tag_width(each, is_squeezed)
  }

  left
}

// `+N` has the color of the worst mood that it counts, and is followed by its guests' marks.
fn draw_count(edit frame: Frame, area: Area, wall: Color, counted: [Guest]) {
  worst = counted.map(each => each.mood()).max_by(mood => Int(mood)) else panic("nobody is counted")
  count = "+{counted.size}"
  frame.put(area.left, tag_row(area), count, bold(mood_color(worst), wall))
  frame.put(area.left + count.size, tag_row(area), marks_text(counted), bold(paint.lamp, wall))
}

// A guest is up to three rows tall: the tag, the head and the body.
fn tag_row(area: Area) -> Int { max(area.top, area.bottom_row() - 2) }

fn draw_guest(
  edit frame: Frame,
  area: Area,
  wall: Color,
  waiting: Guest,
  is_squeezed: Bool,
  now: Size,
) {
  (row, text, mood) = (tag_row(area), tag(waiting, is_squeezed), waiting.mood())
  color = mood_color(mood)
  is_blinking = mood is :furious and now / 5 % 2 == 1
  frame.put(area.left, row, text, if is_blinking { bold(color, wall) } else { solid(color) })
  if waiting.place is :waiting(some(reason)) {
    frame.put(area.left + text.char_count(), row, mark(reason), bold(paint.lamp, wall))
  }

  parts = if is_squeezed { ["o", "Λ"] } else { figure(waiting.trip.kind, mood) }
  for i, part in parts[..area.bottom_row() - row] {
    frame.put(area.left, row + 1 + i, part, ink(color, wall))
  }
}

pub fn draw_legend(edit frame: Frame, row: Int) {
  var runs = Mood.all.map(mood => Run { text: " {mood.name} ", style: solid(mood_color(mood)) })
  signs = [Kind.executive, :cart, :tourist].map(kind => (badge(kind), kind.name))
    + order_of_marks.map(reason => (mark(reason), explanation(reason)))

  // The gaps close up in a narrow window.
  spare = frame.columns
    - tui.row_width(runs)
    - signs.sum(((sign, meaning)) => "{sign} {meaning}".char_count())
  gap = " ".repeat(min(spare / signs.size, 3))
  for (sign, meaning) in signs {
    runs.push(Run { text: "{gap}{sign}", style: bold(paint.lamp) })
    runs.push(Run { text: " {meaning}", style: ink(paint.steel) })
  }

  frame.put_row((frame.columns - tui.row_width(runs)) / 2, row, runs)
}
