// The picture of one floor's hall. Its line starts at the elevators, on the left.
import extra/tui { Color, Frame, Run, Style }
import ./building { Floor, floor_labels }
import ./furniture
import ./guest { Guest, Kind, Mood, Reason, ticks_per_second }
import ./paint { Area, bold, ink, solid }
import ./score
import ./shift { Shift }

table mood_color(mood: Mood) -> Color {
  :calm     => paint.green
  :restless => paint.gold
  :furious  => paint.red
}

table badge(kind: Kind) -> Str {
  :regular   => " "
  :executive => "$"
  :cart      => "###"
  :tourist   => "&"
}

table squeezed_badge(kind: Kind) -> Str {
  :executive           => "$"
  :cart                => "#"
  :regular or :tourist => ""
}

// A guest's head and body. The pose shows the mood even where there's no color.
table figure(kind: Kind, mood: Mood) -> [Str; 2] {
  :cart | :calm     => ["▗▄ o ", `o═/|\`]
  :cart | :restless => ["▗▄ o ", "o═<|>"]
  :cart | :furious  => [`▗▄\o/`, "o═ Λ "]
  _     | :calm     => [" o ", `/|\`]
  _     | :restless => [" o ", "<|>"]
  _     | :furious  => [`\o/`, " Λ "]
}

table mark(reason: Reason) -> Str {
  :wrong_way => "↕"
  :no_room   => "×"
}

table explanation(reason: Reason) -> Str {
  :wrong_way => "wrong way"
  :no_room   => "no room"
}

table room_name(floor: Floor) -> Str {
  building.lobby          => "Lobby"
  building.breakfast_room => "Breakfast"
  building.roof_suite     => "Suite"
  else                    => ""
}

// The columns by the elevators that are never furnished.
const landing = 6

pub fn draw(edit frame: Frame, area: Area, wall: Color, morning: Shift, floor: Floor) {
  line_end = draw_line(edit frame, area, wall, morning.crowd.line_at(floor), morning.now)

  paid = recent_points(morning, floor)
  (sign, style) = if paid > 0 {
    ("+{paid}", bold(paint.green, wall))
  } else {
    (copy room_name(floor), ink(paint.faint, wall))
  }

  left = area.right() - sign.char_count() - 1
  if left > line_end { frame.put(left, area.bottom_row(), sign, style) }

  furnished = Area {
    ..area,
    left: area.left + landing,
    width: area.width - landing - room_name(floor).size - 2,
  }

  furniture.draw(edit frame, furnished, wall, floor, free_from: line_end + 1, free_to: left - 1)
}

fn anyone_shows(guests: [Guest], reason: Reason) -> Bool {
  guests.any(each => each.place == :waiting(reason))
}

// Spells out each mark that a guest in this line is showing.
fn reasons_text(line: [Guest]) -> Text {
  Reason.all
    .filter(reason => anyone_shows(line, reason))
    .map(reason => " {explanation(reason)}")
    .join(",")
}

// Each mark that any of these guests is showing, once.
fn marks_text(guests: [Guest]) -> Text {
  [Reason.no_room, :wrong_way]
    .filter(reason => anyone_shows(guests, reason))
    .map(reason => copy mark(reason))
    .join("")
}

fn recent_points(morning: Shift, floor: Floor) -> Int {
  morning.crowd.guests
    .filter(each => each.trip.to == floor)
    .filter(each => each.place is :delivered(time) and morning.now - time <= ticks_per_second)
    .sum(each => score.points(each))
}

fn tag(waiting: Guest, is_squeezed: Bool) -> Text {
  (trip, label) = (waiting.trip, floor_labels[waiting.trip.to])
  if is_squeezed { return "{squeezed_badge(trip.kind)}{label}" }
  "{badge(trip.kind)}{label}{trip.direction().arrow}"
}

// A tag is followed by a column for its mark.
fn tag_width(waiting: Guest, is_squeezed: Bool) -> Int {
  tag(waiting, is_squeezed).char_count() + 1
}

// Draws a line in the first form that fits, and returns the column after it. The reasons' words
// give way first. Then the tags are squeezed, and if that isn't enough, the rest of the line is
// counted.
fn draw_line(edit frame: Frame, area: Area, wall: Color, line: [Guest], now: Size) -> Int {
  full_width = line.sum(each => tag_width(each, false))
  is_squeezed = full_width > area.width
  is_cut = line.sum(each => tag_width(each, true)) > area.width
  shown = if is_cut { tags_before_count(line, area.width) } else { line.size }

  var left = area.left
  for each in line[..shown] {
    draw_guest(edit frame, Area { ..area, left }, wall, each, is_squeezed, now)
    left += tag_width(each, is_squeezed)
  }

  counted = line[shown..]
  if counted.map(each => each.mood()).max_by(mood => Int(mood)) is some(worst) {
    count = "+{counted.size}"
    frame.put(left, tag_row(area), count, bold(mood_color(worst), wall))
    frame.put(left + count.size, tag_row(area), marks_text(counted), bold(paint.lamp, wall))
    return area.right()
  }

  reasons = reasons_text(line)
  if full_width + reasons.size > area.width { return left }
  frame.put(left, tag_row(area), reasons, bold(paint.lamp, wall))
  left + reasons.size
}

// How many squeezed tags fit, with room after them to count the rest and show their marks.
fn tags_before_count(line: [Guest], width: Size) -> Size {
  var used = 0
  for at, each in line {
    used += tag_width(each, true)
    rest = line[at + 1..]
    if used + "+{rest.size}{marks_text(rest)}".char_count() > width { return at }
  }

  line.size
}

// A guest is up to three rows tall: the tag, the head and the body.
fn tag_row(area: Area) -> Int { max(area.top, area.bottom_row() - 2) }

fn draw_guest(
  edit frame: Frame,
  area: Area,
  wall: Color,
  waiting: Guest,
  is_squeezed: Bool,
  now: Size,
) {
  (row, text, mood) = (tag_row(area), tag(waiting, is_squeezed), waiting.mood())
  color = mood_color(mood)
  is_blinking = mood is :furious and now / 5 % 2 == 1
  frame.put(area.left, row, text, if is_blinking { bold(color, wall) } else { solid(color) })
  if waiting.place is :waiting(some(reason)) {
    frame.put(area.left + text.char_count(), row, mark(reason), bold(paint.lamp, wall))
  }

  parts = if is_squeezed { ["o", "Λ"] } else { figure(waiting.trip.kind, mood) }
  for i, part in parts[..area.bottom_row() - row] {
    frame.put(area.left, row + 1 + i, part, ink(color, wall))
  }
}

pub fn draw_legend(edit frame: Frame, row: Int) {
  var runs = Mood.all.map(mood => Run { text: " {mood.name} ", style: solid(mood_color(mood)) })
  signs = [Kind.executive, :cart, :tourist].map(kind => (badge(kind), kind.name))
    + [Reason.no_room, :wrong_way].map(reason => (mark(reason), explanation(reason)))

  // The gaps close up in a narrow window.
  spare = frame.columns
    - tui.row_width(runs)
    - signs.sum(((sign, meaning)) => "{sign} {meaning}".char_count())
  gap = " ".repeat(min(spare / signs.size, 3))
  for (sign, meaning) in signs {
    runs.push(Run { text: "{gap}{sign}", style: bold(paint.lamp) })
    runs.push(Run { text: " {meaning}", style: ink(paint.steel) })
  }

  frame.put_row((frame.columns - tui.row_width(runs)) / 2, row, runs)
}
