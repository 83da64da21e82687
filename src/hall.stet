// The picture of one floor's hall. Its line starts at the elevators, on the left.
import extra/tui { Color, Frame, Run, Style }
import ./building { Floor, floor_labels }
import ./guest { Guest, Kind, Mood, Reason, ticks_per_second }
import ./paint { Area, bold, ink, solid }
import ./score
import ./shift { Shift }

table mood_color(mood: Mood) -> Color {
  :calm     => paint.green
  :restless => paint.gold
  :furious  => paint.red
}

table badge(kind: Kind) -> Str {
  :regular   => " "
  :executive => "$"
  :cart      => "###"
  :tourist   => "&"
}

// A guest's head and body. The pose shows the mood even where there's no color.
table figure(kind: Kind, mood: Mood) -> [Str; 2] {
  :cart | :calm     => ["▗▄ o ", `o═/|\`]
  :cart | :restless => ["▗▄ o ", "o═<|>"]
  :cart | :furious  => [`▗▄\o/`, "o═ Λ "]
  _     | :calm     => [" o ", `/|\`]
  _     | :restless => [" o ", "<|>"]
  _     | :furious  => [`\o/`, " Λ "]
}

table mark(reason: Reason) -> Str {
  :wrong_way => "↕"
  :no_room   => "×"
}

table explanation(reason: Reason) -> Str {
  :wrong_way => "wrong way"
  :no_room   => "no room"
}

table room_name(floor: Floor) -> Str {
  building.lobby          => "L O B B Y"
  building.breakfast_room => "B R E A K F A S T"
  else                    => "▆    ▆    ▆    ▆"
}

pub fn draw(edit frame: Frame, area: Area, wall: Color, morning: Shift, floor: Floor) {
  line = morning.crowd.line_at(floor)

  // Room is set aside for the reasons, so that no line is too long to show them.
  reasons = reasons_text(line)
  rest = Area { ..area, width: area.width - reasons.char_count() }
  line_end = draw_line(edit frame, rest, wall, line, morning.now)
  frame.put(line_end, tag_row(area), reasons, bold(paint.lamp, wall))

  paid = recent_points(morning, floor)
  (sign, style) = if paid > 0 {
    ("+{paid}", bold(paint.green, wall))
  } else {
    (copy room_name(floor), ink(paint.faint, wall))
  }

  left = area.right() - sign.char_count() - 1
  if left > line_end + reasons.char_count() { frame.put(left, area.bottom_row(), sign, style) }
}

// Spells out each mark that a guest in this line is showing.
fn reasons_text(line: [Guest]) -> Text {
  Reason.all
    .filter(reason => line.any(each => each.place == :waiting(reason)))
    .map(reason => " {mark(reason)}{explanation(reason)}")
    .join("")
}

fn recent_points(morning: Shift, floor: Floor) -> Int {
  morning.crowd.guests
    .filter(each => each.trip.to == floor)
    .filter(each => each.place is :delivered(time) and morning.now - time <= ticks_per_second)
    .sum(each => score.points(each))
}

fn tag(waiting: Guest, is_squeezed: Bool) -> Text {
  (trip, label) = (waiting.trip, floor_labels[waiting.trip.to])
  if is_squeezed { "{label}" } else { "{badge(trip.kind)}{label}{trip.direction().arrow}" }
}

// Draws as much of a line as fits, and returns the column after it. A long line is squeezed down to
// its destinations, and if that isn't enough, the rest of it is counted.
fn draw_line(edit frame: Frame, area: Area, wall: Color, line: [Guest], now: Size) -> Int {
  is_squeezed = line.sum(each => tag(each, false).char_count() + 1) > area.width
  is_cut = 2 * line.size > area.width
  shown = if is_cut { (area.width - "+{line.size}".size) / 2 } else { line.size }

  var left = area.left
  for each in line[..shown] {
    left += draw_guest(edit frame, Area { ..area, left }, wall, each, is_squeezed, now)
  }

  if not is_cut { return left }
  frame.put(left, tag_row(area), "+{line.size - shown}", bold(paint.chalk, wall))
  area.right()
}

// A guest is up to three rows tall: the tag, the head and the body.
fn tag_row(area: Area) -> Int { max(area.top, area.bottom_row() - 2) }

// Returns the number of columns used.
fn draw_guest(
  edit frame: Frame,
  area: Area,
  wall: Color,
  waiting: Guest,
  is_squeezed: Bool,
  now: Size,
) -> Int {
  (row, text, mood) = (tag_row(area), tag(waiting, is_squeezed), waiting.mood())
  color = mood_color(mood)
  is_blinking = mood is :furious and now / 5 % 2 == 1
  frame.put(area.left, row, text, if is_blinking { bold(color, wall) } else { solid(color) })
  if waiting.place is :waiting(some(reason)) {
    frame.put(area.left + text.char_count(), row, mark(reason), bold(paint.lamp, wall))
  }

  parts = if is_squeezed { ["o", "Λ"] } else { figure(waiting.trip.kind, mood) }
  for i, part in parts[..area.bottom_row() - row] {
    frame.put(area.left, row + 1 + i, part, ink(color, wall))
  }

  text.char_count() + 1
}

pub fn draw_legend(edit frame: Frame, row: Int) {
  var runs = Mood.all.map(mood => Run { text: " {mood.name} ", style: solid(mood_color(mood)) })
  for kind in [Kind.executive, :cart, :tourist] {
    runs.push(Run { text: "   {badge(kind)} {kind.name}", style: ink(paint.steel) })
  }

  frame.put_row((frame.columns - tui.row_width(runs)) / 2, row, runs)
}
