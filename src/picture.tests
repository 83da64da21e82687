// Reads a picture of the hotel as a player would, and compares it with the guests.
//
// It finds the floors by their keys and their wallpaper, and uses none of the drawing code.
import extra/tui { Color, Frame, Style }
import ./building { Floor }
import ./car { Car }
import ./guest { Guest }
import ./paint
import ./refit { Refit }
import ./shift { Shift }

const labels = "LB123456789R"

fn label(floor: Floor) -> Char { Char(labels[floor]) }

data Cell { char: Char, style: Style }

fn cells_of(frame: Frame) -> List<List<Cell>> {
  frame.runs().map(runs => runs.flat_map(run => {
    run.text.char_list().map(char => Cell { char, style: run.style })
  }))
}

fn text_of(cells: [Cell]) -> Text { cells.map(cell => "{cell.char}").join("") }

// A floor's rows, and the column of its key. Its hall is to the right, and the shafts to the left.
data Band { floor: Char, top: Int, bottom: Int, key_column: Int }

// Returns the floors from the ground up.
fn bands_of(rows: [List<Cell>]) -> List<Band> {
  key_style = paint.bold(paint.lamp, paint.brick)
  var bands = List<Band>()
  for at, row in reverse rows {
    key_column = row.find_where(cell => cell.char != ' ' and cell.style == key_style) else continue
    wall = key_column + 2
    var top = at, bottom = at
    while rows[top - 1][wall].style == row[wall].style { top -= 1 }
    while rows[bottom + 1][wall].style == row[wall].style { bottom += 1 }
    bands.push(Band { floor: row[key_column].char, top, bottom, key_column })
  }

  bands
}

// All that a guest in line has to show, however little room there is.
data Tag { badge: Char, to: Char, color: Color, mark: Char }

fn tag_of(waiting: Guest) -> Tag {
  badge = match waiting.trip.kind {
    :cart => '#'
    :executive => '$'
    :regular | :tourist => ' '
  }

  color = match waiting.waited * 100 / waiting.trip.patience() {
    0..=39 => paint.green
    40..=69 => paint.gold
    else => paint.red
  }

  mark = match waiting.place {
    :waiting(some(:wrong_way)) => '↕'
    :waiting(some(:no_room)) => '×'
    else => ' '
  }

  Tag { badge, to: label(waiting.trip.to), color, mark }
}

// Whatever a tag, a figure, a mark or a count can be made of.
const guest_chars = `LBR0123456789$#&▲▼×↕+o/|\<>Λ▗▄═`

// Whether a cell holds something that's unlike a guest in its shape, its color and its weight, and
// isn't a word.
fn is_furniture(cell: Cell) -> Bool {
  not (guest_chars.contains("{cell.char}") or cell.char is ' ' | 'a'..='z' | 'A'..='Z')
    and not [paint.green, paint.gold, paint.red, paint.lamp].has(cell.style.color)
    and not (cell.style.bold or cell.style.reverse)
}

// The picture's text, with spaces for its furniture or for everything else.
pub fn without_furniture(frame: Frame) -> Text { text_where(frame, is_furnished: false) }

pub fn only_furniture(frame: Frame) -> Text { text_where(frame, is_furnished: true) }

fn text_where(frame: Frame, is_furnished: Bool) -> Text {
  cells_of(frame)
    .map(
      row => row
        .map(cell => if is_furniture(cell) == is_furnished { "{cell.char}" } else { " " })
        .join("")
    )
    .join("\n")
}

// Returns the tags, and the cells that come after the last one's mark.
fn read_tags(hall: [Cell]) -> (List<Tag>, [Cell]) {
  var tags = List<Tag>(), end = 0
  for at, cell in hall {
    is_blinking = cell.style.bold and cell.style.color == paint.red
    is_counting = hall[end].char == '+'
    if (cell.style.reverse or is_blinking) and labels.contains("{cell.char}") and not is_counting {
      badge = if at > 0 and hall[at - 1].char is '#' | '$' { hall[at - 1].char } else { ' ' }
      mark_at = at + if hall[at + 1].char is '▲' | '▼' { 2 } else { 1 }
      tags.push(Tag { badge, to: cell.char, color: cell.style.color, mark: hall[mark_at].char })
      end = mark_at + 1
      if end == hall.size { break }
    }
  }

  (tags, hall[end..])
}

// The N in `+N`, its color, and whatever comes after it.
fn read_count(rest: [Cell]) -> (Int, Color?, Text) {
  text = text_of(rest).trim_end()
  if not text.starts_with("+") { return (0, none, "") }
  end = text.skip(1, ascii_set("0123456789"))
  count = text[..end].to_int() else panic("it isn't a count: {text}")
  (count, rest[0].style.color, copy text[end..])
}

// What has to follow the count of these guests.
fn marks_among(counted: [Guest]) -> Text {
  marks = counted.map(each => tag_of(each).mark)
  ['×', '↕'].filter(mark => marks.has(mark)).map(mark => "{mark}").join("")
}

// Every way to write a line, from the best to the worst.
fn forms_of(line: [Guest]) -> List<Text> {
  var full = "", squeezed = List<Text>()
  for each in line {
    Tag { badge, to, mark, .. } = tag_of(each)
    kind = [" ", "$", "###", "&"][Int(each.trip.kind)]
    full.add("{kind}{to}{if each.trip.to > each.trip.from { "▲" } else { "▼" }}{mark}")
    squeezed.push("{"{badge}".trim()}{to}{mark}")
  }

  words = match (full.contains("↕"), full.contains("×")) {
    (true, true) => " wrong way, no room"
    (true, false) => " wrong way"
    (false, true) => " no room"
    (false, false) => ""
  }

  var forms: List<Text> = [full + words, full, squeezed.join("")]
  for counted in 1..=line.size {
    shown = line.size - counted
    forms.push("{squeezed[..shown].join("")}+{counted}{marks_among(line[shown..])}")
  }

  forms
}

pub fn best_form(line: [Guest], width: Size) -> Text {
  forms_of(line).filter(text => text.char_count() <= width)[0]
}

fn expect_line(rows: [List<Cell>], band: Band, line: [Guest]) {
  // The tags are above the guests' heads and bodies, and the hall ends at the stairs.
  (row, left) = (rows[max(band.top, band.bottom - 2)], band.key_column + 3)
  width = row[left..].find_where(cell => cell.char is '▔' | '▁' | '@') else panic("no stairs")
  hall = row[left..left + width]

  (tags, rest) = read_tags(hall)
  in_all_rows = rows[band.top..=band.bottom].sum(each => read_tags(each[left..left + width]).0.size)
  expect in_all_rows == tags.size
  (count, color, marks) = read_count(rest)
  expect tags.size + count == line.size and marks == marks_among(line[tags.size..])
  expect tags == line[..tags.size].map(each => tag_of(each))
  hidden = line[tags.size..].map(each => tag_of(each).color)
  expect color == [paint.red, paint.gold, paint.green].filter(each => hidden.has(each)).first()

  form = best_form(line, hall.size)
  expect text_of(hall).starts_with(form)

  // After that there's only furniture and the room's name, or points that were just paid. Nothing
  // but the guests themselves is above or below the line.
  for each in rows[band.top..=band.bottom] {
    (taken, free) =
      (each[left..left + form.char_count()], each[left + form.char_count()..left + width])
    expect not taken.any(cell => is_furniture(cell))
    beyond = free.filter(cell => cell.char != ' ' and not is_furniture(cell))
    expect beyond.is_empty()
      or (count == 0 and text_of(beyond).to_int() is not none)
      or (beyond.all(cell => cell.style.color == paint.faint)
        and text_of(beyond) is "Lobby" | "Breakfast" | "Suite")
  }
}

fn spaces_in(car: Car) -> Int {
  if car.refits.has(:big_cabin) { 8 } else { 6 }
}

// `left` is the column of the car's first space.
fn expect_car(rows: [List<Cell>], bands: [Band], left: Int, car: Car, riders: [Guest]) {
  spaces = spaces_in(car)
  inside = riders
    .map(each => "{label(each.trip.to)}{if each.trip.kind is :cart { "##" } else { "" }}")
    .join("")
  shaft = rows.map(row => text_of(row[left..left + spaces]))
  expect shaft.count(text => text == inside + "·".repeat(spaces - inside.size)) == 1

  // A moving car is somewhere between two floors.
  next = car.floor + if car.phase is :moving(_) { car.direction.step } else { 0 }
  (top, bottom) = (bands[max(car.floor, next)].top, bands[min(car.floor, next)].bottom)
  expect shaft[top..=bottom].has(inside + "·".repeat(spaces - inside.size))

  arrow = if car.phase is :parked { ' ' } else if car.direction is :up { '▲' } else { '▼' }
  row = shaft.find(inside + "·".repeat(spaces - inside.size)) else panic("there's no car")
  expect rows[row][left + spaces].char == arrow

  // Every stop is marked on its own floor, wherever the car is, and nothing else is.
  for floor, band in bands {
    is_marked = rows[band.top..=band.bottom].any(
      each => each[left - 1..=left + spaces].any(cell => cell.char == '◆')
    )
    expect is_marked == car.stops.has(floor)
  }
}

// The foot of a car's shaft has its key and its refits, and the same row says what they mean.
fn expect_refits(ground: [Cell], left: Int, car: Car) {
  foot = text_of(ground[left - 1..left + spaces_in(car) + 1])
  var expected = "{Char("ASDF"[car.id])}"
  for i, meaning in ["↔ doors", "» motor", "□ cabin", "☻ attendant"] {
    if car.refits.has(Refit.all[i]) {
      expected.add(meaning.cut(' ').0)
      expect text_of(ground).contains(meaning)
    }
  }

  expect foot.trim_chars(ascii_set(" []")).replace(" ", "") == expected
}

// The head of a car's shaft has its key, and says "turn" exactly while it has a request.
fn expect_request(roof: [Cell], left: Int, car: Car) {
  head = text_of(roof[left - 1..left + spaces_in(car) + 1]).trim_chars(ascii_set(" []"))
  expect head == "{Char("ASDF"[car.id])}{if car.has_turn_request { " turn" } else { "" }}"
}

// Everyone who is waiting is shown or counted on their own floor, and every rider in their car.
pub fn expect_everyone_shown(frame: Frame, morning: Shift) {
  (rows, guests) = (cells_of(frame), morning.crowd.guests)
  bands = bands_of(rows)
  expect bands.map(band => band.floor) == labels[..=morning.day.top_floor].char_list()
  waiting = guests.filter(each => each.place is :waiting(_))
  expect waiting.all(each => each.trip.from < bands.size)
  for floor, band in bands {
    expect_line(rows, band, waiting.filter(each => each.trip.from == floor))
  }

  for car in morning.cars {
    left = bands[0].key_column + 1 - morning.cars[car.id..].sum(each => spaces_in(each) + 3)
    expect_request(rows[bands[bands.size - 1].top - 1], left, car)
    expect_refits(rows[bands[0].bottom + 1], left, car)
    expect_car(rows, bands, left, car, guests.filter(each => each.place == :riding(car.id)))
  }
}
