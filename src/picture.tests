// Reads a picture of the hotel as a player would, and compares it with the guests.
//
// It finds the floors by their keys and their wallpaper, and uses none of the drawing code.
import extra/tui { Color, Frame, Style }
import ./building { Floor }
import ./car { Car }
import ./guest { Guest }
import ./paint
import ./shift { Shift }

const labels = "LB123456789R"

fn label(floor: Floor) -> Char { Char(labels[floor]) }

data Cell { char: Char, style: Style }

fn cells_of(frame: Frame) -> List<List<Cell>> {
  frame.runs().map(runs => runs.flat_map(run => {
    run.text.char_list().map(char => Cell { char, style: run.style })
  }))
}

fn text_of(cells: [Cell]) -> Text { cells.map(cell => "{cell.char}").join("") }

// A floor's rows, and the column of its key. Its hall is to the right, and the shafts to the left.
data Band { floor: Char, top: Int, bottom: Int, key_column: Int }

// Returns the floors from the ground up.
fn bands_of(rows: [List<Cell>]) -> List<Band> {
  key_style = paint.bold(paint.lamp, paint.brick)
  var bands = List<Band>()
  for at, row in reverse rows {
    key_column = row.find_where(cell => cell.char != ' ' and cell.style == key_style) else continue
    wall = key_column + 2
    var top = at, bottom = at
    while rows[top - 1][wall].style == row[wall].style { top -= 1 }
    while rows[bottom + 1][wall].style == row[wall].style { bottom += 1 }
    bands.push(Band { floor: row[key_column].char, top, bottom, key_column })
  }

  bands
}

// All that a guest in line has to show, however little room there is.
data Tag { to: Char, color: Color, mark: Char }

fn tag_of(waiting: Guest) -> Tag {
  color = match waiting.waited * 100 / waiting.trip.patience() {
    0..=39 => paint.green
    40..=69 => paint.gold
    else => paint.red
  }

  mark = match waiting.place {
    :waiting(some(:wrong_way)) => '↕'
    :waiting(some(:no_room)) => '×'
    else => ' '
  }

  Tag { to: label(waiting.trip.to), color, mark }
}

fn read_tags(hall: [Cell]) -> List<Tag> {
  var tags = List<Tag>()
  for at, cell in hall {
    is_blinking = cell.style.bold and cell.style.color == paint.red
    if (cell.style.reverse or is_blinking) and labels.contains("{cell.char}") {
      mark = hall[at + 1..].first_where(next => next.char is not '▲' | '▼')?.char else ' '
      tags.push(Tag { to: cell.char, color: cell.style.color, mark })
    }
  }

  tags
}

// The N in `+N`.
fn read_overflow(hall: [Cell]) -> Int {
  text = text_of(hall.filter(cell => cell.style.bold and cell.style.color == paint.chalk))
  if text.is_empty() { 0 } else { text.to_int() else panic("it isn't a count: {text}") }
}

fn expect_line(rows: [List<Cell>], band: Band, line: [Guest]) {
  hall = rows[band.top..=band.bottom].flat_map(row => copy row[band.key_column + 2..])
  (tags, text) = (read_tags(hall), text_of(hall))
  expect tags == line.first_items(tags.size).map(each => tag_of(each))
  expect tags.size + read_overflow(hall) == line.size

  // The narrowest hall holds seven guests beside both reasons, or five and a count.
  expect tags.size == line.size or (line.size > 7 and tags.size >= 5)
  expect text.contains("↕wrong way") == line.any(each => each.place == :waiting(:wrong_way))
  expect text.contains("×no room") == line.any(each => each.place == :waiting(:no_room))
}

fn expect_car(rows: [List<Cell>], bands: [Band], lift: Car, riders: [Guest]) {
  left = bands[0].key_column - 35 + 9 * lift.id
  inside = riders
    .map(each => "{label(each.trip.to)}{if each.trip.kind is :cart { "##" } else { "" }}")
    .join("")
  shaft = rows.map(row => text_of(row[left..left + 6]))
  expect shaft.count(text => text == inside + "·".repeat(6 - inside.size)) == 1

  // A moving car is somewhere between two floors.
  next = lift.floor + if lift.phase is :moving(_) { lift.direction.step } else { 0 }
  (top, bottom) = (bands[max(lift.floor, next)].top, bands[min(lift.floor, next)].bottom)
  expect shaft[top..=bottom].has(inside + "·".repeat(6 - inside.size))
}

// Everyone who is waiting is shown or counted on their own floor, and every rider in their car.
pub fn expect_everyone_shown(frame: Frame, morning: Shift) {
  (rows, guests) = (cells_of(frame), morning.crowd.guests)
  bands = bands_of(rows)
  expect bands.map(band => band.floor) == labels[..=morning.day.top_floor].char_list()
  waiting = guests.filter(each => each.place is :waiting(_))
  expect waiting.all(each => each.trip.from < bands.size)
  for floor, band in bands {
    expect_line(rows, band, waiting.filter(each => each.trip.from == floor))
  }

  for lift in morning.cars {
    expect_car(rows, bands, lift, guests.filter(each => each.place == :riding(lift.id)))
  }
}
