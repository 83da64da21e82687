// The picture of the hotel: from left to right, the four shafts, the floors' keys, the halls and
// the stairs.
import extra/tui { Color, Frame, Style }
import ./building { CarId, Floor, car_labels, floor_labels }
import ./car { Car }
import ./crowd { Crowd }
import ./guest { Guest }
import ./hall
import ./paint { Area, bold, fill, ink, solid }
import ./refit { Refit }
import ./shift { Shift }
import ./week { closing_time }

const label_width = 3
const stairs_width = 4
const max_width = 116
const max_floor_rows = 4

// A column for each space, and one for the arrow on either side.
fn car_width(car: Car) -> Size { car.refits.capacity() + 2 }

// Where the hotel stands. `ground` is the row below the lobby, and `rows` is all of the floors'.
type Plan { left: Int, width: Size, ground: Int, floors: Size, rows: Size, car_widths: List<Size> }

// The roof and the ground take a row each.
fn Plan.new(area: Area, morning: Shift) -> Plan {
  (width, floors) = (min(area.width, max_width), morning.day.top_floor + 1)
  rows = min(area.height - 2, floors * max_floor_rows)
  Plan {
    left: area.left + (area.width - width) / 2,
    width,
    ground: area.bottom_row(),
    floors,
    rows,
    car_widths: morning.cars.map(car => car_width(car)),
  }
}

// The lowest floors get the rows that are left over, so a taller hotel never looks shorter.
fn Plan.rows_below(self, floor: Int) -> Int {
  floor * (@rows / @floors) + min(floor, @rows % @floors)
}

// The row above the top floor.
fn Plan.roof(self) -> Int { @ground - @rows - 1 }

fn Plan.top_row(self, floor: Floor) -> Int { @ground - @rows_below(floor + 1) }

fn Plan.height(self, floor: Floor) -> Size { @rows_below(floor + 1) - @rows_below(floor) }

fn Plan.middle_row(self, floor: Floor) -> Int { @hall_area(floor).middle_row() }

// Each shaft has a wall on its left.
fn Plan.shaft_left(self, id: CarId) -> Int { @left + 1 + id + @car_widths[..id].sum() }

fn Plan.shafts_right(self) -> Int { @left + @car_widths.size + @car_widths.sum() }

fn Plan.stairs_left(self) -> Int { @left + @width - 1 - stairs_width }

fn Plan.hall_area(self, floor: Floor) -> Area {
  left = @shafts_right() + label_width + 1
  Area { left, top: @top_row(floor), width: @stairs_left() - left, height: @height(floor) }
}

pub fn draw(edit frame: Frame, area: Area, morning: Shift, chosen: CarId) {
  plan = Plan.new(area, morning)
  draw_sky(edit frame, area, morning.now)
  draw_shell(edit frame, plan, morning.day.top_floor)
  for floor in 0..=morning.day.top_floor { draw_floor(edit frame, plan, morning, floor) }
  for each in morning.crowd.guests { draw_on_stairs(edit frame, plan, each, morning.now) }
  for car in morning.cars {
    is_chosen = car.id == chosen
    draw_shaft(edit frame, plan, morning, car, is_chosen)
    draw_shaft_ends(edit frame, plan, car, is_chosen)
    draw_car(edit frame, plan, morning.crowd, car, is_chosen)
  }

  draw_refit_legend(edit frame, plan, morning.cars)
}

// From the blue of the night to the blue of the day, by way of the dawn.
const sky_colors: [u8; 8] = [17, 54, 96, 138, 103, 67, 68, 74]

// The dawn starts at the horizon, and climbs as the morning goes on.
fn draw_sky(edit frame: Frame, area: Area, now: Size) {
  for down in 0..area.height {
    shade = min(down * 4 / area.height + now * 9 / closing_time, sky_colors.size - 1)
    band = Area { ..area, top: area.top + down, height: 1 }
    fill(edit frame, band, ink(paint.chalk, :numbered(sky_colors[shade])))
  }

  paint.fill_row(edit frame, area.bottom_row(), ink(paint.chalk, :numbered(22)))
}

fn draw_shell(edit frame: Frame, plan: Plan, top_floor: Floor) {
  roof = plan.roof()
  shell = Area { left: plan.left, top: roof, width: plan.width, height: plan.ground - roof + 1 }
  fill(edit frame, shell, ink(paint.chalk, paint.brick))

  sign = "* G R A N D   H O T E L *"
  area = plan.hall_area(top_floor)
  frame.put(area.left + (area.width - sign.size) / 2, roof, sign, bold(paint.gold, paint.brick))
}

fn wallpaper(floor: Floor) -> Color {
  :numbered(if floor % 2 == 0 { 235 } else { 237 })
}

fn draw_floor(edit frame: Frame, plan: Plan, morning: Shift, floor: Floor) {
  area = plan.hall_area(floor)
  inside = Area { ..area, left: area.left - 1, width: area.width + 1 }
  fill(edit frame, inside, ink(paint.faint, wallpaper(floor)))
  hall.draw(edit frame, area, wallpaper(floor), morning, floor)

  key = " {floor_labels[floor]} "
  frame.put(plan.shafts_right(), area.middle_row(), key, bold(paint.lamp, paint.brick))
  for row in area.top..=area.bottom_row() {
    steps = if (plan.ground - row) % 2 == 0 { "▔▀▄▁" } else { "▁▄▀▔" }
    frame.put(plan.stairs_left(), row, steps, ink(:numbered(238)))
  }
}

const ticks_per_flight = 24

// A guest who has given up stomps to their floor, cursing.
fn draw_on_stairs(edit frame: Frame, plan: Plan, walker: Guest, now: Size) {
  :took_stairs(since, _) = walker.place else return
  (trip, elapsed) = (walker.trip, now - since)
  duration = (trip.to - trip.from).abs() * ticks_per_flight
  if elapsed >= duration { return }

  start = plan.middle_row(trip.from)
  row = start + (plan.middle_row(trip.to) - start) * elapsed / duration
  frame.put(plan.stairs_left() + row % 2, row, "@*!", solid(paint.red))
}

fn car_color(is_chosen: Bool) -> Color {
  if is_chosen { paint.aqua } else { paint.steel }
}

fn shaft_color(is_chosen: Bool) -> Color {
  if is_chosen { :numbered(23) } else { paint.night }
}

fn centered(text: Str, width: Size) -> Text {
  (" ".repeat((width - text.char_count()) / 2) + text).pad_end(width)
}

fn between(mark: Str, text: Str, width: Size) -> Text { "{mark}{centered(text, width - 2)}{mark}" }

// Draws a car's shaft, with its stops and its riders' floors.
fn draw_shaft(edit frame: Frame, plan: Plan, morning: Shift, car: Car, is_chosen: Bool) {
  (left, top) = (plan.shaft_left(car.id), plan.roof() + 1)
  background = shaft_color(is_chosen)
  spaces = car.refits.capacity()
  shaft = Area { left, top, width: car_width(car), height: plan.ground - top }
  fill(edit frame, shaft, ink(paint.faint, background))

  for floor in 0..=morning.day.top_floor {
    row = plan.middle_row(floor)
    if car.stops.has(floor) {
      frame.put(
        left + 1,
        row,
        between("◆", "{floor_labels[floor]}", spaces),
        bold(paint.gold, background),
      )
    } else if car.has_rider_for(morning.crowd, floor) {
      frame.put(left + 1, row, between("◇", "", spaces), ink(paint.chalk, background))
    } else {
      frame.put(left + 1, row, between("·", "", spaces), ink(paint.faint, background))
    }
  }
}

// A request to turn shows at the head of a car's shaft, and its refits at the foot. They cover
// nothing there.
fn draw_shaft_ends(edit frame: Frame, plan: Plan, car: Car, is_chosen: Bool) {
  head = Area { left: plan.shaft_left(car.id), top: plan.roof(), width: car_width(car), height: 1 }
  foot = Area { ..head, top: plan.ground }
  request = if car.has_turn_request { "turn" } else { "" }
  symbols = Refit.all.filter(refit => car.refits.has(refit)).map(refit => refit.symbol).join("")
  draw_plate(edit frame, head, car.id, is_chosen, request, solid(paint.gold))
  draw_plate(edit frame, foot, car.id, is_chosen, symbols, lettering)
}

const lettering = bold(paint.chalk, paint.brick)

// A plate has a car's key, and then any note. The chosen car's is always in brackets and its color.
fn draw_plate(edit frame: Frame, area: Area, id: CarId, is_chosen: Bool, note: Str, style: Style) {
  (key, left, row, width) = (car_labels[id], area.left, area.top, area.width)
  match (is_chosen, note.is_empty()) {
    (true, true) => frame.put(left, row, centered("[ {key}  ]", width), solid(paint.aqua))
    (true, false) => frame.put(left, row, centered("[{key} {note}]", width), solid(paint.aqua))
    (false, true) => frame.put(left + (width - 1) / 2, row, "{key}", lettering)
    (false, false) => frame.put(left, row, centered("{key} {note}", width), style)
  }
}

table short_name(refit: Refit) -> Str {
  :quick_doors => "doors"
  :fast_motor  => "motor"
  :big_cabin   => "cabin"
  :attendant   => "attendant"
}

// Explains the symbols that are in use. All four just fit beside four big cabins in 80 columns.
fn draw_refit_legend(edit frame: Frame, plan: Plan, cars: [Car]) {
  legend = Refit.all
    .filter(refit => cars.any(car => car.refits.has(refit)))
    .map(refit => " {refit.symbol} {short_name(refit)}")
    .join("")
  frame.put(plan.shafts_right(), plan.ground, legend, ink(paint.chalk, paint.brick))
}

const lower_blocks: [Str; 8] = ["█", "▇", "▆", "▅", "▄", "▃", "▂", "▁"]

// Returns where a car's floor is, or with `above` of 1 its ceiling. The answer is in eighths of a
// row, so that the car glides.
fn Plan.car_edge(self, car: Car, above: Int) -> Int {
  start = @rows_below(car.floor + above)
  var eighths = start * 8
  if car.phase is :moving(ticks) {
    end = @rows_below(car.floor + above + car.direction.step)
    eighths += (end - start) * 8 * ticks / car.refits.ticks_per_floor()
  }

  @ground * 8 - eighths
}

// `upper` and `lower` are the car's edges, in eighths of a row. Its `body` is the rows from the one
// that its ceiling is in, down to the last that it fills to the bottom.
fn draw_car(edit frame: Frame, plan: Plan, crowd: Crowd, car: Car, is_chosen: Bool) {
  (upper, lower) = (plan.car_edge(car, 1), plan.car_edge(car, 0))
  body = Area {
    left: plan.shaft_left(car.id),
    top: row_of(upper),
    width: car_width(car),
    height: row_of(lower) - row_of(upper),
  }

  // The car's last eighth is the one above `lower`, and its riders are halfway to that.
  last = lower - 1
  riders_row = Area { ..body, top: row_of((upper + last) / 2), height: 1 }

  draw_body(edit frame, body, upper % 8, lower % 8, is_chosen)
  draw_doorway(edit frame, body, car)
  draw_riders(edit frame, riders_row, crowd, car, is_chosen)
  draw_covered_stops(edit frame, plan, car, body.top, row_of(last))
}

fn row_of(eighths: Int) -> Int { eighths / 8 }

// A car that's between rows leaves `gap` eighths of its top row empty, and hangs `overhang` eighths
// into the row below its body.
fn draw_body(edit frame: Frame, body: Area, gap: Int, overhang: Int, is_chosen: Bool) {
  fill(edit frame, body, solid(car_color(is_chosen)))

  edge = ink(car_color(is_chosen), shaft_color(is_chosen))
  if gap > 0 {
    frame.put(body.left, body.top, lower_blocks[gap].repeat(body.width), edge)
  }

  if overhang > 0 {
    blocks = lower_blocks[overhang].repeat(body.width)
    frame.put(body.left, body.bottom_row() + 1, blocks, Style { ..edge, reverse: true })
  }
}

// Each door slides a column in a tick, out from the middle as it opens and back as it shuts.
fn draw_doorway(edit frame: Frame, body: Area, car: Car) {
  :open(ticks) = car.phase else return
  slid = min(min(ticks + 1, car.refits.door_ticks() - ticks), car.refits.capacity() / 2)
  doorway = Area { ..body, left: body.left + body.width / 2 - slid, width: 2 * slid }
  fill(edit frame, doorway, solid(paint.lamp))
}

// The riders show through a window between the arrows, which is lit while the doors are open.
fn draw_riders(edit frame: Frame, row: Area, crowd: Crowd, car: Car, is_chosen: Bool) {
  arrow = if car.phase is :parked { " " } else { car.direction.arrow }
  window = if car.phase is :open(_) { solid(paint.lamp) } else { bold(paint.chalk, :numbered(239)) }
  frame.put(row.left, row.top, between(arrow, "", row.width), solid(car_color(is_chosen)))
  frame.put(row.left + 1, row.top, riders_text(crowd, car), window)
}

// A stop that the car is in front of takes its left edge. The other arrow still shows the way.
fn draw_covered_stops(edit frame: Frame, plan: Plan, car: Car, top: Int, bottom: Int) {
  for stop in car.stops {
    row = plan.middle_row(stop)
    if top <= row <= bottom {
      frame.put(plan.shaft_left(car.id), row, "◆", bold(paint.gold))
    }
  }
}

// One character for each space in the car: a rider's floor, a piece of luggage, or a dot.
fn riders_text(crowd: Crowd, car: Car) -> Text {
  var text = ""
  for rider in crowd.riders(car.id) {
    text.add("{floor_labels[rider.trip.to]}".pad_end(rider.trip.kind.space, '#'))
  }

  text + "·".repeat(crowd.room_in(car.id, car.refits.capacity()))
}
