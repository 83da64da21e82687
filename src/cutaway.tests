import ./game { staged }
import ./guest { Kind, Trip }
import ./picture { expect_everyone_shown }
import ./player { playing, playing_with }
import ./refit { Refit }
import ./setup { arrivals_of, at, coming, fleet_of, going }
import ./traffic { Arrival }
import ./week { Day }

test "a taller hotel never looks shorter, and every floor has a row" {
  area = Area { left: 0, top: 1, width: 80, height: each(15..60) }
  plans = Day.all.map(day => Plan.new(area, Shift.new(day, [])))
  expect plans.map(plan => plan.rows).is_sorted()
  for plan in plans {
    expect plan.top_row(plan.floors - 1) == plan.ground - plan.rows > area.top
    for floor in 0..plan.floors { expect plan.height(floor) >= 1 }
  }
}

test "a car glides to the roof and back, half a row at most in a tick, and stops level" {
  (day, height) = (each(Day.monday, :sunday), each(15, 21, 32, 60))
  area = Area { left: 0, top: 0, width: 80, height }
  plan = Plan.new(area, Shift.new(day, []))
  var morning = Shift.new(day, []), frame = Frame.new((80, height))
  for floor in [day.top_floor, at('L')] {
    morning.toggle_stop(0, floor)
    while morning.cars[0].stops.has(floor) {
      before = plan.car_edge(morning.cars[0], 0)
      morning.tick()
      draw(edit frame, area, morning, 0)
      expect (plan.car_edge(morning.cars[0], 0) - before).abs() <= 4
    }

    expect plan.car_edge(morning.cars[0], 1) == plan.top_row(floor) * 8
  }
}

fn drawn(morning: Shift, size: (Size, Size)) -> Frame {
  var frame = Frame.new(size)
  draw(edit frame, Area { left: 0, top: 0, width: size.0, height: size.1 }, morning, 0)
  frame
}

// Guests of every kind, going to one other floor after another, who come a few ticks apart.
fn line_from(from: Floor, count: Int, day: Day) -> List<Arrival> {
  List.filled_by(count, i => {
    to = (from + 1 + i * 7 % day.top_floor) % (day.top_floor + 1)
    Arrival { time: 3 * i, trip: Trip { kind: Kind.all[(i + from) % 4], from, to } }
  })
}

test "every floor of every hotel shows its own line" {
  (day, size) = (each(Day.all), each((80, 15), (131, 52)))
  arrivals = List.filled_by(day.top_floor + 1, floor => line_from(floor, 1 + floor % 3, day))
  var morning = Shift.new(day, arrivals.flat_map(line => line))
  for _ in 0..200 { morning.tick() }
  expect_everyone_shown(drawn(morning, size), morning)
}

test "a guest who gives up is seen on the stairs, from any floor" {
  arrivals = line_from(each(at('B')..=at('R')), 1, :sunday)
  var morning = Shift.new(:sunday, arrivals)
  for _ in 0..arrivals[0].trip.patience() { morning.tick() }
  expect drawn(morning, (80, 14)).text().lines()[12 - arrivals[0].trip.from].contains("@*!")
}

test "a line that's squeezed or cut short still shows destinations, moods and reasons" {
  (count, size) = (each(7, 12, 16, 24, 60), each((80, 15), (80, 40), (116, 27)))
  var morning = Shift.new(:sunday, line_from(at('7'), count, :sunday))
  morning.toggle_stop(1, at('7'))
  for _ in 0..40 {
    for _ in 0..7 { morning.tick() }
    expect_everyone_shown(drawn(morning, size), morning)
  }
}

type Columns = Int where 80 <= it <= 120

// Guests of one kind who come to floor 3 together.
data Party { time: u8, size: PartySize, kind: Kind, to: Floor } where to != at('3')

type PartySize = Int where 1 <= it <= 12

test "any line is drawn in the best form that fits, with everyone shown or counted" (
  parties: [Party],
  columns: Columns,
  called_at: u8,
  refits: [(CarId, Refit)],
) {
  arrivals = parties.first_items(12).flat_map(party => {
    trip = Trip { kind: party.kind, from: at('3'), to: party.to }
    arrivals_of(List.filled(party.size, trip), party.time)
  })

  var morning = Shift.new(:sunday, arrivals, fleet_of(refits))
  for now in 0..500 {
    if now == called_at { morning.toggle_stop(0, at('3')) }
    morning.tick()
    if now % 50 == 0 {
      size = if now % 100 == 0 { (80, 15) } else { (columns, 40) }
      expect_everyone_shown(drawn(morning, size), morning)
    }
  }
}

test "a line of every length is drawn in the best form that fits" {
  (kind, columns) = (each(Kind.tourist, :cart), each(80, 81, 82))
  arrivals = List.filled_by(30, time => Arrival { time, trip: going('3', 'L', kind) })
  var morning = Shift.new(:monday, arrivals)
  for _ in arrivals {
    morning.tick()
    expect_everyone_shown(drawn(morning, (columns, 8)), morning)
  }
}

// How many columns of this row are lit by open doors.
fn lit_width(frame: Frame, row: Int) -> Int {
  frame.runs()[row].filter(run => run.style == solid(paint.lamp)).sum(run => run.text.char_count())
}

test "a car's doorway is lit exactly while its doors are open" {
  var morning = Shift.new(:sunday, [], each(fleet_of([]), fleet_of([(0, :quick_doors)])))
  expect lit_width(drawn(morning, (80, 14)), 12) == 0
  morning.toggle_stop(0, at('L'))
  for _ in 0..35 {
    morning.tick()
    expect (lit_width(drawn(morning, (80, 14)), 12) > 0) == (morning.cars[0].phase is :open(_))
  }

  expect morning.cars[0].phase is :parked
}

test "doors slide open from the middle, a column each way in a tick, and slide shut" {
  var player = playing(staged(:monday, [], fleet_of([(0, :quick_doors), (0, :big_cabin)])))
  var widths = List<Int>()
  player.press("L")
  for _ in 0..21 {
    player.wait(1)

    // That's the car's top row.
    widths.push(lit_width(player.frame(), 17))
  }

  expect widths == [2, 4, 6] + List.filled(14, 8) + [6, 4, 2, 0]
}

test "a car shows each rider's floor and luggage, and its shaft marks their floors" {
  guests = [(Kind.regular, '3'), (:cart, 'R'), (:executive, 'B'), (:tourist, '3')]
  arrivals = guests.flat_map(((kind, to)) => coming('L', to, kind))
  var morning = Shift.new(:sunday, arrivals)
  morning.tick()
  lines = drawn(morning, (80, 14)).text().lines().map(line => copy line)
  expect lines[12].starts_with(" ▲3R##B3▲")
  for floor in at('B')..=at('R') {
    expect lines[12 - floor].contains("◇    ◇") == [at('B'), at('3'), at('R')].has(floor)
  }
}

test "a car with a fast motor glides evenly through a floor" {
  var morning = Shift.new(:sunday, [], fleet_of([(0, :fast_motor)]))
  plan = Plan.new(Area { left: 0, top: 0, width: 80, height: 14 }, morning)
  morning.toggle_stop(0, at('1'))
  for eighths in 0..=16 {
    morning.tick()
    expect plan.car_edge(morning.cars[0], 0) == plan.ground * 8 - eighths
  }
}

// Three carts and three regular guests wait on 3, and car A has just opened there.
fn big_cabin_on_3() -> Shift {
  arrivals = coming('3', 'L', :cart, count: 3) + coming('3', 'L', count: 3)
  var morning = Shift.new(:sunday, arrivals, fleet_of([(0, :big_cabin)]))
  morning.toggle_stop(0, at('3'))
  while morning.cars[0].phase is not :open(_) { morning.tick() }
  morning
}

test "a big cabin takes eight spaces' worth, in arrival order, and shows them all" {
  morning = big_cabin_on_3()
  expect morning.crowd.guests.map(each => each.place)
    == [:riding(0), :riding(0), :waiting(:no_room), :riding(0), :riding(0), :waiting(:no_room)]

  frame = drawn(morning, (80, 15))
  expect frame.text().contains("▼L##L##LL▼") and frame.text().contains("###L▼× L▼× no room")
  expect_everyone_shown(frame, morning)
}

test "lines of every length fit beside four big cabins in the smallest window" {
  fleet = fleet_of([(0, :big_cabin), (1, :big_cabin), (2, :big_cabin), (3, :big_cabin)])
  var morning = Shift.new(:sunday, line_from(at('7'), 40, :sunday), fleet)
  morning.toggle_stop(3, at('7'))
  for _ in 0..60 {
    for _ in 0..3 { morning.tick() }
    expect_everyone_shown(drawn(morning, (80, 15)), morning)
  }
}

test "every mix of refits can be read in the smallest window, on a chosen car or another" {
  (id, mix, others_are_big) = (each(0, 3), each(0..16), each(false, true))
  var fleet = fleet_of([])
  for i, refit in Refit.all {
    if (mix >> i) % 2 == 1 { fleet = fleet.toggled(id, refit) }
  }

  for other in 0..4 {
    if others_are_big and other != id { fleet = fleet.toggled(other, :big_cabin) }
  }

  morning = Shift.new(:sunday, [], fleet)
  expect_everyone_shown(drawn(morning, (80, 15)), morning)
}

test "a call back shows while the doors are open, and so does canceling it" {
  var morning = big_cabin_on_3()
  size = each((80, 15), (80, 28), (116, 60))
  for _ in 0..3 {
    morning.toggle_stop(0, at('3'))
    morning.tick()
    frame = drawn(morning, size)
    expect frame.text().contains("◆L##L##LL▼") == morning.cars[0].stops.has(at('3'))
    expect_everyone_shown(frame, morning)
  }

  expect morning.cars[0].stops == [at('3')] and morning.cars[0].phase is :open(_)
}

test "a stop shows on every tick as its car leaves it, passes it or comes to it" {
  var morning = big_cabin_on_3()
  size = (80, each(15, 20, 28, 40, 52))
  for key in "325".chars { morning.toggle_stop(0, at(key)) }
  while morning.cars[0].phase is not :parked {
    morning.tick()
    expect_everyone_shown(drawn(morning, size), morning)
  }
}

test "furniture keeps clear of every line, and of the points that are paid" {
  size = each((80, 15), (80, 28), (116, 52))
  arrivals = List.filled_by(12, floor => line_from(floor, 9, :sunday)).flat_map(line => line)
  var morning = Shift.new(:sunday, arrivals, fleet_of([(0, :big_cabin), (3, :attendant)]))
  for _ in 0..40 {
    for _ in 0..(if morning.now < 30 { 3 } else { 12 }) { morning.tick() }
    expect_everyone_shown(drawn(morning, size), morning)
  }

  expect morning.crowd.guests.any(each => each.place is :delivered(_))
}

test "a request shows on every tick that it stands, on a chosen car or another" {
  (id, size) = (each(0, 3), each((80, 15), (80, 28), (116, 60)))
  fleet = fleet_of(if each(false, true) { Refit.all.map(refit => (id, refit)) } else { [] })
  var morning =
    Shift.new(:sunday, line_from(at('L'), 1, :sunday) + line_from(at('8'), 20, :sunday), fleet)
  for key in "LR".chars { morning.toggle_stop(id, at(key)) }
  while morning.cars[id].phase is not :moving(_) { morning.tick() }
  morning.toggle_stop(id, at('L'))
  morning.toggle_turn(id)
  expect drawn(morning, size).text().contains(if id == 0 { "[A turn]" } else { " F turn " })
  while morning.cars[id].has_turn_request {
    morning.tick()
    expect_everyone_shown(drawn(morning, size), morning)
  }
}

test "a shaft's head shows its key and any request, and its foot its key and any refits" {
  (keys, head, foot) = each(
    ("", "  [A turn]   S turn     D        F", "  [A ↔»□]     S »       D       F ☻"),
    ("S", "   A turn   [S turn]    D        F", "   A ↔»□     [S »]      D       F ☻"),
    ("SD", "   A turn    S turn   [ D  ]     F", "   A ↔»□      S »     [ D  ]    F ☻"),
  )

  refits_of_a: List<(CarId, Refit)> = [(0, :quick_doors), (0, :fast_motor), (0, :big_cabin)]
  var player =
    playing_with(:sunday, [], fleet_of(refits_of_a + [(1, :fast_motor), (3, :attendant)]))
  player.press("ARSR")
  player.run_until(1s)
  player.press("SLTALT")
  player.press(keys)
  expect player.row(1).starts_with(head)
  expect player.row(15).starts_with("{foot}    ↔ doors » motor □ cabin ☻ attendant")
}
