import ./game { staged }
import ./guest { Trip }
import ./picture { best_form, only_furniture, without_furniture }
import ./player { Player, playing, playing_with }
import ./setup { arrivals_of, at, coming, fleet_of, going }

// The hall's width in the narrowest window that the game runs in, with no big cabins.
const narrowest = 35

// One car stays in the lobby and opens for these guests. The others have just left.
fn after_boarding(trips: [Trip]) -> Shift {
  var morning = Shift.new(:sunday, arrivals_of(trips, time: 1))
  for car in 1..4 { morning.toggle_stop(car, at('R')) }
  for _ in 0..2 { morning.tick() }
  morning
}

fn waiting_upstairs(trips: [Trip], ticks: Int = 1) -> Shift {
  var morning = Shift.new(:sunday, arrivals_of(trips))
  for _ in 0..ticks { morning.tick() }
  morning
}

fn picture(morning: Shift, key: Char, height: Size = 1, width: Size = narrowest) -> Frame {
  var frame = Frame.new((width, height))
  draw(edit frame, Area { left: 0, top: 0, width, height }, :black, morning, at(key))
  frame
}

test "each guest shows a kind, a destination and a direction, in arrival order" {
  guests = [(Kind.regular, 'B'), (:executive, 'R'), (:cart, 'L'), (:tourist, '1')]
  morning = waiting_upstairs(guests.map(((kind, to)) => going('3', to, kind)))
  expect picture(morning, '3', each(1..5)).text().contains(" B▼ $R▲ ###L▼ &1▼")
}

test "a guest changes color as their patience drains" {
  trip = going('3', 'B')
  (percent, color) = each((10, paint.green), (50, paint.gold), (90, paint.red))
  morning = waiting_upstairs([trip], trip.patience() * percent / 100)
  expect picture(morning, '3').runs()[0][0].style.color == color
}

test "a guest's pose changes as their patience drains" {
  (time, heads, bodies) = each(
    (1s, " o  ▗▄ o ", `/|\ o═/|\`),
    (9s, " o  ▗▄ o ", `<|> o═/|\`),
    (11s, " o  ▗▄ o ", "<|> o═<|>"),
    (15s, `\o/ ▗▄ o `, " Λ  o═<|>"),
    (18s, `\o/ ▗▄\o/`, " Λ  o═ Λ "),
  )

  var player = playing(staged(:monday, coming('3', 'L') + coming('3', 'L', :cart)))
  player.run_until(time)

  // These are the bottom two rows of that hall.
  expect player.row(6, from: 40).starts_with(heads)
  expect player.row(7, from: 40).starts_with(bodies)
}

test "only a furious guest blinks, twice a second" {
  trip = going('3', 'B')
  (percent, changes) = each((10, 0), (50, 0), (80, 4))
  var morning = waiting_upstairs([trip], trip.patience() * percent / 100)
  var styles = List<Style>()
  for _ in 0..=ticks_per_second {
    styles.push(picture(morning, '3').runs()[0][0].style)
    morning.tick()
  }

  styles.dedup()
  expect styles.size == changes + 1
}

test "a guest who was left behind is marked, and the mark is spelled out" {
  morning = after_boarding([going('L', '2', :cart), going('L', '2'), going('L', '3', :cart)])
  text = picture(morning, 'L').text()
  expect text.contains("###3▲×") and text.contains("× no room") and not text.contains("wrong way")
}

test "however long a line is, everyone is shown with their mark or counted" {
  (extra, height) = (each(1..120), each(1, 3))
  down = going('B', 'L')
  up = going('B', 'R')
  var morning = waiting_upstairs([down, up] + List.filled(5 + extra, down))
  morning.toggle_stop(0, at('B'))
  for _ in 0..20 { morning.tick() }

  text = picture(morning, 'B', height).text()
  expect text.contains(" wrong way, no room") == (extra <= 3)
  (tags, count) = text.lines()[0].cut('+')
  counted = if count is some(rest) { rest.trim_end().strip_suffix("×")?.to_int() } else { 0 }
  expect counted == extra + 1 - tags.count("↕") - tags.count("×")
}

// The columns between the floor's key and the stairs, beside four big cabins on Sunday.
fn Player.hall_on_3(edit self) -> Text {
  @row(9).char_list()[48..75].map(char => "{char}").join("").trim_end()
}

test "guests who are counted still show why they were left" {
  (for_roof, tags, count): (Size, Size, Str) = each((0, 12, "+3×"), (1, 11, "+5×↕"))
  line = coming('3', 'L', :tourist, count: 20)
    + coming('3', 'L', :cart, count: 3)
    + coming('3', 'R', count: for_roof)
  fleet = fleet_of([(0, :big_cabin), (1, :big_cabin), (2, :big_cabin), (3, :big_cabin)])
  var player = playing_with(:sunday, line, fleet)
  player.press("3")
  player.run_until(2.35s)
  expect player.hall_on_3() == "L ".repeat(12) + "+{11 + for_roof}"

  player.run_until(2.4s)
  expect player.game.shift.crowd.riders(0).size == 8
  expect player.hall_on_3() == "L×".repeat(tags) + count
}

// Guests who stand together in line, and show the same mark.
data Party { size: PartySize, kind: Kind, reason: Reason? }

type PartySize = Int where 1 <= it <= 12

test "every mark in any line shows on its tag, or beside the count that includes it" (
  parties: [Party],
) {
  line = parties.first_items(12).flat_map(party => {
    List.filled(party.size, Guest {
      trip: going('L', '2', party.kind),
      place: :waiting(party.reason),
    })
  })

  // The narrowest hall is beside four big cabins.
  for width in 27..=40 {
    var frame = Frame.new((width, 1))
    _ = draw_line(edit frame, Area { left: 0, top: 0, width, height: 1 }, :black, line, 0)
    text = frame.text()
    expect text.contains("×") == line.any(each => each.place == :waiting(:no_room))
    expect text.contains("↕") == line.any(each => each.place == :waiting(:wrong_way))
    expect text.trim_end() == best_form(line, width).trim_end()
  }
}

test "points appear where a guest gets off" {
  var morning = after_boarding([going('L', 'B', :executive)])
  while morning.crowd.guests[0].place is :riding(_) { morning.tick() }
  expect picture(morning, 'B').text().contains("+40")
}

fn checking_out(tourists: Size, others: [Kind]) -> List<Trip> {
  (List.filled(tourists, Kind.tourist) + others).map(kind => going('3', 'L', kind))
}

// A car has come for these guests, and has filled up with six others who were ahead of them.
fn left_behind(trips: [Trip]) -> Shift {
  var morning = waiting_upstairs(checking_out(6, []) + trips)
  morning.toggle_stop(0, at('3'))
  while morning.cars[0].stops.has(at('3')) { morning.tick() }
  morning
}

test "the words don't repeat the mark, and give way before the tags do" {
  (tourists, shown) = each((2, "&L▼×&L▼×###L▼× no room"), (6, "&L▼×&L▼×&L▼×&L▼×&L▼×&L▼×###L▼×"))
  expect without_furniture(picture(left_behind(checking_out(tourists, [:cart])), '3')).trim()
    == shown
}

test "a squeezed line still shows who's a cart or an executive" {
  morning = waiting_upstairs(checking_out(8, [:cart, :executive]))
  expect without_furniture(picture(morning, '3')).trim() == "L L L L L L L L #L $L"
}

test "a count has the worst color among the guests that it counts" {
  (seconds, color) = each((2, paint.green), (7, paint.gold), (10, paint.red))
  frame = picture(waiting_upstairs(checking_out(19, [:executive]), seconds * ticks_per_second), '3')
  expect frame.text().trim() == "L ".repeat(16) + "+4"

  runs = frame.runs()[0]
  expect runs.filter(run => run.text == "+4").map(run => run.style.color) == [color]
  expect runs.count(run => run.text == "L" and run.style.color == paint.green) == 16
}

test "each kind of room has furniture of its own, in a hall of any size" {
  (height, width) = (each(1..=4), each(27, 29, 35, 71))
  rooms = ['L', 'B', '4', 'R'].map(
    floor => only_furniture(picture(Shift.new(:sunday, []), floor, height, width))
  )
  expect rooms.all(room => not room.is_blank())
  expect Set.of(rooms.map(room => room.words().list().join(""))).size == 4
}

test "furniture gives way to a growing line, a whole piece at a time, and never moves" {
  (floor, height) = (each('B', '4', 'R'), each(1, 3))
  empty = only_furniture(picture(Shift.new(:sunday, []), floor, height, 71)).lines().last()
  for count in 1..20 {
    morning = waiting_upstairs(List.filled(count, going(floor, 'L')))
    left = only_furniture(picture(morning, floor, height, 71)).lines().last()
    kept = (left else "").trim_start()
    expect (empty else "").ends_with("   {kept}") or kept.is_empty()
  }
}
