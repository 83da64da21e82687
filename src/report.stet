// The closing report, which accounts for every guest. It's shown when a shift ends, and printed
// when the player quits.
import ./crowd { Tally, tally }
import ./game { Game }
import ./guest { Guest, Kind, Reason }
import ./score
import ./week { clock_text }

data Row { came: Size, where_now: Tally }

spec fn is_counted(each: Guest, kind: Kind?) -> Bool { kind is none or kind == each.trip.kind }

// Counts the guests of one kind, or everyone.
fn count_row(guests: [Guest], kind: Kind?) -> Row {
  claim result.came == guests.count(each => is_counted(each, kind))
  claim result.where_now.delivered
    == guests.count(each => is_counted(each, kind) and each.place is :delivered(_))
  claim result.where_now.took_stairs
    == guests.count(each => is_counted(each, kind) and each.place is :took_stairs(_, _))
  claim result.where_now.riding
    == guests.count(each => is_counted(each, kind) and each.place is :riding(_))
  claim result.where_now.waiting
    == guests.count(each => is_counted(each, kind) and each.place is :waiting(_))
  claim result.came
    == result.where_now.delivered
      + result.where_now.took_stairs
      + result.where_now.riding
      + result.where_now.waiting

  these = guests.filter(each => kind is none or kind == each.trip.kind)
  Row { came: these.size, where_now: tally(these) }
}

data GaveUp { no_car: Size, no_room: Size, wrong_way: Size }

spec fn left_showing(each: Guest, mark: Reason?) -> Bool {
  each.place is :took_stairs(_, shown) and shown == mark
}

// Counts those who took the stairs, by the mark that they showed as they left.
fn count_gave_up(guests: [Guest]) -> GaveUp {
  claim result.no_car == guests.count(each => left_showing(each, none))
  claim result.no_room == guests.count(each => left_showing(each, :no_room))
  claim result.wrong_way == guests.count(each => left_showing(each, :wrong_way))
  claim result.no_car + result.no_room + result.wrong_way
    == guests.count(each => each.place is :took_stairs(_, _))

  GaveUp {
    no_car: guests.count(each => each.place is :took_stairs(_, none)),
    no_room: guests.count(each => each.place is :took_stairs(_, some(:no_room))),
    wrong_way: guests.count(each => each.place is :took_stairs(_, some(:wrong_way))),
  }
}

fn table_line(name: Str, cells: [Text]) -> Text {
  name.pad_end(14) + cells.map(cell => cell.pad_start(11)).join("")
}

fn row_line(name: Str, row: Row) -> Text {
  Tally { delivered, took_stairs, riding, waiting } = row.where_now
  table_line(name, [row.came, delivered, took_stairs, riding, waiting].map(count => "{count}"))
}

pub fn title(state: Game) -> Text {
  when = "{state.shift.day.title} at {clock_text(state.shift.now)}"
  if state.is_won() { return "{when}: you ran the whole week. You win!" }
  match state.shift.outcome() {
    some(:survived) => "{when}: you survived, and the hotel gains a floor"
    some(:lost) => "{when}: too many complaints, so the shift is over"
    none => "{when}: you clocked out early"
  }
}

pub fn lines(state: Game) -> List<Text> {
  guests = state.shift.crowd.guests
  var text: List<Text> = [table_line("", ["Came", "Delivered", "Stairs", "In a car", "In line"])]
  for kind in Kind.all { text.push(row_line(kind.title, count_row(guests, kind))) }
  text.push(row_line("Everyone", count_row(guests, none)))

  bonus = score.bonus(state.shift)
  fares = score.total(state.shift) - bonus
  GaveUp { no_car, no_room, wrong_way } = count_gave_up(guests)
  text.push("")
  text.push("Gave up: {no_car} no car, {no_room} no room, {wrong_way} wrong way")
  text.push(
    "Today {fares.with_commas()} + bonus {bonus} + earlier mornings {state.banked.with_commas()} = score {state.score().with_commas()}"
  )
  text
}
