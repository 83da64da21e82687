// What may happen to the guests in a shift. Nothing here runs: it's what src/shift is proved
// against.
//
// `before` and `after` are the guests at the two ends of one tick, and `cars` are as it left them.
import ./car { Car }
import ./guest { Guest }

// A guest gets on only through open doors on their own floor, and gets off only through open doors
// at their destination. A trip that has ended stays as it ended.
pub spec fn can_follow(before: Guest, after: Guest, cars: [Car], now: Size) -> Bool {
  after.trip == before.trip and match (before.place, after.place) {
    (:waiting(_), :waiting(_) | :took_stairs(_)) => true
    (:waiting(_), :riding(id)) => id < cars.size and cars[id].is_open_at(before.trip.from)
    (:riding(id), :delivered(time)) => {
      id < cars.size and cars[id].is_open_at(before.trip.to) and time == now
    }
    else => after == before
  }
}

// A guest's patience has drained by exactly the ticks that they've stood in line since they `came`,
// and they take the stairs on the tick that it runs out.
pub spec fn has_waited_by_the_clock(each: Guest, came: Int, now: Int) -> Bool {
  match each.place {
    :waiting(_) => each.waited == now - came and each.waited < each.trip.patience()
    :took_stairs(time) => each.waited == time + 1 - came == each.trip.patience() and time < now
    :riding(_) | :delivered(_) => each.waited < min(now - came, each.trip.patience())
  }
}
