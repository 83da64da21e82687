// A robot player, for tests that need a morning to be survived.
import ./building { CarId, Floor }
import ./car { Car }
import ./game { Game }
import ./shift { Shift }

// Sends the nearest idle car, or failing that the least busy, to the floor that needs one most.
pub fn next_order(morning: Shift) -> (CarId, Floor)? {
  urgent = try morning.crowd.guests
    .filter(each => each.place is :waiting(_))
    .filter(each => not morning.cars.any(car => car.stops.has(each.trip.from)))
    .min_by(each => each.trip.patience() - each.waited)
  floor = urgent.trip.from
  best = try morning.cars.min_by(car => effort(morning, car, floor))
  (best.id, floor)
}

fn effort(morning: Shift, car: Car, floor: Floor) -> Int {
  (car.floor - floor).abs() + 2 * car.stops.size + 2 * morning.crowd.riders(car.id).size
}

// The keys that give its next order, if it has one.
pub fn next_keys(morning: Shift) -> Text {
  (id, floor) = next_order(morning) else return ""
  "{Char("asdf"[id])}{Char("lb123456789r"[floor])}"
}

// Gives a game its next order, if it has one, as those keys would.
pub fn give_order(edit state: Game) {
  (id, floor) = next_order(state.shift) else return
  state.apply(:choose(id))
  state.apply(:toggle_stop(floor))
}
