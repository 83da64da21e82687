// How the attendant finds work for a car.
import ./building { Floor }
import ./car { Car }
import ./crowd { Crowd }
import ./rules { has_work_to_find, is_most_urgent }

// The stop that the attendant would give this car now, if any.
pub fn next_stop(car: Car, cars: [Car], crowd: Crowd) -> Floor? {
  claim (result is not none) == has_work_to_find(car, cars, crowd.guests)
  claim if result is some(floor) { is_most_urgent(floor, cars, crowd.guests) }

  is_idle = car.phase is :parked and car.stops.is_empty() and crowd.line_at(car.floor).is_empty()
  if not is_idle { return none }
  urgent = try crowd.guests
    .filter(each => each.place is :waiting(_))
    .filter(each => not cars.any(other => other.stops.has(each.trip.from)))
    .min_by(each => (each.trip.patience() - each.waited, each.trip.from))
  urgent.trip.from
}
