// Floors, guests and refitted cars, for setting up a test.
//
// Tests name a floor by its key, as a player does, and never by its number: `at('3')` is floor 4.
import ./building { CarId, Floor, floor_labels }
import ./guest { Kind, Trip }
import ./refit { Fleet, Refit }
import ./traffic { Arrival }

// The floor that has this key.
pub fn at(key: Char) -> Floor { floor_labels.find(key) else panic("there's no floor {key}") }

pub fn keys_of(floors: [Floor]) -> Text { floors.map(floor => "{floor_labels[floor]}").join("") }

pub fn going(from: Char, to: Char, kind: Kind = :regular) -> Trip {
  Trip { kind, from: at(from), to: at(to) }
}

// Guests who come together, in this order, on the tick `time`.
pub fn arrivals_of(trips: [Trip], time: Size = 0) -> List<Arrival> {
  trips.map(trip => Arrival { time, trip })
}

// The same, for one guest or several who are all alike.
pub fn coming(
  from: Char,
  to: Char,
  kind: Kind = :regular,
  count: Size = 1,
  time: Size = 0,
) -> List<Arrival> {
  arrivals_of(List.filled(count, going(from, to, kind)), time)
}

// Toggles each of these refits, in order.
pub fn fleet_of(choices: [(CarId, Refit)]) -> Fleet {
  var fleet = Fleet.new()
  for (car, refit) in choices { fleet = fleet.toggled(car, refit) }
  fleet
}
