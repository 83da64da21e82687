// Refitted cars, for tests.
import ./building { CarId }
import ./refit { Fleet, Refit }

// Toggles each of these refits in turn.
pub fn fleet_of(choices: [(CarId, Refit)]) -> Fleet {
  var fleet = Fleet.new()
  for (car, refit) in choices { fleet = fleet.toggled(car, refit) }
  fleet
}
