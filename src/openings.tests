// A log of where and when the cars have opened their doors.
import ./building { CarId, Floor, floor_labels }
import ./car { Car }
import ./setup { keys_of }
import ./shift { Shift }

data Opening { car: CarId, floor: Floor, time: Size }

pub type Openings { log: List<Opening> }

pub fn Openings.new() -> Openings { Openings { log: [] } }

// Call this after each tick, with the time at which that tick began.
pub fn Openings.note(edit self, cars: [Car], time: Size) {
  for car in cars {
    if car.phase == :open(0) { @log.push(Opening { car: car.id, floor: car.floor, time }) }
  }
}

// The keys of the floors at which a car opened, as in "3L".
pub fn Openings.keys(self, car: CarId) -> Text {
  keys_of(@log.filter(each => each.car == car).map(each => each.floor))
}

// The same with their times in seconds, as in "3 at 2.40".
pub fn Openings.times(self, car: CarId) -> List<Text> {
  @log
    .filter(each => each.car == car)
    .map(each => "{floor_labels[each.floor]} at {(F64(each.time) / 20.0).to_fixed(2)}")
}

// Runs a morning for as long as `goes_on` says.
pub fn openings_while(edit morning: Shift, goes_on: fn(Shift) -> Bool) -> Openings {
  var openings = Openings()
  while goes_on(morning) {
    morning.tick()
    openings.note(morning.cars, morning.now - 1)
  }

  openings
}
