// What can be bought for a car, and what each car has.
import ./building { CarId, car_count }

// A refit's key is its place in this table, from 1.
pub table Refit | title: Str    | symbol: Str | price: Size | effect: Str {
  quick_doors   | "Quick doors" | "↔"         | 1_500       | "Open for 1 s, not 1.5 s"
  fast_motor    | "Fast motor"  | "»"         | 2_500       | "0.4 s a floor, not 0.6 s"
  big_cabin     | "Big cabin"   | "□"         | 2_500       | "Eight spaces, not six"
  attendant     | "Attendant"   | "☻"         | 6_000       | "Finds its own work"
}

// One car's refits, in the order of the table.
pub type Refits { fitted: [Bool; 4] = [false; 4] }

pub fn Refits.new() -> Refits { Refits {} }

pub fn Refits.has(self, refit: Refit) -> Bool { @fitted[Int(refit)] }

fn Refits.price(self) -> Size {
  claim result == listed_price(self)

  Refit.all.sum(refit => if @has(refit) { refit.price } else { 0 })
}

pub const standard_door_ticks = 30
pub const standard_floor_ticks = 12

pub fn Refits.door_ticks(self) -> Size {
  if @has(:quick_doors) { 20 } else { standard_door_ticks }
}

pub fn Refits.ticks_per_floor(self) -> Size {
  if @has(:fast_motor) { 8 } else { standard_floor_ticks }
}

// The spaces in the car.
pub fn Refits.capacity(self) -> Size {
  if @has(:big_cabin) { 8 } else { 6 }
}

// The refits of all four cars.
pub type Fleet { pub readonly cars: [Refits; car_count] }
  claim @cars.count(car => car.has(:attendant)) <= 1

pub fn Fleet.new() -> Fleet { Fleet { cars: [Refits.new(); car_count] } }

pub fn Fleet.price(self) -> Size {
  claim result
    == listed_price(@cars[0])
      + listed_price(@cars[1])
      + listed_price(@cars[2])
      + listed_price(@cars[3])

  @cars.sum(car => car.price())
}

// The fleet with this refit put in, or taken out if the car has it. There's only one attendant,
// who leaves any other car.
pub fn Fleet.toggled(self, car: CarId, refit: Refit) -> Fleet {
  claim every id, was in @cars {
    every other: Refit {
      result.cars[id].has(other)
        == if id == car and other == refit {
          not was.has(other)
        } else {
          was.has(other) and not (other is :attendant and refit is :attendant)
        }
    }
  }

  var cars = @cars
  if refit is :attendant {
    for edit each in cars { each.fitted[Int(refit)] = false }
  }

  cars[car].fitted[Int(refit)] = not @cars[car].has(refit)
  Fleet { cars }
}

// The prices are written out again, so that a slip in the table would be noticed.
spec fn listed_price(car: Refits) -> Int {
  (if car.has(:quick_doors) { 1_500 } else { 0 })
    + (if car.has(:fast_motor) { 2_500 } else { 0 })
    + (if car.has(:big_cabin) { 2_500 } else { 0 })
    + (if car.has(:attendant) { 6_000 } else { 0 })
}

// Buying costs a refit's price, selling refunds all of it, and moving the attendant is free.
pub proof fn trades_at_full_price(fleet: Fleet, car: CarId, refit: Refit) {
  spec is_moved = refit is :attendant and fleet.cars.any(each => each.has(:attendant))
  claim fleet.toggled(car, refit).price() - fleet.price()
    == if fleet.cars[car].has(refit) { -refit.price } else if is_moved { 0 } else { refit.price }

  spec after = fleet.toggled(car, refit)
  prove every id in 0..car_count {
    listed_price(after.cars[id]) - listed_price(fleet.cars[id])
      == if id == car and not fleet.cars[id].has(refit) {
        refit.price
      } else if (id == car or refit is :attendant) and fleet.cars[id].has(refit) {
        -refit.price
      } else {
        0
      }
  } by {
    cases refit
  }
}
