// Lemmas for the rules. What one car did in a tick still holds after the later cars have made their
// moves and patience has drained, since none of those changes that car's riders.
part of rules

// The same guests are in this car.
spec fn has_same_riders(a: [Guest], b: [Guest], id: CarId) -> Bool {
  a.size == b.size and every i in 0..a.size {
    a[i].trip == b[i].trip and (a[i].place == :riding(id)) == (b[i].place == :riding(id))
  }
}

// Nobody has got on or off this car, or any that came before it.
pub proof fn stays_fair(before: [Guest], served: [Guest], after: [Guest], car: Car) {
  require before.size == served.size and has_same_riders(served, after, car.id)
  require every i in 0..served.size {
    (served[i].place is :riding(id) and id < car.id)
      == (after[i].place is :riding(id) and id < car.id)
  }

  require all_boarded_fairly(before, served, car)
  claim all_boarded_fairly(before, after, car)
}

// The earlier cars have only taken guests from the line, and let off riders of their own.
pub proof fn was_fair_from_start(before: [Guest], found: [Guest], after: [Guest], car: Car) {
  require found.size == after.size and has_same_riders(before, found, car.id)
  require every i in 0..before.size {
    if before[i].place is :waiting(_) {
      found[i].place is :waiting(_) and not (after[i].place is :riding(id) and id < car.id)
        or (after[i].place is :riding(other) and other < car.id)
    }
  }

  require all_boarded_fairly(found, after, car)
  claim all_boarded_fairly(before, after, car)

  prove every i in 0..before.size {
    load_staying(before[i..], car) == load_staying(found[i..], car)
  }
}

// Nobody has got on or off, and no reason has changed.
pub proof fn still_knows_why(served: [Guest], after: [Guest], cars: [Car]) {
  require served.size == after.size
  require every car in cars { has_same_riders(served, after, car.id) }
  require every i in 0..after.size {
    if after[i].place is :waiting(_) { after[i].place == served[i].place }
  }

  require everyone_knows_why(served, cars)
  claim everyone_knows_why(after, cars)
}

// `cars[id]` has just made its move.
pub proof fn knows_why_after_move(found: [Guest], after: [Guest], cars: [Car], id: Int, now: Size) {
  require 0 <= id < cars.size and found.size == after.size
  require every other, car in cars { car.id == other }
  require every i in 0..found.size { cars[id].served(found[i], after[i], now) }
  require cars[id].phase is not :open(_)
    or everyone_left_knows_why(
      after,
      cars[id].id,
      cars[id].refits.capacity(),
      cars[id].floor,
      cars[id].direction,
    )
  require everyone_knows_why(found, cars[..id])
  claim everyone_knows_why(after, cars[..id + 1])

  prove every other in 0..id { load(found, other) == load(after, other) }
}

// Since its move, the car has only dropped a stop at open doors with nobody in line.
pub proof fn still_keeps_its_stops(was: Car, moved: Car, car: Car, guests: [Guest]) {
  require car.floor == moved.floor and car.phase == moved.phase
  require was.phase is not :open(_) or moved.floor == was.floor
  require every floor: Floor {
    car.stops.has(floor)
      == (moved.stops.has(floor)
        and not (moved.is_open_at(floor) and nobody_waits_at(guests, floor)))
  }

  require keeps_its_stops(was, moved, guests)
  claim keeps_its_stops(was, car, guests)
}

// The room in a car never grows from one offer to a later one.
proof fn room_shrinks(before: [Guest], after: [Guest], earlier: Int, later: Int, car: Car) {
  require 0 <= earlier <= later <= before.size and before.size == after.size
  require every i in 0..before.size {
    if before[i].place == :riding(car.id) and before[i].trip.to != car.floor {
      after[i].place == before[i].place and after[i].trip == before[i].trip
    }
  }

  claim room_offered(before, after, later, car) <= room_offered(before, after, earlier, car)
}
