// Everyone who has come to the elevators this morning.
//
// There's one list, in arrival order, and nobody is ever taken out of it. A floor's line and a
// car's load are views of that list, so a guest can't be in two places, or in none.
import ./building { CarId, Direction, Floor }
import ./guest { Guest, Place, Trip }

pub type Crowd { pub readonly guests: List<Guest> = [] }
  // Nobody takes the stairs while they have patience left.
  claim every each in @guests {
    if each.place is :took_stairs(_, _) { each.waited >= each.trip.patience() }
  }
  // Nobody stays in line without any.
  claim every each in @guests {
    if each.place is :waiting(_) { each.waited < each.trip.patience() }
  }

// The spaces that these guests take up in a car.
pub spec fn load(guests: [Guest], car: Int) -> Int {
  guests.sum(each => if each.place is :riding(id) and id == car { each.trip.kind.space } else { 0 })
}

pub fn Crowd.new() -> Crowd {
  claim result.guests.is_empty()

  Crowd {}
}

pub fn Crowd.arrive(edit self, trip: Trip) {
  claim @guests == old @guests + [Guest { trip }]

  @guests.push(Guest { trip })
}

pub fn Crowd.pass_tick(edit self, now: Size) {
  claim never panics
  claim @guests.size == old @guests.size
  claim every i in 0..@guests.size { @guests[i] == (old @guests)[i].after_tick(now) }

  @guests = @guests.map(each => each.after_tick(now))
}

// The guests who are waiting on a floor, with the first to arrive at the front.
pub fn Crowd.line_at(self, floor: Floor) -> List<Guest> {
  @guests.filter(each => each.is_waiting_at(floor))
}

pub fn Crowd.riders(self, car: CarId) -> List<Guest> {
  @guests.filter(each => each.place == :riding(car))
}

pub fn Crowd.room_in(self, car: CarId, capacity: Size) -> Int {
  claim result == capacity - load(@guests, car)

  capacity - @guests.sum(each => if each.place == :riding(car) { each.trip.kind.space } else { 0 })
}

// Where a guest should be after they're offered an open car that has `room` spaces left.
spec fn fair_place(
  next: Guest,
  floor: Floor,
  direction: Direction,
  car: CarId,
  room: Int,
) -> Place {
  if next.place is not :waiting(_) or next.trip.from != floor { return next.place }
  if (next.trip.to > floor) != (direction is :up) { return :waiting(:wrong_way) }
  if next.trip.kind.space <= room { :riding(car) } else { :waiting(:no_room) }
}

// Whether the guest at `i` had a fair offer. By then the car held its old riders and those who had
// arrived earlier and got on, and nobody who arrived later.
spec fn had_fair_offer(
  before: [Guest],
  after: [Guest],
  i: Int,
  floor: Floor,
  direction: Direction,
  car: CarId,
  capacity: Size,
) -> Bool {
  room = capacity - load(before, car) - (load(after[..i], car) - load(before[..i], car))
  after[i] == Guest { ..before[i], place: fair_place(before[i], floor, direction, car, room) }
}

// Nobody is left standing without a true reason, or beside a car that could have taken them.
pub spec fn everyone_left_knows_why(
  guests: [Guest],
  car: CarId,
  capacity: Size,
  floor: Floor,
  direction: Direction,
) -> Bool {
  every left in guests {
    if left.place is :waiting(reason) and left.trip.from == floor {
      if left.trip.direction() == direction {
        reason == :no_room and left.trip.kind.space > capacity - load(guests, car)
      } else {
        reason == :wrong_way
      }
    }
  }
}

// Offers a car whose doors are open to each guest on its floor, in arrival order.
pub fn Crowd.board(edit self, car: CarId, capacity: Size, floor: Floor, direction: Direction) {
  proved require load(@guests, car) <= capacity
  claim load(@guests, car) <= capacity
  claim @guests.size == old @guests.size
  claim every i in 0..@guests.size {
    had_fair_offer(old @guests, @guests, i, floor, direction, car, capacity)
  }

  claim everyone_left_knows_why(@guests, car, capacity, floor, direction)

  var room = @room_in(car, capacity), after = List<Guest>()
  for at, next in @guests {
    invariant after.size == at
    invariant room >= 0
    invariant room == capacity - load(@guests, car) - (load(after, car) - load(@guests[..at], car))

    // Everyone ahead in the list has had a fair offer.
    invariant every i in 0..at {
      had_fair_offer(@guests, after, i, floor, direction, car, capacity)
    }

    invariant every left in after {
      if left.is_waiting_at(floor) and left.trip.direction() == direction {
        left.trip.kind.space > room
      }
    }

    var place = next.place
    if next.is_waiting_at(floor) {
      if next.trip.direction() != direction {
        place = :waiting(:wrong_way)
      } else if next.trip.kind.space > room {
        place = :waiting(:no_room)
      } else {
        place = :riding(car)
        room -= next.trip.kind.space
      }
    }

    after.push(Guest { ..next, place })
  }

  @guests = after
}

// Lets out the riders whose floor this is.
pub fn Crowd.let_off(edit self, car: CarId, floor: Floor, now: Size) {
  claim @guests.size == old @guests.size
  claim every i, before in old @guests {
    @guests[i]
      == if before.place == :riding(car) and before.trip.to == floor {
        Guest { ..before, place: :delivered(now) }
      } else {
        before
      }
  }

  for edit each in @guests {
    if each.place == :riding(car) and each.trip.to == floor { each.place = :delivered(now) }
  }
}

pub data Tally { delivered: Size = 0, took_stairs: Size = 0, riding: Size = 0, waiting: Size = 0 }

// Counts where these guests are now.
pub fn tally(guests: [Guest]) -> Tally {
  claim result.delivered + result.took_stairs + result.riding + result.waiting == guests.size
  claim result.delivered == guests.count(each => each.place is :delivered(_))
  claim result.took_stairs == guests.count(each => each.place is :took_stairs(_, _))
  claim result.riding == guests.count(each => each.place is :riding(_))
  claim result.waiting == guests.count(each => each.place is :waiting(_))

  var counts = Tally {}
  for each in guests {
    match each.place {
      :delivered(_) => counts.delivered += 1
      :took_stairs(_, _) => counts.took_stairs += 1
      :riding(_) => counts.riding += 1
      :waiting(_) => counts.waiting += 1
    }
  }

  counts
}
