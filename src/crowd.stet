// Everyone who has come to the elevators this morning.
//
// There's one list, in arrival order, and nobody is ever taken out of it. A floor's line and a
// car's load are views of that list, so a guest can't be in two places, or in none.
import ./building { Floor }
import ./guest { Guest, Trip }

pub type Crowd { pub readonly guests: List<Guest> = [] }
  // Nobody takes the stairs while they have patience left.
  claim every each in @guests {
    if each.place is :took_stairs(_) { each.waited >= each.trip.patience() }
  }

pub fn Crowd.new() -> Crowd {
  claim result.guests.is_empty()

  Crowd {}
}

pub fn Crowd.arrive(edit self, trip: Trip) {
  claim @guests == old @guests + [Guest { trip }]

  @guests.push(Guest { trip })
}

pub fn Crowd.pass_tick(edit self, now: Size) {
  claim @guests.size == old @guests.size
  claim every i in 0..@guests.size { @guests[i] == (old @guests)[i].after_tick(now) }

  @guests = @guests.map(each => each.after_tick(now))
}

// The guests who are waiting on a floor, with the first to arrive at the front.
pub fn Crowd.line_at(self, floor: Floor) -> List<Guest> {
  @guests.filter(each => each.is_waiting_at(floor))
}

pub data Tally { delivered: Size = 0, took_stairs: Size = 0, riding: Size = 0, waiting: Size = 0 }

// Counts where these guests are now.
pub fn tally(guests: [Guest]) -> Tally {
  claim result.delivered + result.took_stairs + result.riding + result.waiting == guests.size
  claim result.delivered == guests.count(each => each.place is :delivered(_))
  claim result.took_stairs == guests.count(each => each.place is :took_stairs(_))
  claim result.riding == guests.count(each => each.place is :riding(_))
  claim result.waiting == guests.count(each => each.place is :waiting(_))

  var counts = Tally {}
  for each in guests {
    match each.place {
      :delivered(_) => counts.delivered += 1
      :took_stairs(_) => counts.took_stairs += 1
      :riding(_) => counts.riding += 1
      :waiting(_) => counts.waiting += 1
    }
  }

  counts
}
