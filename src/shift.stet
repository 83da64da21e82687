// One morning's work: the guests, the four cars and the clock.
import ./building { CarId, Floor, car_count }
import ./car { Car }
import ./crowd { Crowd, tally }
import ./guest { Guest }
import ./rules { can_follow, has_waited_by_the_clock }
import ./traffic { Arrival, is_in_hotel }
import ./week { Day, closing_time }

// The shift is lost at this many complaints.
pub const max_complaints = 10

pub type Shift {
  pub readonly day: Day,
  pub readonly now: Size = 0,
  pub readonly schedule: List<Arrival>,
  pub readonly crowd: Crowd,
  pub readonly cars: [Car; car_count],
}
  // The crowd is exactly the guests whose time has come, once each.
  claim @crowd.guests.size <= @schedule.size
  claim every i, due in @schedule { (i < @crowd.guests.size) == (due.time < @now) }
  claim every i in 0..@crowd.guests.size { @crowd.guests[i].trip == @schedule[i].trip }
  claim is_in_order(@schedule)
  // Nobody waits on a floor that hasn't been built, or wants to go to one.
  claim every due in @schedule { is_in_hotel(due.trip, @day) }
  claim every id in 0..car_count { @cars[id].id == id }
  claim every i, each in @crowd.guests { has_waited_by_the_clock(each, @schedule[i].time, @now) }

spec fn is_in_order(schedule: [Arrival]) -> Bool {
  every j in 0..schedule.size {
    every i in 0..j { schedule[i].time <= schedule[j].time }
  }
}

pub fn Shift.new(day: Day, arrivals: [Arrival]) -> Shift {
  proved require every arrival in arrivals { is_in_hotel(arrival.trip, day) }
  claim result.day == day and result.now == 0 and result.crowd.guests.is_empty()
  claim is_permutation(result.schedule, arrivals)

  Shift {
    day,
    schedule: arrivals.sorted_by(arrival => arrival.time),
    crowd: Crowd.new(),
    cars: [Car.new(0), Car.new(1), Car.new(2), Car.new(3)],
  }
}

pub fn Shift.complaints(self) -> Size { tally(@crowd.guests).took_stairs }

pub type Outcome = survived | lost

// Returns none while the shift is still on. After closing, the last guests are still served.
pub fn Shift.outcome(self) -> Outcome? {
  claim (result == :lost)
    == (@crowd.guests.count(each => each.place is :took_stairs(_)) >= max_complaints)
  claim (result == :survived)
    == (result != :lost
      and @now >= closing_time
      and @crowd.guests.all(each => each.place is :delivered(_) | :took_stairs(_)))

  // Everyone who was due has come.
  claim if result == :survived { @crowd.guests.size == @schedule.size }

  counts = tally(@crowd.guests)
  if counts.took_stairs >= max_complaints { return :lost }
  if @now >= closing_time and counts.waiting + counts.riding == 0 { :survived } else { none }
}

// The key for a floor that hasn't been built yet does nothing.
pub fn Shift.toggle_stop(edit self, car: CarId, floor: Floor) {
  if floor <= @day.top_floor { @cars[car].toggle_stop(floor) }
}

pub fn Shift.clear_stops(edit self, car: CarId) { @cars[car].clear_stops() }

// The guests as a tick finds them: those who were here, and then those who have just come.
spec fn with_newcomers(guests: [Guest], schedule: [Arrival], count: Int) -> [Guest] {
  guests + schedule[guests.size..count].map(due => Guest { trip: due.trip })
}

// Whether `end` is one tick after `start`, and that tick kept the rules.
pub spec fn is_fair_tick(start: Shift, end: Shift) -> Bool {
  after = end.crowd.guests
  if end.now != start.now + 1 or end.day != start.day or end.schedule != start.schedule {
    return false
  }

  if not start.crowd.guests.size <= after.size <= end.schedule.size { return false }

  before = with_newcomers(start.crowd.guests, end.schedule, after.size)
  every i in 0..after.size {
    can_follow(before[i], after[i], end.cars, start.now)
      and before[i].waited <= after[i].waited <= before[i].waited + 1
  }
}

// The cars move before patience drains, so doors that open at the last moment are in time.
pub fn Shift.tick(edit self) {
  claim is_fair_tick(old self, self)

  admit(edit @crowd, @schedule, @now)
  run_cars(edit @cars, edit @crowd, @now)
  @crowd.pass_tick(@now)
  @now += 1
}

// Adds the guests who are due by `now` and haven't come yet.
fn admit(edit crowd: Crowd, schedule: [Arrival], now: Size) {
  proved require crowd.guests.size <= schedule.size and is_in_order(schedule)
  claim old crowd.guests.size <= crowd.guests.size <= schedule.size
  claim crowd.guests == with_newcomers(old crowd.guests, schedule, crowd.guests.size)
  claim every i in old crowd.guests.size..schedule.size {
    (i < crowd.guests.size) == (schedule[i].time <= now)
  }

  while schedule.get(crowd.guests.size) is some(next) and next.time <= now {
    crowd.arrive(next.trip)
  }
}

// A car costs nobody patience, and sends nobody to the stairs.
spec fn only_moved(before: Guest, after: Guest) -> Bool {
  after.waited == before.waited
    and (after.place is :took_stairs(_)) == (before.place is :took_stairs(_))
}

fn run_cars(edit cars: [Car], edit crowd: Crowd, now: Size) {
  proved require every id, car in cars { car.id == id }
  claim every id, car in cars { car.id == id }
  claim crowd.guests.size == old crowd.guests.size
  claim every i, before in old crowd.guests {
    can_follow(before, crowd.guests[i], cars, now) and only_moved(before, crowd.guests[i])
  }

  for id in 0..cars.size {
    invariant every other, car in cars { car.id == other }
    invariant crowd.guests.size == old crowd.guests.size
    invariant every i, before in old crowd.guests {
      can_follow(before, crowd.guests[i], cars[..id], now) and only_moved(before, crowd.guests[i])
    }

    cars[id].tick(edit crowd, now)
  }
}
