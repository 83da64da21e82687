// How one elevator car moves, and when it opens its doors.
//
// A car sweeps: it keeps going one way while it has somewhere to go in that direction, and then it
// turns. The player can request an earlier turn, which it makes once it's empty. So a rider is
// never carried away from their floor.
import ./building { CarId, Direction, Floor, lobby, roof_suite }
import ./crowd { Crowd, everyone_left_knows_why, load }
import ./guest { Guest }
import ./refit { Fleet, Refits, standard_door_ticks, standard_floor_ticks }
import ./rules {
  all_boarded_fairly, holds_its_load, keeps_its_stops, leaves_as_shown, load_staying,
  nobody_waits_at, sets_off_at_once, shuts_on_time, has_a_stop_behind, has_no_stale_request,
  keeps_its_request, turns_on_request, opens_where_it_turns,
}

// `moving` and `open` count the ticks since the car left its floor or opened its doors.
pub type Phase = parked | moving(Size) | open(Size)

pub type Car {
  pub readonly id: CarId,
  pub readonly refits: Refits = Refits.new(),
  // While the car is moving, this is the floor that it last left.
  pub readonly floor: Floor = lobby,
  pub readonly direction: Direction = :up,
  pub readonly phase: Phase = :parked,
  // The stops that the player gave. Riders' floors aren't kept here, so they can't be canceled.
  pub readonly stops: List<Floor> = [],
  pub readonly has_turn_request: Bool = false,
}
  claim if @phase is :moving(ticks) { ticks < @refits.ticks_per_floor() }
  claim if @phase is :open(ticks) { ticks < @refits.door_ticks() }

pub fn Car.new(id: CarId, fleet: Fleet) -> Car { Car { id, refits: fleet.cars[id] } }

pub spec fn Car.is_open_at(self, floor: Floor) -> Bool { @phase is :open(_) and @floor == floor }

// Neither the car, the floor that it's moving to, nor any of its stops is outside the hotel.
pub spec fn Car.is_within(self, top: Floor) -> Bool {
  @floor <= top
    and (@phase is not :moving(_) or 0 <= @floor + @direction.step <= top)
    and every stop in @stops { stop <= top }
}

// Whether the car is at work, and facing this floor.
pub spec fn Car.is_bound_for(self, floor: Floor) -> Bool {
  @phase is not :parked and if @direction is :up { floor > @floor } else { floor < @floor }
}

pub spec fn Car.is_carrying_everyone_onward(self, guests: [Guest]) -> Bool {
  every each in guests {
    if each.place == :riding(@id) { @is_bound_for(each.trip.to) }
  }
}

// How long the car would take to reach a floor that it's bound for, opening at each on the way.
// A refit can only make it sooner.
pub spec fn Car.most_ticks_to(self, floor: Floor) -> Int {
  to_next_floor = match @phase {
    :moving(ticks) => standard_floor_ticks - ticks
    :open(ticks) => standard_door_ticks - ticks + standard_floor_ticks
    :parked => standard_floor_ticks
  }

  to_next_floor + ((floor - @floor).abs() - 1) * (standard_door_ticks + standard_floor_ticks)
}

// All that one car can do to a guest in a tick: offer them a ride, or let them off at their floor.
pub spec fn Car.served(self, before: Guest, after: Guest, now: Size) -> Bool {
  after == Guest { ..before, place: after.place } and match before.place {
    :waiting(_) if @is_open_at(before.trip.from) => {
      after.place is :waiting(some(_)) or after.place == :riding(@id)
    }
    :riding(id) if id == @id and @is_open_at(before.trip.to) => after.place == :delivered(now)
    else => after.place == before.place
  }
}

pub fn Car.refit(edit self, fleet: Fleet) {
  proved require @phase is :parked

  @refits = fleet.cars[@id]
}

pub fn Car.toggle_stop(edit self, floor: Floor) {
  if @stops.has(floor) { @drop_stop(floor) } else { @stops.push(floor) }
  if not @has_stop_behind() { @has_turn_request = false }
}

pub fn Car.clear_stops(edit self) {
  @stops.clear()
  @has_turn_request = false
}

// Makes a request to turn around, or takes it back.
pub fn Car.toggle_turn(edit self) {
  @has_turn_request = not @has_turn_request and @has_stop_behind()
}

// A parked car faces neither way, and the floor that a moving car has just left is behind it.
fn Car.has_stop_behind(self) -> Bool {
  claim result == has_a_stop_behind(self)

  @phase is not :parked and @stops.any(stop => {
    (@floor - stop).sign() == @direction.step or (stop == @floor and @phase is :moving(_))
  })
}

fn Car.drop_stop(edit self, floor: Floor) { @stops.retain(stop => stop != floor) }

// A stop that was given or kept once the doors had opened stands while anyone is left in line.
pub fn Car.drop_stop_if_served(edit self, crowd: Crowd) {
  claim every floor: Floor {
    @stops.has(floor)
      == ((old @stops).has(floor)
        and not (@is_open_at(floor) and nobody_waits_at(crowd.guests, floor)))
  }

  if @phase is :open(_) and crowd.line_at(@floor).is_empty() { @drop_stop(@floor) }
}

pub fn Car.has_rider_for(self, crowd: Crowd, floor: Floor) -> Bool {
  crowd.riders(@id).any(rider => rider.trip.to == floor)
}

fn Car.has_work_toward(self, crowd: Crowd, direction: Direction) -> Bool {
  targets = @stops + crowd.riders(@id).map(rider => rider.trip.to)
  targets.any(target => (target - @floor).sign() == direction.step)
}

// A stop where everyone is going the other way is kept for the way back.
fn Car.is_saving_stop(self, crowd: Crowd) -> Bool {
  line = crowd.line_at(@floor)
  @has_work_toward(crowd, @direction)
    and not line.is_empty()
    and line.all(each => each.trip.direction() != @direction)
}

// A request to turn waits for the riders, whose floors are all ahead.
fn Car.is_ready_to_turn(self, crowd: Crowd) -> Bool {
  @has_turn_request and crowd.riders(@id).is_empty()
}

// A car that's about to turn is already on its way back, so it doesn't pass a stop here.
fn Car.should_open(self, crowd: Crowd) -> Bool {
  is_idle = @stops.is_empty() and crowd.riders(@id).is_empty()
  @has_rider_for(crowd, @floor)
    or (@stops.has(@floor) and (@is_ready_to_turn(crowd) or not @is_saving_stop(crowd)))
    or (is_idle and not crowd.line_at(@floor).is_empty())
}

// A car with nowhere further to go doesn't shut its doors on a line. Its last stop ahead may have
// just been canceled, so that it's no longer going the way that they were told.
fn Car.should_hold_doors(self, crowd: Crowd) -> Bool {
  not @has_work_toward(crowd, @direction) and not crowd.line_at(@floor).is_empty()
}

// The way that an open car will leave. At the end of a sweep, the first guest in line decides.
fn Car.heading(self, crowd: Crowd) -> Direction {
  if @has_work_toward(crowd, @direction) { return @direction }
  if crowd.line_at(@floor).first() is some(first) { return first.trip.direction() }
  if @has_work_toward(crowd, @direction.opposite()) { @direction.opposite() } else { @direction }
}

fn Car.turn_if_requested(edit self, crowd: Crowd) {
  if @is_ready_to_turn(crowd) {
    @direction = @direction.opposite()
    @has_turn_request = false
  }
}

// This runs on every tick that the doors are open, so that a latecomer can still get on.
fn Car.exchange_guests(edit self, edit crowd: Crowd, now: Size) {
  proved require @phase is :open(_) and holds_its_load(self, crowd.guests)
  proved require has_no_stale_request(self)
  proved require every each in crowd.guests {
    if each.place == :riding(@id) { @is_bound_for(each.trip.to) or each.trip.to == @floor }
  }

  claim @is_carrying_everyone_onward(crowd.guests) and holds_its_load(self, crowd.guests)
  claim crowd.guests.size == old crowd.guests.size
  claim every i, before in old crowd.guests { @served(before, crowd.guests[i], now) }
  claim all_boarded_fairly(old crowd.guests, crowd.guests, self)
  claim everyone_left_knows_why(crowd.guests, @id, @refits.capacity(), @floor, @direction)
  claim has_no_stale_request(self) and keeps_its_request(old self, self)
  claim turns_on_request(old self, self, old crowd.guests)

  spec before = crowd.guests
  crowd.let_off(@id, @floor, now)
  spec emptied = crowd.guests
  prove every i in 0..=before.size { load(emptied[i..], @id) == load_staying(before[i..], self) }
  prove every i in 0..=before.size {
    load(emptied, @id) == load(emptied[..i], @id) + load(emptied[i..], @id)
  }

  @turn_if_requested(crowd)
  @direction = @heading(crowd)
  if @phase == :open(0) and not @is_saving_stop(crowd) { @drop_stop(@floor) }
  crowd.board(@id, @refits.capacity(), @floor, @direction)
}

fn Car.depart(edit self, crowd: Crowd) {
  // Doors that shut on a line have told it which way the car is going, so it's too late to turn.
  if @phase is not :open(_) or crowd.line_at(@floor).is_empty() { @turn_if_requested(crowd) }

  if @has_work_toward(crowd, @direction) {
    @phase = :moving(0)
  } else if @has_work_toward(crowd, @direction.opposite()) {
    @direction = @direction.opposite()
    @phase = :moving(0)
  } else {
    @phase = :parked
  }
}

fn Car.open_or_depart(edit self, crowd: Crowd) {
  if @should_open(crowd) { @phase = :open(0) } else { @depart(crowd) }
}

fn Car.advance(edit self, crowd: Crowd) {
  match @phase {
    :parked => @open_or_depart(crowd)
    :moving(ticks) if ticks + 1 < @refits.ticks_per_floor() => @phase = :moving(ticks + 1)
    :moving(_) => {
      @floor += @direction.step
      @open_or_depart(crowd)
    }
    :open(ticks) if ticks + 1 < @refits.door_ticks() => @phase = :open(ticks + 1)
    :open(_) => if not @should_hold_doors(crowd) { @depart(crowd) }
  }
}

// The car's move, which is its share of one tick.
pub fn Car.tick(edit self, edit crowd: Crowd, now: Size) {
  proved require @is_carrying_everyone_onward(crowd.guests)
  proved require @is_within(roof_suite) and holds_its_load(self, crowd.guests)
  proved require has_no_stale_request(self)
  claim never panics
  claim holds_its_load(self, crowd.guests)
  claim @is_carrying_everyone_onward(crowd.guests)
  claim every top: Floor {
    if (old self).is_within(top) and old crowd.guests.all(each => each.trip.to <= top) {
      @is_within(top)
    }
  }

  // A car goes one floor at a time, with its doors shut.
  claim @floor == old @floor
    or (old @phase == :moving(@refits.ticks_per_floor() - 1)
      and @floor == old @floor + old @direction.step)

  // Every tick brings each rider closer to getting off.
  claim every i, before in old crowd.guests {
    if before.place == :riding(@id) and crowd.guests[i].place == before.place {
      @most_ticks_to(before.trip.to) < (old self).most_ticks_to(before.trip.to)
    }
  }

  claim @id == old @id and @refits == old @refits and crowd.guests.size == old crowd.guests.size
  claim every i, before in old crowd.guests { @served(before, crowd.guests[i], now) }
  claim all_boarded_fairly(old crowd.guests, crowd.guests, self)
  claim leaves_as_shown(old self, self, crowd.guests)
  claim keeps_its_stops(old self, self, crowd.guests)
  claim sets_off_at_once(old self, self)
  claim shuts_on_time(old self, self, old crowd.guests)
  claim has_no_stale_request(self) and keeps_its_request(old self, self)
  claim turns_on_request(old self, self, old crowd.guests)
  claim opens_where_it_turns(old self, self)
  claim if @phase is not :open(_) { crowd.guests == old crowd.guests }
  claim if @phase is :open(_) {
    everyone_left_knows_why(crowd.guests, @id, @refits.capacity(), @floor, @direction)
  }

  // The stop may have been given since the last tick, and the doors may be about to shut.
  @drop_stop_if_served(crowd)
  @advance(crowd)
  if @phase is :open(_) { @exchange_guests(edit crowd, now) }
}
