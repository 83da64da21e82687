// Who comes to the elevators, and when. A whole morning is drawn before it starts.
import random { Rng }
import ./building { Floor, breakfast_room, first_bedrooms, lobby }
import ./guest { Kind, Trip }
import ./week { Day, checkout_time, closing_time, ticks_per_minute }

// Nobody new comes after closing, so a morning that ends then has missed nobody.
type ArrivalTime = Size where it < closing_time

pub data Arrival { time: ArrivalTime, trip: Trip }

pub spec fn is_in_hotel(trip: Trip, day: Day) -> Bool {
  trip.from <= day.top_floor and trip.to <= day.top_floor
}

pub spec fn is_in_order(schedule: [Arrival]) -> Bool {
  every j in 0..schedule.size {
    every i in 0..j { schedule[i].time <= schedule[j].time }
  }
}

// Breakfast fades into checkout over this long, with `checkout_time` in the middle.
const changeover = 30 * ticks_per_minute

// Nobody has finished eating before this.
const first_return = 20 * ticks_per_minute

// Returns the morning's guests in the order that they come.
pub fn schedule(day: Day, edit rng: Rng) -> List<Arrival> {
  claim never panics
  claim every arrival in result { is_in_hotel(arrival.trip, day) }

  var arrivals = List<Arrival>()
  for slot in 0..day.parties {
    time = time_in_slot(0, slot, day.parties, edit rng)
    arrivals.push(Arrival { time, trip: lone_trip(day, time, edit rng) })
  }

  for slot in 0..day.groups {
    time = time_in_slot(checkout_time, slot, day.groups, edit rng)
    trip = Trip { kind: :tourist, from: any_bedroom(day, edit rng), to: lobby }
    arrivals.grow_by(rng.between(5, 8), Arrival { time, trip })
  }

  arrivals.sorted_by(arrival => arrival.time)
}

// Cuts the time from `start` to closing into equal slots, and picks a moment in one. That keeps
// arrivals unpredictable, without letting bad luck bring half of the hotel at once.
fn time_in_slot(start: Size, slot: Int, slots: Int, edit rng: Rng) -> ArrivalTime {
  span = closing_time - start
  start + (slot * span + rng.below(span)) / slots
}

fn any_bedroom(day: Day, edit rng: Rng) -> Floor { rng.between(first_bedrooms, day.top_floor) }

fn lone_trip(day: Day, time: Size, edit rng: Rng) -> Trip {
  is_checkout = time >= checkout_time - changeover / 2 + rng.below(changeover)
  room = any_bedroom(day, edit rng)
  (kind, from, to): (Kind, Floor, Floor) = match (is_checkout, rng.below(100)) {
    (false, 0..=19) if time >= first_return => (:regular, breakfast_room, room)
    (false, 20..=29) => (:executive, room, breakfast_room)
    (false, 30..=34) => (:executive, room, lobby)
    (false, _) => (:regular, room, breakfast_room)
    (true, 0..=29) => (:cart, room, lobby)
    (true, 30..=41) => (:executive, room, lobby)
    (true, 42..=56) => (:regular, breakfast_room, room)
    (true, 57..=66) => (:regular, lobby, room)
    (true, _) => (:regular, room, lobby)
  }

  Trip { kind, from, to }
}
