// One guest's trip. All times are in ticks, which only pass while the game is running.
import ./building { CarId, Direction, Floor }

pub const ticks_per_second = 20

type Space = Int where 1 <= it <= 3
type Seconds = Int where 1 <= it <= 60

pub table Kind | title: Str       | space: Space | patience: Seconds | fare: Size {
  regular      | "Regular guests" | 1            | 20                | 10
  executive    | "Executives"     | 1            | 14                | 20
  cart         | "Luggage carts"  | 3            | 25                | 30
  tourist      | "Tourists"       | 1            | 30                | 10
}

// From best to worst. `tip` is a percentage of the fare.
pub table Mood | tip: Int {
  calm         | 100
  restless     | 50
  furious      | 0
}

// Why a guest didn't get on the last car that opened at their floor.
pub type Reason = wrong_way | no_room

// The last two cases hold the tick at which the trip ended. A guest who gives up keeps the reason
// that they were showing.
pub type Place = waiting(Reason?) | riding(CarId) | delivered(Size) | took_stairs(Size, Reason?)

pub data Trip { kind: Kind, from: Floor, to: Floor } where from != to

pub fn Trip.direction(self) -> Direction {
  claim (result is :up) == (@to > @from)

  if @to > @from { :up } else { :down }
}

pub fn Trip.patience(self) -> Size { @kind.patience * ticks_per_second }

pub data Guest { trip: Trip, waited: Size = 0, place: Place = :waiting(none) }

pub fn Guest.is_waiting_at(self, floor: Floor) -> Bool {
  @place is :waiting(_) and @trip.from == floor
}

// A rider keeps the mood that they got on with.
pub fn Guest.mood(self) -> Mood {
  match @waited * 10 / @trip.patience() {
    0..=3 => :calm
    4..=6 => :restless
    else => :furious
  }
}

// Lets one tick pass. Only a guest in line loses patience.
pub fn Guest.after_tick(self, now: Size) -> Guest {
  claim result.trip == @trip
  claim if @place is not :waiting(_) { result == self }
  claim if @place is :waiting(shown) {
    result.waited == @waited + 1
      and result.place
        == if result.waited >= @trip.patience() { :took_stairs(now, shown) } else { @place }
  }

  :waiting(reason) = @place else return self
  waited = @waited + 1
  Guest {
    ..self,
    waited,
    place: if waited < @trip.patience() { @place } else { :took_stairs(now, reason) },
  }
}
