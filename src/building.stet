// The words for places in the hotel: its floors, its four cars and the two ways to travel.

// Floors are counted from the ground. The tallest hotel has twelve.
pub type Floor = Int where 0 <= it <= 11

pub const lobby: Floor = 0
pub const breakfast_room: Floor = 1
pub const first_bedrooms: Floor = 2
pub const roof_suite: Floor = 11

// A floor's label is also its key: the lobby, the breakfast room, the bedrooms and the roof suite.
pub const floor_labels: [Char; 12] = ['L', 'B', '1', '2', '3', '4', '5', '6', '7', '8', '9', 'R']

pub const car_count = 4
pub type CarId = Int where 0 <= it < car_count

pub const car_labels: [Char; car_count] = ['A', 'S', 'D', 'F']

pub table Direction | step: Int | arrow: Str {
  up                | 1         | "▲"
  down              | -1        | "▼"
}

pub fn Direction.opposite(self) -> Direction {
  if self is :up { :down } else { :up }
}
