// The seven mornings, and the clock that each of them runs on.
import ./building { Floor }

// `parties` counts the guests who come alone, and `groups` the tour groups.
pub table Day | title: Str  | top_floor: Floor | parties: Int | groups: Int {
  monday      | "Monday"    | 5                | 85           | 1
  tuesday     | "Tuesday"   | 6                | 92           | 2
  wednesday   | "Wednesday" | 7                | 98           | 2
  thursday    | "Thursday"  | 8                | 103          | 3
  friday      | "Friday"    | 9                | 107          | 3
  saturday    | "Saturday"  | 10               | 110          | 4
  sunday      | "Sunday"    | 11               | 113          | 4
}

pub fn Day.next(self) -> Day? {
  claim (result is none) == (self is :sunday)
  claim if result is some(tomorrow) { tomorrow.top_floor == @top_floor + 1 }

  Day.all.get(Int(self) + 1)
}

// A morning's times are in ticks since seven o'clock.
pub const ticks_per_minute = 16
pub const checkout_time = 90 * ticks_per_minute
pub const closing_time = 180 * ticks_per_minute

pub fn clock_text(now: Size) -> Text {
  minutes = now / ticks_per_minute
  "{7 + minutes / 60}:{(minutes % 60).zero_pad(2)}"
}

expect clock_text(0) == "7:00" and clock_text(checkout_time) == "8:30"
expect clock_text(closing_time - 1) == "9:59"
