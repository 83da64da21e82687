// What the player is told before each morning.
import ./shift { max_complaints }
import ./week { Day }

// One more line would cover the legend in the smallest window. The other days' briefings are as
// long, with the workshop below them.
const how_to_play: List<Text> = [
  "It's seven o'clock, and the whole hotel wants breakfast.",
  "  A S D F     choose a car                 X       clear its stops",
  "  L B 1 2 …   give it a stop, or cancel    Space   pause",
  "  T           turn it to the stops behind it, once it's empty",
  "",
  "Each guest's tag shows where they're going, and turns from green to",
  "red as they wait. Send a car for them: once they're in, they press",
  "their own button. A car has 6 spaces, and a luggage cart takes 3.",
  "In a shaft, ◆ marks a stop that you gave, and ◇ a rider's floor.",
  "Anyone who waits too long takes the stairs and complains.",
  "Finish the morning with under {max_complaints} complaints to earn a new floor.",
]

table news(day: Day) -> Str {
  :monday    => ""
  :tuesday   => "Floor 5 is open. Give a car several stops, and it sweeps them all."
  :wednesday => "Floor 6 is open. A parked car opens for anyone on its floor."
  :thursday  => "Floor 7 is open. Executives pay double, but they won't wait."
  :friday    => "Floor 8 is open. A tour group may need two cars."
  :saturday  => "Floor 9 is open. Try giving each car a few floors of its own."
  :sunday    => "The roof suite is open: its key is R. Survive today to win the week."
}

pub fn lines(day: Day) -> List<Text> {
  if day is :monday { return how_to_play }
  [
    news(day),
    "The front desk expects {day.parties} guests, and {day.groups.with_noun("tour group", "tour groups")} besides.",
  ]
}
