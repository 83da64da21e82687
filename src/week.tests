// Whole mornings, played by simple robots, to check that the week gets harder and can be won.
import random
import ./building { CarId }
import ./dispatcher { next_order }
import ./refit { Fleet }
import ./score
import ./setup { fleet_of }
import ./shift { Shift }
import ./traffic

type Robot =
  | asleep
  // Presses a random car and floor, once in this many ticks.
  | masher(Int)
  // Gives a sensible order, once in this many ticks.
  | dispatcher(Int)

fn play(robot: Robot, day: Day, seed: u64, fleet: Fleet = Fleet.new()) -> Shift {
  var rng = random.new(seed)
  var morning = Shift.new(day, traffic.schedule(day, edit rng), fleet)
  while morning.outcome() is none {
    order: (CarId, Floor)? = match robot {
      :masher(period) if morning.now % period == 0 => (rng.below(4), rng.between(0, day.top_floor))
      :dispatcher(period) if morning.now % period == 0 => next_order(morning)
      else => none
    }

    if order is some((id, floor)) { morning.toggle_stop(id, floor) }
    morning.tick()
  }

  morning
}

// How many of five mornings the robot survives.
fn wins(robot: Robot, day: Day, fleet: Fleet = Fleet.new()) -> Int {
  seeds: [u64; 5] = [1, 2, 3, 4, 5]
  seeds.count(seed => play(robot, day, seed, fleet).outcome() == :survived)
}

test "doing nothing loses, even on Monday" { expect wins(:asleep, :monday) == 0 }

test "an order every four seconds is enough on Monday, but not on Sunday" {
  expect wins(:dispatcher(80), :monday) == 5 and wins(:dispatcher(80), :sunday) == 0
}

test "pressing keys at random doesn't last the week" { expect wins(:masher(5), :saturday) == 0 }

test "an order every second can win each morning" {
  expect wins(:dispatcher(20), each(Day.all)) >= 3
}

// These scores were taken before there were any refits.
test "without refits, each morning plays as it always has" {
  expect Day.all.map(day => score.total(play(:dispatcher(30), day, 1)))
    == [3260, 3565, 3665, 3835, 3900, 3925, 2085]
}

// These were taken before a car could be asked to turn. Random keys often leave stops behind a car.
test "if no car is asked to turn, each morning plays as it always has" {
  fleet = fleet_of([(0, :quick_doors), (1, :fast_motor), (2, :big_cabin), (3, :attendant)])
  mornings = Day.all.map(day => play(:masher(5), day, 1, fleet))
  expect mornings.map(morning => (morning.now, score.total(morning))) == [
    (3067, 3205),
    (3139, 3315),
    (3310, 3365),
    (3515, 3255),
    (2773, 2305),
    (2013, 1375),
    (2379, 1745),
  ]
}

test "a week's takings let an order every three seconds win on Sunday" {
  motors = fleet_of([(0, :fast_motor), (1, :fast_motor), (2, :fast_motor), (3, :fast_motor)])
  fleet = motors.toggled(3, :attendant).toggled(3, :quick_doors)
  expect wins(:dispatcher(60), :sunday) == 0 and wins(:dispatcher(60), :sunday, fleet) >= 3
  expect wins(:asleep, :sunday, fleet) == 0
}
