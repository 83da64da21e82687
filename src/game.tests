import ./report
import ./setup { at, coming, fleet_of, going, keys_of }
import ./traffic { Arrival }

fn Game.run(edit self, ticks: Int) {
  for _ in 0..ticks { @apply(:tick) }
}

fn Game.apply_all(edit self, commands: [Command]) {
  for command in commands { @apply(command) }
}

// A game at the briefing of a morning with these guests and refits. It's here since only this
// module can choose a game's guests.
pub fn staged(day: Day, arrivals: [Arrival] = [], fleet: Fleet = Fleet.new()) -> Game {
  Game { rng: random.new(1), shift: Shift.new(day, arrivals, fleet), fleet, banked: fleet.price() }
}

pub fn under_way() -> Game {
  var game = Game.new(1)
  game.apply(:play)
  game.run(200)
  game
}

// A morning on which nobody comes, played to its report.
pub fn survived(day: Day, banked: Int = 0) -> Game {
  var game = Game { ..staged(day), banked, stage: :running }
  game.run(week.closing_time)
  game
}

// A morning on which ten guests give up, played to its report.
pub fn lost_on(day: Day) -> Game {
  var game = Game { ..staged(day, coming('3', 'L', count: 10)), stage: :running }
  game.run(week.closing_time)
  game
}

pub fn workshop_with(banked: Int) -> Game { Game { ..staged(:tuesday), banked } }

test "nothing happens until the player starts" {
  var game = Game.new(1)
  game.run(100)
  expect game.stage is :briefing and game.shift.now == 0
}

test "stops go to the chosen car" {
  var game = under_way()
  for command in [
    Command.toggle_stop(at('3')),
    :choose(2),
    :toggle_stop(at('2')),
    :toggle_stop(at('4')),
  ] {
    game.apply(command)
  }

  expect game.shift.cars.map(car => keys_of(car.stops)) == ["3", "", "24", ""]
  game.apply(:clear_stops)
  expect game.shift.cars.map(car => keys_of(car.stops)) == ["3", "", "", ""]
}

test "a paused game takes no orders, and carries on as if it had never stopped" {
  var game = under_way(), unbroken = under_way()
  game.apply(each(Command.pause(:by_player), :resize(true)))
  game.apply(:toggle_stop(at('2')))
  game.run(5000)
  game.apply(:play)
  game.run(100)
  unbroken.run(100)
  expect game.shift == unbroken.shift and game.shift.now == 300
}

test "the game can't be resumed until it fits the screen again" {
  var game = under_way()
  game.apply(:resize(false))
  game.apply(:play)
  expect game.stage == :paused(:by_resize)

  game.apply(:resize(true))
  game.apply(:play)
  expect game.stage is :running
}

test "a lost morning is tried again with new guests, and without its points" {
  var game = under_way()
  game.apply(:toggle_stop(game.shift.crowd.guests[0].trip.from))
  game.run(week.closing_time)
  expect game.stage == :report(:lost) and game.score() > 0

  lost = game.shift
  game.apply(:next_morning)
  expect game.stage is :briefing and game.shift.day is :monday and game.score() == 0
  expect game.shift.schedule != lost.schedule
}

test "a survived morning banks its score and adds a floor" {
  var game = survived(:monday)
  expect game.stage == :report(:survived) and not game.is_won()
  game.apply(:next_morning)
  expect game.stage is :briefing and game.shift.day.top_floor == at('5') and game.score() == 500
}

test "each morning starts with car A chosen" {
  var lost = under_way()
  lost.run(week.closing_time)
  var game = Game { ..each(lost, survived(:monday)), chosen: 2 }
  game.apply(:next_morning)
  expect game.stage is :briefing and game.chosen == 0
}

test "no request to turn lasts into another morning, and the report takes none" {
  var game = Game { ..staged(:monday), stage: :running }
  game.run(week.closing_time - 2)
  game.apply_all([
    :toggle_stop(at('4')),
    :tick,
    :toggle_stop(at('L')),
    :toggle_turn,
    :tick,
    :toggle_turn,
  ])
  expect game.stage == :report(:survived) and game.shift.cars[0].has_turn_request

  game.apply_all([:next_morning, :toggle_turn, :play])
  expect not game.shift.cars.any(car => car.has_turn_request)
}

test "surviving Sunday wins, and its score is counted once" {
  var game = survived(:sunday)
  game.apply(:next_morning)
  expect game.is_won() and game.score() == 500
  expect report.title(game).ends_with("You win!")
}

// Plays this morning to its report, with other guests. Each of `fares` gets on at once and pays 20,
// and each of `ignored` complains.
fn Game.play_through(edit self, fares: Size, ignored: Size) {
  paying = List.filled_by(fares, i => Arrival { time: 125 * (i / 6), trip: going('L', 'B') })
  @shift = Shift.new(@shift.day, paying + coming('4', 'L', count: ignored, time: 2870), @fleet)
  @apply(:play)
  while @stage is :running {
    if @shift.now % 125 == 50 { @apply_all([:choose(0), :toggle_stop(at('L'))]) }
    @apply(:tick)
  }
}

test "a refit is bought from the till, refused if that's short, and sold back in full" {
  var game = workshop_with(2950)
  game.apply_all([:choose(1), :trade(:fast_motor)])
  expect game.till() == 450 and game.score() == 2950 and game.fleet == fleet_of([(1, :fast_motor)])
  expect game.shift.cars.map(car => car.refits.has(:fast_motor)) == [false, true, false, false]

  before = (game.shift, game.fleet, game.till())
  game.apply(:trade(:quick_doors))
  expect (game.shift, game.fleet, game.till()) == before and game.shortfall == 1050

  game.apply(:trade(:fast_motor))
  expect game.till() == 2950 and game.fleet == Fleet.new() and game.shortfall is none
}

test "each refit costs what the player is told, and a car can have all four" {
  var game = workshop_with(12_500), tills = List<Int>()
  for refit in Refit.all {
    game.apply(:trade(refit))
    tills.push(game.till())
  }

  expect tills == [11_000, 8500, 6000, 0]
  expect Refit.all.all(refit => game.shift.cars[0].refits.has(refit))
}

test "there's one attendant, who moves for free" {
  var game = workshop_with(6000)
  game.apply_all([:choose(3), :trade(:attendant)])
  expect game.till() == 0 and game.fleet == fleet_of([(3, :attendant)])

  game.apply_all([:choose(0), :trade(:attendant)])
  expect game.till() == 0 and game.shortfall is none
  expect game.shift.cars.map(car => car.refits.has(:attendant)) == [true, false, false, false]

  game.apply(:trade(:attendant))
  expect game.till() == 6000 and game.fleet == Fleet.new()
}

test "refits last through a lost morning, and only survived ones fill the till" {
  var game = workshop_with(2950)
  game.apply_all([:choose(1), :trade(:fast_motor)])
  game.play_through(40, 10)
  expect game.stage == :report(:lost) and game.score() == 2950 + 800

  game.apply(:next_morning)
  expect game.is_in_workshop() and game.till() == 450
  expect game.shift.cars[1].refits.has(:fast_motor)

  game.play_through(130, 0)
  game.apply(:next_morning)
  expect game.shift.day is :wednesday and game.till() == 3550 and game.score() == 6050
  expect game.shift.cars[1].refits.has(:fast_motor)
}

test "a morning starts with A chosen, whichever car was in the workshop" {
  var game = workshop_with(0)
  game.apply_all([:choose(2), :trade(:big_cabin), :play])
  expect game.stage is :running and game.chosen == 0 and game.shortfall is none
}

test "nothing is bought or sold outside the workshop" {
  var game = workshop_with(9000)
  game.apply(:trade(:fast_motor))
  match each("running", "paused", "report", "too small", "Monday") {
    "running" => game.apply(:play)
    "paused" => game.apply_all([:play, :pause(:by_player)])
    "report" => game.play_through(0, each(0, 10))
    "too small" => game.apply(:resize(false))
    else => game.shift = Shift.new(:monday, [], game.fleet)
  }

  before = (game.shift, game.fleet, game.till())
  game.apply(:trade(each(Refit.all)))
  expect (game.shift, game.fleet, game.till()) == before and game.shortfall is none
}

test "shopping never changes who comes, on this morning or the next" (trades: [(CarId, Refit)]) {
  var plain = workshop_with(20_000)
  plain.shift = Shift.new(:tuesday, traffic.schedule(:tuesday, edit plain.rng))
  var shopper = copy plain
  for (car, refit) in trades { shopper.apply_all([:choose(car), :trade(refit)]) }
  expect shopper.shift.schedule == plain.shift.schedule

  plain.begin_morning(:tuesday)
  shopper.begin_morning(:tuesday)
  expect shopper.shift.schedule == plain.shift.schedule
}

test "however I shop, the till is my points less the price of what I own" (
  points: u16,
  trades: [(CarId, Refit)],
) {
  var game = workshop_with(Int(points))
  for (car, refit) in trades {
    game.apply_all([:choose(car), :trade(refit)])
    owned = Refit.all.map(kind => game.shift.cars.count(each => each.refits.has(kind)))
    spent = 1500 * owned[0] + 2500 * owned[1] + 2500 * owned[2] + 6000 * owned[3]
    expect game.till() == points - spent >= 0 and game.score() == points and owned[3] <= 1
  }
}
