// A whole game: the week's mornings, pausing, and what the player can do at each stage. There are
// no ports here. Time passes only when `apply` is given a tick.
import random { Rng }
import ./building { CarId, Floor }
import ./refit { Fleet, Refit }
import ./rules { has_a_stop_behind, is_fair_tick }
import ./score
import ./shift { Outcome, Shift }
import ./traffic
import ./week { Day }

pub type PauseCause = by_player | by_resize

pub type Stage = briefing | running | paused(PauseCause) | report(Outcome)

pub type Command =
  | tick
  | choose(CarId)
  | toggle_stop(Floor)
  | clear_stops
  // Gives the chosen car a request to turn around, or takes it back.
  | toggle_turn
  // Buys the chosen car this refit, or sells it back.
  | trade(Refit)
  | pause(PauseCause)
  // Starts the morning, or carries on after a pause.
  | play
  // Leaves the report for the next morning, or for another try at this one.
  | next_morning
  // The terminal has a new size. This says whether the game fits in it.
  | resize(Bool)
  // Asks whether the player means to quit, and pauses a running game.
  | ask_to_quit
  // Only takes that question back, as anything else that the player does would.
  | stay

pub type Game {
  rng: Rng,
  pub readonly shift: Shift,
  pub readonly stage: Stage = :briefing,
  pub readonly chosen: CarId = 0,
  // The score from the mornings that were survived before this one.
  pub readonly banked: Int = 0,
  pub readonly fleet: Fleet = Fleet.new(),
  // How short the till was, if the last thing that was tried in the workshop cost too much.
  pub readonly shortfall: Int? = none,
  pub readonly fits_screen: Bool = true,
  pub readonly is_asking_to_quit: Bool = false,
}
  // The till never goes below zero.
  claim @fleet.price() <= @banked
  // The cars have just the refits that were paid for.
  claim every id, car in @shift.cars { car.refits == @fleet.cars[id] }
  claim @stage is not :briefing or @shift.now == 0
  // No request to turn lasts into another morning.
  claim @stage is not :briefing or every car in @shift.cars { not car.has_turn_request }
  // The clock never runs while the player can't see the hotel.
  claim @fits_screen or @stage is not :running
  // Nor does it run while they're being asked whether to quit.
  claim not @is_asking_to_quit or @stage is not :running
  // The report comes as soon as the shift has ended, and says how it really did.
  claim @shift.outcome() == if @stage is :report(outcome) { some(outcome) } else { none }

pub fn Game.new(seed: u64) -> Game {
  claim result.stage is :briefing and result.banked == 0
  claim result.shift.day is :monday and result.shift.now == 0
  claim result.fleet.price() == 0

  var rng = random.new(seed)
  first = new_shift(:monday, Fleet.new(), edit rng)
  Game { rng, shift: first }
}

fn new_shift(day: Day, fleet: Fleet, edit rng: Rng) -> Shift {
  Shift.new(day, traffic.schedule(day, edit rng), fleet)
}

pub fn Game.score(self) -> Int { @banked + score.total(@shift) }

pub fn Game.till(self) -> Int {
  claim result >= 0 and result + @fleet.price() == @banked

  @banked - @fleet.price()
}

pub fn Game.is_in_workshop(self) -> Bool {
  @stage is :briefing and @shift.day is not :monday and @fits_screen
}

pub fn Game.is_won(self) -> Bool { @stage == :report(:survived) and @shift.day.next() is none }

// Nothing is saved, so quitting has to be asked about first while there's a week to lose.
pub fn Game.may_quit(self) -> Bool {
  @is_asking_to_quit or (@stage is :briefing and @shift.day is :monday) or @is_won()
}

pub fn Game.apply(edit self, command: Command) {
  // Nothing but a tick of a running game touches the clock or a guest, until the morning is over.
  claim (command is :tick and old @stage is :running)
    or (command is :next_morning and old @stage is :report(_))
    or (@shift.now == old @shift.now and @shift.crowd == old @shift.crowd)

  // A game that isn't running takes no orders. All that it may do is choose and refit a car.
  spec is_shopping = old @stage is :briefing and old @shift.day is not :monday and old @fits_screen
  claim if old @stage is not :running and command is not :next_morning {
    (every id, car in @shift.cars { car.stops == (old @shift.cars)[id].stops })
      and (@shift == old @shift or (is_shopping and command is :trade(_)))
      and (@chosen == old @chosen
        or (is_shopping and command is :choose(_))
        or (old @stage is :briefing and @stage is :running))
  }

  claim if old @stage is :briefing and @stage is :running { @chosen == 0 }

  // In the workshop, a trade goes through exactly if it can be paid for. Nothing else changes a
  // refit.
  claim if command is :trade(refit) and is_shopping {
    wanted = (old @fleet).toggled(@chosen, refit)
    if wanted.price() <= @banked {
      @fleet == wanted and @shortfall is none
    } else {
      @fleet == old @fleet and @shortfall is some(short) and short == wanted.price() - @banked
    }
  } else {
    @fleet == old @fleet
  }

  // Spending never lowers the score.
  claim if command is :trade(_) { @score() == (old self).score() }

  // No order moves a car, turns it or works its doors. Those take a tick.
  claim command is :tick | :next_morning or every id, car in @shift.cars {
    was = (old @shift.cars)[id]
    car.floor == was.floor and car.direction == was.direction and car.phase == was.phase
  }

  // A floor's key gives the chosen car that stop, or cancels it, whatever the car is doing.
  claim if command is :toggle_stop(floor)
      and old @stage is :running
      and floor <= @shift.day.top_floor {
    @shift.cars[@chosen].stops.has(floor) != (old @shift.cars)[@chosen].stops.has(floor)
  }

  // Only an order for that very stop, or to clear that car, cancels one.
  claim command is :tick | :next_morning or every id, was in old @shift.cars {
    every stop in was.stops {
      @shift.cars[id].stops.has(stop)
        or (id == @chosen and (command == :toggle_stop(stop) or command is :clear_stops))
    }
  }

  // Asking a car to turn adds no stop, cancels none and orders no other car.
  claim if command is :toggle_turn {
    @chosen == old @chosen and every id, was in old @shift.cars {
      @shift.cars[id].stops == was.stops and (id == @chosen or @shift.cars[id] == was)
    }
  }

  // A request is made only by asking. Between ticks, it ends only by asking again, or when its car
  // no longer has a stop behind it. A briefing has none.
  spec is_ticking = command is :tick and old @stage is :running
  claim is_ticking or @stage is :briefing or every id, car in @shift.cars {
    is_toggled = command is :toggle_turn and old @stage is :running and id == @chosen
    car.has_turn_request
      == ((old @shift.cars)[id].has_turn_request != is_toggled and has_a_stop_behind(car))
  }

  // A tick is one whole tick of the shift, by its rules.
  claim if command is :tick and old @stage is :running { is_fair_tick(old @shift, @shift) }

  // A pause or a resize always stops the game, and it stays stopped until the player says so.
  claim if command is :pause(_) | :resize(_) { @stage is not :running }
  claim if old @stage is not :running and command is not :play { @stage is not :running }

  claim if command is :play and old @stage is not :report(_) and @fits_screen { @stage is :running }

  // Anywhere but at a report, asking to leave one only takes the question back, as staying does.
  claim if command is :stay or (command is :next_morning and old @stage is not :report(_)) {
    identical(self, Game { ..old self, is_asking_to_quit: false })
  }

  // The question stands only until the next thing that the player does.
  claim @is_asking_to_quit
    == (command is :ask_to_quit or (command is :tick and old @is_asking_to_quit))

  // Surviving, and nothing else, earns one more floor and banks all of the points so far.
  spec moves_on =
    command is :next_morning and old @stage == :report(:survived) and old @shift.day is not :sunday
  claim @shift.day.top_floor == old @shift.day.top_floor + if moves_on { 1 } else { 0 }
  claim @banked == old @banked + if moves_on { score.total(old @shift) } else { 0 }

  // Every morning starts from the beginning, and nothing else changes who is due, today or later.
  claim if moves_on or (command is :next_morning and old @stage == :report(:lost)) {
    @stage is :briefing and @shift.now == 0
  } else {
    @shift.schedule == old @shift.schedule and identical(@rng, old @rng)
  }

  if command is not :tick { @is_asking_to_quit = command is :ask_to_quit }
  match (command, @stage) {
    (:tick, :running) => @tick()
    (:choose(car), :running) => @chosen = car
    (:toggle_stop(floor), :running) => @shift.toggle_stop(@chosen, floor)
    (:clear_stops, :running) => @shift.clear_stops(@chosen)
    (:toggle_turn, :running) => @shift.toggle_turn(@chosen)
    (:pause(cause), :running | :paused(_)) => @stage = :paused(cause)
    (:ask_to_quit, :running | :paused(_)) => @stage = :paused(:by_player)
    (:choose(car), _) if @is_in_workshop() => @choose(car)
    (:trade(refit), _) if @is_in_workshop() => @trade(refit)
    (:play, :briefing) if @fits_screen => {
      @choose(0)
      @stage = :running
    }
    (:play, :paused(_)) if @fits_screen => @stage = :running
    (:next_morning, :report(outcome)) if day_after(@shift.day, outcome) is some(day) => {
      @begin_morning(day)
    }
    (:resize(fits), _) => {
      if @stage is :running { @stage = :paused(:by_resize) }
      @fits_screen = fits
    }
    else => {}
  }
}

fn Game.choose(edit self, car: CarId) {
  @chosen = car
  @shortfall = none
}

// The till follows from what's owned, so selling refunds in full and moving the attendant is free.
fn Game.trade(edit self, refit: Refit) {
  proved require @stage is :briefing

  wanted = @fleet.toggled(@chosen, refit)
  if wanted.price() > @banked {
    @shortfall = wanted.price() - @banked
    return
  }

  @fleet = wanted
  @shift.refit(wanted)
  @shortfall = none
}

fn Game.tick(edit self) {
  require @stage is :running

  @shift.tick()
  if @shift.outcome() is some(outcome) { @stage = :report(outcome) }
}

// A lost morning is tried again. Surviving Sunday wins the week, which then has no next morning.
fn day_after(day: Day, outcome: Outcome) -> Day? {
  match outcome {
    :lost => day
    :survived => day.next()
  }
}

// A lost morning's points are forfeited.
fn Game.begin_morning(edit self, day: Day) {
  if @stage == :report(:survived) { @banked = @score() }
  @shift = new_shift(day, @fleet, edit @rng)
  @stage = :briefing
  @chosen = 0
}
