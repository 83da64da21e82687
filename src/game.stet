// A whole game: the week's mornings, pausing, and what the player can do at each stage. There are
// no ports here. Time passes only when `apply` is given a tick.
part promises

import random { Rng }
import ./building { CarId, Floor }
import ./refit { Fleet, Refit }
import ./rules { has_a_stop_behind, is_fair_tick }
import ./score
import ./shift { Outcome, Shift }
import ./traffic
import ./week { Day }

pub type PauseCause = by_player | by_resize

pub type Stage = briefing | running | paused(PauseCause) | report(Outcome)

pub type Command =
  | tick
  | choose(CarId)
  | toggle_stop(Floor)
  | clear_stops
  // Gives the chosen car a request to turn around, or takes it back.
  | toggle_turn
  // Buys the chosen car this refit, or sells it back.
  | trade(Refit)
  | pause(PauseCause)
  // Starts the morning, or carries on after a pause.
  | play
  // Leaves the report for the next morning, or for another try at this one.
  | next_morning
  // The terminal has a new size. This says whether the game fits in it.
  | resize(Bool)
  // Asks whether the player means to quit, and pauses a running game.
  | ask_to_quit
  // Only takes that question back, as anything else that the player does would.
  | stay

pub type Game {
  rng: Rng,
  pub readonly shift: Shift,
  pub readonly stage: Stage = :briefing,
  pub readonly chosen: CarId = 0,
  // The score from the mornings that were survived before this one.
  pub readonly banked: Int = 0,
  pub readonly fleet: Fleet = Fleet.new(),
  // How short the till was, if the last thing that was tried in the workshop cost too much.
  pub readonly shortfall: Int? = none,
  pub readonly fits_screen: Bool = true,
  pub readonly is_asking_to_quit: Bool = false,
}
  // The till never goes below zero.
  claim @fleet.price() <= @banked
  // The cars have just the refits that were paid for.
  claim every id, car in @shift.cars { car.refits == @fleet.cars[id] }
  claim @stage is not :briefing or @shift.now == 0
  // No request to turn lasts into another morning.
  claim @stage is not :briefing or every car in @shift.cars { not car.has_turn_request }
  // The clock never runs while the player can't see the hotel.
  claim @fits_screen or @stage is not :running
  // Nor does it run while they're being asked whether to quit.
  claim not @is_asking_to_quit or @stage is not :running
  // The report comes as soon as the shift has ended, and says how it really did.
  claim @shift.outcome() == if @stage is :report(outcome) { some(outcome) } else { none }

pub fn Game.new(seed: u64) -> Game {
  claim result.stage is :briefing and result.banked == 0
  claim result.shift.day is :monday and result.shift.now == 0
  claim result.fleet.price() == 0

  var rng = random.new(seed)
  first = new_shift(:monday, Fleet.new(), edit rng)
  Game { rng, shift: first }
}

fn new_shift(day: Day, fleet: Fleet, edit rng: Rng) -> Shift {
  Shift.new(day, traffic.schedule(day, edit rng), fleet)
}

pub fn Game.score(self) -> Int { @banked + score.total(@shift) }

pub fn Game.till(self) -> Int {
  claim result >= 0 and result + @fleet.price() == @banked

  @banked - @fleet.price()
}

pub fn Game.is_in_workshop(self) -> Bool {
  @stage is :briefing and @shift.day is not :monday and @fits_screen
}

pub fn Game.is_won(self) -> Bool { @stage == :report(:survived) and @shift.day.next() is none }

// Nothing is saved, so quitting has to be asked about first while there's a week to lose.
pub fn Game.may_quit(self) -> Bool {
  @is_asking_to_quit or (@stage is :briefing and @shift.day is :monday) or @is_won()
}

// src/promises spells out each of these claims, under the same headings.
pub fn Game.apply(edit self, command: Command) {
  // The clock and pausing
  claim ticks_fairly(old self, command, self)
  claim only_ticks_pass_time(old self, command, self)
  claim runs_when_told(old self, command, self)
  claim takes_no_orders_while_stopped(old self, command, self)

  // The cars and their stops
  claim starts_with_the_first_car(old self, self)
  claim only_ticks_move_cars(old self, command, self)
  claim takes_any_stop(old self, command, self)
  claim cancels_no_other_stop(old self, command, self)

  // Requests to turn
  claim requests_change_no_stop(old self, command, self)
  claim keeps_requests(old self, command, self)

  // The workshop and the till
  claim trades_within_the_till(old self, command, self)
  claim trades_keep_the_score(old self, command, self)

  // The week
  claim only_surviving_pays(old self, command, self)
  claim only_mornings_bring_guests(old self, command, self)

  // Quitting
  claim asks_until_the_next_key(old self, command, self)
  claim staying_changes_nothing_else(old self, command, self)

  if command is not :tick { @is_asking_to_quit = command is :ask_to_quit }
  match (command, @stage) {
    (:tick, :running) => @tick()
    (:choose(car), :running) => @chosen = car
    (:toggle_stop(floor), :running) => @shift.toggle_stop(@chosen, floor)
    (:clear_stops, :running) => @shift.clear_stops(@chosen)
    (:toggle_turn, :running) => @shift.toggle_turn(@chosen)
    (:pause(cause), :running | :paused(_)) => @stage = :paused(cause)
    (:ask_to_quit, :running | :paused(_)) => @stage = :paused(:by_player)
    (:choose(car), _) if @is_in_workshop() => @choose(car)
    (:trade(refit), _) if @is_in_workshop() => @trade(refit)
    (:play, :briefing) if @fits_screen => {
      @choose(0)
      @stage = :running
    }
    (:play, :paused(_)) if @fits_screen => @stage = :running
    (:next_morning, :report(outcome)) if day_after(@shift.day, outcome) is some(day) => {
      @begin_morning(day)
    }
    (:resize(fits), _) => {
      if @stage is :running { @stage = :paused(:by_resize) }
      @fits_screen = fits
    }
    else => {}
  }
}

fn Game.choose(edit self, car: CarId) {
  @chosen = car
  @shortfall = none
}

// The till follows from what's owned, so selling refunds in full and moving the attendant is free.
fn Game.trade(edit self, refit: Refit) {
  proved require @stage is :briefing

  wanted = @fleet.toggled(@chosen, refit)
  if wanted.price() > @banked {
    @shortfall = wanted.price() - @banked
    return
  }

  @fleet = wanted
  @shift.refit(wanted)
  @shortfall = none
}

fn Game.tick(edit self) {
  require @stage is :running

  @shift.tick()
  if @shift.outcome() is some(outcome) { @stage = :report(outcome) }
}

// A lost morning is tried again. Surviving Sunday wins the week, which then has no next morning.
fn day_after(day: Day, outcome: Outcome) -> Day? {
  match outcome {
    :lost => day
    :survived => day.next()
  }
}

// A lost morning's points are forfeited.
fn Game.begin_morning(edit self, day: Day) {
  if @stage == :report(:survived) { @banked = @score() }
  @shift = new_shift(day, @fleet, edit @rng)
  @stage = :briefing
  @chosen = 0
}
