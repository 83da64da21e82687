// What `Game.apply` promises of each command, by subject. Nothing here runs.
//
// `was` is the game before the command, and `game` is the game after it. What holds of every game,
// whatever came before, is claimed below the type Game.
part of game

// ## The clock and pausing

spec fn is_ticking(was: Game, command: Command) -> Bool {
  command is :tick and was.stage is :running
}

// A tick is one whole tick of the shift, by its rules.
spec fn ticks_fairly(was: Game, command: Command, game: Game) -> Bool {
  not is_ticking(was, command) or is_fair_tick(was.shift, game.shift)
}

// Nothing but a tick of a running game touches the clock or a guest, until the morning is over.
spec fn only_ticks_pass_time(was: Game, command: Command, game: Game) -> Bool {
  is_ticking(was, command)
    or (command is :next_morning and was.stage is :report(_))
    or (game.shift.now == was.shift.now and game.shift.crowd == was.shift.crowd)
}

// A pause or a resize always stops the game, and it stays stopped until the player says so.
spec fn runs_when_told(was: Game, command: Command, game: Game) -> Bool {
  match command {
    :pause(_) | :resize(_) => game.stage is not :running
    :play => was.stage is :report(_) or not game.fits_screen or game.stage is :running
    else => was.stage is :running or game.stage is not :running
  }
}

// A game that isn't running takes no orders. All that it may do is choose and refit a car.
spec fn takes_no_orders_while_stopped(was: Game, command: Command, game: Game) -> Bool {
  if was.stage is :running or command is :next_morning { return true }
  (every id, car in game.shift.cars { car.stops == was.shift.cars[id].stops })
    and (game.shift == was.shift or (is_shopping(was) and command is :trade(_)))
    and (game.chosen == was.chosen
      or (is_shopping(was) and command is :choose(_))
      or (was.stage is :briefing and game.stage is :running))
}

// ## The cars and their stops

// Every morning starts with A chosen.
spec fn starts_with_the_first_car(was: Game, game: Game) -> Bool {
  was.stage is not :briefing or game.stage is not :running or game.chosen == 0
}

// No order moves a car, turns it or works its doors. Those take a tick.
spec fn only_ticks_move_cars(was: Game, command: Command, game: Game) -> Bool {
  command is :tick | :next_morning or every id, car in game.shift.cars {
    before = was.shift.cars[id]
    car.floor == before.floor and car.direction == before.direction and car.phase == before.phase
  }
}

// A floor's key gives the chosen car that stop, or cancels it, whatever the car is doing.
spec fn takes_any_stop(was: Game, command: Command, game: Game) -> Bool {
  :toggle_stop(floor) = command else return true
  if was.stage is not :running or floor > game.shift.day.top_floor { return true }
  game.shift.cars[game.chosen].stops.has(floor) != was.shift.cars[game.chosen].stops.has(floor)
}

// Only an order for that very stop, or to clear that car, cancels one.
spec fn cancels_no_other_stop(was: Game, command: Command, game: Game) -> Bool {
  command is :tick | :next_morning or every id, before in was.shift.cars {
    every stop in before.stops {
      game.shift.cars[id].stops.has(stop)
        or (id == game.chosen and (command == :toggle_stop(stop) or command is :clear_stops))
    }
  }
}

// ## Requests to turn

// A request adds no stop, cancels none and orders no other car.
spec fn requests_change_no_stop(was: Game, command: Command, game: Game) -> Bool {
  if command is not :toggle_turn { return true }
  game.chosen == was.chosen and every id, before in was.shift.cars {
    game.shift.cars[id].stops == before.stops
      and (id == game.chosen or game.shift.cars[id] == before)
  }
}

// Only `toggle_turn` makes a request. Between ticks, one ends only at a second `toggle_turn`, or
// when its car no longer has a stop behind it. A briefing has none.
spec fn keeps_requests(was: Game, command: Command, game: Game) -> Bool {
  is_ticking(was, command) or game.stage is :briefing or every id, car in game.shift.cars {
    is_toggled = command is :toggle_turn and was.stage is :running and id == game.chosen
    car.has_turn_request
      == (was.shift.cars[id].has_turn_request != is_toggled and has_a_stop_behind(car))
  }
}

// ## The workshop and the till

spec fn is_shopping(game: Game) -> Bool {
  game.stage is :briefing and game.shift.day is not :monday and game.fits_screen
}

// In the workshop, a trade goes through exactly if it can be paid for. Nothing else changes a
// refit.
spec fn trades_within_the_till(was: Game, command: Command, game: Game) -> Bool {
  if command is :trade(refit) and is_shopping(was) {
    wanted = was.fleet.toggled(game.chosen, refit)
    if wanted.price() <= game.banked {
      game.fleet == wanted and game.shortfall is none
    } else {
      game.fleet == was.fleet
        and game.shortfall is some(short)
        and short == wanted.price() - game.banked
    }
  } else {
    game.fleet == was.fleet
  }
}

// Spending never lowers the score.
spec fn trades_keep_the_score(was: Game, command: Command, game: Game) -> Bool {
  command is not :trade(_) or game.score() == was.score()
}

// ## The week

spec fn moves_on_a_day(was: Game, command: Command) -> Bool {
  command is :next_morning and was.stage == :report(:survived) and was.shift.day is not :sunday
}

// Surviving, and nothing else, earns one more floor and banks all of the points so far.
spec fn only_surviving_pays(was: Game, command: Command, game: Game) -> Bool {
  (floors, points) = if moves_on_a_day(was, command) { (1, score.total(was.shift)) } else { (0, 0) }
  game.shift.day.top_floor == was.shift.day.top_floor + floors
    and game.banked == was.banked + points
}

// Every morning starts from the beginning, and nothing else changes who is due, today or later.
spec fn only_mornings_bring_guests(was: Game, command: Command, game: Game) -> Bool {
  if moves_on_a_day(was, command) or (command is :next_morning and was.stage == :report(:lost)) {
    game.stage is :briefing and game.shift.now == 0
  } else {
    game.shift.schedule == was.shift.schedule and identical(game.rng, was.rng)
  }
}

// ## Quitting

// The question stands only until the next thing that the player does.
spec fn asks_until_the_next_key(was: Game, command: Command, game: Game) -> Bool {
  game.is_asking_to_quit
    == (command is :ask_to_quit or (command is :tick and was.is_asking_to_quit))
}

// Staying only takes the question back. So does `next_morning`, anywhere but at a report.
spec fn staying_changes_nothing_else(was: Game, command: Command, game: Game) -> Bool {
  is_staying = command is :stay or (command is :next_morning and was.stage is not :report(_))
  not is_staying or identical(game, Game { ..was, is_asking_to_quit: false })
}
