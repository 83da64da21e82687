// What the workshop shows: the till, and a table with a row for each refit and a column for each
// car.
import ./building { car_labels }
import ./game { Game }
import ./refit { Refit }

// The chosen car's column is in brackets.
fn table_line(state: Game, name: Str, effect: Str, price: Str, cars: [Text]) -> Text {
  var line = name.pad_end(16) + effect.pad_end(26) + price.pad_start(6) + "  "
  for id, cell in cars {
    line.add(if id == state.chosen { " [{cell}] " } else { "  {cell}  " })
  }

  line
}

pub fn lines(state: Game) -> List<Text> {
  till = "Till {state.till().with_commas()}"
  labels = car_labels.map(label => "{label}")
  var text: List<Text> = [table_line(state, "WORKSHOP", till, "Price", labels)]
  for i, refit in Refit.all {
    owned = state.fleet.cars.map(car => if car.has(refit) { "{refit.symbol}" } else { "·" })
    name = "{i + 1} {refit.title}"
    text.push(table_line(state, name, refit.effect, refit.price.with_commas(), owned))
  }

  text + [
    state.shortfall.map(short => ">>> You're {short.with_commas()} short. <<<") else "",
    "A S D F choose a car. 1 2 3 4 buy it a refit, or sell it back in full.",
    "There's only one attendant, who moves to another car for free.",
  ]
}
