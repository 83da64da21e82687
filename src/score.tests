import ./guest { Place }
import ./setup { coming, going }

const trip = going('2', 'B')

test "the tip shrinks at 40% and at 70% of a guest's patience" {
  (restless, furious) = (trip.patience() * 4 / 10, trip.patience() * 7 / 10)
  waits = [0, restless - 1, restless, furious - 1, furious]
  expect waits.map(waited => points(Guest { trip, waited, place: :delivered(0) }))
    == [20, 20, 15, 15, 10]
}

test "only a delivered guest pays" {
  place = each(Place.waiting(none), Place.riding(0), Place.took_stairs(0, none))
  expect points(Guest { trip, place }) == 0
}

test "the bonus comes at the end, for each complaint to spare" {
  (ignored, expected) = each((0, 500), (9, 50), (12, 0))
  var morning = Shift.new(:monday, coming('2', 'B', count: ignored))
  while morning.outcome() is none {
    expect total(morning) == 0
    morning.tick()
  }

  expect total(morning) == expected
}
