fn drawn(day: Day, seed: u64) -> List<Arrival> {
  var rng = random.new(seed)
  schedule(day, edit rng)
}

test "guests come in order, before closing, and use floors that the hotel has" (
  day: Day,
  seed: u64,
) {
  arrivals = drawn(day, seed)
  expect arrivals.map(arrival => arrival.time).is_sorted()
  expect arrivals.all(arrival => arrival.time < closing_time)
  expect arrivals.all(arrival => max(arrival.trip.from, arrival.trip.to) <= day.top_floor)
}

test "breakfast gives way to checkout, with its carts" {
  arrivals = drawn(each(Day.all), each(1, 2, 3))
  early = arrivals.filter(arrival => arrival.time < checkout_time - changeover / 2)
  late = arrivals.filter(arrival => arrival.time >= checkout_time + changeover / 2)
  expect early.count(arrival => arrival.trip.to == breakfast_room) > early.size / 2
  expect early.all(arrival => arrival.trip.kind is :regular | :executive)
  expect late.count(arrival => arrival.trip.to == lobby) > late.size / 2
  expect late.any(arrival => arrival.trip.kind is :cart)
}

test "tourists come together, at checkout" (day: Day, seed: u64) {
  tourists = drawn(day, seed).filter(arrival => arrival.trip.kind is :tourist)
  expect 5 * day.groups <= tourists.size <= 8 * day.groups
  for tourist in tourists {
    expect tourist.time >= checkout_time and tourists.count(other => other == tourist) >= 5
  }
}

test "as many guests come alone as the briefing expects" (day: Day, seed: u64) {
  expect drawn(day, seed).count(arrival => arrival.trip.kind is not :tourist) == day.parties
}

test "guests line up on every floor" {
  day = each(Day.all)
  arrivals = drawn(day, 1) + drawn(day, 2)
  for floor in 0..=day.top_floor { expect arrivals.any(arrival => arrival.trip.from == floor) }
}

test "the seed decides the morning" {
  expect drawn(:monday, 1) == drawn(:monday, 1) and drawn(:monday, 1) != drawn(:monday, 2)
}
