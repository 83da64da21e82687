import ./week { Day }

test "a taller hotel never looks shorter, and every floor has a row" {
  area = Area { left: 0, top: 1, width: 80, height: each(15..60) }
  plans = Day.all.map(day => Plan.new(area, day.top_floor))
  expect plans.map(plan => plan.rows).is_sorted()
  for plan in plans {
    expect plan.top_row(plan.floors - 1) == plan.ground - plan.rows > area.top
    for floor in 0..plan.floors { expect plan.height(floor) >= 1 }
  }
}

test "a car glides to the roof and back, half a row at most in a tick, and stops level" {
  (day, height) = (each(Day.monday, :sunday), each(15, 21, 32, 60))
  area = Area { left: 0, top: 0, width: 80, height }
  plan = Plan.new(area, day.top_floor)
  var morning = Shift.new(day, []), frame = Frame.new((80, height))
  for floor in [day.top_floor, 0] {
    morning.toggle_stop(0, floor)
    while morning.cars[0].stops.has(floor) {
      before = plan.car_edge(morning.cars[0], 0)
      morning.tick()
      draw(edit frame, area, morning, 0)
      expect (plan.car_edge(morning.cars[0], 0) - before).abs() <= 4
    }

    expect plan.car_edge(morning.cars[0], 1) == plan.top_row(floor) * 8
  }
}
