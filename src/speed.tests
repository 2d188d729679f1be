test "each limit counts as the gentler pace" {
  var meter = Speedometer(5.0, 100.0)
  expect meter.record(Point(0.0, 0.0), 0s) == :fast
  expect meter.pace(Point(3.0, 4.0), 0s) == :still
  expect meter.pace(Point(3.0, 4.1), 0s) == :fast
  expect meter.pace(Point(30.0, -40.0), 500ms) == :slow
  expect meter.pace(Point(30.0, -40.0), 499ms) == :fast
}

test "steps that are each within the jitter add up" {
  var meter = Speedometer(2.0, 100.0), paces = List<Pace>()
  for step in 0..=6 { paces.push(meter.record(Point(F64(step), 0.0), step * 1ms)) }
  expect paces == [:fast, :still, :still, :fast, :still, :still, :fast]
}

test "a tremor may swing from one side of the anchor to the other" {
  var meter = Speedometer(2.0, 100.0), paces = List<Pace>()
  for step, x in [0.0, 2.0, -2.0] { paces.push(meter.record(Point(x, 0.0), step * 1ms)) }
  expect paces == [:fast, :still, :still]
}
