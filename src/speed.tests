test "each limit counts as the gentler pace" {
  var meter = Speedometer(5.0, 100.0)
  expect meter.record(Point(0.0, 0.0), 0s) == :fast
  expect meter.pace(Point(3.0, 4.0), 0s) == :still
  expect meter.pace(Point(3.0, 4.1), 0s) == :fast
  expect meter.pace(Point(30.0, -40.0), 500ms) == :slow
  expect meter.pace(Point(30.0, -40.0), 499ms) == :fast
}

test "steps that are each within the jitter add up" {
  var meter = Speedometer(2.0, 100.0), paces = List<Pace>()
  for step in 0..=6 { paces.push(meter.record(Point(F64(step), 0.0), step * 1ms)) }
  expect paces == [:fast, :still, :still, :fast, :still, :still, :fast]
}

test "a tremor may swing from one side of the anchor to the other" {
  var meter = Speedometer(2.0, 100.0), paces = List<Pace>()
  for step, x in [0.0, 2.0, -2.0] { paces.push(meter.record(Point(x, 0.0), step * 1ms)) }
  expect paces == [:fast, :still, :still]
}

test "a pass goes on inside the jitter while it keeps up, and ends once it's that far behind" {
  var meter = Speedometer(20.0, 100.0), seen = List<Duration?>()
  moves = [(0ms, 0.0), (10ms, 30.0), (20ms, 32.0), (30ms, 30.0), (50ms, 36.0), (240ms, 36.0)]
  for (at, x) in moves[..] + [(260ms, 36.0)] {
    _ = meter.record(Point(x, 0.0), at)
    seen.push(meter.passing_at())
  }

  expect seen == [none, 10ms, 20ms, 20ms, 50ms, 50ms, none]
}
