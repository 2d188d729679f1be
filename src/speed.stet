// Tells a pointer that's resting or browsing from one that's passing through.
import ./geometry { Point }

pub type Pace = still | slow | fast

type Sample { point: Point, at: Duration }

// Where the last fast move was measured from, and the latest sample that has kept up with it.
type Pass { from: Point, lead: Sample }

// Speed is measured from an anchor, and only once the pointer is more than `jitter` pixels from it.
// Between neighboring samples it would be noise: to a mouse that reports every millisecond, a
// tremor of one pixel is 1,000 pixels a second. But a step that's longer than `jitter` is timed by
// itself too, or a long rest before it would make it look slow.
pub type Speedometer {
  jitter: F64,
  slow_speed: F64,
  anchor: Sample? = none,
  latest: Sample? = none,
  pass: Pass? = none,
}

pub fn Speedometer.new(jitter: F64, slow_speed: F64) -> Speedometer {
  Speedometer { jitter, slow_speed }
}

pub fn Speedometer.pace(self, point: Point, at: Duration) -> Pace {
  // A pointer that has just appeared hasn't paused yet.
  anchor = @anchor else return :fast
  pace = @pace_from(anchor, point, at)
  is_sudden = @latest is some(latest) and @pace_from(latest, point, at) is :fast
  if pace is :slow and is_sudden { :fast } else { pace }
}

fn Speedometer.pace_from(self, start: Sample, point: Point, at: Duration) -> Pace {
  distance = point.distance_to(start.point)
  if distance <= @jitter { return :still }
  if distance <= @slow_speed * (at - start.at).float_seconds() { :slow } else { :fast }
}

// Returns the pace of a move, and remembers it for the next one.
pub fn Speedometer.record(edit self, point: Point, at: Duration) -> Pace {
  pace = @pace(point, at)
  sample = Sample { point, at }
  @pass = if pace is :fast and @anchor is some(anchor) {
    Pass { from: anchor.point, lead: sample }
  } else {
    @pass_after(sample)
  }

  if pace is not :still { @anchor = sample }
  @latest = sample
  pace
}

pub spec fn Speedometer.after(self, point: Point, at: Duration) -> Speedometer {
  var next = self
  _ = next.record(point, at)
  next
}

// A pass goes on with each move that outruns `slow_speed` and gets farther from where it came,
// which a tremor can't keep doing. It's over once the pointer has fallen behind by more than the
// jitter.
fn Speedometer.pass_after(self, sample: Sample) -> Pass? {
  pass = try @pass
  slow_distance = @slow_speed * (sample.at - pass.lead.at).float_seconds()
  gain = sample.point.distance_to(pass.lead.point) - slow_distance
  is_onward = sample.point.distance_to(pass.from) > pass.lead.point.distance_to(pass.from)
  if gain > 0.0 and is_onward { return Pass { ..pass, lead: sample } }
  if gain >= -@jitter { pass } else { none }
}

// When the pointer was last seen keeping up a fast pass. It's none if that has plainly ended.
pub fn Speedometer.passing_at(self) -> Duration? { @pass?.lead.at }
