// Tells a pointer that's resting or browsing from one that's passing through.
import ./geometry { Point }

pub type Pace = still | slow | fast

type Sample { point: Point, at: Duration }

// Speed is measured from an anchor, and only once the pointer is more than `jitter` pixels from it.
// Between neighboring samples it would be noise: to a mouse that reports every millisecond, a
// tremor of one pixel is 1,000 pixels a second. But a step that's longer than `jitter` is timed by
// itself too, or a long rest before it would make it look slow.
pub type Speedometer {
  jitter: F64,
  slow_speed: F64,
  anchor: Sample? = none,
  latest: Sample? = none,
}

pub fn Speedometer.new(jitter: F64, slow_speed: F64) -> Speedometer {
  Speedometer { jitter, slow_speed }
}

pub fn Speedometer.pace(self, point: Point, at: Duration) -> Pace {
  // A pointer that has just appeared hasn't paused yet.
  anchor = @anchor else return :fast
  pace = @pace_from(anchor, point, at)
  is_sudden = @latest is some(latest) and @pace_from(latest, point, at) is :fast
  if pace is :slow and is_sudden { :fast } else { pace }
}

fn Speedometer.pace_from(self, start: Sample, point: Point, at: Duration) -> Pace {
  distance = point.distance_to(start.point)
  if distance <= @jitter { return :still }
  if distance <= @slow_speed * (at - start.at).float_seconds() { :slow } else { :fast }
}

// Returns the pace of a move, and remembers it for the next one.
pub fn Speedometer.record(edit self, point: Point, at: Duration) -> Pace {
  pace = @pace(point, at)
  if pace is not :still { @anchor = Sample { point, at } }
  @latest = Sample { point, at }
  pace
}
