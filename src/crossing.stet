// Follows the pointer over the gap between a trigger and its card.
import ./geometry { Point, Rect, is_in_corridor }
import ./layout { Trigger }

type Goal = card | trigger

pub type Crossing {
  goal: Goal,
  // The corridor fans out from here to the goal.
  origin: Point,
  // The closest that the pointer has come. Only beating this is progress, so a tremor isn't. It's
  // a point and not a distance, because the goal may move.
  nearest: Point,
  // When the pointer will have stalled. It's none while the pointer isn't on course.
  stalls_at: Duration? = none,
}

// The origin is the last point at which the pointer held the trigger's card open, if only through a
// card that's nested in it.
pub fn Crossing.new(trigger: Trigger, origin: Point) -> Crossing {
  Crossing {
    goal: if trigger.card.contains(origin) { :trigger } else { :card },
    origin,
    nearest: origin,
  }
}

fn Crossing.destination(self, trigger: Trigger) -> Rect {
  match @goal {
    :card => trigger.card
    :trigger => trigger.area
  }
}

// Whether a move to this point is in the corridor, and either gets closer or comes before a stall.
pub spec fn Crossing.is_on_course(
  self,
  trigger: Trigger,
  point: Point,
  margin: F64,
  now: Duration,
) -> Bool {
  goal = @destination(trigger)
  is_closer = goal.distance_to(point) < goal.distance_to(@nearest)
  is_in_corridor(point, @origin, goal, margin) and (is_closer or @is_under_way(now))
}

// If this move makes progress, the pointer has until `deadline` to make more.
pub fn Crossing.follow(edit self, trigger: Trigger, point: Point, margin: F64, deadline: Duration) {
  claim every now: Duration {
    if now < deadline and (old self).is_on_course(trigger, point, margin, now) {
      @is_under_way(now)
    }
  }

  goal = @destination(trigger)
  if not is_in_corridor(point, @origin, goal, margin) {
    @stalls_at = none
  } else if goal.distance_to(point) < goal.distance_to(@nearest) {
    @nearest = point
    @stalls_at = deadline
  }
}

// Whether the pointer is on course, and hasn't stalled by this time.
pub fn Crossing.is_under_way(self, now: Duration) -> Bool {
  @stalls_at is some(deadline) and now < deadline
}

// When the pointer will stall. It's none unless the crossing is under way.
pub fn Crossing.next_stall(self, now: Duration) -> Duration? {
  if @is_under_way(now) { @stalls_at } else { none }
}
