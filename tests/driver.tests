// Sends events to a Hover, as a user and an app would.
import hovercards { Event, Hover, Point, View }

// From this time on, these cards were open.
pub data Change { at: Duration, open: List<Text> }

// Sends events, with each tick that's asked for between and after them, and lists each change to
// what's open. `shown` is the Hover's last answer.
pub fn timeline(
  edit hover: Hover,
  events: [(Duration, Event)],
  take shown: View = idle,
) -> List<Change> {
  var seen = List<Change>(), view = shown, sent = 0
  loop {
    var next: (Duration, Event)? = events.get(sent)
    if view.next_check is some(check) and check <= (next?.0 else check) {
      next = (check, :tick)
    } else {
      sent += 1
    }

    (at, event) = next else return seen
    before = replace(edit view, hover.handle(at, event))
    if view.open != before.open { seen.push(Change { at, open: view.open }) }
  }
}

// The timeline of a Hover that has nothing open, in lines such as "500: ada, r0".
pub fn replay(edit hover: Hover, events: [(Duration, Event)]) -> List<Text> {
  timeline(edit hover, events).map(describe)
}

// The lines for the ticks that follow one event. They leave out the event's own answer.
pub fn changes_after(edit hover: Hover, at: Duration, event: Event) -> List<Text> {
  shown = hover.handle(at, event)
  timeline(edit hover, [], shown).map(describe)
}

fn describe(change: Change) -> Text {
  shown = if change.open.is_empty() { "nothing" } else { change.open.join(", ") }
  "{change.at.ms()}: {shown}"
}

// The answer when these cards are open, and there's no next check.
pub fn steady(take open: List<Text>) -> View { View { open, next_check: none } }

pub const idle = View { open: [], next_check: none }

pub fn point_at(x: F64, y: F64) -> Event { :pointer_moved(Point(x, y)) }

// The point that's this far right of another, and this far below it.
pub fn offset(point: Point, x: F64 = 0.0, y: F64 = 0.0) -> Point { Point(point.x + x, point.y + y) }

// The points that divide a line into equal steps, including both of its ends.
pub fn straight_path(from: Point, to: Point, steps: Int) -> List<Point> {
  List.filled_by(steps + 1, step => {
    part = F64(step) / F64(steps)
    Point(from.x + (to.x - from.x) * part, from.y + (to.y - from.y) * part)
  })
}

// Most mice report whole pixels, which makes a slow diagonal a staircase.
pub fn nearest_pixel(point: Point) -> Point { Point(point.x.round(), point.y.round()) }

// Moves the pointer steadily along a line, and lists what was open each time that changed.
pub fn glide(
  edit hover: Hover,
  from: Point,
  to: Point,
  start: Duration,
  lasting: Duration,
  interval: Duration = 8ms,
) -> List<List<Text>> {
  var seen = List<List<Text>>()
  for step, point in straight_path(from, to, lasting / interval) {
    seen.push(hover.handle(start + interval * step, :pointer_moved(nearest_pixel(point))).open)
  }

  seen.dedup()
  seen
}

// Rests the pointer at a point for half a second, and returns what's open then.
pub fn rest(edit hover: Hover, point: Point, start: Duration) -> List<Text> {
  _ = hover.handle(start, :pointer_moved(point))
  hover.handle(start + 500ms, :tick).open
}
