// Replays a short visit to a page, and prints the open cards each time that they change.
import hovercards { Event, Hover, Point, Rect, Trigger, View }

// What an app keeps: the Hover, and its latest answer.
type App { hover: Hover, view: View = View { open: [], next_check: none }, now: Duration = 0s }

fn App.send(edit self, event: Event) {
  view = @hover.handle(@now, event)
  if view.open != @view.open {
    cards = if view.open.is_empty() { "(nothing)" } else { view.open.join(" > ") }
    Console.print("  {@now.ms()} ms: {cards}")
  }

  @view = view
}

// Lets time pass. A real app would set one timer for next_check, and replace it after each event.
fn App.wait(edit self, duration: Duration) {
  end = @now + duration
  while @view.next_check is some(check) and check <= end {
    @now = check
    @send(:tick)
  }

  @now = end
}

fn App.glide(edit self, from: Point, to: Point, duration: Duration) {
  steps = duration / 10ms
  for step in 1..=steps {
    part = F64(step) / F64(steps)
    @wait(10ms)
    @send(:pointer_moved(Point(from.x + (to.x - from.x) * part, from.y + (to.y - from.y) * part)))
  }
}

fn page() -> Hover {
  var hover = Hover()
  for index, id in ["bold", "italic", "underline", "link"] {
    x = F64(index) * 32.0
    area = Rect(x, 0.0, 32.0, 32.0)
    hover.register(id, Trigger { area, card: Rect(x, 40.0, 80.0, 24.0), group: "toolbar" })
  }

  for index, id in ["ada", "bo"] {
    y = 200.0 + F64(index) * 20.0
    area = Rect(0.0, y, 100.0, 20.0)
    hover.register(id, Trigger { area, card: Rect(200.0, y, 200.0, 200.0), group: "people" })
  }

  hover.register("ada's team", Trigger {
    area: Rect(220.0, 300.0, 80.0, 20.0),
    card: Rect(420.0, 260.0, 100.0, 100.0),
    group: "teams",
    parent: "ada",
  })

  hover
}

fn main() {
  var app = App { hover: page() }

  Console.print("Sweep across the toolbar.")
  app.glide(Point(140.0, 16.0), Point(16.0, 16.0), 200ms)

  Console.print("Pause on its first button.")
  app.wait(800ms)

  Console.print("Browse it slowly.")
  app.glide(Point(16.0, 16.0), Point(116.0, 16.0), 1s)

  Console.print("Move to Ada's name, and pause.")
  app.glide(Point(116.0, 16.0), Point(20.0, 210.0), 200ms)
  app.wait(800ms)

  Console.print("Cross Bo's name to reach Ada's card, and pause on her team.")
  app.glide(Point(20.0, 210.0), Point(240.0, 310.0), 2s)
  app.wait(1s)

  Console.print("Press Escape, and stay on the team.")
  app.send(:escape)
  app.glide(Point(240.0, 310.0), Point(280.0, 310.0), 1s)

  Console.print("Leave the window.")
  app.send(:pointer_left)
  app.wait(1s)
}
