// Passes that go on for longer than a delay without leaving the jitter.
import hovercards { Event, Hover, Rect, Settings, Trigger }
import random
import ./driver { Change, point_at, replay, timeline }

fn toolbar(settings: Settings) -> Hover {
  var hover = Hover(settings)
  for k in 0..12 {
    x = F64(k) * 32.0
    area = Rect(x, 0.0, 32.0, 32.0)
    card = Rect(x, 40.0, 80.0, 24.0)
    hover.register("t{k}", Trigger { area, card, group: "toolbar", kind: :plain })
  }

  hover
}

// Rests on the first button, and then goes right at 300 pixels a second.
fn warm_pass(steps: Int) -> List<(Duration, Event)> {
  List.filled_by(steps + 1, i => {
    (if i == 0 { 0s } else { 1s + i * 10ms }, point_at(16.0 + 3.0 * F64(i), 16.0))
  })
}

test "with a large jitter, a pass opens a warm tooltip only as it sets off" {
  var hover = toolbar(Settings { jitter: 20.0 })
  expect replay(edit hover, warm_pass(128)) == ["500: t0", "1120: t1", "1310: nothing"]
}

test "when a pass inside the jitter stops, the card opens within the delay of its last move" {
  var hover = toolbar(Settings { jitter: 20.0 })
  expect replay(edit hover, warm_pass(64)) == ["500: t0", "1120: t1", "1310: nothing", "1700: t6"]
}

test "with a large jitter and a short open delay, a pass opens no cold tooltip" {
  var hover = toolbar(Settings { jitter: 20.0, open_delay: 60ms })
  pass = List.filled_by(220, i => (i * 10ms, point_at(3.0 * F64(i) - 200.0, 16.0)))
  expect replay(edit hover, pass) == []
}

// A page of tall stripes, from this x on. They're warm, since the focus holds a card of their
// group.
fn stripes(settings: Settings, from: F64, width: F64, to: F64) -> Hover {
  var hover = Hover(settings)
  far = Rect(-9000.0, 0.0, 10.0, 10.0)
  hover.register("focused", Trigger { area: far, card: far, group: "stripes", kind: :plain })
  var x = from
  while x <= to {
    area = Rect(x, -9000.0, width, 18000.0)
    hover.register("at {x}", Trigger { area, card: far, group: "stripes", kind: :plain })
    x += width
  }

  hover
}

test "a pass that has set off opens nothing, and gets its card when it stops" (seed: Int) {
  var rng = random.new(seed)
  delay = [20ms, 60ms, 200ms][rng.below(3)]
  jitter = [0.0, 1.0, 4.0, 10.0, 20.0, 50.0, 300.0][rng.below(7)]
  slow_speed = [0.0, 50.0, 250.0][rng.below(3)]
  is_warm = rng.chance(0.5)
  open_delay = if is_warm { 500ms } else { delay }
  settings = Settings { open_delay, warm_delay: delay, jitter, slow_speed }

  // The gaps between moves are uneven. Whole pixels blur the speed, so they need README.md's
  // margin.
  longest_gap = 1ms + rng.below(delay.ms() - 1) * 1ms
  has_whole_pixels = rng.chance(0.5)
  margin = if has_whole_pixels { 1.5 / (delay - longest_gap).float_seconds() } else { 1.0 }
  speed = slow_speed + margin + 20.0 * F64(rng.below(3) * rng.below(10))
  angle = (rng.float() - 0.5) * 2.0

  // Setting off takes up to twice the jitter and two steps.
  set_off = (2.0 * (jitter + speed * longest_gap.float_seconds() + 1.5)).ceil()
  end = set_off + speed * delay.float_seconds() * (1.0 + 5.0 * rng.float()) + 2.0
  var hover = stripes(settings, set_off, [32.0, 900.0][rng.below(2)], end + 9000.0)
  var events: List<(Duration, Event)> = [(0s, point_at(0.0, 0.0))], now = 1s, x = 0.0
  if is_warm { events.push((0s, :focus("focused"))) }
  while x < end {
    now += 1ms + rng.below(longest_gap.ms()) * 1ms
    distance = speed * (now - 1s).float_seconds()
    x = distance * angle.cos()
    y = distance * angle.sin()
    events.push(
      (now, if has_whole_pixels { point_at(x.round(), y.round()) } else { point_at(x, y) })
    )
  }

  by_focus = Change { at: 0s, open: ["focused"] }
  [opened] = timeline(edit hover, events).filter(change => change != by_focus) else {
    panic("it should open one card")
  }

  expect now < opened.at <= now + delay
}

test "a hand that trembles after a flick gets its card as soon as a steady one" {
  var hover = toolbar(Settings { jitter: each(4.0, 20.0) })
  (dx, dy) = each((3.0, 0.0), (-3.0, 0.0), (0.0, 3.0))
  interval = each(1ms, 10ms)
  var events: List<(Duration, Event)> = [(0s, point_at(-90.0, 16.0))]
  for step in 0..(600ms / interval) {
    swing = F64(step % 2)
    events.push((100ms + step * interval, point_at(16.0 + swing * dx, 16.0 + swing * dy)))
  }

  expect replay(edit hover, events) == ["600: t0"]
}

test "pulling back a little after a flick doesn't keep up the pass" {
  var hover = toolbar(Settings {})
  flick: List<(Duration, Event)> = [(0s, point_at(-90.0, 16.0)), (100ms, point_at(16.0, 16.0))]
  (x, opened) = each((13.0, "600: t0"), (19.0, "608: t0"))
  expect replay(edit hover, flick + [(108ms, point_at(x, 16.0))]) == [opened]
}

test "a pass that turns a corner is still a pass" {
  var hover = toolbar(Settings { jitter: each(20.0, 50.0), open_delay: 60ms })
  corner = each(40..60)
  pass = List.filled_by(220, i => {
    (i * 10ms, point_at(3.0 * F64(max(i - corner, 0)) + 1.0, 16.0 + 3.0 * F64(max(corner - i, 0))))
  })

  expect replay(edit hover, pass) == []
}
