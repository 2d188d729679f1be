// Plays long random sessions on random pages, with an observer watching.
import hovercards { Event, Hover, Point, Rect, Settings, Trigger }
import random { Rng }
import ./observer { Observer }
import ./page { idle }

const ids: List<Text> = ["a", "b", "c", "d", "e", "f", "g"]

// The page is small, so that things often overlap.
fn random_rect(edit rng: Rng, bounds: Rect, size: Int) -> Rect {
  corner = random_point(edit rng, bounds)
  Rect(corner.x, corner.y, F64(rng.below(size)), F64(rng.below(size)))
}

fn random_point(edit rng: Rng, bounds: Rect) -> Point {
  Point(bounds.x + rng.float() * bounds.width, bounds.y + rng.float() * bounds.height)
}

const screen = Rect(0.0, 0.0, 200.0, 200.0)

fn random_event(edit rng: Rng, observer: Observer) -> Event {
  id = ids[rng.below(ids.size)]
  here = observer.pointer else Point(0.0, 0.0)
  match rng.below(30) {
    0..=5 => :pointer_moved(random_point(edit rng, observer.triggers.get(id)?.area else screen))
    6..=7 => :pointer_moved(random_point(edit rng, observer.triggers.get(id)?.card else screen))
    8..=17 => :pointer_moved(random_point(edit rng, Rect(here.x - 12.0, here.y - 12.0, 24.0, 24.0)))
    18 => :pointer_left
    19..=20 => :focus(id)
    21 => :focus_in_card(id)
    22 => :blur
    23 => :escape
    else => :tick
  }
}

// Registers, moves or removes a trigger.
fn change_layout(edit rng: Rng, edit hover: Hover, edit observer: Observer, id: Str) {
  parent = if rng.chance(0.5) { rng.choice(observer.triggers.keys()) } else { none }
  surface = if parent is some(other) { observer.triggers[other].card } else { screen }
  area = random_rect(edit rng, surface, 60)
  card = random_rect(edit rng, screen, 100)
  if not observer.triggers.has(id) {
    trigger = Trigger { area, card, group: "group {rng.below(4)}", parent }
    hover.register(id, trigger) catch :same_group_as_ancestor(_) { return }
    observer.triggers[id] = trigger
  } else if rng.chance(0.8) {
    hover.place(id, area, card)
    observer.triggers[id] = Trigger { ..observer.triggers[id], area, card }
  } else {
    hover.remove(id)
    observer.forget(id)
  }
}

fn random_settings(edit rng: Rng) -> Settings {
  Settings {
    open_delay: [1us, 30ms, 200ms, 900ms][rng.below(4)],
    warm_delay: [0ms, 8ms, 100ms, 600ms][rng.below(4)],
    warm_period: [0ms, 150ms, 2s][rng.below(3)],
    close_delay: [0ms, 30ms, 700ms][rng.below(3)],
    corridor_timeout: [0ms, 60ms, 1s][rng.below(3)],
    slow_speed: [0.0, 50.0, 2000.0][rng.below(3)],
    jitter: [0.0, 1.0, 10.0][rng.below(3)],
  }
}

fn play(seed: Int, has_defaults: Bool) -> Set<Text> {
  var rng = random.new(seed)
  settings = if has_defaults { Settings {} } else { random_settings(edit rng) }
  var hover = Hover(settings), observer = Observer { settings }, view = idle
  for id in ids { change_layout(edit rng, edit hover, edit observer, id) }
  for _ in 0..300 {
    at = observer.now + [0ms, 8ms, 8ms, 30ms, 60ms, 150ms, 600ms][rng.below(7)]
    var event = random_event(edit rng, observer)

    // A tick just before the next check shows nothing new, and makes no difference afterward.
    var eager = copy hover
    quiet_until = if view.next_check is some(next) { next - 1us } else { at }
    expect eager.handle(min(at, quiet_until), :tick) == view

    if rng.chance(0.04) {
      change_layout(edit rng, edit hover, edit observer, ids[rng.below(ids.size)])
      event = :tick
      view = hover.handle(at, event)
    } else {
      view = hover.handle(at, event)
      expect eager.handle(at, event) == view
    }

    observer.watch(at, event, view)
  }

  // Nothing is left stuck open.
  _ = hover.handle(observer.now, :pointer_left)
  _ = hover.handle(observer.now, :blur)
  expect hover.handle(observer.now + settings.close_delay, :tick) == idle
  observer.met
}

test "the rules hold in any session" (seed: Int) { _ = play(seed, has_defaults: true) }

test "the rules hold with any settings" (seed: Int) { _ = play(seed, has_defaults: false) }

test "sessions reach the cases that the rules are about" {
  var met = Set<Text>()
  has_defaults = each(true, false)
  for seed in 0..10 { met.add_all(play(seed, has_defaults)) }
  expect met.keys().sorted() == ["awaited", "came back", "closed", "cold", "nested", "warm"]
}
