// Plays long random sessions on random pages, with an observer watching.
import hovercards { Event, Hover, Kind, Point, Rect, Settings, Trigger, View }
import random { Rng }
import ./driver { idle, steady, straight_path }
import ./observer { Observer }

const ids: List<Text> = ["a", "b", "c", "d", "e", "f", "g"]

// How much of the package a session uses. Each has all that the one before it has.
type Features = hover_only | kinds_and_presses | requests

// The page is small, so that things often overlap.
fn random_rect(edit rng: Rng, bounds: Rect, size: Int) -> Rect {
  corner = random_point(edit rng, bounds)
  Rect(corner.x, corner.y, F64(rng.below(size)), F64(rng.below(size)))
}

fn random_point(edit rng: Rng, bounds: Rect) -> Point {
  Point(bounds.x + rng.float() * bounds.width, bounds.y + rng.float() * bounds.height)
}

const screen = Rect(0.0, 0.0, 200.0, 200.0)

fn random_event(edit rng: Rng, observer: Observer) -> Event {
  id = ids[rng.below(ids.size)]
  here = observer.pointer else Point(0.0, 0.0)
  match rng.below(30) {
    0..=5 => :pointer_moved(random_point(edit rng, observer.triggers.get(id)?.area else screen))
    6..=7 => :pointer_moved(random_point(edit rng, observer.triggers.get(id)?.card else screen))
    8..=17 => :pointer_moved(random_point(edit rng, Rect(here.x - 12.0, here.y - 12.0, 24.0, 24.0)))
    18 => :pointer_left
    19..=20 => :focus(id)
    21 => :focus_in_card(id)
    22 => :blur
    23 => :escape
    else => :tick
  }
}

// Registers, moves or removes a trigger.
fn change_layout(
  edit rng: Rng,
  edit hover: Hover,
  edit observer: Observer,
  id: Str,
  features: Features,
) {
  parent = if rng.chance(0.5) { rng.choice(observer.triggers.keys()) } else { none }
  surface = if parent is some(other) { observer.triggers[other].card } else { screen }
  area = random_rect(edit rng, surface, 60)
  card = random_rect(edit rng, screen, 100)
  if not observer.triggers.has(id) {
    kind = if features is :hover_only { Kind.hover } else { Kind.all[rng.below(Kind.all.size)] }
    trigger = Trigger { area, card, group: "group {rng.below(4)}", parent, kind }
    if parent is some(other) and observer.triggers[other].kind is :plain {
      expect hover.register(id, trigger) fails :plain_parent(_)
      return
    }

    hover.register(id, trigger) catch :same_group_as_ancestor(_) { return }
    observer.triggers[id] = trigger
  } else if rng.chance(0.8) {
    hover.place(id, area, card)
    observer.triggers[id] = Trigger { ..observer.triggers[id], area, card }
  } else {
    hover.remove(id)
    observer.forget(id)
  }
}

fn random_settings(edit rng: Rng) -> Settings {
  Settings {
    open_delay: [1us, 30ms, 200ms, 900ms][rng.below(4)],
    warm_delay: [0ms, 8ms, 100ms, 600ms][rng.below(4)],
    warm_period: [0ms, 150ms, 2s][rng.below(3)],
    close_delay: [0ms, 30ms, 700ms][rng.below(3)],
    corridor_timeout: [0ms, 60ms, 1s][rng.below(3)],
    slow_speed: [0.0, 50.0, 2000.0][rng.below(3)],
    jitter: [0.0, 1.0, 10.0][rng.below(3)],
  }
}

type Session { rng: Rng, hover: Hover, observer: Observer, features: Features, view: View = idle }

fn Session.send(edit self, at: Duration, event: Event) {
  // A tick just before the next check shows nothing new, and makes no difference afterward.
  var eager = copy @hover
  quiet_until = if @view.next_check is some(next) { next - 1us } else { at }
  expect eager.handle(min(at, quiet_until), :tick) == @view

  @view = @hover.handle(at, event)
  expect eager.handle(at, event) == @view
  @observer.watch(at, event, @view)
}

// Sends a tick for each check that's asked for, up to a time.
fn Session.wait_until(edit self, at: Duration) {
  while @view.next_check is some(next) and next <= at { @send(next, :tick) }
}

// Goes straight from a trigger to its open card, or back, and never rests long enough to stall.
fn Session.cross(edit self) {
  from = @observer.pointer else return
  id = @observer.trigger_under_pointer() else @observer.card_under_pointer() else return
  timeout = @observer.settings.corridor_timeout
  if not @view.open.has(id) or timeout == 0s or @observer.triggers[id].kind is :plain { return }

  trigger = copy @observer.triggers[id]
  is_way_back = trigger.card.contains(from)
  goal = if is_way_back { trigger.area } else { trigger.card }
  to = random_point(edit @rng, goal)
  if not goal.contains(to) { return }

  path = straight_path(from, to, steps: 1 + @rng.below(12))
  for point in path[1..] {
    at = @observer.now + [0s, timeout / 3, timeout - 1us][@rng.below(3)]
    @wait_until(at)

    // From a card that's nested in this one, the corridor leads to this card and not its trigger.
    over = @observer.card_under_pointer()
    if is_way_back and over is not none and over != id { return }

    was_open = copy @view.open
    @send(at, :pointer_moved(point))
    if goal.contains(point) { return }

    expect @view.open.has(id)
    if not @observer.is_held(id) {
      expect @view.open.all(other => was_open.has(other))
      @observer.met.add(if is_way_back { "crossed back" } else { "crossed" })
    }
  }
}

// Points at a trigger, and moves the focus before a pause there can finish.
fn Session.interrupt(edit self) {
  trigger = copy @observer.triggers.get(ids[@rng.below(ids.size)]) else return
  @send(@observer.now, :pointer_moved(random_point(edit @rng, trigger.area)))
  id = @rng.choice(@view.open) else return
  @send(@observer.now, if @rng.chance(0.5) { :focus(id) } else { :focus_in_card(id) })
}

// Presses where the pointer is, on a trigger, or on a card. It may press there again, and there may
// be an Escape between the presses.
fn Session.press(edit self, at: Duration) {
  trigger = copy @observer.triggers.get(ids[@rng.below(ids.size)])
  bounds = (if @rng.chance(0.7) { trigger?.area } else { trigger?.card }) else screen
  here = if @rng.chance(0.3) { @observer.pointer } else { none }
  press: Event = :pressed(here else random_point(edit @rng, bounds))
  @send(at, press)
  while @rng.chance(0.4) {
    @send(at, if @rng.chance(0.2) { :escape } else { press })
  }
}

// Asks for a card, which is usually a pinnable one. Asking for any other is no more than a tick.
fn Session.request(edit self, at: Duration) {
  pinnable = @observer.triggers.filter((_, trigger) => trigger.kind is :pinnable).keys()
  id = (if @rng.chance(0.7) { @rng.choice(pinnable) } else { none }) else ids[@rng.below(ids.size)]
  var ticked = copy @hover
  @send(at, :requested(id))
  if not pinnable.has(id) { expect ticked.handle(at, :tick) == @view }
}

fn Session.take_step(edit self) {
  at = @observer.now + [0ms, 8ms, 8ms, 30ms, 60ms, 150ms, 600ms][@rng.below(7)]

  // The rest of the time, the caller is late.
  if @rng.chance(0.5) { @wait_until(at) }

  if @rng.chance(0.04) {
    change_layout(edit @rng, edit @hover, edit @observer, ids[@rng.below(ids.size)], @features)
    @view = @hover.handle(at, :tick)
    @observer.watch(at, :tick, @view)
  } else if @rng.chance(0.1) {
    @cross()
  } else if @rng.chance(0.05) {
    @interrupt()
  } else if @features is not :hover_only and @rng.chance(0.1) {
    @press(at)
  } else if @features is :requests and @rng.chance(0.1) {
    @request(at)
  } else {
    @send(at, random_event(edit @rng, @observer))
  }
}

fn play(seed: Int, features: Features, has_defaults: Bool) -> Observer {
  var rng = random.new(seed)
  settings = if has_defaults { Settings {} } else { random_settings(edit rng) }
  var hover = Hover(settings), observer = Observer { settings }
  for id in ids {
    change_layout(edit rng, edit hover, edit observer, id, features)
  }

  var session = Session { rng, hover, observer, features }
  for _ in 0..300 { session.take_step() }

  // Nothing is left stuck open, but for what's pinned, and a press off the page closes that.
  now = session.observer.now
  session.send(now, :pointer_left)
  session.send(now, :blur)
  session.send(now + settings.close_delay, :tick)
  if not session.observer.pins.is_empty() {
    expect session.view == steady(session.view.open.filter(id => session.observer.is_pinned(id)))
    session.send(session.observer.now, :pressed(Point(-900.0, -900.0)))
  }

  expect session.view == idle
  session.observer
}

test "the rules hold in a session of hover triggers" (seed: Int) {
  _ = play(seed, :hover_only, has_defaults: true)
}

test "the rules hold for hover triggers with any settings" (seed: Int) {
  _ = play(seed, :hover_only, has_defaults: false)
}

test "the rules hold in a session with kinds and presses" (seed: Int, has_defaults: Bool) {
  _ = play(seed, :kinds_and_presses, has_defaults)
}

test "the rules hold in a session with requests" (seed: Int, has_defaults: Bool) {
  _ = play(seed, :requests, has_defaults)
}

test "sessions reach the cases that the rules are about" {
  var met = Set<Text>()
  has_defaults = each(true, false)
  for seed in 0..10 { met.add_all(play(seed, :hover_only, has_defaults).met) }
  expect met.keys().sorted()
    == ["awaited", "came back", "closed", "cold", "crossed", "crossed back", "nested", "warm"]
}

test "sessions with kinds and presses reach each effect of a press" {
  var met = Set<Text>()
  has_defaults = each(true, false)
  for seed in 0..10 {
    met.add_all(play(seed, :kinds_and_presses, has_defaults).met)
  }

  expect met.has_all(Set.of(["pressed outside", "pressed plain", "pinned", "lost a pin"]))
  expect met.has_all(Set.of(["unpinned", "pinned again", "stayed dismissed"]))
}

test "sessions with requests reach each effect of a request" {
  var met = Set<Text>()
  has_defaults = each(true, false)
  for seed in 0..40 { met.add_all(play(seed, :requests, has_defaults).met) }

  expect met.has_all(Set.of(["opened an outer card", "replaced a card", "replaced a pin"]))
  expect met.has_all(Set.of(["undid a press", "request refused"]))
}

// If you change how sessions are drawn, record these numbers again in a commit that changes nothing
// else. If a rule changes, first check that each session that differs does so because of that rule.
test "with neither kinds nor presses, the answers are the recorded ones" {
  var total = 0
  for seed in 0..100 {
    total += play(seed, :hover_only, has_defaults: seed % 2 == 0).fingerprint
  }

  expect total == 52_936_150_753
}

test "with no requests, the answers are the recorded ones" {
  var total = 0
  for seed in 0..100 {
    total += play(seed, :kinds_and_presses, has_defaults: seed % 2 == 0).fingerprint
  }

  expect total == 54_846_934_318
}
