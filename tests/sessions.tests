// Plays long random sessions on random pages with random settings, and checks the rules in
// NOTES.md from the outside. The observer knows only the settings, the layout, the events and what
// was shown.
import hovercards { Event, Hover, Point, Rect, Settings, Trigger, View }
import random { Rng }
import ./page { idle }

type Progress = not_left | left

type Observer {
  settings: Settings,
  triggers: Map<Text, Trigger> = Map(),
  now: Duration = 0s,
  open: List<Text> = [],
  pointer: Point? = none,
  focus: Text? = none,
  // When the pointer entered each trigger's area that it's in.
  entered: Map<Text, Duration> = Map(),
  moved_at: Duration = 0s,
  last_stride: F64 = 0.0,
  rushed_at: Duration = -1h,
  group_seen_at: Map<Text, Duration> = Map(),
  dismissed: Map<Text, Progress> = Map(),
  // What has come up, so that a test can show that the sessions aren't all quiet.
  met: Set<Text> = Set(),
}

fn Observer.watch(edit self, at: Duration, event: Event, view: View) {
  @now = at
  for id in @open { @group_seen_at[@triggers[id].group] = at }
  @follow(event)

  expect Set.of(view.open.map(id => @triggers[id].group)).size == view.open.size
  for index, id in view.open {
    if @triggers[id].parent is some(parent) {
      expect view.open[..index].has(parent)
      @met.add("nested")
    }

    expect not @dismissed.has(id)
    if not @open.has(id) and event != :focus(id) { @check_pause(id) }
  }

  if event is :escape and @open.last() is some(top) {
    expect not view.open.has(top)
    @dismissed[top] = if @entered.has(top) or @focus == top { :not_left } else { :left }
  } else if event is not :focus(_) and @pointer is some(point) {
    pointed_at = @open.last_where(id => @triggers[id].card.contains(point))
    if pointed_at is some(id) { expect view.open.has(id) }
  }

  if view.next_check is some(next) { expect next > at }
  @open = view.open
  if @focus is some(id) and @triggers.get(id)?.parent is some(parent) and not @open.has(parent) {
    @move_focus(none)
  }
}

fn Observer.check_pause(edit self, id: Str) {
  entered = @entered.get(id) else panic("a card opened with the pointer elsewhere")
  began = max(entered, @rushed_at)
  is_warm = @was_seen_lately(@triggers[id].group, began)
  expect @now - began >= @delay(is_warm)
  @met.add(if is_warm { "warm" } else { "cold" })
}

fn Observer.was_seen_lately(self, group: Str, at: Duration) -> Bool {
  @group_seen_at.get(group) is some(seen) and at - seen <= @settings.warm_period
}

fn Observer.delay(self, is_warm: Bool) -> Duration {
  if is_warm { min(@settings.warm_delay, @settings.open_delay) } else { @settings.open_delay }
}

fn Observer.follow(edit self, event: Event) {
  match event {
    :pointer_moved(point) => @move_pointer(point)
    :pointer_left => @pointer = none
    :focus(id) => @move_focus(if @triggers.has(id) { id } else { none })
    :focus_in_card(_) | :blur => @move_focus(none)
    :escape | :tick => {}
  }

  for id, trigger in copy @triggers {
    is_inside = @pointer is some(point) and trigger.area.contains(point)
    if is_inside and not @entered.has(id) {
      @entered[id] = @now
      @enter(id)
    } else if not is_inside and @entered.has(id) {
      @entered.swap_remove(id)
      @leave(id)
    }
  }
}

// A step's speed is beyond doubt if neither it nor the one before could be a tremor.
fn Observer.move_pointer(edit self, point: Point) {
  stride = if @pointer is some(from) { (point.x - from.x).hypot(point.y - from.y) } else { 0.0 }
  slow_stride = @settings.slow_speed * (@now - @moved_at).float_seconds()
  if min(stride, @last_stride) > 2.0 * @settings.jitter and stride > slow_stride {
    @rushed_at = @now
  }

  @pointer = point
  @moved_at = @now
  @last_stride = stride
}

fn Observer.move_focus(edit self, to: Text?) {
  if @focus == to { return }
  if @focus is some(id) { @leave(id) }
  if to is some(id) { @enter(id) }
  @focus = to
}

fn Observer.leave(edit self, id: Str) {
  if @dismissed.has(id) { @dismissed[id] = :left }
}

fn Observer.enter(edit self, id: Str) {
  if @dismissed.get(id) == :left {
    @dismissed.swap_remove(id)
    @met.add("came back")
  }
}

const ids: List<Text> = ["a", "b", "c", "d", "e", "f", "g"]

// The page is small, so that things often overlap.
fn random_rect(edit rng: Rng, bounds: Rect, size: Int) -> Rect {
  corner = random_point(edit rng, bounds)
  Rect(corner.x, corner.y, F64(rng.below(size)), F64(rng.below(size)))
}

fn random_point(edit rng: Rng, bounds: Rect) -> Point {
  Point(bounds.x + rng.float() * bounds.width, bounds.y + rng.float() * bounds.height)
}

const screen = Rect(0.0, 0.0, 200.0, 200.0)

fn random_event(edit rng: Rng, observer: Observer) -> Event {
  id = ids[rng.below(ids.size)]
  here = observer.pointer else Point(0.0, 0.0)
  match rng.below(30) {
    0..=5 => :pointer_moved(random_point(edit rng, observer.triggers.get(id)?.area else screen))
    6..=7 => :pointer_moved(random_point(edit rng, observer.triggers.get(id)?.card else screen))
    8..=17 => :pointer_moved(random_point(edit rng, Rect(here.x - 12.0, here.y - 12.0, 24.0, 24.0)))
    18 => :pointer_left
    19..=20 => :focus(id)
    21 => :focus_in_card(id)
    22 => :blur
    23 => :escape
    else => :tick
  }
}

// Registers, moves or removes a trigger.
fn change_layout(edit rng: Rng, edit hover: Hover, edit observer: Observer, id: Str) {
  parent = if rng.chance(0.5) { rng.choice(observer.triggers.keys()) } else { none }
  surface = if parent is some(other) { observer.triggers[other].card } else { screen }
  area = random_rect(edit rng, surface, 60)
  card = random_rect(edit rng, screen, 100)
  if not observer.triggers.has(id) {
    trigger = Trigger { area, card, group: "group {rng.below(4)}", parent }
    hover.register(id, trigger) catch :same_group_as_ancestor(_) { return }
    observer.triggers[id] = trigger
  } else if rng.chance(0.8) {
    hover.place(id, area, card)
    observer.triggers[id] = Trigger { ..observer.triggers[id], area, card }
  } else {
    hover.remove(id)
    observer.forget(id)
  }
}

fn Observer.forget(edit self, id: Str) {
  @triggers.swap_remove(id)
  @entered.swap_remove(id)
  @dismissed.swap_remove(id)
  @open.retain(other => other != id)
  if @focus == id { @focus = none }
  for child in @triggers.filter((_, trigger) => trigger.parent == id).keys() { @forget(child) }
}

fn random_settings(edit rng: Rng) -> Settings {
  Settings {
    open_delay: [1us, 30ms, 200ms, 900ms][rng.below(4)],
    warm_delay: [0ms, 8ms, 100ms, 600ms][rng.below(4)],
    warm_period: [0ms, 150ms, 2s][rng.below(3)],
    close_delay: [0ms, 30ms, 700ms][rng.below(3)],
    corridor_timeout: [0ms, 60ms, 1s][rng.below(3)],
    slow_speed: [0.0, 50.0, 2000.0][rng.below(3)],
    jitter: [0.0, 1.0, 10.0][rng.below(3)],
  }
}

fn play(seed: Int, has_defaults: Bool) -> Set<Text> {
  var rng = random.new(seed)
  settings = if has_defaults { Settings {} } else { random_settings(edit rng) }
  var hover = Hover(settings), observer = Observer { settings }, view = idle
  for id in ids { change_layout(edit rng, edit hover, edit observer, id) }
  for _ in 0..300 {
    at = observer.now + [0ms, 8ms, 8ms, 30ms, 60ms, 150ms, 600ms][rng.below(7)]
    var event = random_event(edit rng, observer)

    // A tick just before the next check shows nothing new, and makes no difference afterward.
    var eager = copy hover
    quiet_until = if view.next_check is some(next) { next - 1us } else { at }
    expect eager.handle(min(at, quiet_until), :tick) == view

    if rng.chance(0.04) {
      change_layout(edit rng, edit hover, edit observer, ids[rng.below(ids.size)])
      event = :tick
      view = hover.handle(at, event)
    } else {
      view = hover.handle(at, event)
      expect eager.handle(at, event) == view
    }

    observer.watch(at, event, view)
  }

  // Nothing is left stuck open.
  _ = hover.handle(observer.now, :pointer_left)
  _ = hover.handle(observer.now, :blur)
  expect hover.handle(observer.now + settings.close_delay, :tick) == idle
  observer.met
}

test "the rules hold in any session" (seed: Int) { _ = play(seed, has_defaults: true) }

test "the rules hold with any settings" (seed: Int) { _ = play(seed, has_defaults: false) }

test "sessions reach the cases that the rules are about" {
  var met = Set<Text>()
  has_defaults = each(true, false)
  for seed in 0..10 { met.add_all(play(seed, has_defaults)) }
  expect met.keys().sorted() == ["came back", "cold", "nested", "warm"]
}
