// Checks the rules in NOTES.md from the outside. The observer knows only the settings, the layout,
// the events and what was shown.
import hovercards { Event, Point, Settings, Trigger, View }

pub type Progress = not_left | left

pub data Observer {
  settings: Settings,
  triggers: Map<Text, Trigger> = Map(),
  now: Duration = 0s,
  open: List<Text> = [],
  pointer: Point? = none,
  focus: Text? = none,
  // When the pointer entered each trigger's area that it's in.
  entered: Map<Text, Duration> = Map(),
  moved_at: Duration = 0s,
  last_stride: F64 = 0.0,
  rushed_at: Duration = -1h,
  group_seen_at: Map<Text, Duration> = Map(),
  dismissed: Map<Text, Progress> = Map(),
  // What has come up, so that a test can show that the sessions aren't all quiet.
  met: Set<Text> = Set(),
}

pub fn Observer.watch(edit self, at: Duration, event: Event, view: View) {
  @now = at
  for id in @open { @group_seen_at[@triggers[id].group] = at }
  @follow(event)

  expect Set.of(view.open.map(id => @triggers[id].group)).size == view.open.size
  for index, id in view.open {
    if @triggers[id].parent is some(parent) {
      expect view.open[..index].has(parent)
      @met.add("nested")
    }

    expect not @dismissed.has(id)
    if not @open.has(id) and event != :focus(id) { @check_pause(id) }
  }

  if event is :escape and @open.last() is some(top) {
    expect not view.open.has(top)
    @dismissed[top] = if @entered.has(top) or @focus == top { :not_left } else { :left }
  } else if event is not :focus(_) and @pointer is some(point) {
    pointed_at = @open.last_where(id => @triggers[id].card.contains(point))
    if pointed_at is some(id) { expect view.open.has(id) }
  }

  if view.next_check is some(next) { expect next > at }
  @open = view.open
  if @focus is some(id) and @triggers.get(id)?.parent is some(parent) and not @open.has(parent) {
    @move_focus(none)
  }
}

fn Observer.check_pause(edit self, id: Str) {
  entered = @entered.get(id) else panic("a card opened with the pointer elsewhere")
  began = max(entered, @rushed_at)
  is_warm = @was_seen_lately(@triggers[id].group, began)
  expect @now - began >= @delay(is_warm)
  @met.add(if is_warm { "warm" } else { "cold" })
}

fn Observer.was_seen_lately(self, group: Str, at: Duration) -> Bool {
  @group_seen_at.get(group) is some(seen) and at - seen <= @settings.warm_period
}

fn Observer.delay(self, is_warm: Bool) -> Duration {
  if is_warm { min(@settings.warm_delay, @settings.open_delay) } else { @settings.open_delay }
}

fn Observer.follow(edit self, event: Event) {
  match event {
    :pointer_moved(point) => @move_pointer(point)
    :pointer_left => @pointer = none
    :focus(id) => @move_focus(if @triggers.has(id) { id } else { none })
    :focus_in_card(_) | :blur => @move_focus(none)
    :escape | :tick => {}
  }

  for id, trigger in copy @triggers {
    is_inside = @pointer is some(point) and trigger.area.contains(point)
    if is_inside and not @entered.has(id) {
      @entered[id] = @now
      @enter(id)
    } else if not is_inside and @entered.has(id) {
      @entered.swap_remove(id)
      @leave(id)
    }
  }
}

// A step's speed is beyond doubt if neither it nor the one before could be a tremor.
fn Observer.move_pointer(edit self, point: Point) {
  stride = if @pointer is some(from) { (point.x - from.x).hypot(point.y - from.y) } else { 0.0 }
  slow_stride = @settings.slow_speed * (@now - @moved_at).float_seconds()
  if min(stride, @last_stride) > 2.0 * @settings.jitter and stride > slow_stride {
    @rushed_at = @now
  }

  @pointer = point
  @moved_at = @now
  @last_stride = stride
}

fn Observer.move_focus(edit self, to: Text?) {
  if @focus == to { return }
  if @focus is some(id) { @leave(id) }
  if to is some(id) { @enter(id) }
  @focus = to
}

fn Observer.leave(edit self, id: Str) {
  if @dismissed.has(id) { @dismissed[id] = :left }
}

fn Observer.enter(edit self, id: Str) {
  if @dismissed.get(id) == :left {
    @dismissed.swap_remove(id)
    @met.add("came back")
  }
}

pub fn Observer.forget(edit self, id: Str) {
  @triggers.swap_remove(id)
  @entered.swap_remove(id)
  @dismissed.swap_remove(id)
  @open.retain(other => other != id)
  if @focus == id { @focus = none }
  for child in @triggers.filter((_, trigger) => trigger.parent == id).keys() { @forget(child) }
}
