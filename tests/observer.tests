// Checks the rules in NOTES.md from the outside. The observer knows only the settings, the layout,
// the events and what was shown.
import hovercards { Event, Point, Settings, Trigger, View }

pub type Progress = not_left | left

pub data Observer {
  settings: Settings,
  triggers: Map<Text, Trigger> = Map(),
  now: Duration = 0s,
  open: List<Text> = [],
  pointer: Point? = none,
  focus: Text? = none,
  focused_card: Text? = none,
  // When the pointer entered each trigger's area that it's in.
  entered: Map<Text, Duration> = Map(),
  // The trigger that the last move or press landed on.
  landed_on: Text? = none,
  moved_at: Duration = 0s,
  rushed_at: Duration = -1h,
  group_seen_at: Map<Text, Duration> = Map(),
  // The groups whose card was last dismissed or removed.
  cooled: Set<Text> = Set(),
  // The groups that the focus, a press or a pin has taken from a pause since the pointer last
  // moved.
  taken: Set<Text> = Set(),
  // The trigger that the pointer is pausing on, and when its card has to be open at the latest.
  awaited: (Text, Duration)? = none,
  // For each open card that the pointer and the focus are off, when that was first seen.
  released_at: Map<Text, Duration> = Map(),
  // The same, but once the pointer can't be on its way there either.
  abandoned_at: Map<Text, Duration> = Map(),
  dismissed: Map<Text, Progress> = Map(),
  // The dismissed triggers that the pointer was on or has landed on, and hasn't left.
  visited: Set<Text> = Set(),
  // The triggers whose latest dismissal was by Escape.
  escaped: Set<Text> = Set(),
  pins: Set<Text> = Set(),
  // The dismissed triggers that the app may yet hand the focus back to.
  owed_focus: Set<Text> = Set(),
  // The open cards that the focus has been inside since they opened.
  had_focus: Set<Text> = Set(),
  // What has come up, so that a test can show that the sessions aren't all quiet.
  met: Set<Text> = Set(),
  // A hash of every answer so far.
  fingerprint: Int = 0,
}

pub fn Observer.watch(edit self, at: Duration, event: Event, view: View) {
  @now = at
  for byte in "{view.open} {view.next_check else -1s};".bytes {
    @fingerprint = (@fingerprint * 257 + Int(byte)) % 1_000_000_007
  }

  for id in @open {
    @group_seen_at[@triggers[id].group] = at
    @cooled.swap_remove(@triggers[id].group)
  }

  was_on = @trigger_under_pointer()
  @follow(event)
  if event is :requested(id) { @check_request(id, view) }
  if event is :pressed(_) { @check_press(view) } else { @check_pins(event, view) }
  @check_opening(event, was_on, view)

  expect Set.of(view.open.map(id => @triggers[id].group)).size == view.open.size
  for index, id in view.open {
    if @triggers[id].parent is some(parent) {
      expect view.open[..index].has(parent)
      @met.add("nested")
    }

    expect not @dismissed.has(id)
    if not @open.has(id) and event != :focus(id) and not @pins.has(id) { @check_pause(id) }
  }

  if event is :escape and copy @open.last() is some(top) {
    expect not view.open.has(top)
    @dismiss(top)
    @escaped.add(top)
  } else if event is not :focus(_) and @card_under_pointer() is some(id) {
    expect view.open.has(id)
  }

  if view.next_check is some(next) { expect next > at }
  @check_closing(event, view)
  @open = view.open
  @pins.retain(id => view.open.has(id))
  @forget_hidden_focus()
  @had_focus = Set.of(@open.filter(id => @had_focus.has(id) or @has_focus_inside(id)))
  @check_lingering(view)
}

fn Observer.forget_hidden_focus(edit self) {
  if @focus is some(id) and not @is_showing(id) { @move_focus(none) }
  if @focused_card is some(id) and not @open.has(id) { @focused_card = none }
}

fn Observer.has_focus_inside(self, id: Str) -> Bool {
  @focus != id and @is_inside(id, @focus, @focused_card)
}

fn Observer.dismiss(edit self, id: Str) {
  is_owed = @owed_focus.any(inner => {
    @triggers[inner].parent is some(parent)
      and @had_focus.has(parent)
      and @is_inside(id, inner, none)
  })

  if @has_focus_inside(id) or is_owed { @owed_focus.add(id) }
  if not @dismissed.has(id) { @escaped.swap_remove(id) }

  // The pointer is on the trigger if it landed there, or if only the closing card was in the way.
  under = (Observer { ..self, open: @open.filter(other => other != id) }).trigger_under_pointer()
  @visited.swap_remove(id)
  if @entered.has(id) and (@landed_on == id or under == id) { @visited.add(id) }
  is_present = @visited.has(id) or @focus == id or @owed_focus.has(id)
  @dismissed[id] = if is_present { :not_left } else { :left }
  @cooled.add(@triggers[id].group)
}

// A press leaves only the cards that the pointer holds, so the observer knows its whole answer.
fn Observer.check_press(edit self, view: View) {
  on = @trigger_under_pointer()
  var kept = @open.filter(id => @is_inside(id, on, @card_under_pointer()))
  if kept.size < @open.size { @met.add("pressed outside") }
  if on is some(id) {
    @taken.add(@triggers[id].group)
    kind = @triggers[id].kind
    if kind is :plain or @pins.has(id) {
      @dismiss(id)
      kept.retain(other => other != id)
      @met.add(if kind is :plain { "pressed plain" } else { "unpinned" })
    } else if kind is :pinnable and @dismissed.has(id) and @escaped.has(id) {
      @met.add("stayed dismissed")
    } else if kind is :pinnable {
      @met.add(if @dismissed.has(id) { "pinned again" } else { "pinned" })
      @dismissed.swap_remove(id)
      @owed_focus.swap_remove(id)
      @pins.add(id)
      kept.push_unique(id)
    }
  }

  expect view == View { open: kept, next_check: none }
}

// The observer opens the requested card and those around it, and closes the ones that they replace.
// Then it judges the answer as it would a tick's.
fn Observer.check_request(edit self, id: Str, view: View) {
  if @triggers.get(id)?.kind != :pinnable { return }

  // A parent is always registered before what's nested in it.
  wanted = @triggers.keys().filter(other => @is_inside(other, id, none))
  if wanted.any(other => @dismissed.has(other) and @escaped.has(other)) {
    @met.add("request refused")
    return
  }

  for other in wanted.filter(other => not @open.has(other)) {
    if other != id { @met.add("opened an outer card") }
    if @dismissed.has(other) { @met.add("undid a press") }
    @dismissed.swap_remove(other)
    @owed_focus.swap_remove(other)
    if copy @open.first_where(open => @triggers[open].group == @triggers[other].group)
        is some(rival) {
      @met.add(if @is_pinned(rival) { "replaced a pin" } else { "replaced a card" })
      @open = @open.filter(open => not @is_inside(rival, open, none))
      @pins.retain(pin => @open.has(pin))
    }

    @open.push(other)
  }

  @pins.add(id)
  @forget_hidden_focus()

  // Only a pause that was due can put a card over these.
  kept = @open.filter(other => view.open.has(other))
  expect kept.has(id) and view.open[..kept.size] == kept
}

// Short of a press, a pinned card closes only if Escape finds it on top, or the focus opens a card
// in its group or an ancestor's.
fn Observer.check_pins(edit self, event: Event, view: View) {
  pinned = @open.filter(id => @is_pinned(id))
  for id in pinned { @taken.add(@triggers[id].group) }
  for id in pinned.filter(id => not view.open.has(id) and @pins.has(id)) {
    is_replaced = event is :focus(other)
      and view.open.has(other)
      and not @open.has(other)
      and pinned.any(outer => {
        @is_inside(outer, id, none) and @triggers[outer].group == @triggers[other].group
      })

    expect is_replaced or (event is :escape and @open.last() == id)
    @met.add("lost a pin")
  }

  // They ask for no check, so with only them open, any check is for a pause in another group.
  if view.open == pinned and view.next_check is not none and @pins.all(id => view.open.has(id)) {
    expect @trigger_under_pointer() is some(id) and not @taken.has(@triggers[id].group)
  }
}

pub fn Observer.is_pinned(self, id: Str) -> Bool { @pins.any(pin => @is_inside(id, pin, none)) }

// The focus opens a card at once, and a pause does by the time that nothing could hold it up.
fn Observer.check_opening(edit self, event: Event, was_on: Text?, view: View) {
  if event is :focus(id) and @is_showing(id) and not @dismissed.has(id) { expect view.open.has(id) }

  if event is :focus(_) | :focus_in_card(_) {
    for id in view.open {
      if @is_inside(id, @focus, @focused_card) { @taken.add(@triggers[id].group) }
    }
  }

  on = @trigger_under_pointer()
  is_awaited = @awaited is some((id, _)) and on == id and not @taken.has(@triggers[id].group)
  if not is_awaited or event is :escape { @awaited = none }

  // A card that the focus opens may cover the trigger, or replace the card that it's in.
  if event is :focus(_) and (Observer { ..self, open: view.open }).trigger_under_pointer() != on {
    @awaited = none
  }

  if event is :pointer_moved(_) and on is some(id) and (is_awaited or on != was_on) {
    group = @triggers[id].group
    delay = @delay(is_warm: @was_seen_lately(group, @now) and not @cooled.has(group))
    crossing = if @open.is_empty() { 0s } else { @settings.corridor_timeout }
    if not @dismissed.has(id) and not @taken.has(group) {
      @awaited = (id, @now + max(delay, crossing))
    }
  }

  (id, due) = @awaited else return
  if view.open.has(id) {
    @awaited = none
  } else {
    expect view.next_check is some(next) and next <= due
    @met.add("awaited")
  }
}

// Unless Escape, a press or another card closes it, a card stays for close_delay after it was held.
fn Observer.check_closing(edit self, event: Event, view: View) {
  if event is :escape | :pressed(_) or view.open.any(id => not @open.has(id)) { return }
  for id in @open.filter(id => not view.open.has(id)) {
    expect not @is_held(id) and @now - (@released_at.get(id) else @now) >= @settings.close_delay
    @met.add("closed")
  }
}

// A card that's been abandoned is gone after close_delay, and the caller is told to check by then.
fn Observer.check_lingering(edit self, view: View) {
  loose = @open.filter(id => not @is_held(id))
  @released_at.retain((id, _) => loose.has(id))
  abandoned = loose.filter(id => @now >= @stalls_at(id))
  @abandoned_at.retain((id, _) => abandoned.has(id))
  for id in loose {
    stalls_at = @stalls_at(id)
    if not @released_at.has(id) { @released_at[id] = @now }
    if @now >= stalls_at and not @abandoned_at.has(id) { @abandoned_at[id] = @now }
    gone_at = (@abandoned_at.get(id) else stalls_at) + @settings.close_delay
    expect view.next_check is some(next) and next <= gone_at
  }
}

// From when the pointer can't be on its way to this card.
fn Observer.stalls_at(self, id: Str) -> Duration {
  if @pointer is none or @triggers[id].kind is :plain { return @now }
  @moved_at + @settings.corridor_timeout
}

pub fn Observer.card_under_pointer(self) -> Text? {
  point = try @pointer
  @open.last_where(id => @triggers[id].kind is not :plain and @triggers[id].card.contains(point))
}

// The triggers are in the order they were registered.
pub fn Observer.trigger_under_pointer(self) -> Text? {
  point = try @pointer
  surface = @card_under_pointer()
  @triggers.keys()
    .last_where(id => @triggers[id].parent == surface and @triggers[id].area.contains(point))
}

fn Observer.is_showing(self, id: Str) -> Bool {
  trigger = @triggers.get(id) else return false
  if trigger.parent is some(parent) { @open.has(parent) } else { true }
}

pub fn Observer.is_held(self, id: Str) -> Bool {
  @is_inside(id, @trigger_under_pointer(), @card_under_pointer())
    or @is_inside(id, @focus, @focused_card)
    or @is_pinned(id)
}

// Whether the trigger or the card is that of `id`, or is nested in its card at any depth.
fn Observer.is_inside(self, id: Str, trigger: Text?, card: Text?) -> Bool {
  var next = trigger else card
  while next is some(inner) {
    if inner == id { return true }
    next = @triggers[inner].parent
  }

  false
}

fn Observer.check_pause(edit self, id: Str) {
  entered = @entered.get(id) else panic("a card opened with the pointer elsewhere")
  expect not @taken.has(@triggers[id].group)

  began = max(entered, @rushed_at)
  is_warm = @was_seen_lately(@triggers[id].group, began)
  expect @now - began >= @delay(is_warm)
  @met.add(if is_warm { "warm" } else { "cold" })
}

fn Observer.was_seen_lately(self, group: Str, at: Duration) -> Bool {
  @group_seen_at.get(group) is some(seen) and at - seen <= @settings.warm_period
}

fn Observer.delay(self, is_warm: Bool) -> Duration {
  if is_warm { min(@settings.warm_delay, @settings.open_delay) } else { @settings.open_delay }
}

fn Observer.follow(edit self, event: Event) {
  match event {
    :pointer_moved(point) | :pressed(point) => @move_pointer(point)
    :pointer_left => @pointer = none
    :focus(id) => @move_focus(if @is_showing(id) { id } else { none })
    :focus_in_card(id) => {
      @move_focus(none)
      if @open.has(id) and @triggers[id].kind is not :plain { @focused_card = id }
    }
    :blur => @move_focus(none)
    :escape | :requested(_) | :tick => {}
  }

  // Once the focus turns up, it has left each trigger that it wasn't handed back to.
  if @focus is not none or @focused_card is not none {
    for id in @owed_focus.keys().filter(id => @focus != id) { @leave(id) }
    @owed_focus.clear()
  }

  for id, trigger in @triggers {
    is_inside = @pointer is some(point) and trigger.area.contains(point)
    if not is_inside {
      @entered.swap_remove(id)
    } else if not @entered.has(id) {
      @entered[id] = @now
    }
  }

  // Only landing on a trigger enters it. Landing on anything else leaves it, even inside its area.
  has_landed = event is :pointer_moved(_) | :pressed(_)
  for id in @visited.keys() {
    if not @entered.has(id) or (has_landed and @landed_on != id) {
      @visited.swap_remove(id)
      @leave(id)
    }
  }

  if has_landed and copy @landed_on is some(id) and not @visited.has(id) {
    @enter(id)
    if @dismissed.has(id) { @visited.add(id) }
  }
}

// A step's speed is beyond doubt if it's too long to be a tremor.
fn Observer.move_pointer(edit self, point: Point) {
  stride = if @pointer is some(from) { (point.x - from.x).hypot(point.y - from.y) } else { 0.0 }
  slow_stride = @settings.slow_speed * (@now - @moved_at).float_seconds()
  if stride > 2.0 * @settings.jitter and stride > slow_stride { @rushed_at = @now }

  @pointer = point
  @landed_on = @trigger_under_pointer()
  @moved_at = @now
  @taken.clear()
}

fn Observer.move_focus(edit self, to: Text?) {
  @focused_card = none
  if @focus == to { return }
  if @focus is some(id) { @leave(id) }
  if to is some(id) and not @owed_focus.has(id) { @enter(id) }
  @focus = to
}

fn Observer.leave(edit self, id: Str) {
  if @dismissed.has(id) { @dismissed[id] = :left }
}

fn Observer.enter(edit self, id: Str) {
  if @dismissed.get(id) == :left {
    @dismissed.swap_remove(id)
    @owed_focus.swap_remove(id)
    @met.add("came back")
  }
}

pub fn Observer.forget(edit self, id: Str) {
  if @open.has(id) { @cooled.add(@triggers[id].group) }
  @triggers.retain((other, _) => other != id)
  @entered.swap_remove(id)
  @visited.swap_remove(id)
  @dismissed.swap_remove(id)
  @owed_focus.swap_remove(id)
  @open.retain(other => other != id)
  @pins.swap_remove(id)
  @had_focus.swap_remove(id)
  if @focus == id { @focus = none }
  if @focused_card == id { @focused_card = none }
  for child in @triggers.filter((_, trigger) => trigger.parent == id).keys() { @forget(child) }
}
