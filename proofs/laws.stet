// Rules that span several calls. Each function here makes the real calls, and is proved for every
// input. Nothing runs them.
part of hovercards

// Everything that a caller can do.
type Call = register(Text, Trigger) | place(Text, Rect, Rect) | remove(Text) | handle(Time, Event)

// A card that wasn't focused, pinned or needed for a request opens only once the pointer has been
// on its trigger for the whole delay, with no fast move. That's `open_delay` unless its group has
// shown a card lately. The times are taken from the events and the answers, and not from the
// Hover's own records.
fn opens_only_after_a_pause(settings: Settings, calls: [Call], id: Str, group: Str) -> Bool {
  claim result

  var hover = Hover(settings), speedometer = Speedometer(settings.jitter, settings.slow_speed)
  var now: Time = 0s, pointer: Point? = none
  var resting_since: Time? = none, shown_at: Time? = none
  for call in calls {
    invariant identical(hover.settings, settings) and identical(hover.speedometer, speedometer)
    invariant hover.now == now and identical(hover.pointer, pointer)
    invariant if resting_since is some(since) { since <= now }
    invariant if hover.warm_groups.get(group) is some(until) {
      shown_at is some(shown) and until <= shown + settings.warm_period
    }

    invariant if hover.pause is some(pause) and pause.id == id and pause.group == group {
      resting_since is some(since)
        and since <= pause.since
        and pause.delay >= least_delay(settings, since, shown_at)
    }

    match call {
      :register(other, trigger) => hover.register(other, trigger) catch _ {}
      :place(other, area, card) => hover.place(other, area, card) catch _ {}
      :remove(other) => hover.remove(other) catch _ {}
      :handle(at, event) => {
        now = max(now, at)
        if hover.stack.cards.any(card => card.group == group) { shown_at = now }
        if event is :pointer_left { pointer = none }
        if event is :pointer_moved(point) | :pressed(point) {
          pointer = point
          if speedometer.record(point, now) is :fast { resting_since = none }
        }

        trigger = copy hover.layout.triggers.get(id)
        is_on = pointer is some(point) and trigger is some(found) and found.area.contains(point)
        resting_since = if is_on { resting_since else now } else { none }

        was_open = hover.stack.has(id)
        spec before = hover
        has_opened = hover.handle(at, event).open.has(id) and not was_open
        is_pinning = event is :pressed(_) and is_on and trigger?.kind == :pinnable
        is_requested = event is :requested(asked)
          and hover.layout.is_pinnable(asked)
          and hover.layout.lineage(asked).has(id)
        is_at_once = event == :focus(id) or is_pinning or is_requested
        if has_opened and not is_at_once and trigger?.group == group {
          // The card is new.
          prove any card in hover.stack.cards {
            card.id == id and card.group == group and not before.stack.cards.has(card)
          }

          // So either it had no delay, or its pause was due and this is no fast move.
          prove before.delay_at(group, now) == 0s
            or (before.pause is some(pause)
              and pause.id == id
              and pause.group == group
              and now - pause.since >= pause.delay
              and not (event is :pointer_moved(point)
                and before.speedometer.pace(point, now) is :fast))

          since = resting_since else return false
          if now - since < least_delay(settings, since, shown_at) { return false }
        }
      }
    }
  }

  true
}

fn least_delay(settings: Settings, since: Time, shown_at: Time?) -> Duration {
  is_warm = shown_at is some(shown) and since <= shown + settings.warm_period
  if is_warm { min(settings.warm_delay, settings.open_delay) } else { settings.open_delay }
}

// Whatever came before, resting on a trigger that isn't dismissed opens its card, unless a pin
// holds its group. It takes the group's delay, or as long as a crossing can hold it up.
fn opens_after_a_pause(edit hover: Hover, at: Time, point: Point, later: Time) -> Bool {
  claim result

  some(:trigger(id)) = hover.target_at(point) else return true
  if hover.pointer_target() == :trigger(id) or hover.dismissals.has(id) { return true }

  settings = hover.settings
  group = copy hover.layout.trigger(id).group
  if hover.is_group_pinned(group) { return true }

  has_open_neighbor = hover.stack.cards.any(card => card.group == group)
  delay = if has_open_neighbor { settings.warm_delay } else { settings.open_delay }
  if hover.handle(at, :pointer_moved(point)).open.has(id) { return true }

  wait = if hover.is_crossing() { max(delay, settings.corridor_timeout) } else { delay }
  if later - hover.now < wait { return true }

  // The move began a pause, which is due by then. Any crossing has stalled.
  spec paused = hover
  prove hover.pause is some(pause)
    and (pause.id == id and pause.since == hover.now and pause.delay <= delay)
    and hover.is_pausing(pause)
  prove every _, crossing in hover.crossings { not crossing.is_under_way(later) }

  view = hover.handle(later, :tick)
  prove hover.now == later and paused.target_at(hover.pointer) == :trigger(id)
  prove not hover.is_crossing()
  view.open.has(id)
}

// Whatever came before, a move off a dismissed trigger and a move back onto it end the dismissal.
// The first move may be inside the trigger's area, on something that covers it.
fn ends_a_dismissal(
  edit hover: Hover,
  id: Text,
  at: Time,
  off: Point,
  later: Time,
  on: Point,
) -> Bool {
  claim result

  dismissal = hover.dismissals.get(id) else return true
  if not (dismissal.presence.pointer or dismissal.was_left) { return true }
  if hover.target_at(off) == :trigger(id) { return true }
  _ = hover.handle(at, :pointer_moved(off))

  if hover.target_at(on) != :trigger(id) { return true }
  _ = hover.handle(later, :pointer_moved(on))
  not hover.dismissals.has(id)
}

// Whatever came before, once Escape has closed the card under the pointer, a move along a corridor
// from there keeps any card that it was nested in, however late. If a crossing to that card was
// under way already, that carries on instead.
fn crosses_after_escape(edit hover: Hover, at: Time, id: Text, later: Time, point: Point) -> Bool {
  claim result

  origin = hover.pointer else return true
  top = copy hover.stack.cards.last() else return true
  if hover.card_at(origin) != top.id or not hover.stack.lineage(top.id).has(id) { return true }

  trigger = copy hover.layout.trigger(id)
  if trigger.card.contains(origin) { return true }
  if hover.crossings.get(id)?.is_under_way(max(hover.now, at)) == true { return true }
  prove identical(
    hover.crossing_after_escape(id, max(hover.now, at)),
    some(Crossing(trigger, origin)),
  )
  if not hover.handle(at, :escape).open.has(id) { return true }
  prove identical(hover.next_crossing(id), some(Crossing(trigger, origin)))

  now = max(hover.now, later)
  is_closer = trigger.card.distance_to(point) < trigger.card.distance_to(origin)
  is_on_course =
    is_closer and geometry.is_in_corridor(point, origin, trigger.card, hover.settings.jitter)
  if not is_on_course or now + hover.settings.corridor_timeout <= now { return true }

  prove hover.stack.has(id) and hover.is_on_course(id, point, now)
  hover.handle(later, :pointer_moved(point)).open.has(id)
}

// Until the next check, a tick would show the same cards, so a caller that waits misses nothing.
fn misses_nothing(edit hover: Hover, at: Time, event: Event, later: Time) -> Bool {
  claim result

  view = hover.handle(at, event)
  if view.next_check is some(next) and later >= next { return true }

  prove hover.needs_no_tick_until(max(hover.now, later))
  hover.handle(later, :tick).open == view.open
}

// Whatever came before, every card is gone `close_delay` after the pointer and the focus have left,
// but for those that a pin holds.
fn leaves_nothing_open(edit hover: Hover, at: Time) -> Bool {
  claim result

  _ = hover.handle(at, :pointer_left)
  _ = hover.handle(at, :blur)
  pinned = hover.pinned_cards()
  spec left = hover
  prove every i, card in hover.stack.cards {
    hover.closing.has(card.id) or pinned.has(card.id)
  } by {
    is_held_unless_closing(hover, pinned, i)
  }

  view = hover.handle(hover.now + hover.settings.close_delay, :tick)
  still_pinned = hover.pinned_cards()
  prove every i, card in hover.stack.cards {
    hover.closing.has(card.id) or still_pinned.has(card.id)
  } by {
    is_held_unless_closing(hover, still_pinned, i)
  }

  prove every id, _ in left.closing { not hover.closing.has(id) }
  proof pins_hold_no_more(left, hover)
  prove every card in hover.stack.cards { pinned.has(card.id) }
  view.open.all(id => pinned.has(id))
}

// Asking for a card that isn't pinnable, or that Escape keeps closed, does just what a tick would.
fn counts_as_a_tick(edit hover: Hover, edit twin: Hover, at: Time, id: Text) -> Bool {
  claim if identical(old hover, old twin) and (old hover).granted_request(:requested(id)) is none {
    result and identical(hover, twin)
  }

  hover.handle(at, :requested(id)) == twin.handle(at, :tick)
}
