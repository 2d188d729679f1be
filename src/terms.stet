// The terms that Hover's claims use. Nothing here runs.
part of hovercards

spec fn Hover.is_pointer_on(self, id: Str) -> Bool {
  @pointer is some(point) and @layout.triggers.get(id) is some(found) and found.area.contains(point)
}

// The trigger that this move or press lands on, where that's showing and nothing covers it.
spec fn Hover.landing_trigger(self, event: Event) -> Text? {
  if event is :pointer_moved(point) | :pressed(point) {
    trigger_of(@target_at(point))
  } else {
    none
  }
}

// The trigger that this event presses, if it presses one.
spec fn Hover.pressed_trigger(self, event: Event) -> Text? {
  if event is :pressed(_) { @landing_trigger(event) } else { none }
}

spec fn trigger_of(target: Target?) -> Text? {
  if target is some(:trigger(id)) { id } else { none }
}

spec fn Hover.is_dismissed_by_press(self, id: Str) -> Bool { @layout.is_plain(id) or @pins.has(id) }

spec fn Hover.is_pressed_to_dismiss(self, event: Event, id: Str) -> Bool {
  @pressed_trigger(event) == id and @is_dismissed_by_press(id)
}

spec fn Hover.is_pressed_to_pin(self, event: Event, id: Str) -> Bool {
  @pressed_trigger(event) == id and @layout.is_pinnable(id)
}

spec fn Hover.is_fast_move(self, event: Event, at: Time) -> Bool {
  event is :pointer_moved(point) and @speedometer.pace(point, at) is :fast
}

// Whether the focus or a request calls for this card.
spec fn Hover.is_called_for(self, event: Event, id: Str) -> Bool {
  event == :focus(id) or @is_needed_for(@granted_request(event), id)
}

// The pinnable card that this event asks for, unless Escape's dismissal of it, or of a card that
// it's nested in, outlasts the event.
spec fn Hover.granted_request(self, event: Event) -> Text? {
  :requested(id) = event else return none
  is_barred = any other in @layout.lineage(id) { @stays_escaped(other) }
  if @layout.is_pinnable(id) and not is_barred { id } else { none }
}

// Whether Escape has dismissed this card, and a tick wouldn't end that.
spec fn Hover.stays_escaped(self, id: Str) -> Bool {
  opaque

  @dismissals.get(id) is some(dismissal)
    and dismissal.cause is :escape
    and @layout.triggers.get(id) is some(trigger)
    and dismissal.after(@sighting(id, trigger.area, :resting)) is not none
}

// Whether this is the card that's asked for, or one that that's nested in.
spec fn Hover.is_needed_for(self, asked: Text?, id: Str) -> Bool {
  asked is some(inner) and @layout.lineage(inner).has(id)
}

// Whether the card that's asked for, or one that it's nested in, is in this group.
spec fn Hover.is_group_needed_for(self, asked: Text?, group: Str) -> Bool {
  asked is some(inner) and any id in @layout.lineage(inner) { @layout.triggers[id].group == group }
}

// Whether a request opens a card in the group of this open one, or of one that it's nested in.
spec fn Hover.is_replaced_for(self, asked: Text?, id: Str) -> Bool {
  asked is some(inner) and any opened in @layout.lineage(inner) {
    not @stack.has(opened) and any outer in @stack.lineage(id) {
      @layout.triggers.get(outer)?.group == @layout.triggers.get(opened)?.group
    }
  }
}

// Whether a request opens a card over the pointer.
spec fn Hover.is_covered_for(self, asked: Text?) -> Bool {
  asked is some(inner) and @pointer is some(point) and any opened in @layout.lineage(inner) {
    not @stack.has(opened) and @layout.triggers[opened].card.contains(point)
  }
}

// Whether a request takes this pause's group, or takes its trigger from under the pointer.
spec fn Hover.is_interrupted_for(self, asked: Text?, pause: Pause) -> Bool {
  @is_group_needed_for(asked, pause.group)
    or @is_covered_for(asked)
    or (@layout.triggers.get(pause.id)?.parent is some(parent) and @is_replaced_for(asked, parent))
}

// Whether this card is still open, with the pin and the crossing that it had.
spec fn Hover.keeps_card_of(self, before: Hover, id: Str) -> Bool {
  @stack.has(id)
    and (if before.pins.has(id) { @pins.has(id) })
    and identical(@crossings.get(id), before.crossings.get(id))
}

// Whether the pointer is still over the page, or over the same card unless that has closed.
spec fn Hover.keeps_surface_of(self, before: Hover) -> Bool {
  if @pointer is some(point) {
    @card_at(point) == before.card_at(point)
      or (before.card_at(point) is some(id) and not @stack.has(id))
  }
}

// Whether no pause and no closing is due by this time, not even a closing that starts then.
spec fn Hover.has_no_pause_or_closing_due(self, at: Time) -> Bool {
  at < at + @settings.close_delay
    and not (@pause is some(pause) and pause.is_due(at))
    and every _, deadline in @closing { at < deadline }
}

// Whether no dismissal is new or has another cause, none has ended, and no trigger has been
// entered.
spec fn Hover.keeps_dismissals_of(self, before: Hover) -> Bool {
  (every id, kept in @dismissals { before.dismissals.get(id)?.cause == kept.cause })
    and (every id, was in before.dismissals {
      if @layout.triggers.has(id) {
        @dismissals.get(id) is some(kept)
          and (if was.was_left { kept.was_left })
          and (if kept.presence.pointer { was.presence.pointer })
          and (if was.presence.pointer and @is_pointer_on(id) { kept.presence.pointer })
      }
    })
}

spec fn Hover.has_no_pointer(self) -> Bool { @pointer is none and @crossings.is_empty() }

spec fn Hover.is_focus_showing(self) -> Bool {
  if @focus is some(target) { @is_showing(target) }
}

// How long a group is warm for, as an event comes in at this time. It's none for a cold one.
spec fn Hover.warm_until(self, group: Str, at: Time) -> Duration? {
  if @stack.cards.any(card => card.group == group) { return at + @settings.warm_period }
  if @warm_groups.get(group) is some(until) and at <= until { until } else { none }
}

spec fn Hover.is_warmth_up_to_date(self) -> Bool {
  every group: Text { @warm_groups.get(group) == @warm_until(group, @now) }
}

// The delay of a pause that begins with that event.
spec fn Hover.delay_at(self, group: Str, at: Time) -> Duration {
  cold = @settings.open_delay
  if @warm_until(group, at) is none { cold } else { min(@settings.warm_delay, cold) }
}

// Whether the pointer is on the trigger that this pause began on, and that isn't dismissed.
spec fn Hover.is_pausing(self, pause: Pause) -> Bool {
  @pointer_target() == :trigger(pause.id)
    and @layout.triggers.get(pause.id)?.group == pause.group
    and not @dismissals.has(pause.id)
}

// Whether this is a move, and a pause in this group needs no time.
spec fn Hover.is_instant(self, event: Event, group: Str, at: Time) -> Bool {
  event is :pointer_moved(_) and @delay_at(group, at) == 0s
}

// Whether this pause is one that carries on with no fast move, or that this move may begin.
spec fn Hover.allows_pause(self, event: Event, pause: Pause, at: Time) -> Bool {
  is_new = event is :pointer_moved(_) and pause.since == at
  (@pause == pause and not @is_fast_move(event, at))
    or (is_new and pause.delay == @delay_at(pause.group, at))
}

// The pause that has to begin if this is a move onto a trigger that isn't dismissed, or a fast move
// on one.
spec fn Hover.pause_begun_by(self, event: Event, at: Time) -> Pause? {
  :pointer_moved(point) = event else return none
  some(:trigger(id)) = @target_at(point) else return none
  group = (try @layout.triggers.get(id)).group
  is_new = @pointer_target() != :trigger(id) or @is_fast_move(event, at)
  if not is_new or @dismissals.has(id) { return none }
  Pause { id, group, since: at, delay: @delay_at(group, at) }
}

// Whether nothing in this event, which leaves the pointer here, interrupts a pause. The focus
// moving into a card interrupts it only if the pause would go on to close that card.
spec fn Hover.is_undisturbed(self, event: Event, pause: Pause, pointer: Point?, at: Time) -> Bool {
  is_steady = not (event is :escape | :focus(_) | :pressed(_) or @is_fast_move(event, at))
    and @target_at(pointer) == :trigger(pause.id)
  may_give_way = event is :focus_in_card(id) and @is_card_within(id, pause.group)
  @is_pausing(pause)
    and is_steady
    and not may_give_way
    and not @is_interrupted_for(@granted_request(event), pause)
}

// Whether this event has cooled the group, as Escape or a press that dismisses a card may.
spec fn Hover.has_cooled(self, before: Hover, event: Event, group: Str) -> Bool {
  is_dismissed = before.pressed_trigger(event) is some(id)
    and @dismissals.has(id)
    and @layout.triggers.get(id)?.group == group
  (event is :escape or is_dismissed) and not @warm_groups.has(group)
}

// Whether this card can take the focus, and is in the group or nested in a card that is.
spec fn Hover.is_card_within(self, id: Str, group: Str) -> Bool {
  not @layout.is_plain(id)
    and any outer in @stack.lineage(id) { @layout.triggers.get(outer)?.group == group }
}

// Whether the pointer kept up a fast pass less than this long ago.
spec fn Hover.was_passing_within(self, delay: Duration) -> Bool {
  @speedometer.passing_at() is some(at) and @now - at < delay
}

// Whether there's a pause that's ripe by this time, and that no crossing is holding up.
spec fn Hover.has_pause_to_finish(self, at: Time) -> Bool {
  @pause is some(pause) and @is_ripe(pause, at) and not @is_crossing()
}

// Whether something is holding this card open directly, and not through a nested card.
spec fn Hover.is_held(self, id: Str) -> Bool {
  @is_held_by(@pointer_target(), id)
    or @is_held_by(@focus, id)
    or @is_crossing_to(id, @now)
    or @pins.has(id)
}

spec fn Hover.is_held_by(self, target: Target?, id: Str) -> Bool {
  match target {
    some(:card(other)) => other == id
    some(:trigger(other)) => other == id or @layout.triggers.get(other)?.parent == id
    none => false
  }
}

// Whether the pointer holds this card where the event leaves it, and the event has no say in that.
spec fn Hover.is_pointed_at_through(self, event: Event, id: Str, pointer: Point?) -> Bool {
  asked = @granted_request(event)
  is_displaced = @is_replaced_for(asked, id) or @is_covered_for(asked)
  @is_held_by(@target_at(pointer), id)
    and not (event is :escape | :focus(_) or is_displaced or @is_pressed_to_dismiss(event, id))
}

// Whether the pointer moves along this card's corridor, or waits there through the event.
spec fn Hover.is_crossed_to_through(self, event: Event, id: Str, at: Time) -> Bool {
  is_waiting = event is :tick | :blur | :focus_in_card(_)
    or (event is :requested(_) and not @is_replaced_for(@granted_request(event), id))
  (is_waiting and @is_crossing_to(id, at))
    or (event is :pointer_moved(point) and @is_on_course(id, point, at))
}

spec fn Hover.is_crossing_to(self, id: Str, at: Time) -> Bool {
  @crossings.get(id) is some(crossing) and crossing.is_under_way(at)
}

// Whether a move to this point starts or continues a crossing between a card and its trigger.
spec fn Hover.is_on_course(self, id: Str, point: Point, at: Time) -> Bool {
  at < at + @settings.corridor_timeout
    and @layout.triggers.get(id) is some(trigger)
    and @next_crossing(id) is some(crossing)
    and crossing.is_on_course(trigger, point, @settings.jitter, at)
}

spec fn Hover.next_crossing(self, id: Str) -> Crossing? {
  if @pointer is some(origin) and @pointed_cards().has(id) and not @layout.is_plain(id) {
    Crossing(@layout.trigger(id), origin)
  } else {
    @crossings.get(id)
  }
}

// The corridor that an Escape at this time gives a card around the top one, if it gives one.
spec fn Hover.crossing_after_escape(self, id: Str, at: Time) -> Crossing? {
  origin = try @pointer
  top = try @stack.cards.last()
  trigger = try @layout.triggers.get(id)
  is_near = @card_at(origin) == top.id or @is_crossing_to(top.id, at)
  is_outside = @stack.lineage(top.id).has(id) and not trigger.card.contains(origin)
  if is_near and is_outside and not @is_crossing_to(id, at) {
    Crossing(trigger, origin)
  } else {
    none
  }
}

// Whether each card will close later, or else is held, or has a nested card that isn't closing.
spec fn Hover.is_settled(self) -> Bool {
  opaque

  every card in @stack.cards {
    if @closing.get(card.id) is some(deadline) {
      deadline > @now
    } else {
      @is_held(card.id)
        or any child in @stack.cards { child.parent == card.id and not @closing.has(child.id) }
    }
  }
}

// Whether it matters by this time if a crossing to this card stalls.
spec fn Hover.is_stall_awaited(self, id: Str, at: Time) -> Bool {
  not @pinned_cards().has(id) or (@pause is some(pause) and pause.is_due(at))
}

// Whether no timer of any kind runs out from now to this time.
spec fn Hover.needs_no_tick_until(self, at: Time) -> Bool {
  opaque

  @is_settled()
    and not @has_pause_to_finish(at)
    and (every id, deadline in @closing { at < deadline and not @pinned_cards().has(id) })
    and (every id, crossing in @crossings {
      if @is_stall_awaited(id, at) { crossing.next_stall(at) == crossing.next_stall(@now) }
    })
}

// Whether this check is still to come, and no timer runs out before it.
spec fn Hover.is_next_check(self, check: Duration?) -> Bool {
  opaque

  (if check is some(at) { at > @now })
    and (every _, deadline in @closing { is_by(check, deadline) })
    and (every id, crossing in @crossings {
      if @is_stall_awaited(id, @now) { is_by(check, crossing.next_stall(@now)) }
    })
    and (if @pause is some(pause) and not pause.is_due(@now) { is_by(check, pause.due_at()) })
    and (if @pause is some(pause) and not @is_ripe(pause, @now) {
      is_by(check, @after_pass(pause).due_at())
    })
}

spec fn is_by(check: Duration?, timer: Duration?) -> Bool {
  if timer is some(deadline) { check is some(at) and at <= deadline }
}
