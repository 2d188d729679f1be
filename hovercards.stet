// Decides when tooltips and hover cards open and close.
//
// Register the triggers with a Hover, and pass it each event with its time. Its answer says which
// cards to show, and when to call again if nothing else happens. It reads no clock and draws
// nothing.

pub module

part src/terms, proofs/laws, proofs/lemmas

must not panic

import ./src/crossing { Crossing }
import ./src/dismissal { Cause, Dismissal, Presence }
import ./src/geometry
import ./src/layout { Layout }
import ./src/speed { Speedometer }
import ./src/stack { Card, Stack }

pub type Coordinate = geometry.Coordinate
pub type Length = geometry.Length
pub type Point = geometry.Point
pub type Rect = geometry.Rect
pub type Kind = layout.Kind
pub type Trigger = layout.Trigger
pub type LayoutError = layout.LayoutError

// The time since a start that the caller chooses, such as when the page loaded.
pub type Time = Duration where it >= 0s
pub type Delay = Duration where it >= 0s

// With no delay at all, the first sample of a fast pass would open the card.
pub type OpenDelay = Duration where it > 0s

// In pixels a second.
pub type Speed = F64 where it.is_finite() and it >= 0.0

pub data Settings {
  // How long the pointer has to pause on a cold trigger.
  open_delay: OpenDelay = 500ms,
  // The same for a warm one. If `open_delay` is shorter, that applies instead.
  warm_delay: Delay = 60ms,
  // How long a group stays warm after its card closes.
  warm_period: Delay = 500ms,
  // How long a card stays once nothing is holding it open.
  close_delay: Delay = 150ms,
  // How long a pointer in a corridor may go without getting any closer.
  corridor_timeout: Delay = 300ms,
  // A pointer that's no faster than this counts as pausing.
  slow_speed: Speed = 250.0,
  // How many pixels an unsteady hand may stray without that counting as a move. A corridor's far
  // end is wider by this much too.
  jitter: Length = 4.0,
}

pub type Event =
  | pointer_moved(Point)
  // A click or a tap began here. It moves the pointer, but not the focus.
  | pressed(Point)
  // The pointer left the window.
  | pointer_left
  // The keyboard's focus moved to the trigger with this id. Any other id counts as a blur.
  | focus(Text)
  // The focus moved to something in this trigger's card that isn't itself a trigger. In a plain
  // tooltip, that counts as a blur.
  | focus_in_card(Text)
  | blur
  // The Escape key was pressed. No other key affects a card, except by moving the focus.
  | escape
  // The app asks for the card of the pinnable trigger with this id. That opens, after any that it's
  // nested in, and is pinned. It counts as a tick for any other id, or if Escape has dismissed one
  // of those cards.
  | requested(Text)
  // Time has passed, or the layout has changed.
  | tick

pub data View {
  // The ids of the triggers whose cards are open. Draw each card over those before it.
  open: List<Text>,
  // When to send a :tick, unless another event comes first. It's none if nothing is pending.
  next_check: Duration?,
}

// What the pointer or the focus is on. Both cases hold a trigger's id.
type Target = trigger(Text) | card(Text)

// The pointer is pausing on this trigger, whose card opens if the pause lasts for the delay. A
// deadline wouldn't do in place of the two, since near the end of Duration's range it would come
// early. The delay is only right for this group, and the id may be registered again in another.
type Pause { id: Text, group: Text, since: Time, delay: Delay }

fn Pause.is_due(self, now: Time) -> Bool { now - @since >= @delay }

// Returns none if that would be past the end of Duration's range.
fn Pause.due_at(self) -> Duration? {
  at = @since + @delay
  if @is_due(at) { at } else { none }
}

pub type Hover {
  settings: Settings,
  speedometer: Speedometer,
  layout: Layout = Layout(),
  stack: Stack = Stack(),
  now: Time = 0s,
  pointer: Point? = none,
  // The trigger that the last move or press landed on. A card may have covered it since.
  landed_on: Text? = none,
  focus: Target? = none,
  pause: Pause? = none,
  // The open cards that a press or a request has pinned.
  pins: Set<Text> = Set(),
  // The open cards that the pointer has moved off, or that Escape has left it outside, and that it
  // may be on its way back to.
  crossings: Map<Text, Crossing> = Map(),
  // The open cards that nothing is holding, and when each will close.
  closing: Map<Text, Duration> = Map(),
  // The groups that are warm, and the last moment at which each still is.
  warm_groups: Map<Text, Duration> = Map(),
  dismissals: Map<Text, Dismissal> = Map(),
}
  // Each open card has the group and the parent that its trigger was registered with.
  claim every card in @stack.cards {
    @layout.triggers.get(card.id) is some(trigger)
      and trigger.group == card.group
      and trigger.parent == card.parent
  }

  // A dismissed card is never open.
  claim every card in @stack.cards { not @dismissals.has(card.id) }

  // Only an open card can be pinned, be crossed to, or be about to close.
  claim every id in @pins { @stack.has(id) }
  claim every id, _ in @crossings { @stack.has(id) }
  claim every id, _ in @closing { @stack.has(id) }

  // No card waits longer than `close_delay` to close.
  claim every _, deadline in @closing { deadline <= @now + @settings.close_delay }

  // A crossing ends within `corridor_timeout`, unless the pointer gets closer.
  claim every _, crossing in @crossings {
    crossing.under_way_until(@now + @settings.corridor_timeout) is none
  }

  claim if @speedometer.passing_at() is some(at) { at <= @now }

  // Between calls, the focus is never on something that's gone or hidden.
  claim every pub method {
    if (old self).is_focus_showing() { @is_focus_showing() }
  }

pub fn Hover.new(settings: Settings = Settings {}) -> Hover {
  claim result.is_focus_showing()

  Hover { settings, speedometer: Speedometer(settings.jitter, settings.slow_speed) }
}

// Adds a trigger. A nested one has to come after its parent, which can't be plain, and it can't be
// in the group of any card that it's inside. Send a :tick after a batch of calls to `register`,
// `place` and `remove`.
pub fn Hover.register(edit self, id: Str, take trigger: Trigger) fails LayoutError {
  claim if succeeds { identical(@layout.triggers.get(id), some(old trigger)) }
  claim every other, was in old @layout.triggers {
    identical(@layout.triggers.get(other), some(was))
  }

  claim identical(self, Hover { ..old self, layout: @layout })

  @layout.register(id, trigger)
}

// Moves or resizes a trigger and its card, as after a scroll. Triggers inside the card stay where
// they are until they're placed too.
pub fn Hover.place(edit self, id: Str, area: Rect, card: Rect) fails LayoutError {
  claim fails == not (old @layout.triggers).has(id)
  claim if succeeds {
    identical(@layout.triggers[id], Trigger { ..(old @layout.triggers)[id], area, card })
  }

  claim every other: Text {
    other == id or identical(@layout.triggers.get(other), (old @layout.triggers).get(other))
  }

  claim identical(self, Hover { ..old self, layout: @layout })

  @layout.place(id, area, card)
}

// Removes a trigger and all that are nested in its card, and closes their cards.
pub fn Hover.remove(edit self, id: Str) fails LayoutError {
  claim every other, was in old @layout.triggers {
    is_nested = was.parent is some(parent) and not @layout.triggers.has(parent)
    @layout.triggers.has(other) == not (other == id or is_nested)
  }

  // It opens no card and warms no group.
  claim every card in @stack.cards { (old @stack.cards).has(card) }
  claim every group, until in @warm_groups { (old @warm_groups).get(group) == until }

  // It pins nothing, and a card that stays keeps its pin.
  claim every other: Text {
    @pins.has(other) == ((old @pins).has(other) and @stack.has(other))
  }

  // It ends no dismissal, and counts as leaving no trigger.
  claim every other, was in old @dismissals {
    @dismissals.get(other) is some(kept)
      and (kept.cause == was.cause
        and kept.was_left == was.was_left
        and kept.presence == was.presence)
  }

  @layout.remove(id)
  for card in @stack.cards {
    if not @layout.triggers.has(card.id) { @warm_groups.swap_remove(card.group) }
  }

  @stack.close_where(card => not @layout.triggers.has(card.id))
  forget_closed_cards(@stack, edit @pins, edit @closing, edit @crossings)

  // This can't wait for the next event, since the id may be registered again by then. An app that
  // does that may also restore the focus, which mustn't end a dismissal.
  if @focus is some(target) and not @is_showing(target) {
    if target is :trigger(focused) and @dismissals.has(focused) {
      @dismissals[focused].awaits_focus = true
      @dismissals[focused].is_loss_shared = true
    }

    @focus = none
  }
}

// Takes in an event, and then does whatever has come due. In that order, a caller that's late with
// a :tick has the event judged against the cards that its user could really see.
pub fn Hover.handle(edit self, at: Time, event: Event) -> View {
  claim result.open == @stack.cards.map(card => card.id)
  claim @now == max(old @now, at)
  claim match event {
    :pointer_moved(point) | :pressed(point) => identical(@pointer, some(point))
    :pointer_left => @pointer is none
    else => identical(@pointer, old @pointer)
  }

  // At most one card of each group is open.
  claim every i in 0..result.open.size {
    every j in 0..i {
      @layout.triggers[result.open[i]].group != @layout.triggers[result.open[j]].group
    }
  }

  // A card's parent is open too, and under it.
  claim every i, id in result.open {
    if @layout.triggers[id].parent is some(parent) {
      any j in 0..i { result.open[j] == parent }
    }
  }

  spec is_keyboard = event is :escape | :focus(_)
  spec is_press = event is :pressed(_)
  spec landed = (old self).landing_trigger(event)
  spec pressed = (old self).pressed_trigger(event)
  spec asked = (old self).granted_request(event)
  spec is_fast =
    event is :pointer_moved(point) and (old @speedometer).pace(point, max(old @now, at)) is :fast

  // A card opens only for the focus, for a request, or with the pointer on its trigger. Then either
  // a pause has run its time and this is no fast move, or its group is warm and `warm_delay` is
  // zero, or it's pinnable and has been pressed.
  claim every card in @stack.cards {
    is_called_for = event == :focus(card.id) or (old self).is_needed_for(asked, card.id)
    if not (old @stack.cards).has(card) and not is_called_for {
      has_paused = old @pause is some(pause)
        and (pause.id == card.id and pause.group == card.group)
        and @now - pause.since >= pause.delay
      is_instant = event is :pointer_moved(_) and (old self).delay_at(card.group, @now) == 0s
      is_pinning = pressed == card.id and @layout.is_pinnable(card.id)
      @is_pointer_on(card.id)
        and ((has_paused and not is_fast and not is_press) or is_instant or is_pinning)
    }
  }

  // Nor does a pause open one until its delay has gone by since the pointer kept up a fast pass.
  claim every card in @stack.cards {
    is_called_for = event == :focus(card.id) or (old self).is_needed_for(asked, card.id)
    if not (old @stack.cards).has(card) and not is_called_for and not is_press {
      (event is :pointer_moved(_) and (old self).delay_at(card.group, @now) == 0s)
        or (old @pause is some(pause) and not @was_passing_within(pause.delay))
    }
  }

  // A pause begins with a move, and is shorter only in a warm group. It lasts only while the
  // pointer is on its trigger, and makes no fast move.
  claim if @pause is some(pause) {
    is_new = event is :pointer_moved(_) and pause.since == @now
    @is_pointer_on(pause.id)
      and ((old @pause == pause and not is_fast)
        or (is_new and pause.delay == (old self).delay_at(pause.group, @now)))
  }

  // Moving onto a trigger begins a pause, and so does a fast move on it, unless a pin has its
  // group.
  claim if event is :pointer_moved(point) and (old self).target_at(point) is some(:trigger(id)) {
    group = @layout.triggers[id].group
    is_new = (old self).pointer_target() != :trigger(id) or is_fast
    is_barred = (old @dismissals).has(id) or (old self).is_group_pinned(group)
    if is_new and not is_barred and not result.open.has(id) {
      @pause == Pause { id, group, since: @now, delay: (old self).delay_at(group, @now) }
    }
  }

  // A pause that isn't interrupted opens its card once it's due, and no crossing or pass holds it
  // up. The focus moving into a card interrupts it only if the pause would go on to close that
  // card. A request does only if it takes the group, covers the pointer or closes the trigger's
  // parent.
  claim if old @pause is some(pause) and (old self).is_pausing(pause) {
    is_steady = not (is_keyboard or is_press or is_fast)
      and (old self).target_at(@pointer) == :trigger(pause.id)
    may_give_way = event is :focus_in_card(id) and (old self).is_card_within(id, pause.group)
    if is_steady
        and not may_give_way
        and not (old self).is_interrupted_for(asked, pause)
        and not (old self).is_group_pinned(pause.group)
        and not result.open.has(pause.id) {
      @pause == pause
        and (@now - pause.since < pause.delay or @is_crossing() or @was_passing_within(pause.delay))
    }
  }

  // Only a move or a press tells it anything about a pass.
  claim event is :pointer_moved(_) | :pressed(_) or identical(@speedometer, old @speedometer)

  claim if @pause is some(pause) { @is_pausing(pause) and not @is_group_pinned(pause.group) }

  // Only the keyboard, or a press that dismisses it, can close the card that the pointer is on, or
  // whose trigger it's on, unless a request replaces that card or puts another under the pointer.
  claim every card in old @stack.cards {
    is_displaced = (old self).is_replaced_for(asked, card.id) or (old self).is_covered_for(asked)
    if not is_keyboard
        and not is_displaced
        and @is_held_by((old self).target_at(@pointer), card.id) {
      result.open.has(card.id) or (pressed == card.id and (old self).is_dismissed_by_press(card.id))
    }
  }

  // The same goes for a card that the pointer is on its way to, whether it moves on or waits.
  claim every card in old @stack.cards {
    if event is :pointer_moved(point) and (old self).is_on_course(card.id, point, @now) {
      result.open.has(card.id)
    }
  }

  claim every id, crossing in old @crossings {
    is_waiting = event is :tick | :blur | :focus_in_card(_)
      or (event is :requested(_) and not (old self).is_replaced_for(asked, id))
    if is_waiting and crossing.under_way_until(@now) is not none { result.open.has(id) }
  }

  // Escape leaves the pointer a corridor to each card around the one that it's on, or crossing to.
  claim every id in result.open {
    if event is :escape and (old self).crossing_after_escape(id, @now) is some(crossing) {
      identical(@crossings.get(id), some(crossing))
    }
  }

  // A press leaves no pause, and no card but those that the pointer holds there, or that it pins.
  claim if is_press { @pause is none }
  claim every id in result.open {
    if event is :pressed(point) {
      (old self).cards_held_by((old self).target_at(point)).has(id) or pressed == id
    }
  }

  // It dismisses a plain tooltip or a pinned card, and cools the group. It pins any other pinnable
  // card, unless Escape has dismissed that.
  claim if pressed is some(id) and (old self).is_dismissed_by_press(id) {
    @dismissals.has(id) and not @warm_groups.has(@layout.triggers[id].group)
  }

  claim if pressed is some(id) and @layout.is_pinnable(id) and not (old @pins).has(id) {
    @pins.has(id) or ((old @dismissals).get(id)?.cause == :escape and @dismissals.has(id))
  }

  // A request opens its card and pins it, and the focus stays on whatever is still showing.
  claim if asked is some(id) { result.open.has(id) and @pins.has(id) }
  claim if event is :requested(_) {
    @focus == if old @focus is some(target) and @is_showing(target) { some(target) } else { none }
  }

  // Unless a timer runs out with it, it closes only the cards that it replaces, and those in them.
  claim every card in old @stack.cards {
    if event is :requested(_) and (old self).has_nothing_due(@now) {
      result.open.has(card.id) or (old self).is_replaced_for(asked, card.id)
    }
  }

  // Nothing else pins a card, and only Escape and those presses dismiss one.
  claim every id in @pins {
    (old @pins).has(id) or (pressed == id and @layout.is_pinnable(id)) or asked == id
  }

  claim every id, _ in @dismissals {
    (old @dismissals).has(id)
      or event is :escape
      or (pressed == id and (old self).is_dismissed_by_press(id))
  }

  // A pinned card stays, and stays pinned, unless there's a press, Escape finds it on top, the
  // focus opens a card in a group that a pin holds, or a request replaces it or a card around it.
  claim every id in old @pins {
    is_escaped = event is :escape and (old @stack.cards).last()?.id == id
    is_replaced = event is :focus(other)
      and (old self).is_showing(:trigger(other))
      and not (old @stack).has(other)
      and not @dismissals.has(other)
      and (old self).is_group_pinned(@layout.triggers[other].group)
    is_press
      or is_escaped
      or is_replaced
      or (old self).is_replaced_for(asked, id)
      or (@pins.has(id) and result.open.has(id))
  }

  // Neither it nor its ancestors ask for a check.
  claim every id in @pinned_cards() { not @closing.has(id) }
  claim if @pause is none and (every card in @stack.cards { @pinned_cards().has(card.id) }) {
    result.next_check is none
  }

  // An open card warms its group for `warm_period`, and nothing else does. A dismissal can cool it.
  claim every group: Text {
    may_cool = event is :escape
      or (pressed is some(id) and @dismissals.has(id) and @layout.triggers[id].group == group)
    @warm_groups.get(group) == (old self).warm_until(group, @now)
      or (may_cool and not @warm_groups.has(group))
  }

  // Every card is held or about to close. The next check is still to come, and no timer is earlier.
  claim @is_settled()
  claim @is_next_check(result.next_check) and not @has_ripe_pause(@now)

  // A pointer or a focus that has left holds nothing until it's back.
  claim if event is :pointer_left or (event is :tick | :blur and (old self).has_no_pointer()) {
    @has_no_pointer()
  }

  claim if event is :blur or (event is :tick and old @focus is none) { @focus is none }
  claim if event is :focus_in_card(id) and @layout.is_plain(id) { @focus is none }

  // A tick doesn't put off a stall or a closing, and changes no card unless a timer has run out.
  claim if event is :tick {
    every id, crossing in @crossings { identical((old @crossings).get(id), some(crossing)) }
  }

  claim if event is :tick {
    every id, deadline in old @closing { (@closing.get(id) else deadline) == deadline }
  }

  claim if event is :tick and (old self).is_quiet_until(@now) { @stack.cards == old @stack.cards }

  // Escape dismisses the top card, and a dismissed card isn't shown.
  claim if event is :escape and (old @stack.cards).last() is some(top) {
    @dismissals.get(top.id)?.cause == :escape
  }

  claim every id in result.open { not @dismissals.has(id) }

  // A dismissal ends only when its trigger, having been left, is entered, or when a press or a
  // request undoes one by a press. Until then it keeps its cause. The pointer enters only by
  // landing on the trigger.
  claim every id, was in old @dismissals {
    is_undone = was.cause is :press
      and ((pressed == id and @layout.is_pinnable(id)) or (old self).is_needed_for(asked, id))
    if @layout.triggers.has(id) and @dismissals.get(id)?.cause != was.cause and not is_undone {
      pointer_entered = not was.presence.pointer and landed == id
      focus_entered = not was.presence.focus and (event == :focus(id) or old @focus == :trigger(id))
      was.was_left and (pointer_entered or focus_entered)
    }
  }

  // A move onto anything else leaves the trigger, and a move back onto it then ends the dismissal.
  claim every id, was in old @dismissals {
    if event is :pointer_moved(_) and @dismissals.get(id) is some(kept) {
      if landed == id {
        was.presence.pointer or not was.was_left
      } else {
        not kept.presence.pointer and (if was.presence.pointer or was.was_left { kept.was_left })
      }
    }
  }

  // While the pointer rests, it neither leaves nor enters, whatever opens or closes over it.
  claim every id, was in old @dismissals {
    if event is not :pointer_moved(_) | :pressed(_) and @dismissals.get(id) is some(kept) {
      kept.presence.pointer == (was.presence.pointer and @is_pointer_on(id))
    }
  }

  // An input event is often stamped a little before a timer that was delivered ahead of it.
  @now = max(@now, at)
  @update_warmth()
  prove @pointer_target() == (old self).pointer_target()

  match event {
    :pointer_moved(point) | :pressed(point) => @move_pointer(point)
    :pointer_left => {
      @pointer = none
      @crossings.clear()
    }
    :focus(id) => @move_focus(:trigger(id))
    :focus_in_card(id) => @move_focus(:card(id))
    :blur => @focus = none
    :escape => @dismiss_top_card()
    :requested(_) | :tick => {}
  }

  // This comes before any card opens, so a dismissal sees each time that its trigger is hidden.
  @update_dismissals(has_landed: event is :pointer_moved(_) | :pressed(_))
  spec updated = self

  prove if event is :pressed(point) {
    @pointer_target() == (old self).target_at(point)
      and @pointed_cards() == (old self).cards_held_by((old self).target_at(point))
  }

  prove if event is :pointer_moved(_) | :pressed(_) { @landed_on == landed }
  prove every id, was in old @dismissals {
    if @dismissals.get(id) is some(kept) {
      @layout.triggers.has(id)
        and if event is :pointer_moved(_) | :pressed(_) {
          kept.presence.pointer == (landed == id)
            and (if landed == id { was.presence.pointer or not was.was_left })
            and (if landed != id and (was.presence.pointer or was.was_left) { kept.was_left })
        } else {
          kept.presence.pointer == (was.presence.pointer and @is_pointer_on(id))
        }
    }
  }

  prove every card in @stack.cards {
    if event is :escape and (old self).crossing_after_escape(card.id, @now) is some(crossing) {
      identical(@crossings.get(card.id), some(crossing))
    }
  }

  prove if is_press { pressed == trigger_of(@pointer_target()) } else { pressed is none }
  prove if event is :escape and (old @stack.cards).last() is some(top) {
    @dismissals.get(top.id)?.cause == :escape
  }

  prove every id, was in old @dismissals {
    if @layout.triggers.has(id) {
      pointer_entered = not was.presence.pointer and landed == id
      focus_entered = not was.presence.focus and (event == :focus(id) or old @focus == :trigger(id))
      @dismissals.get(id)?.cause == was.cause
        or (was.was_left and (pointer_entered or focus_entered))
    }
  }

  prove every group: Text {
    @warm_groups.get(group) == (old self).warm_until(group, @now)
      or (event is :escape and not @warm_groups.has(group))
  }

  prove event is :escape or (identical(@stack, old @stack) and identical(@pins, old @pins))

  if event is :pressed(_) { @press() }
  if event is :requested(id) {
    prove asked == @grantable(id)
    @request(id)
    prove every other: Text {
      updated.is_replaced_for(asked, other) == (old self).is_replaced_for(asked, other)
    }

    prove updated.is_covered_for(asked) == (old self).is_covered_for(asked)
    prove (old self).is_covered_for(asked) or @keeps_surface_of(old self)
    prove if @pointer is some(point) and (old self).card_at(point) is some(under) {
      every card in old @stack.cards {
        if @is_held_by((old self).pointer_target(), card.id) and @stack.has(card.id) {
          @stack.has(under)
        }
      }
    }
  }

  if event is :focus(id) and @can_open(id) { @open(id) }
  if event is :focus(_) | :focus_in_card(_) { @give_way_to_focus() }

  prove if @pause is some(pause) {
    is_new = event is :pointer_moved(_) and pause.since == @now
    (old @pause == pause and not is_fast)
      or (is_new and pause.delay == (old self).delay_at(pause.group, @now))
  }

  prove if not is_keyboard and not is_press and asked is none {
    @pointer_target() == (old self).target_at(@pointer)
  }

  prove if event is :tick and (old self).is_quiet_until(@now) {
    @is_settled() and not @has_ripe_pause(@now)
  } by {
    stays_settled(old self, self)
  }

  // A pause that this move began is still there to be finished.
  prove if event is :pointer_moved(point) and (old self).target_at(point) is some(:trigger(id)) {
    group = @layout.triggers[id].group
    if ((old self).pointer_target() != :trigger(id) or is_fast) and not (old @dismissals).has(id) {
      @pause is some(pause)
        and pause == Pause { id, group, since: @now, delay: (old self).delay_at(group, @now) }
        and @is_pausing(pause)
    }
  }

  spec ready = self
  prove every id, was in updated.dismissals {
    @dismissals.get(id)?.cause == was.cause
      or (was.cause is :press and pressed == id and @layout.is_pinnable(id))
      or (was.cause is :press and (old self).is_needed_for(asked, id))
  }

  prove if event is :focus_in_card(id) and @layout.is_plain(id) { @focus is none }

  prove if not is_keyboard and not is_press and asked is none {
    identical(@stack, old @stack) and identical(@pins, old @pins)
  }

  prove if not is_keyboard and not is_press and asked is none and @pause is some(pause) {
    @is_group_pinned(pause.group) == (old self).is_group_pinned(pause.group)
  }

  prove if old @pause is some(pause) and (old self).is_pausing(pause) {
    is_steady = not (is_keyboard or is_press or is_fast)
      and (old self).target_at(@pointer) == :trigger(pause.id)
    may_give_way = event is :focus_in_card(id) and (old self).is_card_within(id, pause.group)
    if is_steady and not may_give_way and not (old self).is_interrupted_for(asked, pause) {
      @pause == pause
        and @is_pausing(pause)
        and (if @is_group_pinned(pause.group) { (old self).is_group_pinned(pause.group) })
    }
  }

  prove every card in old @stack.cards {
    if event is :requested(_) and not (old self).is_replaced_for(asked, card.id) {
      @stack.cards.has(card)
        and (if (old @pins).has(card.id) { @pins.has(card.id) })
        and identical(@crossings.get(card.id), (old @crossings).get(card.id))
    }
  }

  prove every card in old @stack.cards {
    is_waiting = event is :tick | :blur | :focus_in_card(_)
      or (event is :requested(_) and not (old self).is_replaced_for(asked, card.id))
    if is_waiting and (old @crossings).get(card.id)?.under_way_until(@now) is not none {
      @stack.cards.has(card) and @is_crossing_to(card.id)
    }
  }

  prove if event is :escape {
    @pause is none and identical(@crossings, updated.crossings) and identical(@stack, updated.stack)
  }

  @do_what_is_due()
  prove every id: Text {
    @dismissals.get(id)?.cause == ready.dismissals.get(id)?.cause
  }

  // The timers close no card that a pin, a crossing or the pointer holds.
  prove every id in ready.pins { @stack.has(id) }
  prove every card in ready.stack.cards {
    if ready.is_crossing_to(card.id) { @stack.has(card.id) }
  }

  prove every card in old @stack.cards {
    is_displaced = (old self).is_replaced_for(asked, card.id) or (old self).is_covered_for(asked)
    if not is_keyboard
        and not is_press
        and not is_displaced
        and @is_held_by((old self).target_at(@pointer), card.id) {
      @stack.has(card.id)
    }
  }

  prove every card in old @stack.cards {
    if event is :pressed(point) and @is_held_by((old self).target_at(point), card.id) {
      @stack.has(card.id) or (pressed == card.id and (old self).is_dismissed_by_press(card.id))
    }
  }

  prove every card in @stack.cards { @stack.cards.map(other => other.id).has(card.id) }

  View { open: @stack.cards.map(card => card.id), next_check: @next_check() }
}

fn Hover.do_what_is_due(edit self) {
  claim every card in @stack.cards {
    (old @stack.cards).has(card)
      or (old @pause is some(pause)
        and (pause.id == card.id and pause.group == card.group)
        and (@after_pass(pause).is_due(@now) and @is_pointer_on(card.id)))
  }

  claim every id, crossing in @crossings { identical((old @crossings).get(id), some(crossing)) }
  claim every id, crossing in old @crossings {
    if old @pause is none and @stack.has(id) { identical(@crossings.get(id), some(crossing)) }
  }

  claim if (old self).has_no_pointer() { @has_no_pointer() }
  claim if (old self).is_settled() and not (old self).has_ripe_pause(@now) {
    @stack.cards == old @stack.cards
  }

  claim if (old self).has_nothing_due(@now) { @stack.cards == old @stack.cards }
  claim if old @focus is some(target) and @is_showing(target) { @focus == old @focus }
  claim @is_settled()
  claim every id, deadline in old @closing { (@closing.get(id) else deadline) == deadline }
  claim if @pause is some(pause) {
    old @pause == pause
      and @is_pausing(pause)
      and (not @after_pass(pause).is_due(@now) or @is_crossing())
  }

  claim if @pause is some(pause) { not @is_group_pinned(pause.group) }
  claim if old @pause is some(pause) and (old self).is_pausing(pause) {
    @stack.has(pause.id) or @pause == pause or (old self).is_group_pinned(pause.group)
  }

  claim every id: Text { @pins.has(id) == (old @pins).has(id) }
  claim every id in @pinned_cards() { not @closing.has(id) }
  claim @is_focus_showing() and (@focus is none or @focus == old @focus)
  claim @keeps_dismissals_of(old self)

  claim every card in old @stack.cards {
    is_pointed_at =
      @is_held_by((old self).pointer_target(), card.id) or (old self).pointed_cards().has(card.id)
    if is_pointed_at or (old self).is_crossing_to(card.id) { @stack.has(card.id) }
  }

  @finish_pause()
  spec finished = self
  prove every card in old @stack.cards {
    if @is_held_by((old self).pointer_target(), card.id) { (old self).pointed_cards().has(card.id) }
  }

  prove every card in old @stack.cards {
    if (old self).is_crossing_to(card.id) { @is_crossing_to(card.id) and @stack.cards.has(card) }
  }

  @close_abandoned_cards()
  @drop_hidden_focus()
}

// What's hidden can't take the focus even for a moment, or a dismissal would count that as a visit.
// Nor can the inside of a plain tooltip.
fn Hover.move_focus(edit self, take target: Target) {
  is_in_tooltip = target is :card(id) and @layout.is_plain(id)
  @focus = if @is_showing(target) and not is_in_tooltip { target } else { none }
}

fn Hover.pointer_target(self) -> Target? { @target_at(@pointer) }

// A card hides whatever is under it, and a nested trigger is cut off at its parent card's edges.
fn Hover.target_at(self, pointer: Point?) -> Target? {
  // A plain tooltip hides nothing. A trigger is found wherever it's in the top one of the other
  // cards, or on the page with none of them over it. Failing that, the card is.
  claim every _, trigger in @layout.triggers {
    if pointer is some(point)
        and trigger.area.contains(point)
        and trigger.parent == @card_at(point) {
      result is some(:trigger(_))
    }
  }

  claim if pointer is some(point) {
    match result {
      some(:trigger(id)) => @layout.trigger_at(point, @card_at(point)) == id
      some(:card(id)) => @card_at(point) == id
      none => @card_at(point) is none
    }
  }

  point = try pointer
  top = @card_at(point)
  if @layout.trigger_at(point, top) is some(id) { :trigger(id) } else { :card(try top) }
}

fn Hover.card_at(self, point: Point) -> Text? {
  // It's the top one of the cards that cover the point, apart from plain tooltips.
  claim if result is some(top) {
    @stack.has(top) and not @layout.is_plain(top) and @layout.triggers[top].card.contains(point)
  }

  claim every card in @stack.cards {
    if not @layout.is_plain(card.id) and @layout.triggers[card.id].card.contains(point) {
      result is some(top) and @stack.level(card.id) <= @stack.level(top)
    }
  }

  @stack.cards.last_where(card => @layout.trigger(card.id).hides(point))?.id
}

// Only a move starts a pause. A trigger that scrolls under a resting pointer wasn't asked for.
fn Hover.move_pointer(edit self, point: Point) {
  claim every card in @stack.cards {
    if (old self).is_on_course(card.id, point, @now) {
      @is_crossing_to(card.id) or @pointed_cards().has(card.id)
    }
  }

  // A pause either starts now, or carries on through a move that isn't fast.
  claim if @pause is some(pause) {
    (old @pause == pause and (old @speedometer).pace(point, @now) is not :fast)
      or (pause.since == @now
        and @layout.triggers.get(pause.id) is some(trigger)
        and pause.group == trigger.group
        and pause.delay == @open_delay(trigger.group))
  }

  previous = @pointer_target()
  @start_crossings()
  @pointer = point
  @follow_crossings(point)
  pace = @speedometer.record(point, @now)

  some(:trigger(id)) = @pointer_target() else {
    @landed_on = none
    @pause = none
    return
  }

  @landed_on = id
  if previous != :trigger(id) or pace is :fast or (pace is :slow and @pause is none) {
    group = @layout.trigger(id).group
    @pause = Pause { id, group, since: @now, delay: @open_delay(group) }
  }
}

// Any move may take the pointer off the cards that it's holding. A plain one has no corridor.
fn Hover.start_crossings(edit self) {
  claim every id: Text { identical(@crossings.get(id), (old self).next_crossing(id)) }

  origin = @pointer else return
  held = @pointed_cards()
  for at, id in held {
    invariant every other: Text {
      identical(
        @crossings.get(other),
        if held[..at].has(other) and not @layout.is_plain(other) {
          some(Crossing(@layout.trigger(other), origin))
        } else {
          (old @crossings).get(other)
        },
      )
    }

    if not @layout.is_plain(id) { @crossings[id] = Crossing(@layout.trigger(id), origin) }
  }
}

fn Hover.follow_crossings(edit self, point: Point) {
  claim every id, was in old @crossings {
    if @now < @now + @settings.corridor_timeout
        and was.is_on_course(@layout.triggers[id], point, @settings.jitter, @now) {
      @is_crossing_to(id) or @pointed_cards().has(id)
    }
  }

  reached = @pointed_cards()
  @crossings.retain((id, _) => not reached.has(id))
  for id, edit crossing in @crossings {
    invariant every other, was in old @crossings {
      if not reached.has(other) {
        @crossings.get(other) is some(kept)
          and if _rest.has(other) {
            identical(kept, was)
          } else {
            not (@now < @now + @settings.corridor_timeout
                and was.is_on_course(@layout.triggers[other], point, @settings.jitter, @now))
              or kept.under_way_until(@now) is not none
          }
      }
    }

    crossing.follow(@layout.trigger(id), point, @settings.jitter, @now + @settings.corridor_timeout)
  }
}

fn Hover.is_crossing(self) -> Bool {
  @crossings.any((_, crossing) => crossing.under_way_until(@now) is not none)
}

// This runs before an event closes anything, since the open cards have been showing until now.
fn Hover.update_warmth(edit self) {
  claim every group: Text {
    @warm_groups.get(group) == (old self).warm_until(group, @now)
  }

  for at, card in @stack.cards {
    invariant every group: Text {
      is_open = @stack.cards[..at].any(other => other.group == group)
      @warm_groups.get(group)
        == if is_open { @now + @settings.warm_period } else { (old @warm_groups).get(group) }
    }

    @warm_groups[card.group] = @now + @settings.warm_period
  }

  @warm_groups.retain((_, until) => @now <= until)
}

fn Hover.open_delay(self, group: Str) -> Delay {
  cold = @settings.open_delay
  if @warm_groups.has(group) { min(@settings.warm_delay, cold) } else { cold }
}

// The latest request wins, so a pause that began earlier mustn't go on to replace a card that the
// focus holds.
fn Hover.give_way_to_focus(edit self) {
  pause = @pause else return
  if @cards_held_by(@focus).any(id => @layout.trigger(id).group == pause.group) { @pause = none }
}

// A pass can take longer than the delay to leave the jitter, and so make no fast move in that time.
// This is the pause as it would be had it begun with the pass's last move.
fn Hover.after_pass(self, pause: Pause) -> Pause {
  Pause { ..pause, since: max(pause.since, @speedometer.passing_at() else pause.since) }
}

// Drops a pause that can no longer open anything, and opens the card of one that's due. A trigger
// that the pointer is only crossing, on its way to a card, has to wait.
fn Hover.finish_pause(edit self) {
  claim every other, crossing in @crossings {
    identical((old @crossings).get(other), some(crossing))
  }

  claim every id, deadline in old @closing {
    if @stack.has(id) { @closing.get(id) == deadline }
  }

  claim if not (old self).has_ripe_pause(@now) {
    identical(self, Hover { ..old self, pause: @pause })
  }

  claim if (old self).is_crossing() {
    identical(@stack, old @stack) and identical(@crossings, old @crossings)
  }

  claim if @pause is some(pause) {
    identical(self, old self)
      and @is_pausing(pause)
      and not @is_group_pinned(pause.group)
      and (not @after_pass(pause).is_due(@now) or @is_crossing())
  }

  claim if old @pause is some(pause) and (old self).is_pausing(pause) {
    @pause == pause
      or (old self).is_group_pinned(pause.group)
      or (@stack.has(pause.id) and @is_held_by(@pointer_target(), pause.id))
  }

  claim every id: Text { @pins.has(id) == (old @pins).has(id) }
  claim every id in (old self).pointed_cards() { @pointed_cards().has(id) }
  claim every card in old @stack.cards {
    if @is_held_by((old self).pointer_target(), card.id) { @stack.cards.has(card) }
  }

  claim identical(@stack, old @stack)
    or (old @pause is some(pause)
      and @stack.has(pause.id)
      and (old self).pointer_target() == :trigger(pause.id)
      and @is_held_by(@pointer_target(), pause.id))
  claim every card in @stack.cards {
    (old @stack.cards).has(card)
      or (old @pause is some(pause)
        and (pause.id == card.id and pause.group == card.group)
        and (@after_pass(pause).is_due(@now) and @is_pointer_on(card.id)))
  }

  pause = @pause else return
  is_on_trigger =
    @pointer_target() == :trigger(pause.id) and @layout.trigger(pause.id).group == pause.group
  if not is_on_trigger or not @can_open(pause.id) or @is_group_pinned(pause.group) {
    @pause = none
  } else if @after_pass(pause).is_due(@now) and not @is_crossing() {
    spec opened = pause.id
    @open(pause.id)
    prove @is_held_by(@pointer_target(), opened) and @pointed_cards().has(opened)
    prove every card in old @stack.cards {
      if @is_held_by(:trigger(opened), card.id) { @pointed_cards().has(card.id) }
    }

    prove every i, card in old @stack.cards {
      if (old self).pointed_cards().has(card.id) { @pointed_cards().has(card.id) }
    } by {
      ancestors_are_among(old self, self, (old self).pointed_cards(), @pointed_cards(), i)
    }

    @pause = none
  }
}

// The pointer has already moved to where it was pressed.
fn Hover.press(edit self) {
  spec target = (old self).pointer_target()
  spec on = trigger_of(target)
  spec dismissed = if on is some(id) and (old self).is_dismissed_by_press(id) { on } else { none }
  spec pinned = if on is some(id) and (old @layout).is_pinnable(id) and dismissed is none {
    on
  } else {
    none
  }

  claim @pause is none
  claim every card in @stack.cards {
    ((old @stack.cards).has(card) and (old self).pointed_cards().has(card.id)) or pinned == card.id
  }

  claim every card in old @stack.cards {
    if @is_held_by(target, card.id) and dismissed != card.id { @stack.has(card.id) }
  }

  claim @pointer_target() == target or (pinned is some(id) and @pins.has(id))
  claim every group: Text {
    is_cooled = dismissed is some(id) and @layout.triggers[id].group == group
    @warm_groups.get(group) == if is_cooled { none } else { (old @warm_groups).get(group) }
  }

  claim if dismissed is some(id) {
    @dismissals.get(id)?.cause == ((old @dismissals).get(id)?.cause else :press)
  }

  claim every id: Text {
    is_undone = pinned == id and (old @dismissals).get(id)?.cause == :press
    dismissed == id
      or @dismissals.get(id) == if is_undone { none } else { (old @dismissals).get(id) }
  }

  claim if pinned is some(id) { @pins.has(id) or @dismissals.has(id) }
  claim every id in @pins { (old @pins).has(id) or pinned == id }

  @pause = none
  held = @pointed_cards()
  some(:trigger(id)) = @pointer_target() else {
    @close_all_but(held)
    return
  }

  // A dismissal comes first, since it has to see whether the focus is in a nested card.
  was_pinned = @pins.has(id)
  if @layout.is_plain(id) or was_pinned { @dismiss(id, :press) }
  prove @pointer_target() == :trigger(id)
  @close_all_but(held)
  prove @pointer_target() == :trigger(id)
  if @layout.is_pinnable(id) and not was_pinned { @pin(id) }
}

fn Hover.close_all_but(edit self, held: [Text]) {
  proved require @stack.has_all_parents(held)

  claim every card in @stack.cards { (old @stack.cards).has(card) and held.has(card.id) }
  claim every card in old @stack.cards {
    if held.has(card.id) { @stack.cards.has(card) }
  }

  claim every id in @pins { (old @pins).has(id) }
  claim if (every card in old @stack.cards {
    if @is_held_by((old self).pointer_target(), card.id) { held.has(card.id) }
  }) {
    @pointer_target() == (old self).pointer_target()
  }

  @stack.close_where(card => not held.has(card.id))
  prove every i, card in old @stack.cards {
    if held.has(card.id) { @stack.cards.has(card) }
  } by {
    stays_with_parents(old @stack, @stack, held, i)
  }

  forget_closed_cards(@stack, edit @pins, edit @closing, edit @crossings)
}

// Opens a card and pins it, unless Escape has dismissed it.
fn Hover.pin(edit self, id: Str) {
  proved require @is_showing(:trigger(id))

  claim every card in @stack.cards { (old @stack.cards).has(card) or card.id == id }
  claim every other: Text {
    is_undone = other == id and (old @dismissals).get(id)?.cause == :press
    @dismissals.get(other) == if is_undone { none } else { (old @dismissals).get(other) }
  }

  claim every other in @pins { (old @pins).has(other) or other == id }
  claim if @dismissals.has(id) { identical(self, old self) } else { @pins.has(id) }

  if @is_escaped(id) { return }

  @show(id)
  @pins.add(id)
}

// It's all or nothing, since an outer card that opened by itself would replace its group's card,
// only to close again.
fn Hover.request(edit self, id: Str) {
  spec asked = (old self).grantable(id)

  claim if asked is none { identical(self, old self) } else { @pins.has(id) }
  claim every other in @pins { (old @pins).has(other) or asked == other }
  claim every card in @stack.cards {
    (old @stack.cards).has(card) or (old self).is_needed_for(asked, card.id)
  }

  claim every other: Text {
    @dismissals.get(other)
      == if (old self).is_needed_for(asked, other) { none } else { (old @dismissals).get(other) }
  }

  claim every other, deadline in @closing { (old @closing).get(other) == deadline }
  claim every card in old @stack.cards {
    (old self).is_replaced_for(asked, card.id) or @keeps_card_of(old self, card.id)
  }

  claim (old self).is_covered_for(asked) or @keeps_surface_of(old self)
  claim every group: Text {
    if @is_group_pinned(group) {
      (old self).is_group_pinned(group) or (old self).is_group_needed_for(asked, group)
    }
  }

  if not @layout.is_pinnable(id) { return }

  lineage = @layout.lineage(id)
  if lineage.any(other => @is_escaped(other)) { return }

  for at, next in reverse lineage {
    invariant if at < lineage.size { @stack.has(lineage[at]) }

    // The cards that were open already come first, and change nothing.
    invariant if at == lineage.size or (old @stack).has(lineage[at]) {
      identical(@stack, old @stack)
    }

    // No card is pinned until they're all open.
    invariant every other in @pins { (old @pins).has(other) }
    invariant every card in @stack.cards { (old @stack.cards).has(card) or lineage.has(card.id) }
    invariant every other: Text {
      @dismissals.get(other)
        == if lineage[at..].has(other) { none } else { (old @dismissals).get(other) }
    }

    invariant every card in old @stack.cards {
      (old self).is_replaced_for(asked, card.id) or @keeps_card_of(old self, card.id)
    }

    invariant (old self).is_covered_for(asked) or @keeps_surface_of(old self)

    spec before = self
    prove if (old @stack).has(next) { @stack.has(next) }
    @show(next)
    prove every card in old @stack.cards {
      if not before.stack.has(next) and not (old self).is_replaced_for(asked, card.id) {
        @stack.has(card.id)
      }
    } by {
      stays_unless_replaced(old self, before, @stack, @layout.triggers[next].group, card.id)
    }
  }

  @pins.add(id)
  proof pins_hold_a_lineage_more(old self, self, id)
}

// Opens a card unless it's open already, and undoes a dismissal by a press.
fn Hover.show(edit self, id: Str) {
  proved require @is_showing(:trigger(id)) and not @is_escaped(id)

  claim @stack.has(id)
  claim if (old @stack).has(id) { identical(@stack, old @stack) }
  claim every card in @stack.cards { (old @stack.cards).has(card) or card.id == id }
  claim every card in old @stack.cards {
    @stack.cards.has(card)
      or card.group == @layout.triggers[id].group
      or @stack.lacks_parent_of(card)
  }

  claim every card in old @stack.cards {
    if @stack.has(card.id) { @keeps_card_of(old self, card.id) }
  }

  claim every other in @pins { (old @pins).has(other) }
  claim every other, deadline in @closing { (old @closing).get(other) == deadline }
  claim every other: Text {
    @dismissals.get(other) == if other == id { none } else { (old @dismissals).get(other) }
  }

  claim @keeps_surface_of(old self)
    or (not (old @stack).has(id)
      and @pointer is some(point)
      and @layout.triggers[id].card.contains(point))

  @dismissals.swap_remove(id)
  if not @stack.has(id) { @open(id) }
}

fn Hover.is_escaped(self, id: Str) -> Bool { @dismissals.get(id)?.cause == :escape }

fn Hover.dismiss_top_card(edit self) {
  claim every card in @stack.cards { (old @stack.cards).has(card) }
  claim every id in @pins { (old @pins).has(id) }
  claim every id in old @pins { @pins.has(id) or (old @stack.cards).last()?.id == id }
  claim if (old @stack.cards).last() is some(top) { @is_escaped(top.id) }
  claim every card in @stack.cards {
    if (old self).crossing_after_escape(card.id, @now) is some(crossing) {
      identical(@crossings.get(card.id), some(crossing))
    }
  }

  @pause = none
  @start_crossings_from_top_card()
  prove every id: Text {
    if (old self).crossing_after_escape(id, @now) is some(crossing) {
      identical(@crossings.get(id), some(crossing))
    }
  }

  top = @stack.cards.last() else return
  @dismiss(top.id, :escape)
  if @focus is some(target) and not @is_showing(target) { @focus = none }
}

// A pointer that's on the top card, or on its way to it, holds the cards around that through it. So
// before it closes, each of those gets a corridor, which holds nothing until the pointer moves.
fn Hover.start_crossings_from_top_card(edit self) {
  claim every id: Text {
    if (old self).crossing_after_escape(id, @now) is some(crossing) {
      identical(@crossings.get(id), some(crossing))
    }
  }

  origin = @pointer else return
  top = @stack.cards.last() else return
  is_on_its_way = @crossings.get(top.id)?.under_way_until(@now) is not none
  if @card_at(origin) != top.id and not is_on_its_way { return }

  lineage = @stack.lineage(top.id)
  for at, id in lineage {
    invariant every other: Text {
      started = if lineage[..at].has(other) {
        (old self).crossing_after_escape(other, @now)
      } else {
        none
      }

      identical(@crossings.get(other), started else (old @crossings).get(other))
    }

    trigger = @layout.trigger(id)
    if not trigger.card.contains(origin) and @crossings.get(id)?.under_way_until(@now) is none {
      @crossings[id] = Crossing(trigger, origin)
    }
  }
}

// The card needn't be open. If it's dismissed already, that starts afresh, but keeps its cause.
fn Hover.dismiss(edit self, id: Str, cause: Cause) {
  require @layout.triggers.has(id)

  claim every card in @stack.cards { (old @stack.cards).has(card) }
  claim every card in old @stack.cards {
    if (old @stack).level(card.id) < (old @stack).level(id) { @stack.cards.has(card) }
  }

  claim every card in @stack.cards {
    identical(@crossings.get(card.id), (old @crossings).get(card.id))
  }

  claim if (old self).pointer_target() == :trigger(id) { @pointer_target() == :trigger(id) }
  claim every other: Text {
    @pins.has(other) == ((old @pins).has(other) and @stack.has(other))
  }

  claim every other: Text {
    other == id or @dismissals.get(other) == (old @dismissals).get(other)
  }

  claim @dismissals.get(id)?.cause == ((old @dismissals).get(id)?.cause else cause)
  claim every group: Text {
    is_cooled = group == @layout.triggers[id].group
    @warm_groups.get(group) == if is_cooled { none } else { (old @warm_groups).get(group) }
  }

  // The focus may have gone already, with a nested card that was dismissed before this one.
  has_focus = @focus != :trigger(id) and @cards_held_by(@focus).has(id)
  loses_focus = has_focus or @dismissals.any((other, earlier) => {
    earlier.is_loss_shared and (other == id or @cards_held_by(:trigger(other)).has(id))
  })

  awaits_focus = loses_focus or @dismissals.get(id)?.awaits_focus == true
  @warm_groups.swap_remove(@layout.trigger(id).group)
  @stack.close_where(card => card.id == id)
  forget_closed_cards(@stack, edit @pins, edit @closing, edit @crossings)
  prove if @layout.triggers[id].parent is some(parent) and (old @stack).has(parent) {
    @stack.has(parent)
  }

  prove if @pointer is some(point) and (old self).card_at(point) == @layout.triggers[id].parent {
    @card_at(point) == (old self).card_at(point)
  }

  // If closing the card uncovers the trigger, the next move there mustn't count as entering it.
  presence = @presence(id, has_arrived: @landed_on == id or @pointer_target() == :trigger(id))
  first_cause = @dismissals.get(id)?.cause else cause
  @dismissals[id] = Dismissal(first_cause, presence, awaits_focus, is_loss_shared: loses_focus)
}

fn Hover.update_dismissals(edit self, has_landed: Bool) {
  claim every id: Text {
    @dismissals.get(id)
      == if @layout.triggers.has(id) and (old @dismissals).get(id) is some(was) {
        @updated_dismissal(id, was, has_landed)
      } else {
        none
      }
  }

  var remaining = Map<Text, Dismissal>()
  for id, dismissal in @dismissals {
    if @layout.triggers.has(id) and @updated_dismissal(id, dismissal, has_landed) is some(next) {
      remaining[id] = next
    }
  }

  @dismissals = remaining
}

// Only a move or a press takes the pointer onto a trigger, or onto something that covers it.
fn Hover.updated_dismissal(self, id: Str, was: Dismissal, has_landed: Bool) -> Dismissal? {
  require @layout.triggers.has(id)

  has_arrived = if has_landed { @landed_on == id } else { was.presence.pointer }
  was.after(@presence(id, has_arrived), @focus is not none, @is_showing(:trigger(id)))
}

// A pointer that has arrived on a trigger stays while it's in the area, whatever opens over it.
fn Hover.presence(self, id: Str, has_arrived: Bool) -> Presence {
  require @layout.triggers.has(id)

  Presence {
    pointer: has_arrived and @pointer is some(point) and @layout.trigger(id).area.contains(point),
    focus: @focus is some(:trigger(focused)) and focused == id,
  }
}

fn Hover.can_open(self, id: Str) -> Bool {
  @is_showing(:trigger(id)) and not @stack.has(id) and not @dismissals.has(id)
}

fn Hover.open(edit self, id: Str) {
  proved require @can_open(id)

  claim every card in @stack.cards { (old @stack.cards).has(card) or card.id == id }
  claim @stack.has(id) and @stack.keeps_order_of(old @stack)
  claim every card in old @stack.cards {
    @stack.cards.has(card)
      or card.group == @layout.triggers[id].group
      or @stack.lacks_parent_of(card)
  }

  claim every card in old @stack.cards {
    if @stack.has(card.id) { @keeps_card_of(old self, card.id) }
  }

  claim every other, deadline in @closing { (old @closing).get(other) == deadline }
  claim every other in @pins { (old @pins).has(other) }
  claim if not (old self).is_group_pinned(@layout.triggers[id].group) {
    every other in old @pins { @pins.has(other) }
  }

  claim every other, crossing in @crossings {
    identical((old @crossings).get(other), some(crossing))
  }

  claim every other, deadline in old @closing {
    if @stack.has(other) { @closing.get(other) == deadline }
  }

  trigger = @layout.trigger(id)
  @stack.open(Card { id, group: trigger.group, parent: trigger.parent })
  prove every i, card in old @stack.cards {
    @stack.cards.has(card) or layout.reaches_group(@layout.triggers, card.id, trigger.group, i + 1)
  } by {
    closed_with_group(old self, @stack, trigger.group, i, i + 1)
  }

  prove every i, card in old @stack.cards {
    if not (old self).is_group_pinned(trigger.group) and (old self).pinned_cards().has(card.id) {
      @stack.cards.has(card)
    }
  } by {
    stays_with_parents(old @stack, @stack, (old self).pinned_cards(), i)
  }

  forget_closed_cards(@stack, edit @pins, edit @closing, edit @crossings)
}

fn Hover.close_abandoned_cards(edit self) {
  claim every other, crossing in @crossings {
    identical((old @crossings).get(other), some(crossing))
  }

  claim every id, crossing in old @crossings {
    if @stack.has(id) { identical(@crossings.get(id), some(crossing)) }
  }

  claim every card in @stack.cards { (old @stack.cards).has(card) }
  claim @pointer_target() == (old self).pointer_target()

  // Those that are held stay, and the others close on time.
  claim every id in (old self).pointed_cards() { @stack.has(id) }
  claim if (old self).is_crossing() { @is_crossing() }
  claim every id: Text { @pins.has(id) == (old @pins).has(id) }
  claim every id in @pinned_cards() { (old self).pinned_cards().has(id) and not @closing.has(id) }
  claim every card in old @stack.cards {
    if (old self).is_held(card.id) { @stack.cards.has(card) }
  }

  claim every id, deadline in old @closing { (@closing.get(id) else deadline) == deadline }
  claim @is_settled()
  claim if (old self).is_settled() { @stack.cards == old @stack.cards }
  claim if (old self).has_nothing_due(@now) { @stack.cards == old @stack.cards }

  held = @held_cards()
  prove every i, card in @stack.cards {
    if @is_settled() and not @closing.has(card.id) { held.has(card.id) }
  } by {
    is_held_unless_closing(self, held, i)
  }

  @time_closings(held)
  @stack.close_where(card => @closing.get(card.id) is some(deadline) and deadline <= @now)
  prove every i, card in old @stack.cards {
    if held.has(card.id) { @stack.cards.has(card) }
  } by {
    stays_with_parents(old @stack, @stack, held, i)
  }

  forget_closed_cards(@stack, edit @pins, edit @closing, edit @crossings)
  proof pins_hold_no_more(old self, self)
  prove @pointer_target() == (old self).pointer_target()
  prove every card in @stack.cards { @closing.has(card.id) == not held.has(card.id) }
  prove every card in @stack.cards {
    if (old self).is_held(card.id) { @is_held(card.id) }
  }

  prove every card in @stack.cards {
    if held.has(card.id) { @is_held(card.id) or @stack.has_child_among(card.id, held) }
  }
}

// Gives each open card that isn't held a time to close, unless it has one.
fn Hover.time_closings(edit self, held: [Text]) {
  claim every card in @stack.cards { @closing.has(card.id) == not held.has(card.id) }
  claim every id, deadline in old @closing { (@closing.get(id) else deadline) == deadline }
  claim every id, deadline in @closing {
    (old @closing).get(id) == deadline or deadline == @now + @settings.close_delay
  }

  @closing.retain((id, _) => not held.has(id))
  for at, card in @stack.cards {
    invariant every id, _ in old @closing { held.has(id) or @closing.has(id) }
    invariant every other in @stack.cards[..at] { held.has(other.id) or @closing.has(other.id) }

    if not held.has(card.id) and not @closing.has(card.id) {
      @closing[card.id] = @now + @settings.close_delay
    }
  }
}

// This isn't a method, since a Hover's claims don't hold until it has run.
fn forget_closed_cards(
  stack: Stack,
  edit pins: Set<Text>,
  edit closing: Map<Text, Duration>,
  edit crossings: Map<Text, Crossing>,
) {
  pins.retain(id => stack.has(id))
  closing.retain((id, _) => stack.has(id))
  crossings.retain((id, _) => stack.has(id))
}

// Whatever holds a card open holds its ancestors too.
fn Hover.held_cards(self) -> List<Text> {
  claim @stack.has_all_parents(result)
  claim every id in @pointed_cards() { result.has(id) }
  claim every id in @pinned_cards() { result.has(id) }
  claim every card in @stack.cards {
    if @is_held(card.id) { result.has(card.id) }
  }

  claim every id in result { @is_held(id) or @stack.has_child_among(id, result) }

  var held = @pointed_cards() + @cards_held_by(@focus) + @pinned_cards()
  for id, crossing in @crossings {
    invariant @stack.has_all_parents(held)
    invariant every card in @stack.cards {
      if @is_held_by(@pointer_target(), card.id)
          or @is_held_by(@focus, card.id)
          or (@is_crossing_to(card.id) and not _rest.has(card.id)) {
        held.has(card.id)
      }
    }

    if crossing.under_way_until(@now) is not none { held += @stack.lineage(id) }
  }

  held
}

// The cards that are pinned, and those that they're nested in.
fn Hover.pinned_cards(self) -> List<Text> { @stack.lineages(@pins) }

fn Hover.is_group_pinned(self, group: Str) -> Bool {
  pinned = @pinned_cards()
  @stack.cards.any(card => card.group == group and pinned.has(card.id))
}

fn Hover.pointed_cards(self) -> List<Text> { @cards_held_by(@pointer_target()) }

fn Hover.cards_held_by(self, target: Target?) -> List<Text> {
  claim every id in result { @stack.has(id) }
  claim @stack.has_all_parents(result)
  claim every card in @stack.cards {
    if @is_held_by(target, card.id) { result.has(card.id) }
  }

  claim every id in result {
    @is_held_by(target, id) or @stack.has_child_among(id, result)
  }

  match target {
    some(:card(id)) => @stack.lineage(id)
    some(:trigger(id)) if @stack.has(id) => @stack.lineage(id)
    some(:trigger(id)) => {
      parent = @layout.triggers.get(id)?.parent else return []
      @stack.lineage(parent)
    }
    none => []
  }
}

// A browser sends no blur when the focused element is removed. If the focus were remembered, it
// would hold the card open for good the next time that it opened.
fn Hover.drop_hidden_focus(edit self) {
  claim if (old self).is_settled() { @is_settled() }
  claim @is_focus_showing() and (@focus is none or @focus == old @focus)
  claim @keeps_dismissals_of(old self)

  if @focus is some(target) and not @is_showing(target) {
    @focus = none
    @update_dismissals(has_landed: false)
  }
}

fn Hover.is_showing(self, target: Target) -> Bool {
  match target {
    :card(id) => @stack.has(id)
    :trigger(id) => {
      trigger = @layout.triggers.get(id) else return false
      parent = trigger.parent else return true
      @stack.has(parent)
    }
  }
}

fn Hover.next_check(self) -> Duration? {
  claim if @is_settled() { @is_next_check(result) }
  claim if @pause is none
      and (every card in @stack.cards {
        @pinned_cards().has(card.id) and not @closing.has(card.id)
      }) {
    result is none
  }

  // A pinned card outlasts a crossing to it, so the stall matters only to a pause that's waiting.
  pinned = @pinned_cards()
  is_waiting = @pause is some(pause) and pause.is_due(@now)
  var times = @closing.values()
  times += @crossings.filter_map((id, crossing) => {
    if is_waiting or not pinned.has(id) { crossing.under_way_until(@now) } else { none }
  })

  // A pass holds up only a pause that's due, since by then it may have turned out to be a tremor.
  if @pause is some(pause) {
    timer = if is_waiting { @after_pass(pause) } else { pause }
    if not timer.is_due(@now) and timer.due_at() is some(at) { times.push(at) }
  }

  times.min()
}
