// Decides when tooltips and hover cards open and close.
//
// Register the triggers with a Hover, and pass it each event with its time. Its answer says which
// cards to show, and when to call again if nothing else happens. It reads no clock and draws
// nothing.

pub module

// What Hover does, by subject.
part src/hover/cards, src/hover/crossings, src/hover/dismissals, src/hover/events, src/hover/focus
part src/hover/pauses, src/hover/pins, src/hover/pointer, src/hover/targets, src/hover/timers

// What's proved of it.
part src/rules, src/terms, proofs/laws, proofs/lemmas, proofs/stages

must not panic

import ./src/crossing { Crossing }
import ./src/dismissal { Cause, Dismissal, FocusLoss, Presence, Sighting }
import ./src/geometry
import ./src/layout { Layout }
import ./src/speed { Speedometer }
import ./src/stack { Card, Stack }

pub type Coordinate = geometry.Coordinate
pub type Length = geometry.Length
pub type Point = geometry.Point
pub type Rect = geometry.Rect
pub type Kind = layout.Kind
pub type Trigger = layout.Trigger
pub type LayoutError = layout.LayoutError

// The time since a start that the caller chooses, such as when the page loaded.
pub type Time = Duration where it >= 0s
pub type Delay = Duration where it >= 0s

// With no delay at all, the first sample of a fast pass would open the card.
pub type OpenDelay = Duration where it > 0s

// In pixels a second.
pub type Speed = F64 where it.is_finite() and it >= 0.0

pub data Settings {
  // How long the pointer has to pause on a cold trigger.
  open_delay: OpenDelay = 500ms,
  // The same for a warm one. If `open_delay` is shorter, that applies instead.
  warm_delay: Delay = 60ms,
  // How long a group stays warm after its card closes.
  warm_period: Delay = 500ms,
  // How long a card stays once nothing is holding it open.
  close_delay: Delay = 150ms,
  // How long a pointer in a corridor may go without getting any closer.
  corridor_timeout: Delay = 300ms,
  // A pointer that's no faster than this counts as pausing.
  slow_speed: Speed = 250.0,
  // How many pixels an unsteady hand may stray without that counting as a move. A corridor's far
  // end is wider by this much too.
  jitter: Length = 4.0,
}

pub type Event =
  | pointer_moved(Point)
  // A click or a tap began here. It moves the pointer, but not the focus.
  | pressed(Point)
  // The pointer left the window.
  | pointer_left
  // The keyboard's focus moved to the trigger with this id. Any other id counts as a blur.
  | focus(Text)
  // The focus moved to something in this trigger's card that isn't itself a trigger. In a plain
  // tooltip, that counts as a blur.
  | focus_in_card(Text)
  | blur
  // The Escape key was pressed. No other key affects a card, except by moving the focus.
  | escape
  // The app asks for the card of the pinnable trigger with this id. That opens, after any that it's
  // nested in, and is pinned. It counts as a tick for any other id, or if Escape has dismissed one
  // of those cards.
  | requested(Text)
  // Time has passed, or the layout has changed.
  | tick

pub data View {
  // The ids of the triggers whose cards are open. Draw each card over those before it.
  open: List<Text>,
  // When to send a :tick, unless another event comes first. It's none if nothing is pending.
  next_check: Duration?,
}

pub type Hover {
  settings: Settings,
  speedometer: Speedometer,
  layout: Layout = Layout(),
  stack: Stack = Stack(),
  now: Time = 0s,
  pointer: Point? = none,
  // The trigger that the last move or press landed on. A card may have covered it since.
  landed_on: Text? = none,
  focus: Target? = none,
  pause: Pause? = none,
  // The open cards that a press or a request has pinned.
  pins: Set<Text> = Set(),
  // The open cards that the pointer has moved off, or that Escape has left it outside, and that it
  // may be on its way back to.
  crossings: Map<Text, Crossing> = Map(),
  // The open cards that nothing is holding, and when each will close.
  closing: Map<Text, Duration> = Map(),
  // The groups that are warm, and the last moment at which each still is.
  warm_groups: Map<Text, Duration> = Map(),
  dismissals: Map<Text, Dismissal> = Map(),
}
  // Each open card has the group and the parent that its trigger was registered with.
  claim every card in @stack.cards {
    @layout.triggers.get(card.id) is some(trigger)
      and trigger.group == card.group
      and trigger.parent == card.parent
  }

  // A dismissed card is never open.
  claim every card in @stack.cards { not @dismissals.has(card.id) }

  // Only an open card can be pinned, be crossed to, or be about to close.
  claim every id in @pins { @stack.has(id) }
  claim every id, _ in @crossings { @stack.has(id) }
  claim every id, _ in @closing { @stack.has(id) }

  // No card waits longer than `close_delay` to close.
  claim every _, deadline in @closing { deadline <= @now + @settings.close_delay }

  // A crossing ends within `corridor_timeout`, unless the pointer gets closer.
  claim every _, crossing in @crossings {
    not crossing.is_under_way(@now + @settings.corridor_timeout)
  }

  claim if @speedometer.passing_at() is some(at) { at <= @now }

  // Between calls, the focus is never on something that's gone or hidden.
  claim every pub method {
    if (old self).is_focus_showing() { @is_focus_showing() }
  }

pub fn Hover.new(settings: Settings = Settings {}) -> Hover {
  claim result.is_focus_showing()

  Hover { settings, speedometer: Speedometer(settings.jitter, settings.slow_speed) }
}

// Adds a trigger. A nested one has to come after its parent, which can't be plain, and it can't be
// in the group of any card that it's inside. Send a :tick after a batch of calls to `register`,
// `place` and `remove`.
pub fn Hover.register(edit self, id: Str, take trigger: Trigger) fails LayoutError {
  claim if succeeds { identical(@layout.triggers.get(id), some(old trigger)) }
  claim every other, was in old @layout.triggers {
    identical(@layout.triggers.get(other), some(was))
  }

  claim identical(self, Hover { ..old self, layout: @layout })

  @layout.register(id, trigger)
}

// Moves or resizes a trigger and its card, as after a scroll. Triggers inside the card stay where
// they are until they're placed too.
pub fn Hover.place(edit self, id: Str, area: Rect, card: Rect) fails LayoutError {
  claim fails == not (old @layout.triggers).has(id)
  claim if succeeds {
    identical(@layout.triggers[id], Trigger { ..(old @layout.triggers)[id], area, card })
  }

  claim every other: Text {
    other == id or identical(@layout.triggers.get(other), (old @layout.triggers).get(other))
  }

  claim identical(self, Hover { ..old self, layout: @layout })

  @layout.place(id, area, card)
}

// Removes a trigger and all that are nested in its card, and closes their cards.
pub fn Hover.remove(edit self, id: Str) fails LayoutError {
  claim every other, was in old @layout.triggers {
    is_nested = was.parent is some(parent) and not @layout.triggers.has(parent)
    @layout.triggers.has(other) == not (other == id or is_nested)
  }

  // It opens no card and warms no group.
  claim every card in @stack.cards { (old @stack.cards).has(card) }
  claim every group, until in @warm_groups { (old @warm_groups).get(group) == until }

  // It pins nothing, and a card that stays keeps its pin.
  claim every other: Text {
    @pins.has(other) == ((old @pins).has(other) and @stack.has(other))
  }

  // It ends no dismissal, and counts as leaving no trigger.
  claim every other, was in old @dismissals {
    @dismissals.get(other) is some(kept)
      and (kept.cause == was.cause
        and kept.was_left == was.was_left
        and kept.presence == was.presence)
  }

  @layout.remove(id)
  for card in @stack.cards {
    if not @layout.triggers.has(card.id) { @warm_groups.swap_remove(card.group) }
  }

  @stack.close_where(card => not @layout.triggers.has(card.id))
  forget_closed_cards(@stack, edit @pins, edit @closing, edit @crossings)
  @drop_removed_focus()
}

// Takes in an event, and then does whatever has come due. In that order, a caller that's late with
// a :tick has the event judged against the cards that its user could really see.
pub fn Hover.handle(edit self, at: Time, event: Event) -> View {
  // These rules are written out in src/rules.stet, with the words that src/terms.stet defines.
  claim result.open == @stack.cards.map(card => card.id)
  claim @now == max(old @now, at)
  claim @has_one_card_per_group(result.open)
  claim @has_parents_first(result.open)
  claim @follows_the_pointer(old self, event)
  claim @forgets_what_has_left(old self, event)

  claim @opens_only_with_cause(old self, event)
  claim @opens_nothing_during_a_pass(old self, event)
  claim @pauses_only_on_a_trigger(old self, event)
  claim @begins_a_pause(old self, event)
  claim @finishes_a_pause(old self, event)
  claim @warms_only_open_groups(old self, event)

  claim @keeps_pointed_cards(old self, event)
  claim @keeps_crossed_cards(old self, event)
  claim @keeps_pinned_cards(old self, event)

  claim @press_closes_the_rest(old self, event)
  claim @press_dismisses_or_pins(old self, event)
  claim @request_opens_and_pins(old self, event)
  claim @request_leaves_the_focus(old self, event)
  claim @request_closes_only_replaced_cards(old self, event)
  claim @pins_only_with_cause(old self, event)

  claim every id in result.open { not @dismissals.has(id) }
  claim @escape_dismisses_the_top_card(old self, event)
  claim @escape_leaves_a_way_back(old self, event)
  claim @dismisses_only_with_cause(old self, event)
  claim @ends_dismissals_only_with_cause(old self, event)
  claim @moves_leave_and_enter(old self, event)
  claim @resting_neither_leaves_nor_enters(old self, event)

  claim @is_settled()
  claim @is_next_check(result.next_check) and not @has_pause_to_finish(@now)
  claim @pins_need_no_check(result.next_check)
  claim @tick_puts_nothing_off(old self, event)
  claim @early_tick_changes_no_card(old self, event)

  // The lines that begin with `spec` or `proof` are for proofs/stages.stet, and never run.
  @advance_clock(at)
  spec advanced = self

  match event {
    :pointer_moved(point) => @on_move(point)
    :pressed(point) => @on_press(point)
    :pointer_left => @on_pointer_left()
    :focus(id) => @on_focus(id)
    :focus_in_card(id) => @on_focus_in_card(id)
    :blur => @on_blur()
    :escape => @on_escape()
    :requested(id) => @on_request(id)
    :tick => @on_tick()
  }

  spec ready = self
  @do_what_is_due()
  proof stages_keep_the_rules(old self, advanced, ready, self, event)

  View { open: @stack.cards.map(card => card.id), next_check: @next_check() }
}
