// Decides when tooltips and hover cards open and close.
//
// Register the triggers with a Hover, and pass it each event with its time. Its answer says which
// cards to show, and when to call again if nothing else happens. It reads no clock and draws
// nothing.

pub module

import ./src/geometry
import ./src/layout { Layout }
import ./src/stack { Card, Stack }

pub type Coordinate = geometry.Coordinate
pub type Length = geometry.Length
pub type Point = geometry.Point
pub type Rect = geometry.Rect
pub type Trigger = layout.Trigger
pub type LayoutError = layout.LayoutError

// The time since a start that the caller chooses, such as when the page loaded.
pub type Time = Duration where it >= 0s
pub type Delay = Duration where it >= 0s

pub data Settings {
  // How long a card stays once nothing is holding it open.
  close_delay: Delay = 150ms,
}

pub type Event =
  // The focus moved to the trigger with this id. Any other id counts as a blur, so the caller can
  // pass on every change of focus.
  | focus(Text)
  // The focus moved to something in this trigger's card that isn't itself a trigger.
  | focus_in_card(Text)
  | blur
  // Time has passed, or the layout has changed.
  | tick

pub data View {
  // The ids of the triggers whose cards are open. Draw each card over those before it.
  open: List<Text>,
  // When to send a :tick, unless another event comes first. It's none if nothing is pending.
  next_check: Duration?,
}

// What the pointer or the focus is on. Both cases hold a trigger's id.
type Target = trigger(Text) | card(Text)

pub type Hover {
  settings: Settings,
  layout: Layout = Layout(),
  stack: Stack = Stack(),
  now: Time = 0s,
  focus: Target? = none,
  // The open cards that nothing is holding, and when each will close.
  closing: Map<Text, Duration> = Map(),
}

pub fn Hover.new(settings: Settings = Settings {}) -> Hover { Hover { settings } }

// Adds a trigger. A nested one has to come after its parent, and can't be in the group of any card
// that it's inside. Send a :tick after a batch of calls to `register`, `place` and `remove`.
pub fn Hover.register(edit self, id: Str, take trigger: Trigger) fails LayoutError {
  @layout.register(id, trigger)
}

// Moves or resizes a trigger and its card, as after a scroll. Triggers inside the card stay where
// they are until they're placed too.
pub fn Hover.place(edit self, id: Str, area: Rect, card: Rect) fails LayoutError {
  @layout.place(id, area, card)
}

// Removes a trigger and all that are nested in its card, and closes their cards.
pub fn Hover.remove(edit self, id: Str) fails LayoutError {
  @layout.remove(id)
  @stack.close_where(card => not @layout.triggers.has(card.id))
}

// Takes in an event, and then does whatever has come due. In that order, a caller that's late with
// a :tick has the event judged against the cards that its user could really see.
pub fn Hover.handle(edit self, at: Time, event: Event) -> View {
  // An input event is often stamped a little before a timer that was delivered ahead of it.
  @now = max(@now, at)

  match event {
    :focus(id) => {
      @focus = :trigger(id)
      @open(id)
    }
    :focus_in_card(id) => @focus = :card(id)
    :blur => @focus = none
    :tick => {}
  }

  @close_abandoned_cards()
  @drop_hidden_focus()
  View { open: @stack.cards.map(card => card.id), next_check: @next_check() }
}

fn Hover.open(edit self, id: Str) {
  trigger = @layout.triggers.get(id) else return
  @stack.open(Card { id, group: trigger.group, parent: trigger.parent })
}

fn Hover.close_abandoned_cards(edit self) {
  held = @held_cards()
  @closing.retain((id, _) => not held.has(id))
  for card in @stack.cards {
    if not held.has(card.id) and not @closing.has(card.id) {
      @closing[card.id] = @now + @settings.close_delay
    }
  }

  @stack.close_where(card => @closing.get(card.id) is some(deadline) and deadline <= @now)
  @closing.retain((id, _) => @stack.has(id))
}

// Whatever holds a card open holds its ancestors too.
fn Hover.held_cards(self) -> List<Text> { @cards_held_by(@focus) }

fn Hover.cards_held_by(self, target: Target?) -> List<Text> {
  match target {
    some(:card(id)) => @stack.lineage(id)
    some(:trigger(id)) if @stack.has(id) => @stack.lineage(id)
    some(:trigger(id)) => {
      parent = @layout.triggers.get(id)?.parent else return []
      @stack.lineage(parent)
    }
    none => []
  }
}

// A browser sends no blur when the focused element is removed. If the focus were remembered, it
// would hold the card open for good the next time that it opened.
fn Hover.drop_hidden_focus(edit self) {
  if @focus is some(target) and not @is_showing(target) { @focus = none }
}

fn Hover.is_showing(self, target: Target) -> Bool {
  match target {
    :card(id) => @stack.has(id)
    :trigger(id) => {
      trigger = @layout.triggers.get(id) else return false
      parent = trigger.parent else return true
      @stack.has(parent)
    }
  }
}

fn Hover.next_check(self) -> Duration? { @closing.values().min() }
