// Remembers that a card was dismissed, until its trigger is left and entered again.

// A press or a request can undo a dismissal by a press, but not one by Escape.
pub type Cause = escape | press

// What's on a trigger.
pub data Presence { pointer: Bool, focus: Bool }

// When what had the focus is gone, the app may hand that back to the trigger, which mustn't reopen
// the card. So until a lost focus turns up somewhere, it counts as being on the trigger.
pub type FocusLoss =
  | no_loss
  // Only this trigger awaits the focus.
  | own
  // The cards around the trigger lost it too, and haven't closed since. If one of them is dismissed
  // next, it awaits the focus as well.
  | shared

// Where an event leaves the pointer, as far as one trigger is concerned.
pub type PointerSighting =
  // A move or a press has landed on the trigger.
  | landed
  // It hasn't moved, and it's in the trigger's area. So it's on the trigger if it was before,
  // whatever has opened or closed over it.
  | resting_in_area
  | away

// How things stand for a trigger after an event.
pub data Sighting {
  pointer: PointerSighting,
  is_focused: Bool,
  is_anything_focused: Bool,
  is_showing: Bool,
}

pub type Dismissal {
  pub readonly cause: Cause,
  pub readonly presence: Presence,
  pub readonly was_left: Bool,
  pub readonly focus_loss: FocusLoss,
}

// If nothing is on the trigger, it has been left already.
pub fn Dismissal.new(cause: Cause, seen: Presence, focus_loss: FocusLoss) -> Dismissal {
  presence = Presence { ..seen, focus: seen.focus or focus_loss is not :no_loss }
  was_left = not (presence.pointer or presence.focus)
  Dismissal { cause, presence, was_left, focus_loss }
}

// The trigger has been removed while it had the focus.
pub fn Dismissal.lose_focus(edit self) { @focus_loss = :shared }

// Returns the dismissal as it stands after this sighting, or none if it's over.
pub fn Dismissal.after(self, seen: Sighting) -> Dismissal? {
  focus_loss = @focus_loss.after(seen)
  presence = Presence {
    pointer: seen.pointer is :landed or (seen.pointer is :resting_in_area and @presence.pointer),
    focus: if focus_loss is :no_loss { seen.is_focused } else { @presence.focus },
  }

  if @was_left and presence.has_more_than(@presence) { return none }
  was_left = @was_left or @presence.has_more_than(presence)
  Dismissal { cause: @cause, presence, was_left, focus_loss }
}

fn FocusLoss.after(self, seen: Sighting) -> FocusLoss {
  if seen.is_anything_focused { return :no_loss }
  if self is :shared and not seen.is_showing { :own } else { self }
}

fn Presence.has_more_than(self, other: Presence) -> Bool {
  (@pointer and not other.pointer) or (@focus and not other.focus)
}
