// Remembers that a card was dismissed, until its trigger is left and entered again.

// What's on a trigger.
pub data Presence { pointer: Bool, focus: Bool }

// A press or a request can undo a dismissal by a press, but not one by Escape.
pub type Cause = escape | press

pub data Dismissal {
  cause: Cause,
  presence: Presence,
  was_left: Bool,
  // What had the focus is gone, and the app may hand that back to the trigger, which mustn't reopen
  // the card. So until the focus turns up somewhere, it counts as being on the trigger.
  awaits_focus: Bool,
  // The cards around the trigger lost that focus too, and haven't closed since. If one of them is
  // dismissed next, it awaits the focus as well.
  is_loss_shared: Bool,
}

// If nothing is on the trigger, it has been left already.
pub fn Dismissal.new(
  cause: Cause,
  seen: Presence,
  awaits_focus: Bool,
  is_loss_shared: Bool,
) -> Dismissal {
  presence = Presence { ..seen, focus: seen.focus or awaits_focus }
  was_left = not (presence.pointer or presence.focus)
  Dismissal { cause, presence, was_left, awaits_focus, is_loss_shared }
}

// Returns the dismissal as it stands once this is what's on the trigger, or none if it's over.
pub fn Dismissal.after(
  self,
  seen: Presence,
  is_anything_focused: Bool,
  is_trigger_showing: Bool,
) -> Dismissal? {
  awaits_focus = @awaits_focus and not is_anything_focused
  is_loss_shared = @is_loss_shared and awaits_focus and is_trigger_showing
  presence = if awaits_focus { Presence { ..@presence, pointer: seen.pointer } } else { seen }
  if @was_left and presence.has_more_than(@presence) { return none }
  was_left = @was_left or @presence.has_more_than(presence)
  Dismissal { cause: @cause, presence, was_left, awaits_focus, is_loss_shared }
}

fn Presence.has_more_than(self, other: Presence) -> Bool {
  (@pointer and not other.pointer) or (@focus and not other.focus)
}
