// Remembers that a card was dismissed with Escape, until its trigger is left and entered again.

// What's on a trigger.
pub data Presence { pointer: Bool, focus: Bool }

pub data Dismissal { presence: Presence, was_left: Bool }

// If nothing is on the trigger, it has been left already. But an app that closes a card with the
// focus inside will hand that back to the trigger, which mustn't reopen the card.
pub fn Dismissal.new(presence: Presence, holds_focus: Bool) -> Dismissal {
  Dismissal { presence, was_left: not (presence.pointer or presence.focus or holds_focus) }
}

// Returns the dismissal as it stands once this is what's on the trigger, or none if it's over.
pub fn Dismissal.after(self, presence: Presence) -> Dismissal? {
  if @was_left and presence.has_more_than(@presence) { return none }
  Dismissal { presence, was_left: @was_left or @presence.has_more_than(presence) }
}

fn Presence.has_more_than(self, other: Presence) -> Bool {
  (@pointer and not other.pointer) or (@focus and not other.focus)
}
