// Dismisses cards, and tells each Dismissal what has happened on its trigger.
part of hovercards

fn Hover.dismiss_top_card(edit self) {
  claim every card in @stack.cards { (old @stack.cards).has(card) }
  claim every id in @pins { (old @pins).has(id) }
  claim every id in old @pins { @pins.has(id) or (old @stack.cards).last()?.id == id }
  claim if (old @stack.cards).last() is some(top) { @is_escaped(top.id) }
  claim every card in @stack.cards {
    if (old self).crossing_after_escape(card.id, @now) is some(crossing) {
      identical(@crossings.get(card.id), some(crossing))
    }
  }

  @pause = none
  @start_crossings_from_top_card()
  prove every id: Text {
    if (old self).crossing_after_escape(id, @now) is some(crossing) {
      identical(@crossings.get(id), some(crossing))
    }
  }

  top = @stack.cards.last() else return
  @dismiss(top.id, :escape)
  if @focus is some(target) and not @is_showing(target) { @focus = none }
}

// The card needn't be open. If it's dismissed already, that starts afresh, but keeps its cause.
fn Hover.dismiss(edit self, id: Str, cause: Cause) {
  require @layout.triggers.has(id)

  claim every card in @stack.cards { (old @stack.cards).has(card) }
  claim every card in old @stack.cards {
    if (old @stack).level(card.id) < (old @stack).level(id) { @stack.cards.has(card) }
  }

  claim every card in @stack.cards {
    identical(@crossings.get(card.id), (old @crossings).get(card.id))
  }

  claim if (old self).pointer_target() == :trigger(id) { @pointer_target() == :trigger(id) }
  claim every other: Text {
    @pins.has(other) == ((old @pins).has(other) and @stack.has(other))
  }

  claim every other: Text {
    other == id or @dismissals.get(other) == (old @dismissals).get(other)
  }

  claim @dismissals.get(id)?.cause == ((old @dismissals).get(id)?.cause else cause)
  claim every group: Text {
    is_cooled = group == @layout.triggers[id].group
    @warm_groups.get(group) == if is_cooled { none } else { (old @warm_groups).get(group) }
  }

  // The focus may have gone already, with a nested card that was dismissed before this one.
  has_focus = @focus != :trigger(id) and @cards_held_by(@focus).has(id)
  loses_focus = has_focus or @dismissals.any((other, earlier) => {
    earlier.is_loss_shared and (other == id or @cards_held_by(:trigger(other)).has(id))
  })

  awaits_focus = loses_focus or @dismissals.get(id)?.awaits_focus == true
  @warm_groups.swap_remove(@layout.trigger(id).group)
  @stack.close_where(card => card.id == id)
  forget_closed_cards(@stack, edit @pins, edit @closing, edit @crossings)
  prove if @layout.triggers[id].parent is some(parent) and (old @stack).has(parent) {
    @stack.has(parent)
  }

  prove if @pointer is some(point) and (old self).card_at(point) == @layout.triggers[id].parent {
    @card_at(point) == (old self).card_at(point)
  }

  // If closing the card uncovers the trigger, the next move there mustn't count as entering it.
  presence = @presence(id, has_arrived: @landed_on == id or @pointer_target() == :trigger(id))
  first_cause = @dismissals.get(id)?.cause else cause
  @dismissals[id] = Dismissal(first_cause, presence, awaits_focus, is_loss_shared: loses_focus)
}

fn Hover.is_escaped(self, id: Str) -> Bool { @dismissals.get(id)?.cause == :escape }

fn Hover.update_dismissals(edit self, has_landed: Bool) {
  claim every id: Text {
    @dismissals.get(id)
      == if @layout.triggers.has(id) and (old @dismissals).get(id) is some(was) {
        @updated_dismissal(id, was, has_landed)
      } else {
        none
      }
  }

  var remaining = Map<Text, Dismissal>()
  for id, dismissal in @dismissals {
    if @layout.triggers.has(id) and @updated_dismissal(id, dismissal, has_landed) is some(next) {
      remaining[id] = next
    }
  }

  @dismissals = remaining
}

// Only a move or a press takes the pointer onto a trigger, or onto something that covers it.
fn Hover.updated_dismissal(self, id: Str, was: Dismissal, has_landed: Bool) -> Dismissal? {
  require @layout.triggers.has(id)

  has_arrived = if has_landed { @landed_on == id } else { was.presence.pointer }
  was.after(@presence(id, has_arrived), @focus is not none, @is_showing(:trigger(id)))
}

// A pointer that has arrived on a trigger stays while it's in the area, whatever opens over it.
fn Hover.presence(self, id: Str, has_arrived: Bool) -> Presence {
  require @layout.triggers.has(id)

  Presence {
    pointer: has_arrived and @pointer is some(point) and @layout.trigger(id).area.contains(point),
    focus: @focus is some(:trigger(focused)) and focused == id,
  }
}
