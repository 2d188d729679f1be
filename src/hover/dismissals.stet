// Dismisses cards, and tells each Dismissal what has happened on its trigger.
part of hovercards

fn Hover.dismiss_top_card(edit self) {
  claim every card in @stack.cards { (old @stack.cards).has(card) }
  claim every id in @pins { (old @pins).has(id) }
  claim every id in old @pins { @pins.has(id) or (old @stack.cards).last()?.id == id }
  claim if (old @stack.cards).last() is some(top) { @is_escaped(top.id) }
  claim every card in @stack.cards {
    if (old self).crossing_after_escape(card.id, @now) is some(crossing) {
      identical(@crossings.get(card.id), some(crossing))
    }
  }

  @pause = none
  @start_crossings_from_top_card()
  prove every id: Text {
    if (old self).crossing_after_escape(id, @now) is some(crossing) {
      identical(@crossings.get(id), some(crossing))
    }
  }

  top = @stack.cards.last() else return
  @dismiss(top.id, :escape)
  if @focus is some(target) and not @is_showing(target) { @focus = none }
}

// The card needn't be open. If it's dismissed already, that starts afresh, but keeps its cause.
fn Hover.dismiss(edit self, id: Str, cause: Cause) {
  require @layout.triggers.has(id)

  claim every card in @stack.cards { (old @stack.cards).has(card) }
  claim every card in old @stack.cards {
    if (old @stack).level(card.id) < (old @stack).level(id) { @stack.cards.has(card) }
  }

  claim every card in @stack.cards {
    identical(@crossings.get(card.id), (old @crossings).get(card.id))
  }

  claim if (old self).pointer_target() == :trigger(id) { @pointer_target() == :trigger(id) }
  claim every other: Text {
    @pins.has(other) == ((old @pins).has(other) and @stack.has(other))
  }

  claim every other: Text {
    other == id or @dismissals.get(other) == (old @dismissals).get(other)
  }

  claim @dismissals.get(id)?.cause == ((old @dismissals).get(id)?.cause else cause)
  claim every group: Text {
    is_cooled = group == @layout.triggers[id].group
    @warm_groups.get(group) == if is_cooled { none } else { (old @warm_groups).get(group) }
  }

  first_cause = @dismissals.get(id)?.cause else cause
  focus_loss = @focus_loss_on_closing(id)
  @cool_group_of(id)
  @close(id)
  @dismissals[id] = Dismissal(first_cause, @presence_on_closed(id), focus_loss)
}

// The focus may be inside the card, or have gone already with a nested one that was dismissed.
fn Hover.focus_loss_on_closing(self, id: Str) -> FocusLoss {
  has_focus = @focus != :trigger(id) and @cards_held_by(@focus).has(id)
  loses_focus = has_focus or @dismissals.any((other, earlier) => {
    earlier.focus_loss is :shared and (other == id or @cards_held_by(:trigger(other)).has(id))
  })

  if loses_focus { :shared } else { @dismissals.get(id)?.focus_loss else :no_loss }
}

// What's on a trigger whose card has just closed. If that uncovered the trigger, the pointer is on
// it, since the next move there mustn't count as entering it.
fn Hover.presence_on_closed(self, id: Str) -> Presence {
  require @layout.triggers.has(id)

  Presence {
    pointer: (@landed_on == id or @pointer_target() == :trigger(id))
      and @is_pointer_in(@layout.trigger(id).area),
    focus: @is_focus_on(id),
  }
}

fn Hover.is_escaped(self, id: Str) -> Bool { @dismissals.get(id)?.cause == :escape }

// Whether an event moved the pointer. Only a move or a press takes it onto a trigger, or onto
// something that covers it.
type Motion = moved | resting

// Ends each dismissal whose trigger has been entered again, or is gone.
fn Hover.update_dismissals(edit self, motion: Motion) {
  claim every id: Text {
    @dismissals.get(id)
      == if @layout.triggers.get(id) is some(trigger) and (old @dismissals).get(id) is some(was) {
        was.after(@sighting(id, trigger.area, motion))
      } else {
        none
      }
  }

  var remaining = Map<Text, Dismissal>()
  for id, dismissal in @dismissals {
    trigger = @layout.triggers.get(id) else continue
    if dismissal.after(@sighting(id, trigger.area, motion)) is some(next) { remaining[id] = next }
  }

  @dismissals = remaining
}

fn Hover.sighting(self, id: Str, area: Rect, motion: Motion) -> Sighting {
  Sighting {
    pointer: match motion {
      :moved if @landed_on == id and @is_pointer_in(area) => :landed
      :resting if @is_pointer_in(area) => :resting_in_area
      else => :away
    },
    is_focused: @is_focus_on(id),
    is_anything_focused: @focus is not none,
    is_showing: @is_showing(:trigger(id)),
  }
}
