// Carries out presses and requests, which are the two ways to pin a card.
part of hovercards

// The pointer has already moved to where it was pressed.
fn Hover.press(edit self) {
  spec target = (old self).pointer_target()
  spec on = trigger_of(target)
  spec dismissed = if on is some(id) and (old self).is_dismissed_by_press(id) { on } else { none }
  spec pinned = if on is some(id) and (old @layout).is_pinnable(id) and dismissed is none {
    on
  } else {
    none
  }

  claim @pause is none
  claim every card in @stack.cards {
    ((old @stack.cards).has(card) and (old self).pointed_cards().has(card.id)) or pinned == card.id
  }

  claim every card in old @stack.cards {
    if @is_held_by(target, card.id) and dismissed != card.id { @stack.has(card.id) }
  }

  claim @pointer_target() == target or (pinned is some(id) and @pins.has(id))
  claim every group: Text {
    is_cooled = dismissed is some(id) and @layout.triggers[id].group == group
    @warm_groups.get(group) == if is_cooled { none } else { (old @warm_groups).get(group) }
  }

  claim if dismissed is some(id) {
    @dismissals.get(id)?.cause == ((old @dismissals).get(id)?.cause else :press)
  }

  claim every id: Text {
    is_undone = pinned == id and (old @dismissals).get(id)?.cause == :press
    dismissed == id
      or @dismissals.get(id) == if is_undone { none } else { (old @dismissals).get(id) }
  }

  claim if pinned is some(id) { @pins.has(id) or @dismissals.has(id) }
  claim every id in @pins { (old @pins).has(id) or pinned == id }

  @pause = none
  held = @pointed_cards()
  some(:trigger(id)) = @pointer_target() else {
    @close_all_but(held)
    return
  }

  // A dismissal comes first, since it has to see whether the focus is in a nested card.
  was_pinned = @pins.has(id)
  if @layout.is_plain(id) or was_pinned { @dismiss(id, :press) }
  prove @pointer_target() == :trigger(id)
  @close_all_but(held)
  prove @pointer_target() == :trigger(id)
  if @layout.is_pinnable(id) and not was_pinned { @pin(id) }
}

// Opens a card and pins it, unless Escape has dismissed it.
fn Hover.pin(edit self, id: Str) {
  proved require @is_showing(:trigger(id))

  claim every card in @stack.cards { (old @stack.cards).has(card) or card.id == id }
  claim every other: Text {
    is_undone = other == id and (old @dismissals).get(id)?.cause == :press
    @dismissals.get(other) == if is_undone { none } else { (old @dismissals).get(other) }
  }

  claim every other in @pins { (old @pins).has(other) or other == id }
  claim if @dismissals.has(id) { identical(self, old self) } else { @pins.has(id) }

  if @is_escaped(id) { return }

  @undo_dismissal_and_open(id)
  @pins.add(id)
}

// The card that's asked for and those that it's nested in, or none if the request is refused. It's
// all or nothing, since an outer card that opened by itself would replace its group's card, only to
// close again.
fn Hover.lineage_to_open(self, id: Str) -> List<Text>? {
  claim if result is some(lineage) {
    @layout.is_pinnable(id)
      and lineage == @layout.lineage(id)
      and every other in lineage { not @is_escaped(other) }
  } else {
    not @layout.is_pinnable(id) or any other in @layout.lineage(id) { @is_escaped(other) }
  }

  if not @layout.is_pinnable(id) { return none }

  lineage = @layout.lineage(id)
  if lineage.any(other => @is_escaped(other)) { none } else { lineage }
}

// Opens a card, after those that it's nested in, and pins it.
fn Hover.open_lineage_and_pin(edit self, id: Str, lineage: [Text]) {
  proved require @layout.triggers.has(id) and lineage == @layout.lineage(id)
  proved require every other in lineage { not @is_escaped(other) }

  claim @pins.has(id)
  claim every other in @pins { (old @pins).has(other) or other == id }
  claim every card in @stack.cards {
    (old @stack.cards).has(card) or (old self).is_needed_for(id, card.id)
  }

  claim every other: Text {
    @dismissals.get(other)
      == if (old self).is_needed_for(id, other) { none } else { (old @dismissals).get(other) }
  }

  claim every other, deadline in @closing { (old @closing).get(other) == deadline }
  claim every card in old @stack.cards {
    (old self).is_replaced_for(id, card.id) or @keeps_card_of(old self, card.id)
  }

  claim (old self).is_covered_for(id) or @keeps_surface_of(old self)
  claim every group: Text {
    if @is_group_pinned(group) {
      (old self).is_group_pinned(group) or (old self).is_group_needed_for(id, group)
    }
  }

  for at, next in reverse lineage {
    invariant if at < lineage.size { @stack.has(lineage[at]) }

    // The cards that were open already come first, and change nothing.
    invariant if at == lineage.size or (old @stack).has(lineage[at]) {
      identical(@stack, old @stack)
    }

    // No card is pinned until they're all open.
    invariant every other in @pins { (old @pins).has(other) }
    invariant every card in @stack.cards { (old @stack.cards).has(card) or lineage.has(card.id) }
    invariant every other: Text {
      @dismissals.get(other)
        == if lineage[at..].has(other) { none } else { (old @dismissals).get(other) }
    }

    invariant every card in old @stack.cards {
      (old self).is_replaced_for(id, card.id) or @keeps_card_of(old self, card.id)
    }

    invariant (old self).is_covered_for(id) or @keeps_surface_of(old self)

    spec before = self
    prove if (old @stack).has(next) { @stack.has(next) }
    @undo_dismissal_and_open(next)
    prove every card in old @stack.cards {
      if not before.stack.has(next) and not (old self).is_replaced_for(id, card.id) {
        @stack.has(card.id)
      }
    } by {
      stays_unless_replaced(old self, before, @stack, @layout.triggers[next].group, card.id)
    }
  }

  @pins.add(id)
  proof pins_hold_a_lineage_more(old self, self, id)
}

// Only a dismissal by a press can be undone. The card may be open already.
fn Hover.undo_dismissal_and_open(edit self, id: Str) {
  proved require @is_showing(:trigger(id)) and not @is_escaped(id)

  claim @stack.has(id)
  claim if (old @stack).has(id) { identical(@stack, old @stack) }
  claim every card in @stack.cards { (old @stack.cards).has(card) or card.id == id }
  claim every card in old @stack.cards {
    @stack.cards.has(card)
      or card.group == @layout.triggers[id].group
      or @stack.lacks_parent_of(card)
  }

  claim every card in old @stack.cards {
    if @stack.has(card.id) { @keeps_card_of(old self, card.id) }
  }

  claim every other in @pins { (old @pins).has(other) }
  claim every other, deadline in @closing { (old @closing).get(other) == deadline }
  claim every other: Text {
    @dismissals.get(other) == if other == id { none } else { (old @dismissals).get(other) }
  }

  claim @keeps_surface_of(old self)
    or (not (old @stack).has(id)
      and @pointer is some(point)
      and @layout.triggers[id].card.contains(point))

  @dismissals.swap_remove(id)
  if not @stack.has(id) { @open(id) }
}

// The cards that are pinned, and those that they're nested in.
fn Hover.pinned_cards(self) -> List<Text> { @stack.lineages(@pins) }

fn Hover.is_group_pinned(self, group: Str) -> Bool {
  pinned = @pinned_cards()
  @stack.cards.any(card => card.group == group and pinned.has(card.id))
}
