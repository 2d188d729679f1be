// Opens and closes cards, and closes those that nothing has held for `close_delay`.
part of hovercards

fn Hover.can_open(self, id: Str) -> Bool {
  @is_showing(:trigger(id)) and not @stack.has(id) and not @dismissals.has(id)
}

fn Hover.open(edit self, id: Str) {
  proved require @can_open(id)

  claim every card in @stack.cards { (old @stack.cards).has(card) or card.id == id }
  claim @stack.has(id) and @stack.keeps_order_of(old @stack)
  claim every card in old @stack.cards {
    @stack.cards.has(card)
      or card.group == @layout.triggers[id].group
      or @stack.lacks_parent_of(card)
  }

  claim every card in old @stack.cards {
    if @stack.has(card.id) { @keeps_card_of(old self, card.id) }
  }

  claim every other, deadline in @closing { (old @closing).get(other) == deadline }
  claim every other in @pins { (old @pins).has(other) }
  claim if not (old self).is_group_pinned(@layout.triggers[id].group) {
    every other in old @pins { @pins.has(other) }
  }

  claim every other, crossing in @crossings {
    identical((old @crossings).get(other), some(crossing))
  }

  claim every other, deadline in old @closing {
    if @stack.has(other) { @closing.get(other) == deadline }
  }

  trigger = @layout.trigger(id)
  @stack.open(Card { id, group: trigger.group, parent: trigger.parent })
  prove every i, card in old @stack.cards {
    @stack.cards.has(card) or layout.reaches_group(@layout.triggers, card.id, trigger.group, i + 1)
  } by {
    closed_with_group(old self, @stack, trigger.group, i, i + 1)
  }

  prove every i, card in old @stack.cards {
    if not (old self).is_group_pinned(trigger.group) and (old self).pinned_cards().has(card.id) {
      @stack.cards.has(card)
    }
  } by {
    stays_with_parents(old @stack, @stack, (old self).pinned_cards(), i)
  }

  forget_closed_cards(@stack, edit @pins, edit @closing, edit @crossings)
}

// Closes a card, and all that are nested in it.
fn Hover.close(edit self, id: Str) {
  require @layout.triggers.has(id)

  claim every card in @stack.cards { (old @stack.cards).has(card) and card.id != id }
  claim every card in old @stack.cards {
    if (old @stack).level(card.id) < (old @stack).level(id) { @stack.cards.has(card) }
  }

  claim every card in @stack.cards {
    identical(@crossings.get(card.id), (old @crossings).get(card.id))
  }

  claim if (old self).pointer_target() == :trigger(id) { @pointer_target() == :trigger(id) }
  claim every other: Text {
    @pins.has(other) == ((old @pins).has(other) and @stack.has(other))
  }

  @stack.close_where(card => card.id == id)
  forget_closed_cards(@stack, edit @pins, edit @closing, edit @crossings)
  prove if @layout.triggers[id].parent is some(parent) and (old @stack).has(parent) {
    @stack.has(parent)
  }

  prove if @pointer is some(point) and (old self).card_at(point) == @layout.triggers[id].parent {
    @card_at(point) == (old self).card_at(point)
  }
}

fn Hover.close_all_but(edit self, held: [Text]) {
  proved require @stack.has_all_parents(held)

  claim every card in @stack.cards { (old @stack.cards).has(card) and held.has(card.id) }
  claim every card in old @stack.cards {
    if held.has(card.id) { @stack.cards.has(card) }
  }

  claim every id in @pins { (old @pins).has(id) }
  claim if (every card in old @stack.cards {
    if @is_held_by((old self).pointer_target(), card.id) { held.has(card.id) }
  }) {
    @pointer_target() == (old self).pointer_target()
  }

  @stack.close_where(card => not held.has(card.id))
  prove every i, card in old @stack.cards {
    if held.has(card.id) { @stack.cards.has(card) }
  } by {
    stays_with_parents(old @stack, @stack, held, i)
  }

  forget_closed_cards(@stack, edit @pins, edit @closing, edit @crossings)
}

fn Hover.close_abandoned_cards(edit self) {
  claim every other, crossing in @crossings {
    identical((old @crossings).get(other), some(crossing))
  }

  claim every id, crossing in old @crossings {
    if @stack.has(id) { identical(@crossings.get(id), some(crossing)) }
  }

  claim every card in @stack.cards { (old @stack.cards).has(card) }
  claim @pointer_target() == (old self).pointer_target()

  // Those that are held stay, and the others close on time.
  claim every id in (old self).pointed_cards() { @stack.has(id) }
  claim every card in old @stack.cards {
    if (old self).is_secured(card.id) { @stack.has(card.id) }
  }

  claim if (old self).is_crossing() { @is_crossing() }
  claim every id: Text { @pins.has(id) == (old @pins).has(id) }
  claim every id in @pinned_cards() { (old self).pinned_cards().has(id) and not @closing.has(id) }
  claim every card in old @stack.cards {
    if (old self).is_held(card.id) { @stack.cards.has(card) }
  }

  claim every id, deadline in old @closing { (@closing.get(id) else deadline) == deadline }
  claim @is_settled()
  claim if (old self).is_settled() { @stack.cards == old @stack.cards }
  claim if (old self).has_no_pause_or_closing_due(@now) { @stack.cards == old @stack.cards }

  held = @held_cards()
  prove every i, card in @stack.cards {
    if @is_settled() and not @closing.has(card.id) { held.has(card.id) }
  } by {
    is_held_unless_closing(self, held, i)
  }

  @time_closings(held)
  @stack.close_where(card => @closing.get(card.id) is some(deadline) and deadline <= @now)
  prove every i, card in old @stack.cards {
    if held.has(card.id) { @stack.cards.has(card) }
  } by {
    stays_with_parents(old @stack, @stack, held, i)
  }

  forget_closed_cards(@stack, edit @pins, edit @closing, edit @crossings)
  proof pins_hold_no_more(old self, self)
  prove @pointer_target() == (old self).pointer_target()
  prove every card in @stack.cards { @closing.has(card.id) == not held.has(card.id) }
  prove every card in @stack.cards {
    if (old self).is_held(card.id) { @is_held(card.id) }
  }

  prove every card in @stack.cards {
    if held.has(card.id) { @is_held(card.id) or @stack.has_child_among(card.id, held) }
  }
}

// Gives each open card that isn't held a time to close, unless it has one.
fn Hover.time_closings(edit self, held: [Text]) {
  claim every card in @stack.cards { @closing.has(card.id) == not held.has(card.id) }
  claim every id, deadline in old @closing { (@closing.get(id) else deadline) == deadline }
  claim every id, deadline in @closing {
    (old @closing).get(id) == deadline or deadline == @now + @settings.close_delay
  }

  @closing.retain((id, _) => not held.has(id))
  for at, card in @stack.cards {
    invariant every id, _ in old @closing { held.has(id) or @closing.has(id) }
    invariant every other in @stack.cards[..at] { held.has(other.id) or @closing.has(other.id) }

    if not held.has(card.id) and not @closing.has(card.id) {
      @closing[card.id] = @now + @settings.close_delay
    }
  }
}

// Whatever holds a card open holds its ancestors too.
fn Hover.held_cards(self) -> List<Text> {
  claim @stack.has_all_parents(result)
  claim every id in @pointed_cards() { result.has(id) }
  claim every id in @pinned_cards() { result.has(id) }
  claim every card in @stack.cards {
    if @is_held(card.id) { result.has(card.id) }
  }

  claim every id in result { @is_held(id) or @stack.has_child_among(id, result) }

  var held = @pointed_cards() + @cards_held_by(@focus) + @pinned_cards()
  for id, crossing in @crossings {
    invariant @stack.has_all_parents(held)
    invariant every card in @stack.cards {
      if @is_held_by(@pointer_target(), card.id)
          or @is_held_by(@focus, card.id)
          or (@is_crossing_to(card.id, @now) and not _rest.has(card.id)) {
        held.has(card.id)
      }
    }

    if crossing.is_under_way(@now) { held += @stack.lineage(id) }
  }

  held
}

// This isn't a method, since a Hover's claims don't hold until it has run.
fn forget_closed_cards(
  stack: Stack,
  edit pins: Set<Text>,
  edit closing: Map<Text, Duration>,
  edit crossings: Map<Text, Crossing>,
) {
  pins.retain(id => stack.has(id))
  closing.retain((id, _) => stack.has(id))
  crossings.retain((id, _) => stack.has(id))
}
