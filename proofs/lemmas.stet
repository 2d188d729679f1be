// The inductions behind Hover's claims.
part of hovercards

// When a group's card is replaced, another card closes only if it's nested in that one.
proof fn closed_with_group(hover: Hover, after: Stack, group: Str, index: Int, levels: Int) {
  require 0 <= index < hover.stack.cards.size, index < levels
  require every card in hover.stack.cards {
    after.cards.has(card) or card.group == group or after.lacks_parent_of(card)
  }

  spec card = hover.stack.cards[index]
  claim after.cards.has(card) or layout.reaches_group(hover.layout.triggers, card.id, group, levels)

  decreases index

  if hover.stack.cards[..index].find_where(other => card.parent == other.id) is some(outer) {
    closed_with_group(hover, after, group, outer, levels - 1)
  }
}

// If none of these cards is chosen to close, and they include their parents, then none closes.
proof fn stays_with_parents(before: Stack, after: Stack, ids: [Text], index: Int) {
  require 0 <= index < before.cards.size, before.has_all_parents(ids)
  require every card in before.cards {
    if ids.has(card.id) { after.cards.has(card) or after.lacks_parent_of(card) }
  }

  spec card = before.cards[index]
  claim if ids.has(card.id) { after.cards.has(card) }

  decreases index

  if before.cards[..index].find_where(other => card.parent == other.id) is some(outer) {
    stays_with_parents(before, after, ids, outer)
  }
}

// A card stays as another opens, unless that has the group of a card in its lineage.
proof fn stays_unless_replaced(start: Hover, before: Hover, after: Stack, group: Str, id: Str) {
  require identical(start.layout, before.layout), start.stack.has(id), before.stack.has(id)
  require every outer in start.stack.lineage(id) { start.layout.triggers[outer].group != group }
  require every card in before.stack.cards {
    after.cards.has(card) or card.group == group or after.lacks_parent_of(card)
  }

  claim after.has(id)

  stays_with_parents(before.stack, after, start.stack.lineage(id), before.stack.level(id))
}

// If `outer` includes its parents, and the innermost cards of `inner`, it has the rest of them too.
proof fn ancestors_are_among(
  before: Hover,
  after: Hover,
  inner: [Text],
  outer: [Text],
  index: Int,
) {
  require 0 <= index < before.stack.cards.size, identical(before.layout, after.layout)
  require after.stack.has_all_parents(outer), every id in outer { after.stack.has(id) }
  require every id in inner { outer.has(id) or before.stack.has_child_among(id, inner) }

  spec id = before.stack.cards[index].id
  claim if inner.has(id) { outer.has(id) }

  decreases before.stack.cards.size - index

  if before.stack.cards.find_where(card => card.parent == id and inner.has(card.id))
      is some(child) {
    ancestors_are_among(before, after, inner, outer, child)
  }
}

// With no new pin, no more cards are held by pins.
proof fn pins_hold_no_more(before: Hover, after: Hover) {
  require identical(before.layout, after.layout), every id in after.pins { before.pins.has(id) }

  claim every id in after.pinned_cards() { before.pinned_cards().has(id) }

  prove every i, card in after.stack.cards {
    if after.pinned_cards().has(card.id) { before.pinned_cards().has(card.id) }
  } by {
    ancestors_are_among(after, before, after.pinned_cards(), before.pinned_cards(), i)
  }
}

// With one new pin, the only other groups that pins hold are those of its lineage.
proof fn pins_hold_a_lineage_more(before: Hover, after: Hover, id: Str) {
  require identical(before.layout, after.layout), before.layout.triggers.has(id)
  require every other in after.pins { before.pins.has(other) or other == id }

  claim every group: Text {
    if after.is_group_pinned(group) {
      before.is_group_pinned(group) or before.is_group_needed_for(id, group)
    }
  }

  prove every i, card in after.stack.cards {
    if after.pinned_cards().has(card.id) {
      before.pinned_cards().has(card.id) or before.layout.lineage(id).has(card.id)
    }
  } by {
    was_pinned_or_needed(before, after, id, i)
  }
}

proof fn was_pinned_or_needed(before: Hover, after: Hover, id: Str, index: Int) {
  spec cards = after.stack.cards
  spec pinned = after.pinned_cards()

  require 0 <= index < cards.size
  require identical(before.layout, after.layout), before.layout.triggers.has(id)
  require every other in after.pins { before.pins.has(other) or other == id }

  spec outer = cards[index].id
  claim if pinned.has(outer) {
    before.pinned_cards().has(outer) or before.layout.lineage(id).has(outer)
  }

  decreases cards.size - index

  if cards.find_where(card => card.parent == outer and pinned.has(card.id)) is some(child) {
    was_pinned_or_needed(before, after, id, child)
  }
}

// A card that isn't closing has a line of nested cards that ends in one that's held.
proof fn is_held_unless_closing(hover: Hover, held: [Text], index: Int) {
  spec cards = hover.stack.cards

  require 0 <= index < cards.size, hover.is_settled(), hover.stack.has_all_parents(held)
  require every card in cards {
    if hover.is_held(card.id) { held.has(card.id) }
  }

  spec id = cards[index].id
  claim hover.closing.has(id) or held.has(id)

  decreases cards.size - index

  if cards.find_where(card => card.parent == id and not hover.closing.has(card.id)) is some(child) {
    is_held_unless_closing(hover, held, child)
  }
}

// Nothing comes due while time passes and no timer runs out.
proof fn stays_settled(before: Hover, after: Hover) {
  require before.needs_no_tick_until(after.now)
  require identical(after, Hover {
    ..before,
    now: after.now,
    warm_groups: after.warm_groups,
    dismissals: after.dismissals,
  })

  claim after.is_settled() and not after.has_pause_to_finish(after.now)
}
