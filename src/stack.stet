// The cards that are open. Every change to them goes through here, so the rules about groups and
// parents hold whatever the timers decide.

pub data Card { id: Text, group: Text, parent: Text? }

// The cards are in the order they opened, and each is drawn over those before it.
pub type Stack { pub readonly cards: List<Card> }
  claim has_one_card_per_group(@cards)
  claim has_parents_first(@cards)
  claim has_unique_ids(@cards)

spec fn has_one_card_per_group(cards: [Card]) -> Bool {
  every i in 0..cards.size {
    every j in 0..i { cards[i].group != cards[j].group }
  }
}

spec fn has_unique_ids(cards: [Card]) -> Bool {
  every i in 0..cards.size {
    every j in 0..i { cards[i].id != cards[j].id }
  }
}

spec fn has_parents_first(cards: [Card]) -> Bool {
  every i, card in cards {
    if card.parent is some(parent) {
      any j in 0..i { cards[j].id == parent }
    }
  }
}

pub fn Stack.new() -> Stack { Stack { cards: [] } }

pub fn Stack.has(self, id: Str) -> Bool { @cards.any(card => card.id == id) }

pub spec fn Stack.lacks_parent_of(self, card: Card) -> Bool {
  card.parent is some(parent) and not @has(parent)
}

// How many cards are under this one. A card that's closed would open on top of them all.
pub spec fn Stack.level(self, id: Str) -> Int {
  @cards.find_where(card => card.id == id) else @cards.size
}

pub spec fn Stack.keeps_order_of(self, before: Stack) -> Bool { is_in_order(@cards, before) }

spec fn is_in_order(cards: [Card], before: Stack) -> Bool {
  every i in 0..cards.size {
    every j in 0..i { before.level(cards[j].id) < before.level(cards[i].id) }
  }
}

// Whether the parent of each of these cards is among them too.
pub spec fn Stack.has_all_parents(self, ids: [Text]) -> Bool {
  every card in @cards {
    if ids.has(card.id) and card.parent is some(parent) { ids.has(parent) }
  }
}

pub spec fn Stack.has_child_among(self, id: Str, ids: [Text]) -> Bool {
  any card in @cards { card.parent == id and ids.has(card.id) }
}

// Puts a card on top, and closes the one that its group had. It does nothing if the card is open
// already, or its parent isn't.
pub fn Stack.open(edit self, take card: Card) {
  claim every other in @cards { other == old card or (old @cards).has(other) }
  claim @keeps_order_of(old self)
  claim @has(old card.id) or @lacks_parent_of(old card)
  claim every other in old @cards {
    @cards.has(other) or other.group == old card.group or @lacks_parent_of(other)
  }

  if @has(card.id) or is_orphan(card, @cards) { return }

  @close_where(other => other.group == card.group)
  if not is_orphan(card, @cards) { @cards.push(card) }
}

// Closes the chosen cards, and all that are nested in them.
pub fn Stack.close_where(edit self, should_close: pure fn(Card) -> Bool) {
  claim every card in @cards { (old @cards).has(card) and not should_close(card) }
  claim if (every card in old @cards { not should_close(card) }) { @cards == old @cards }
  claim @keeps_order_of(old self)
  claim every card in old @cards {
    @cards.has(card) or should_close(card) or @lacks_parent_of(card)
  }

  // A card stays unless it's chosen, or one that's under it is.
  claim every i, card in old @cards {
    @cards.has(card) or any j in 0..=i { should_close((old @cards)[j]) }
  }

  var kept = List<Card>()
  for at, card in @cards {
    // The cards that have been kept so far make a valid stack by themselves.
    invariant has_one_card_per_group(kept) and has_parents_first(kept) and has_unique_ids(kept)
    invariant kept == @cards[..at] or any j in 0..at { should_close(@cards[j]) }

    invariant every other in kept { @cards[..at].has(other) and not should_close(other) }
    invariant every other in @cards[..at] {
      kept.has(other) or should_close(other) or is_orphan(other, kept)
    }

    if not should_close(card) and not is_orphan(card, kept) { kept.push(card) }
  }

  @cards = kept
}

// Lists an open card and the cards that it's nested in. It's empty for a card that's closed.
pub fn Stack.lineage(self, id: Str) -> List<Text> {
  claim every other in result { @has(other) }
  claim result.has(id) == @has(id)
  claim @has_all_parents(result)
  claim every other in result { other == id or @has_child_among(other, result) }

  var ids = List<Text>(), next: Text? = id
  for at, card in reverse @cards {
    // The next card to list is always further down.
    invariant every other in ids { @cards[at..].any(done => done.id == other) }
    invariant if ids.is_empty() {
      next == id and not @cards[at..].any(done => done.id == id)
    } else {
      ids.has(id)
    }

    invariant if not ids.is_empty() and next is some(parent) {
      @cards[..at].any(other => other.id == parent) and @has_child_among(parent, ids)
    }

    invariant every other in @cards {
      if ids.has(other.id) and other.parent is some(parent) { ids.has(parent) or next == parent }
    }

    if next == card.id {
      ids.push(card.id)
      next = card.parent
    }
  }

  ids
}

// Lists these open cards and all that they're nested in.
pub fn Stack.lineages(self, ids: Set<Text>) -> List<Text> {
  claim every other in result { @has(other) }
  claim every id in ids { result.has(id) == @has(id) }
  claim @has_all_parents(result)
  claim every other in result { ids.has(other) or @has_child_among(other, result) }

  var all = List<Text>(), parents = List<Text>()
  for at, card in reverse @cards {
    // A card's children are all above it, so they've been seen by the time that it is.
    invariant parents.size <= all.size <= @cards.size - at
    invariant every other in all { @cards[at..].any(done => done.id == other) }
    invariant every done in @cards[at..] {
      all.has(done.id) == (ids.has(done.id) or parents.has(done.id))
    }

    invariant every other in @cards {
      if all.has(other.id) and other.parent is some(parent) { parents.has(parent) }
    }

    invariant every parent in parents { @has_child_among(parent, all) }

    if ids.has(card.id) or parents.has(card.id) {
      all.push(card.id)
      if card.parent is some(parent) { parents.push(parent) }
    }
  }

  all
}

fn is_orphan(card: Card, open: [Card]) -> Bool {
  card.parent is some(parent) and not open.any(other => other.id == parent)
}
