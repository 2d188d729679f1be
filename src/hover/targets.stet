// Works out what the pointer or the focus is on, and which cards that holds open.
part of hovercards

// What the pointer or the focus is on. Both cases hold a trigger's id.
type Target = trigger(Text) | card(Text)

fn Hover.pointer_target(self) -> Target? { @target_at(@pointer) }

// A card hides whatever is under it, and a nested trigger is cut off at its parent card's edges.
fn Hover.target_at(self, pointer: Point?) -> Target? {
  // A plain tooltip hides nothing. A trigger is found wherever it's in the top one of the other
  // cards, or on the page with none of them over it. Failing that, the card is.
  claim every _, trigger in @layout.triggers {
    if pointer is some(point)
        and trigger.area.contains(point)
        and trigger.parent == @card_at(point) {
      result is some(:trigger(_))
    }
  }

  claim if pointer is some(point) {
    match result {
      some(:trigger(id)) => @layout.trigger_at(point, @card_at(point)) == id
      some(:card(id)) => @card_at(point) == id
      none => @card_at(point) is none
    }
  }

  point = try pointer
  top = @card_at(point)
  if @layout.trigger_at(point, top) is some(id) { :trigger(id) } else { :card(try top) }
}

fn Hover.card_at(self, point: Point) -> Text? {
  // It's the top one of the cards that cover the point, apart from plain tooltips.
  claim if result is some(top) {
    @stack.has(top) and not @layout.is_plain(top) and @layout.triggers[top].card.contains(point)
  }

  claim every card in @stack.cards {
    if not @layout.is_plain(card.id) and @layout.triggers[card.id].card.contains(point) {
      result is some(top) and @stack.level(card.id) <= @stack.level(top)
    }
  }

  @stack.cards.last_where(card => @layout.trigger(card.id).hides(point))?.id
}

fn Hover.is_showing(self, target: Target) -> Bool {
  match target {
    :card(id) => @stack.has(id)
    :trigger(id) => {
      trigger = @layout.triggers.get(id) else return false
      parent = trigger.parent else return true
      @stack.has(parent)
    }
  }
}

fn Hover.pointed_cards(self) -> List<Text> { @cards_held_by(@pointer_target()) }

fn Hover.cards_held_by(self, target: Target?) -> List<Text> {
  claim every id in result { @stack.has(id) }
  claim @stack.has_all_parents(result)
  claim every card in @stack.cards {
    if @is_held_by(target, card.id) { result.has(card.id) }
  }

  claim every id in result {
    @is_held_by(target, id) or @stack.has_child_among(id, result)
  }

  match target {
    some(:card(id)) => @stack.lineage(id)
    some(:trigger(id)) if @stack.has(id) => @stack.lineage(id)
    some(:trigger(id)) => {
      parent = @layout.triggers.get(id)?.parent else return []
      @stack.lineage(parent)
    }
    none => []
  }
}
