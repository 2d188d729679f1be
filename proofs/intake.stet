// The halfway point of the proof of `Hover.handle`. Each event's function proves `has_taken_in` by
// itself, and `handle` then only has to show that the timers turn that into its rules.
//
// Here `before` has its clock and its warm groups up to date, and `self` has taken in the event but
// done nothing that's due.
part of hovercards

spec fn Hover.has_taken_in(self, before: Hover, event: Event) -> Bool {
  // These rules hold already.
  @follows_the_pointer(before, event)
    and @forgets_what_has_left(before, event)
    and @keeps_pinned_cards(before, event)
    and @press_closes_the_rest(before, event)
    and @press_dismisses_or_pins(before, event)
    and @request_opens_and_pins(before, event)
    and @pins_only_with_cause(before, event)
    and @escape_dismisses_the_top_card(before, event)
    and @escape_leaves_a_way_back(before, event)
    and @dismisses_only_with_cause(before, event)
    and @ends_dismissals_only_with_cause(before, event)
    and @moves_leave_and_enter(before, event)
    and @resting_neither_leaves_nor_enters(before, event)
    // The others need these.
    and @has_opened_only_on_demand(before, event)
    and @has_the_right_pause(before, event)
    and @has_secured_held_cards(before, event)
    and @has_left_the_rest_alone(before, event)
}

// Whether the terms about cards mean the same for both. That follows from their having the same
// layout, stack, pins and pointer, but it saves the prover from working that out in each rule.
spec fn Hover.has_the_cards_of(self, before: Hover) -> Bool {
  (every point: Point { @card_at(point) == before.card_at(point) })
    and (every pointer: Point? { @target_at(pointer) == before.target_at(pointer) })
    and (every group: Text { @is_group_pinned(group) == before.is_group_pinned(group) })
    and every asked: Text? {
      @is_covered_for(asked) == before.is_covered_for(asked) and every id: Text {
        @is_replaced_for(asked, id) == before.is_replaced_for(asked, id)
      }
    }
}

spec fn Hover.has_opened_only_on_demand(self, before: Hover, event: Event) -> Bool {
  every card in @stack.cards {
    before.stack.cards.has(card)
      or before.is_called_for(event, card.id)
      or (before.is_pressed_to_pin(event, card.id) and @is_pointer_on(card.id))
  }
}

// Any pause is one that's allowed, and one that has to begin or carry on is there to be finished.
spec fn Hover.has_the_right_pause(self, before: Hover, event: Event) -> Bool {
  (if @pause is some(pause) {
    event is not :escape and before.allows_pause(event, pause, @now)
  })
    and (if before.pause_begun_by(event, @now) is some(pause) { @can_finish(before, pause) })
    and (if before.pause is some(pause) and before.is_undisturbed(event, pause, @pointer, @now) {
      @can_finish(before, pause)
    })
}

spec fn Hover.can_finish(self, before: Hover, pause: Pause) -> Bool {
  @pause == pause
    and @is_pausing(pause)
    and (if @is_group_pinned(pause.group) { before.is_group_pinned(pause.group) })
}

// The cards that have to stay are held by something that the timers respect.
spec fn Hover.has_secured_held_cards(self, before: Hover, event: Event) -> Bool {
  every card in before.stack.cards {
    if before.is_pointed_at_through(event, card.id, @pointer)
        or before.is_crossed_to_through(event, card.id, @now) {
      @is_secured(card.id)
    }
  }
}

// Whether this card is open, and held by the pointer, a crossing or a pin.
spec fn Hover.is_secured(self, id: Str) -> Bool {
  @stack.has(id)
    and (@is_held_by(@pointer_target(), id)
      or @pointed_cards().has(id)
      or @is_crossing_to(id, @now)
      or @pinned_cards().has(id))
}

spec fn Hover.has_left_the_rest_alone(self, before: Hover, event: Event) -> Bool {
  (every id, _ in @dismissals { @layout.triggers.has(id) })
    and (every group: Text {
      @warm_groups.get(group) == before.warm_groups.get(group) or @has_cooled(before, event, group)
    })
    and (if event is :tick {
      identical(self, Hover { ..before, dismissals: @dismissals })
        and (if before.is_settled() { @is_settled() })
    })
    and (if event is :requested(_) {
      @focus == before.focus
        and @pause == before.pause
        and (every id, deadline in @closing { before.closing.get(id) == deadline })
        and every card in before.stack.cards {
          @stack.has(card.id) or before.is_replaced_for(before.granted_request(event), card.id)
        }
    })
}

spec fn Hover.after_tick(self) -> Hover {
  var next = self
  next.on_tick()
  next
}
