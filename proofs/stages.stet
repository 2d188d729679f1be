// The proof of `Hover.handle`, which has three stages: the clock advances, the event is taken in,
// and whatever is due is done. Each function proves its own stage, and one lemma shows that the
// stages add up to the rules. That reads none of their code, so an edit reopens only its own stage.
part of hovercards

proof fn stages_keep_the_rules(
  before: Hover,
  advanced: Hover,
  ready: Hover,
  after: Hover,
  event: Event,
) {
  require advanced.has_advanced_from(before)
  require ready.has_taken_in(advanced, event)
  require after.has_done_what_was_due(ready)

  claim after.follows_the_pointer(before, event)
  claim after.forgets_what_has_left(before, event)
  claim after.opens_only_with_cause(before, event)
  claim after.opens_nothing_during_a_pass(before, event)
  claim after.pauses_only_on_a_trigger(before, event)
  claim after.begins_a_pause(before, event)
  claim after.finishes_a_pause(before, event)
  claim after.warms_only_open_groups(before, event)
  claim after.keeps_pointed_cards(before, event)
  claim after.keeps_crossed_cards(before, event)
  claim after.keeps_pinned_cards(before, event)
  claim after.press_closes_the_rest(before, event)
  claim after.press_dismisses_or_pins(before, event)
  claim after.request_opens_and_pins(before, event)
  claim after.request_leaves_the_focus(before, event)
  claim after.request_closes_only_replaced_cards(before, event)
  claim after.pins_only_with_cause(before, event)
  claim after.escape_dismisses_the_top_card(before, event)
  claim after.escape_leaves_a_way_back(before, event)
  claim after.dismisses_only_with_cause(before, event)
  claim after.ends_dismissals_only_with_cause(before, event)
  claim after.moves_leave_and_enter(before, event)
  claim after.resting_neither_leaves_nor_enters(before, event)
  claim after.tick_puts_nothing_off(before, event)
  claim after.early_tick_changes_no_card(before, event)
  claim not after.has_pause_to_finish(after.now)

  unfold advanced.has_advanced_from(before)
  unfold ready.has_taken_in(advanced, event)
  unfold after.has_done_what_was_due(ready)
}

// The first stage

spec fn Hover.has_advanced_from(self, before: Hover) -> Bool {
  opaque

  identical(self, Hover { ..before, now: @now, warm_groups: @warm_groups })
    and before.now <= @now
    and (every group: Text { @warm_groups.get(group) == before.warm_until(group, @now) })
    and (if before.needs_no_tick_until(@now) { @is_settled() and not @has_pause_to_finish(@now) })
    // The terms mean what they did.
    and @has_the_cards_of(before)
    and every event: Event { @granted_request(event) == before.granted_request(event) }
}

// The second stage

// `before` has its clock advanced, and `self` has taken in the event but done nothing that's due.
spec fn Hover.has_taken_in(self, before: Hover, event: Event) -> Bool {
  opaque

  identical(@settings, before.settings)
    and identical(@layout, before.layout)
    and @now == before.now
    // These rules hold already.
    and @follows_the_pointer(before, event)
    and @forgets_what_has_left(before, event)
    and @keeps_pinned_cards(before, event)
    and @press_closes_the_rest(before, event)
    and @press_dismisses_or_pins(before, event)
    and @request_opens_and_pins(before, event)
    and @pins_only_with_cause(before, event)
    and @escape_dismisses_the_top_card(before, event)
    and @escape_leaves_a_way_back(before, event)
    and @dismisses_only_with_cause(before, event)
    and @ends_dismissals_only_with_cause(before, event)
    and @moves_leave_and_enter(before, event)
    and @resting_neither_leaves_nor_enters(before, event)
    // The others need these.
    and @has_opened_only_on_demand(before, event)
    and @has_the_right_pause(before, event)
    and @has_secured_held_cards(before, event)
    and @has_left_the_rest_alone(before, event)
}

// Whether the terms about cards mean the same for both. That follows from their having the same
// layout, stack, pins and pointer, but it saves the prover from working that out in each rule.
spec fn Hover.has_the_cards_of(self, before: Hover) -> Bool {
  (every point: Point { @card_at(point) == before.card_at(point) })
    and (every pointer: Point? { @target_at(pointer) == before.target_at(pointer) })
    and (every group: Text { @is_group_pinned(group) == before.is_group_pinned(group) })
    and every asked: Text? {
      @is_covered_for(asked) == before.is_covered_for(asked) and every id: Text {
        @is_replaced_for(asked, id) == before.is_replaced_for(asked, id)
      }
    }
}

spec fn Hover.has_opened_only_on_demand(self, before: Hover, event: Event) -> Bool {
  every card in @stack.cards {
    before.stack.cards.has(card)
      or before.is_called_for(event, card.id)
      or (before.is_pressed_to_pin(event, card.id) and @is_pointer_on(card.id))
  }
}

// Any pause is one that's allowed, and one that has to begin or carry on is there to be finished.
spec fn Hover.has_the_right_pause(self, before: Hover, event: Event) -> Bool {
  (if @pause is some(pause) {
    event is not :escape and before.allows_pause(event, pause, @now)
  })
    and (if before.pause_begun_by(event, @now) is some(pause) { @can_finish(before, pause) })
    and (if before.pause is some(pause) and before.is_undisturbed(event, pause, @pointer, @now) {
      @can_finish(before, pause)
    })
}

// Whether this pause is under way, and no new pin holds its group.
spec fn Hover.can_finish(self, before: Hover, pause: Pause) -> Bool {
  @pause == pause
    and @is_pausing(pause)
    and (if @is_group_pinned(pause.group) { before.is_group_pinned(pause.group) })
}

// The cards that have to stay are held by something that the timers respect.
spec fn Hover.has_secured_held_cards(self, before: Hover, event: Event) -> Bool {
  every card in before.stack.cards {
    if before.is_pointed_at_through(event, card.id, @pointer)
        or before.is_crossed_to_through(event, card.id, @now) {
      @is_secured(card.id)
    }
  }
}

// Whether this card is open, and held by the pointer, a crossing or a pin.
spec fn Hover.is_secured(self, id: Str) -> Bool {
  @stack.has(id)
    and (@is_held_by(@pointer_target(), id)
      or @pointed_cards().has(id)
      or @is_crossing_to(id, @now)
      or @pinned_cards().has(id))
}

spec fn Hover.has_left_the_rest_alone(self, before: Hover, event: Event) -> Bool {
  (every id, _ in @dismissals { @layout.triggers.has(id) })
    and (every group: Text {
      @warm_groups.get(group) == before.warm_groups.get(group) or @has_cooled(before, event, group)
    })
    and (if event is :tick {
      identical(self, Hover { ..before, dismissals: @dismissals })
        and (if before.is_settled() { @is_settled() })
    })
    and (if event is :requested(_) {
      @focus == before.focus
        and @pause == before.pause
        and (every id, deadline in @closing { before.closing.get(id) == deadline })
        and every card in before.stack.cards {
          @stack.has(card.id) or before.is_replaced_for(before.granted_request(event), card.id)
        }
    })
}

// What a refused request has to leave too.
spec fn Hover.after_tick(self) -> Hover {
  var next = self
  next.on_tick()
  next
}

// The third stage

spec fn Hover.has_done_what_was_due(self, before: Hover) -> Bool {
  opaque

  identical(self, Hover {
    ..before,
    stack: @stack,
    focus: @focus,
    pause: @pause,
    pins: @pins,
    crossings: @crossings,
    closing: @closing,
    dismissals: @dismissals,
  })
    and @has_finished_any_pause(before)
    and @has_closed_only_abandoned_cards(before)
    and @has_put_nothing_off(before)
    and @keeps_dismissals_of(before)
    and @focus
      == if before.focus is some(target) and @is_showing(target) { some(target) } else { none }
}

// Only a ripe pause has opened a card, and a pause is left only if it has to wait.
spec fn Hover.has_finished_any_pause(self, before: Hover) -> Bool {
  (every card in @stack.cards {
    before.stack.cards.has(card)
      or (before.pause is some(pause)
        and (pause.id == card.id and pause.group == card.group)
        and (@is_ripe(pause, @now) and @is_pointer_on(card.id)))
  })
    and (if @pause is some(pause) {
      before.pause == pause
        and @is_pausing(pause)
        and not @is_group_pinned(pause.group)
        and (not @is_ripe(pause, @now) or @is_crossing())
    })
    and (if before.pause is some(pause) and before.is_pausing(pause) {
      @stack.has(pause.id) or @pause == pause or before.is_group_pinned(pause.group)
    })
}

spec fn Hover.has_closed_only_abandoned_cards(self, before: Hover) -> Bool {
  is_idle = before.is_settled() and not before.has_pause_to_finish(@now)
  (if is_idle or before.has_no_pause_or_closing_due(@now) { @stack.cards == before.stack.cards })
    and (every id: Text { @pins.has(id) == before.pins.has(id) })
    and every card in before.stack.cards {
      if before.is_secured(card.id) { @stack.has(card.id) }
    }
}

// The crossings and the closings that are left are as they were.
spec fn Hover.has_put_nothing_off(self, before: Hover) -> Bool {
  (every id, crossing in @crossings { identical(before.crossings.get(id), some(crossing)) })
    and (every id, crossing in before.crossings {
      if before.pause is none and @stack.has(id) { identical(@crossings.get(id), some(crossing)) }
    })
    and (if before.has_no_pointer() { @has_no_pointer() })
    and every id, deadline in before.closing { (@closing.get(id) else deadline) == deadline }
}
