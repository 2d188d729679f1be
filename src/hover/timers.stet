// Keeps the time, does what has come due, and works out when something next will.
part of hovercards

// An input event is often stamped a little before a timer that was delivered ahead of it, so the
// clock never goes back.
fn Hover.advance_clock(edit self, at: Time) {
  claim @now == max(old @now, at)
  claim @is_warmth_up_to_date()
  claim every group: Text {
    @warm_groups.get(group) == (old self).warm_until(group, @now)
  }

  claim @has_the_cards_of(old self)
  claim every id: Text { @stays_escaped(id) == (old self).stays_escaped(id) }
  claim every event: Event { @granted_request(event) == (old self).granted_request(event) }
  claim if (old self).needs_no_tick_until(@now) { @is_settled() and not @has_pause_to_finish(@now) }

  @now = max(@now, at)
  @update_warmth()
  proof if (old self).needs_no_tick_until(@now) { stays_settled(old self, self) }
}

fn Hover.do_what_is_due(edit self) {
  claim every card in @stack.cards {
    (old @stack.cards).has(card)
      or (old @pause is some(pause)
        and (pause.id == card.id and pause.group == card.group)
        and (@is_ripe(pause, @now) and @is_pointer_on(card.id)))
  }

  claim every id, crossing in @crossings { identical((old @crossings).get(id), some(crossing)) }
  claim every id, crossing in old @crossings {
    if old @pause is none and @stack.has(id) { identical(@crossings.get(id), some(crossing)) }
  }

  claim if (old self).has_no_pointer() { @has_no_pointer() }
  claim if (old self).is_settled() and not (old self).has_pause_to_finish(@now) {
    @stack.cards == old @stack.cards
  }

  claim if (old self).has_no_pause_or_closing_due(@now) { @stack.cards == old @stack.cards }
  claim if old @focus is some(target) and @is_showing(target) { @focus == old @focus }
  claim @is_settled()
  claim every id, deadline in old @closing { (@closing.get(id) else deadline) == deadline }
  claim if @pause is some(pause) {
    old @pause == pause and @is_pausing(pause) and (not @is_ripe(pause, @now) or @is_crossing())
  }

  claim if @pause is some(pause) { not @is_group_pinned(pause.group) }
  claim if old @pause is some(pause) and (old self).is_pausing(pause) {
    @stack.has(pause.id) or @pause == pause or (old self).is_group_pinned(pause.group)
  }

  claim every id: Text { @pins.has(id) == (old @pins).has(id) }
  claim every id in @pinned_cards() { not @closing.has(id) }
  claim @is_focus_showing() and (@focus is none or @focus == old @focus)
  claim @keeps_dismissals_of(old self)

  claim every card in old @stack.cards {
    if (old self).is_secured(card.id) { @stack.has(card.id) }
  }

  @finish_pause()
  spec finished = self
  prove every card in old @stack.cards {
    if @is_held_by((old self).pointer_target(), card.id) { (old self).pointed_cards().has(card.id) }
  }

  prove every card in old @stack.cards {
    if (old self).is_crossing_to(card.id, @now) {
      @is_crossing_to(card.id, @now) and @stack.cards.has(card)
    }
  }

  proof pins_hold_no_more(self, old self)
  @close_abandoned_cards()
  @drop_hidden_focus()
}

fn Hover.next_check(self) -> Duration? {
  claim if @is_settled() { @is_next_check(result) }
  claim if @pause is none
      and (every card in @stack.cards {
        @pinned_cards().has(card.id) and not @closing.has(card.id)
      }) {
    result is none
  }

  // A pinned card outlasts a crossing to it, so the stall matters only to a pause that's due.
  pinned = @pinned_cards()
  has_due_pause = @pause is some(pause) and pause.is_due(@now)
  var times = @closing.values()
  times += @crossings.filter_map((id, crossing) => {
    if has_due_pause or not pinned.has(id) { crossing.next_stall(@now) } else { none }
  })

  // A pass holds up only a pause that's due, since by then it may have turned out to be a tremor.
  if @pause is some(pause) {
    timer = if has_due_pause { @after_pass(pause) } else { pause }
    if not timer.is_due(@now) and timer.due_at() is some(at) { times.push(at) }
  }

  times.min()
}
