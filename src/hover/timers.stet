// Keeps the time, does what has come due, and works out when something next will.
part of hovercards

// An input event is often stamped a little before a timer that was delivered ahead of it, so the
// clock never goes back.
fn Hover.advance_clock(edit self, at: Time) {
  claim @now == max(old @now, at)
  claim @has_advanced_from(old self)
  claim @is_warmth_up_to_date()

  @now = max(@now, at)
  @update_warmth()
  prove every id: Text { @stays_escaped(id) == (old self).stays_escaped(id) }
  proof if (old self).needs_no_tick_until(@now) { stays_settled(old self, self) }
}

fn Hover.do_what_is_due(edit self) {
  claim @is_settled() and @is_focus_showing()
  claim every id in @pinned_cards() { not @closing.has(id) }
  claim @has_done_what_was_due(old self) by {
    prove @has_finished_any_pause(old self)
    prove @has_closed_only_abandoned_cards(old self)
    prove @has_put_nothing_off(old self)
    prove @keeps_dismissals_of(old self)
  }

  @finish_pause()
  proof pins_hold_no_more(self, old self)
  prove every card in old @stack.cards {
    if @is_held_by((old self).pointer_target(), card.id) { (old self).pointed_cards().has(card.id) }
  }

  prove every card in old @stack.cards {
    if (old self).is_secured(card.id) { @is_secured(card.id) }
  }

  @close_abandoned_cards()
  @drop_hidden_focus()
}

fn Hover.next_check(self) -> Duration? {
  claim if @is_settled() { @is_next_check(result) }
  claim if @pause is none
      and (every card in @stack.cards {
        @pinned_cards().has(card.id) and not @closing.has(card.id)
      }) {
    result is none
  }

  // A pinned card outlasts a crossing to it, so the stall matters only to a pause that's due.
  pinned = @pinned_cards()
  has_due_pause = @pause is some(pause) and pause.is_due(@now)
  var times = @closing.values()
  times += @crossings.filter_map((id, crossing) => {
    if has_due_pause or not pinned.has(id) { crossing.next_stall(@now) } else { none }
  })

  // A pass holds up only a pause that's due, since by then it may have turned out to be a tremor.
  if @pause is some(pause) {
    timer = if has_due_pause { @after_pass(pause) } else { pause }
    if not timer.is_due(@now) and timer.due_at() is some(at) { times.push(at) }
  }

  times.min()
}
