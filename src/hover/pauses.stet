// Times a pause on a trigger, which is shorter while the trigger's group is warm.
part of hovercards

// The pointer is pausing on this trigger, whose card opens if the pause lasts for the delay. A
// deadline wouldn't do in place of the two, since near the end of Duration's range it would come
// early. The delay is only right for this group, and the id may be registered again in another.
type Pause { id: Text, group: Text, since: Time, delay: Delay }

// A pause is due once its delay has gone by. It may not be ripe yet.
fn Pause.is_due(self, now: Time) -> Bool { now - @since >= @delay }

// Returns none if that would be past the end of Duration's range.
fn Pause.due_at(self) -> Duration? {
  at = @since + @delay
  if @is_due(at) { at } else { none }
}

fn Hover.start_pause(edit self, take id: Text) {
  require @layout.triggers.has(id)

  group = @layout.trigger(id).group
  @pause = Pause { id, group, since: @now, delay: @open_delay(group) }
}

// A pause is ripe once its delay has also gone by since the pointer last kept up a fast pass. A
// pass can take longer than the delay to leave the jitter, and so make no fast move in that time.
fn Hover.is_ripe(self, pause: Pause, at: Time) -> Bool { @after_pass(pause).is_due(at) }

// This is the pause as it would be had it begun with the pass's last move.
fn Hover.after_pass(self, pause: Pause) -> Pause {
  Pause { ..pause, since: max(pause.since, @speedometer.passing_at() else pause.since) }
}

// Drops a pause that can no longer open anything, and opens the card of one that's ripe. A trigger
// that the pointer is only crossing, on its way to a card, has to wait.
fn Hover.finish_pause(edit self) {
  claim every other, crossing in @crossings {
    identical((old @crossings).get(other), some(crossing))
  }

  claim every id, deadline in old @closing {
    if @stack.has(id) { @closing.get(id) == deadline }
  }

  claim if not (old self).has_pause_to_finish(@now) {
    identical(self, Hover { ..old self, pause: @pause })
  }

  claim if (old self).is_crossing() {
    identical(@stack, old @stack) and identical(@crossings, old @crossings)
  }

  claim if @pause is some(pause) {
    identical(self, old self)
      and @is_pausing(pause)
      and not @is_group_pinned(pause.group)
      and (not @is_ripe(pause, @now) or @is_crossing())
  }

  claim if old @pause is some(pause) and (old self).is_pausing(pause) {
    @pause == pause
      or (old self).is_group_pinned(pause.group)
      or (@stack.has(pause.id) and @is_held_by(@pointer_target(), pause.id))
  }

  claim every id: Text { @pins.has(id) == (old @pins).has(id) }
  claim every id in (old self).pointed_cards() { @pointed_cards().has(id) }
  claim every card in old @stack.cards {
    if @is_held_by((old self).pointer_target(), card.id) { @stack.cards.has(card) }
  }

  claim identical(@stack, old @stack)
    or (old @pause is some(pause)
      and @stack.has(pause.id)
      and (old self).pointer_target() == :trigger(pause.id)
      and @is_held_by(@pointer_target(), pause.id))
  claim every card in @stack.cards {
    (old @stack.cards).has(card)
      or (old @pause is some(pause)
        and (pause.id == card.id and pause.group == card.group)
        and (@is_ripe(pause, @now) and @is_pointer_on(card.id)))
  }

  pause = @pause else return
  is_on_trigger =
    @pointer_target() == :trigger(pause.id) and @layout.trigger(pause.id).group == pause.group
  if not is_on_trigger or not @can_open(pause.id) or @is_group_pinned(pause.group) {
    @pause = none
  } else if @is_ripe(pause, @now) and not @is_crossing() {
    spec opened = pause.id
    @open(pause.id)
    prove @is_held_by(@pointer_target(), opened) and @pointed_cards().has(opened)
    prove every card in old @stack.cards {
      if @is_held_by(:trigger(opened), card.id) { @pointed_cards().has(card.id) }
    }

    prove every i, card in old @stack.cards {
      if (old self).pointed_cards().has(card.id) { @pointed_cards().has(card.id) }
    } by {
      ancestors_are_among(old self, self, (old self).pointed_cards(), @pointed_cards(), i)
    }

    @pause = none
  }
}

// This runs before an event closes anything, since the open cards have been showing until now.
fn Hover.update_warmth(edit self) {
  claim every group: Text {
    @warm_groups.get(group) == (old self).warm_until(group, @now)
  }

  for at, card in @stack.cards {
    invariant every group: Text {
      is_open = @stack.cards[..at].any(other => other.group == group)
      @warm_groups.get(group)
        == if is_open { @now + @settings.warm_period } else { (old @warm_groups).get(group) }
    }

    @warm_groups[card.group] = @now + @settings.warm_period
  }

  @warm_groups.retain((_, until) => @now <= until)
}

fn Hover.cool_group_of(edit self, id: Str) {
  require @layout.triggers.has(id)

  @warm_groups.swap_remove(@layout.trigger(id).group)
}

fn Hover.open_delay(self, group: Str) -> Delay {
  cold = @settings.open_delay
  if @warm_groups.has(group) { min(@settings.warm_delay, cold) } else { cold }
}
