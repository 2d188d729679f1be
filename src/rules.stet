// The rules that `Hover.handle` is proved to keep. Nothing here runs.
//
// In each, `self` is the Hover after the event, and `before` is the one before it. A rule about the
// stack is a rule about the answer too, since that lists the stack's cards.
part of hovercards

// At most one card of each group is open.
spec fn Hover.has_one_card_per_group(self, open: [Text]) -> Bool {
  (every id in open { @layout.triggers.has(id) }) and every i in 0..open.size {
    every j in 0..i {
      @layout.triggers[open[i]].group != @layout.triggers[open[j]].group
    }
  }
}

// A card's parent is open too, and under it.
spec fn Hover.has_parents_first(self, open: [Text]) -> Bool {
  every i, id in open {
    @layout.triggers.get(id) is some(trigger)
      and if trigger.parent is some(parent) {
        any j in 0..i { open[j] == parent }
      }
  }
}

// The pointer is where the event left it. Only a move or a press says anything about a pass.
spec fn Hover.follows_the_pointer(self, before: Hover, event: Event) -> Bool {
  match event {
    :pointer_moved(point) | :pressed(point) => identical(@pointer, some(point))
      and identical(@speedometer, before.speedometer.after(point, @now))
    :pointer_left => @pointer is none and identical(@speedometer, before.speedometer)
    else => identical(@pointer, before.pointer) and identical(@speedometer, before.speedometer)
  }
}

// A pointer or a focus that has left holds nothing until it's back.
spec fn Hover.forgets_what_has_left(self, before: Hover, event: Event) -> Bool {
  has_pointer_left = event is :pointer_left or (event is :tick | :blur and before.has_no_pointer())
  has_focus_left = event is :blur
    or (event is :tick and before.focus is none)
    or (event is :focus_in_card(id) and @layout.is_plain(id))
  (if has_pointer_left { @has_no_pointer() }) and (if has_focus_left { @focus is none })
}

// Pauses

// A card opens only for the focus, for a request, or with the pointer on its trigger. Then either a
// pause has run its time and this is no fast move, or its group is warm and `warm_delay` is zero,
// or it's pinnable and has been pressed.
spec fn Hover.opens_only_with_cause(self, before: Hover, event: Event) -> Bool {
  every card in @stack.cards {
    if not before.stack.cards.has(card) and not before.is_called_for(event, card.id) {
      has_paused = before.pause is some(pause)
        and (pause.id == card.id and pause.group == card.group)
        and @now - pause.since >= pause.delay
        and not (event is :pressed(_) or before.is_fast_move(event, @now))
      @is_pointer_on(card.id)
        and (has_paused
          or before.is_instant(event, card.group, @now)
          or before.is_pressed_to_pin(event, card.id))
    }
  }
}

// A pause opens no card until its delay has gone by since the pointer kept up a fast pass.
spec fn Hover.opens_nothing_during_a_pass(self, before: Hover, event: Event) -> Bool {
  every card in @stack.cards {
    is_new = not before.stack.cards.has(card)
    if is_new and not before.is_called_for(event, card.id) and event is not :pressed(_) {
      before.is_instant(event, card.group, @now)
        or (before.pause is some(pause) and not @was_passing_within(pause.delay))
    }
  }
}

// A pause begins with a move, and is shorter only in a warm group. It lasts only while the pointer
// is on its trigger and makes no fast move, and no pin holds its group.
spec fn Hover.pauses_only_on_a_trigger(self, before: Hover, event: Event) -> Bool {
  if @pause is some(pause) {
    before.allows_pause(event, pause, @now)
      and (@is_pointer_on(pause.id) and @is_pausing(pause))
      and not @is_group_pinned(pause.group)
  }
}

// Moving onto a trigger begins a pause, and so does a fast move on it, unless a pin has its group.
spec fn Hover.begins_a_pause(self, before: Hover, event: Event) -> Bool {
  if before.pause_begun_by(event, @now) is some(pause) and not before.is_group_pinned(pause.group) {
    @stack.has(pause.id) or @pause == pause
  }
}

// A pause that isn't interrupted opens its card once it's due, and no crossing or pass holds it up.
spec fn Hover.finishes_a_pause(self, before: Hover, event: Event) -> Bool {
  if before.pause is some(pause)
      and before.is_undisturbed(event, pause, @pointer, @now)
      and not before.is_group_pinned(pause.group)
      and not @stack.has(pause.id) {
    @pause == pause
      and (@now - pause.since < pause.delay or @is_crossing() or @was_passing_within(pause.delay))
  }
}

// An open card warms its group for `warm_period`, and nothing else does. A dismissal can cool it.
spec fn Hover.warms_only_open_groups(self, before: Hover, event: Event) -> Bool {
  every group: Text {
    @warm_groups.get(group) == before.warm_until(group, @now) or @has_cooled(before, event, group)
  }
}

// Cards that stay

// Only the keyboard, or a press that dismisses it, can close the card that the pointer is on, or
// whose trigger it's on, unless a request replaces that card or puts another under the pointer.
spec fn Hover.keeps_pointed_cards(self, before: Hover, event: Event) -> Bool {
  every card in before.stack.cards {
    if before.is_pointed_at_through(event, card.id, @pointer) { @stack.has(card.id) }
  }
}

// A card stays while the pointer is on its way to it, whether that moves on or waits.
spec fn Hover.keeps_crossed_cards(self, before: Hover, event: Event) -> Bool {
  every card in before.stack.cards {
    if before.is_crossed_to_through(event, card.id, @now) { @stack.has(card.id) }
  }
}

// A pinned card stays, and stays pinned, unless there's a press, Escape finds it on top, the focus
// opens a card in a group that a pin holds, or a request replaces it or a card around it.
spec fn Hover.keeps_pinned_cards(self, before: Hover, event: Event) -> Bool {
  is_taken_by_focus = event is :focus(other)
    and before.is_showing(:trigger(other))
    and not before.stack.has(other)
    and not @dismissals.has(other)
    and before.is_group_pinned(before.layout.triggers[other].group)

  every id in before.pins {
    event is :pressed(_)
      or (event is :escape and before.stack.cards.last()?.id == id)
      or is_taken_by_focus
      or before.is_replaced_for(before.granted_request(event), id)
      or (@pins.has(id) and @stack.has(id))
  }
}

// Presses and requests

// A press leaves no pause, and no card but those that the pointer holds there, or that it pins.
spec fn Hover.press_closes_the_rest(self, before: Hover, event: Event) -> Bool {
  if event is :pressed(point) {
    held = before.cards_held_by(before.target_at(point))
    @pause is none and every card in @stack.cards {
      held.has(card.id) or before.pressed_trigger(event) == card.id
    }
  }
}

// A press dismisses a plain tooltip or a pinned card, and cools the group. It pins any other
// pinnable card, unless Escape has dismissed that.
spec fn Hover.press_dismisses_or_pins(self, before: Hover, event: Event) -> Bool {
  if before.pressed_trigger(event) is some(id) {
    if before.is_dismissed_by_press(id) {
      @dismissals.has(id) and not @warm_groups.has(before.layout.triggers[id].group)
    } else if before.layout.is_pinnable(id) {
      @pins.has(id) or (before.dismissals.get(id)?.cause == :escape and @dismissals.has(id))
    } else {
      true
    }
  }
}

// A request opens its card and pins it.
spec fn Hover.request_opens_and_pins(self, before: Hover, event: Event) -> Bool {
  if before.granted_request(event) is some(id) { @stack.has(id) and @pins.has(id) }
}

// Through a request, the focus stays on whatever is still showing.
spec fn Hover.request_leaves_the_focus(self, before: Hover, event: Event) -> Bool {
  if event is :requested(_) {
    @focus == if before.focus is some(target) and @is_showing(target) { some(target) } else { none }
  }
}

// Unless a timer runs out with it, a request closes only the cards that it replaces, and those in
// them.
spec fn Hover.request_closes_only_replaced_cards(self, before: Hover, event: Event) -> Bool {
  every card in before.stack.cards {
    if event is :requested(_) and before.has_no_pause_or_closing_due(@now) {
      @stack.has(card.id) or before.is_replaced_for(before.granted_request(event), card.id)
    }
  }
}

// Only a press on a pinnable trigger or a request pins a card.
spec fn Hover.pins_only_with_cause(self, before: Hover, event: Event) -> Bool {
  every id in @pins {
    before.pins.has(id)
      or before.is_pressed_to_pin(event, id)
      or before.granted_request(event) == id
  }
}

// Dismissals

// Escape dismisses the top card.
spec fn Hover.escape_dismisses_the_top_card(self, before: Hover, event: Event) -> Bool {
  if event is :escape and before.stack.cards.last() is some(top) {
    @dismissals.get(top.id)?.cause == :escape
  }
}

// Escape leaves the pointer a corridor to each card around the one that it's on, or crossing to.
spec fn Hover.escape_leaves_a_way_back(self, before: Hover, event: Event) -> Bool {
  every card in @stack.cards {
    if event is :escape and before.crossing_after_escape(card.id, @now) is some(crossing) {
      identical(@crossings.get(card.id), some(crossing))
    }
  }
}

// Only Escape, or a press on the trigger of a plain tooltip or a pinned card, dismisses a card.
spec fn Hover.dismisses_only_with_cause(self, before: Hover, event: Event) -> Bool {
  every id, _ in @dismissals {
    before.dismissals.has(id) or event is :escape or before.is_pressed_to_dismiss(event, id)
  }
}

// A dismissal ends only when its trigger, having been left, is entered, or when a press or a
// request undoes one by a press. Until then it keeps its cause. The pointer enters only by landing
// on the trigger.
spec fn Hover.ends_dismissals_only_with_cause(self, before: Hover, event: Event) -> Bool {
  every id, was in before.dismissals {
    is_undone = was.cause is :press
      and (before.is_pressed_to_pin(event, id)
        or before.is_needed_for(before.granted_request(event), id))
    if @layout.triggers.has(id) and @dismissals.get(id)?.cause != was.cause and not is_undone {
      pointer_entered = not was.presence.pointer and before.landing_trigger(event) == id
      focus_entered =
        not was.presence.focus and (event == :focus(id) or before.focus == :trigger(id))
      was.was_left and (pointer_entered or focus_entered)
    }
  }
}

// A move onto anything else leaves a dismissed trigger, and a move back then ends the dismissal.
spec fn Hover.moves_leave_and_enter(self, before: Hover, event: Event) -> Bool {
  every id, was in before.dismissals {
    if event is :pointer_moved(_) and @dismissals.get(id) is some(kept) {
      if before.landing_trigger(event) == id {
        was.presence.pointer or not was.was_left
      } else {
        not kept.presence.pointer and (if was.presence.pointer or was.was_left { kept.was_left })
      }
    }
  }
}

// While the pointer rests, it neither leaves nor enters, whatever opens or closes over it.
spec fn Hover.resting_neither_leaves_nor_enters(self, before: Hover, event: Event) -> Bool {
  every id, was in before.dismissals {
    if event is not :pointer_moved(_) | :pressed(_) and @dismissals.get(id) is some(kept) {
      kept.presence.pointer == (was.presence.pointer and @is_pointer_on(id))
    }
  }
}

// Timers

// Neither a pinned card nor its ancestors ask for a check.
spec fn Hover.pins_need_no_check(self, next_check: Duration?) -> Bool {
  is_all_pinned = every card in @stack.cards { @pinned_cards().has(card.id) }
  (every id in @pinned_cards() { not @closing.has(id) })
    and (if @pause is none and is_all_pinned { next_check is none })
}

// A tick doesn't put off a stall or a closing.
spec fn Hover.tick_puts_nothing_off(self, before: Hover, event: Event) -> Bool {
  if event is :tick {
    (every id, crossing in @crossings { identical(before.crossings.get(id), some(crossing)) })
      and every id, deadline in before.closing { (@closing.get(id) else deadline) == deadline }
  }
}

// A tick changes no card unless a timer has run out.
spec fn Hover.early_tick_changes_no_card(self, before: Hover, event: Event) -> Bool {
  if event is :tick and before.needs_no_tick_until(@now) { @stack.cards == before.stack.cards }
}
