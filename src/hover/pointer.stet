// Follows the pointer as it moves.
part of hovercards

// Only a move starts a pause. A trigger that scrolls under a resting pointer wasn't asked for.
fn Hover.move_pointer(edit self, point: Point) {
  claim every card in @stack.cards {
    if (old self).is_on_course(card.id, point, @now) {
      @is_crossing_to(card.id, @now) or @pointed_cards().has(card.id)
    }
  }

  // A pause either starts now, or carries on through a move that isn't fast.
  claim if @pause is some(pause) {
    (old @pause == pause and (old @speedometer).pace(point, @now) is not :fast)
      or (pause.since == @now
        and @layout.triggers.get(pause.id) is some(trigger)
        and pause.group == trigger.group
        and pause.delay == @open_delay(trigger.group))
  }

  previous = @pointer_target()
  @start_crossings()
  @pointer = point
  @follow_crossings(point)
  pace = @speedometer.record(point, @now)

  some(:trigger(id)) = @pointer_target() else {
    @landed_on = none
    @pause = none
    return
  }

  @landed_on = id
  if previous != :trigger(id) or pace is :fast or (pace is :slow and @pause is none) {
    @start_pause(id)
  }
}

fn Hover.is_pointer_in(self, area: Rect) -> Bool {
  @pointer is some(point) and area.contains(point)
}
