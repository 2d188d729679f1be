// What each event does, in order. Each brings the dismissals up to date once the pointer or the
// focus has moved, and before any card opens, so a dismissal sees each time that its trigger is
// hidden.
part of hovercards

fn Hover.on_move(edit self, point: Point) {
  proved require @is_warmth_up_to_date()

  claim @has_taken_in(old self, :pointer_moved(point))

  @move_pointer(point)
  @update_dismissals(:moved)
}

fn Hover.on_press(edit self, point: Point) {
  claim @has_taken_in(old self, :pressed(point)) by {
    prove @has_secured_held_cards(old self, :pressed(point))
  }

  @move_pointer(point)
  @update_dismissals(:moved)
  prove @pointer_target() == (old self).target_at(point)
    and @pointed_cards() == (old self).cards_held_by((old self).target_at(point))
  @press()
}

fn Hover.on_pointer_left(edit self) {
  claim @has_taken_in(old self, :pointer_left)

  @pointer = none
  @crossings.clear()
  @update_dismissals(:resting)
}

fn Hover.on_focus(edit self, id: Text) {
  claim @has_taken_in(old self, :focus(id))

  @move_focus(:trigger(id))
  @update_dismissals(:resting)
  if @can_open(id) { @open(id) }
  @give_way_to_focus()
}

fn Hover.on_focus_in_card(edit self, id: Text) {
  claim @has_taken_in(old self, :focus_in_card(id))

  @move_focus(:card(id))
  @update_dismissals(:resting)
  @give_way_to_focus()
}

fn Hover.on_blur(edit self) {
  claim @has_taken_in(old self, :blur)

  @focus = none
  @update_dismissals(:resting)
}

fn Hover.on_escape(edit self) {
  claim @has_taken_in(old self, :escape)

  @dismiss_top_card()
  @update_dismissals(:resting)
}

fn Hover.on_request(edit self, id: Text) {
  spec event = Event.requested(id)
  spec asked = (old self).granted_request(event)

  claim if asked is none { identical(self, (old self).after_tick()) } else { @pins.has(id) }
  claim @has_taken_in(old self, event) by {
    prove (old self).is_covered_for(asked) or @keeps_surface_of(old self)
    prove if old @pause is some(pause) and (old self).is_undisturbed(event, pause, @pointer, @now) {
      @pointer_target() == :trigger(pause.id)
    }

    prove @has_the_right_pause(old self, event)
    prove @has_secured_held_cards(old self, event)
  }

  @on_tick()
  prove asked == if @lineage_to_open(id) is none { none } else { some(id) }
  if @lineage_to_open(id) is some(lineage) { @open_lineage_and_pin(id, lineage) }
}

// The layout may have changed.
fn Hover.on_tick(edit self) {
  claim @has_taken_in(old self, :tick)
  claim @has_the_cards_of(old self)
  claim every id: Text { @is_escaped(id) == (old self).stays_escaped(id) }

  @update_dismissals(:resting)
}
