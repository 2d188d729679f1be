// Follows the keyboard's focus.
part of hovercards

// What's hidden can't take the focus even for a moment, or a dismissal would count that as a visit.
// Nor can the inside of a plain tooltip.
fn Hover.move_focus(edit self, take target: Target) {
  is_in_tooltip = target is :card(id) and @layout.is_plain(id)
  @focus = if @is_showing(target) and not is_in_tooltip { target } else { none }
}

// The focus moved last, so a pause that began earlier mustn't replace a card that it holds.
fn Hover.give_way_to_focus(edit self) {
  pause = @pause else return
  if @cards_held_by(@focus).any(id => @layout.trigger(id).group == pause.group) { @pause = none }
}

// A browser sends no blur when the focused element is removed. If the focus were remembered, it
// would hold the card open for good the next time that it opened.
fn Hover.drop_hidden_focus(edit self) {
  claim if (old self).is_settled() { @is_settled() }
  claim @is_focus_showing() and (@focus is none or @focus == old @focus)
  claim @keeps_dismissals_of(old self)

  if @focus is some(target) and not @is_showing(target) {
    @focus = none
    @update_dismissals(:resting)
  }
}

// This can't wait for the next event, since the id may be registered again by then. An app that
// does that may also restore the focus, which mustn't end a dismissal.
fn Hover.drop_removed_focus(edit self) {
  if @focus is some(target) and not @is_showing(target) {
    if target is :trigger(id) and edit @dismissals.get(id) is some(dismissal) {
      dismissal.lose_focus()
    }

    @focus = none
  }
}

fn Hover.is_focus_on(self, id: Str) -> Bool { @focus is some(:trigger(focused)) and focused == id }
