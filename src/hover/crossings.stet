// Starts and follows the crossings between cards and their triggers. Each is a Crossing.
part of hovercards

// Any move may take the pointer off the cards that it's holding. A plain one has no corridor.
fn Hover.start_crossings(edit self) {
  claim every id: Text { identical(@crossings.get(id), (old self).next_crossing(id)) }

  origin = @pointer else return
  held = @pointed_cards()
  for at, id in held {
    invariant every other: Text {
      identical(
        @crossings.get(other),
        if held[..at].has(other) and not @layout.is_plain(other) {
          some(Crossing(@layout.trigger(other), origin))
        } else {
          (old @crossings).get(other)
        },
      )
    }

    if not @layout.is_plain(id) { @crossings[id] = Crossing(@layout.trigger(id), origin) }
  }
}

// A pointer that's on the top card, or on its way to it, holds the cards around that through it. So
// before it closes, each of those gets a corridor, which holds nothing until the pointer moves.
fn Hover.start_crossings_from_top_card(edit self) {
  claim every id: Text {
    if (old self).crossing_after_escape(id, @now) is some(crossing) {
      identical(@crossings.get(id), some(crossing))
    }
  }

  origin = @pointer else return
  top = @stack.cards.last() else return
  if @card_at(origin) != top.id and not @is_on_its_way_to(top.id) { return }

  lineage = @stack.lineage(top.id)
  for at, id in lineage {
    invariant every other: Text {
      started = if lineage[..at].has(other) {
        (old self).crossing_after_escape(other, @now)
      } else {
        none
      }

      identical(@crossings.get(other), started else (old @crossings).get(other))
    }

    trigger = @layout.trigger(id)
    if not trigger.card.contains(origin) and not @is_on_its_way_to(id) {
      @crossings[id] = Crossing(trigger, origin)
    }
  }
}

fn Hover.follow_crossings(edit self, point: Point) {
  claim every id, was in old @crossings {
    if @now < @now + @settings.corridor_timeout
        and was.is_on_course(@layout.triggers[id], point, @settings.jitter, @now) {
      @is_crossing_to(id, @now) or @pointed_cards().has(id)
    }
  }

  reached = @pointed_cards()
  @crossings.retain((id, _) => not reached.has(id))
  for id, edit crossing in @crossings {
    invariant every other, was in old @crossings {
      if not reached.has(other) {
        @crossings.get(other) is some(kept)
          and if _rest.has(other) {
            identical(kept, was)
          } else {
            not (@now < @now + @settings.corridor_timeout
                and was.is_on_course(@layout.triggers[other], point, @settings.jitter, @now))
              or kept.is_under_way(@now)
          }
      }
    }

    crossing.follow(@layout.trigger(id), point, @settings.jitter, @now + @settings.corridor_timeout)
  }
}

fn Hover.is_on_its_way_to(self, id: Str) -> Bool {
  @crossings.get(id) is some(crossing) and crossing.is_under_way(@now)
}

fn Hover.is_crossing(self) -> Bool { @crossings.any((_, crossing) => crossing.is_under_way(@now)) }
