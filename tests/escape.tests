import hovercards { Event, Hover, Point, Rect, Settings, Trigger }
import ./driver { idle, point_at, replay, rest, steady }
import ./pages {
  above_toolbar, below_toolbar, hover_page, in_ada_card, in_badge_card, in_bold_card, in_club_card,
  in_kim_card, left_on_club, low_on_bold, mixed_page, on_ada, on_badge, on_bold, on_club, on_italic,
  on_kim, on_nothing, on_team, on_underline,
}

test "a dismissed card stays closed until the pointer leaves and comes back" {
  var hover = hover_page()
  _ = rest(edit hover, on_bold, 0s)
  expect hover.handle(1s, :escape) == idle
  expect hover.handle(2s, :pointer_moved(low_on_bold)) == idle
  expect hover.handle(3s, :focus("bold")) == idle
  expect hover.handle(4s, each(:pointer_moved(below_toolbar), :pointer_left)) == idle
  expect rest(edit hover, on_bold, 5s) == ["bold"]
}

test "a dismissed card stays closed until the focus leaves and comes back" {
  var hover = hover_page()
  _ = hover.handle(0s, :focus("bold"))
  expect hover.handle(1s, :escape) == idle
  expect hover.handle(2s, :focus("bold")) == idle
  expect rest(edit hover, on_bold, 3s).is_empty()
  expect hover.handle(4s, :blur) == idle
  expect rest(edit hover, low_on_bold, 5s).is_empty()
  expect hover.handle(6s, :focus("bold")).open == ["bold"]
}

test "a card that's dismissed from inside opens on the next visit to its trigger" {
  var hover = hover_page()
  _ = rest(edit hover, on_bold, 0s)
  expect rest(edit hover, in_bold_card, 1s) == ["bold"]
  expect hover.handle(2s, :escape) == idle
  expect rest(edit hover, on_bold, 3s) == ["bold"]
}

test "each Escape closes the innermost card" {
  var hover = hover_page()
  _ = rest(edit hover, on_kim, 0s)
  _ = rest(edit hover, on_club, 1s)
  expect hover.handle(2s, :escape) == steady(["kim"])
  expect hover.handle(3s, :escape) == idle
}

test "Escape leaves an unrelated card open" {
  var hover = hover_page()
  _ = hover.handle(0s, :focus("kim"))
  _ = rest(edit hover, on_bold, 0s)
  expect hover.handle(1s, :escape) == steady(["kim"])
}

test "Escape cancels a pause, and cools the group" {
  var hover = hover_page()
  _ = rest(edit hover, on_bold, 0s)
  _ = hover.handle(1s, :pointer_moved(on_italic))
  expect hover.handle(1010ms, :escape) == idle
  expect hover.handle(1100ms, :pointer_moved(on_underline)).next_check == 1600ms
}

test "uncovering a trigger isn't entering it" {
  var hover = hover_page()
  hover.place("bold", Rect(0.0, 0.0, 32.0, 32.0), Rect(0.0, 0.0, 200.0, 50.0))
  _ = rest(edit hover, on_bold, 0s)
  x = each(20.0, 48.0)  // The card's own trigger is under one, and a neighbor under the other.
  expect rest(edit hover, Point(x, 16.0), 1s) == ["bold"]
  expect hover.handle(2s, :escape) == idle
  expect hover.handle(3s, point_at(x + 1.0, 16.0)) == idle
}

test "a dismissal survives its trigger being registered afresh" {
  var hover = hover_page()
  _ = rest(edit hover, on_bold, 0s)
  _ = hover.handle(1s, :escape)
  hover.remove("bold")
  area = Rect(0.0, 0.0, 32.0, 32.0)
  hover.register("bold", Trigger { area, card: Rect(0.0, 40.0, 50.0, 20.0), group: "toolbar" })
  expect hover.handle(2s, :pointer_moved(low_on_bold)) == idle
}

test "restoring the focus to a trigger that's registered afresh doesn't reopen its card" {
  var hover = hover_page()
  _ = hover.handle(0s, :focus("bold"))
  _ = hover.handle(1s, :escape)
  hover.remove("bold")
  area = Rect(0.0, 0.0, 32.0, 32.0)
  hover.register("bold", Trigger { area, card: Rect(0.0, 40.0, 50.0, 20.0), group: "toolbar" })
  _ = hover.handle(2s, each(:tick, :blur))
  expect hover.handle(2s, :focus("bold")) == idle
  _ = hover.handle(3s, :blur)
  expect hover.handle(4s, :focus("bold")).open == ["bold"]
}

test "handing the focus back to the trigger doesn't reopen its card" {
  var hover = hover_page()
  _ = hover.handle(0s, :focus("kim"))
  _ = hover.handle(1s, :focus_in_card("kim"))
  expect hover.handle(2s, :escape) == idle
  expect hover.handle(2s, each(:tick, :blur)) == idle
  expect hover.handle(2s, :focus("kim")) == idle
}

test "coming back from another trigger isn't being handed the focus" {
  var hover = hover_page()
  _ = hover.handle(0s, :focus("kim"))
  _ = hover.handle(1s, :focus_in_card("kim"))
  _ = hover.handle(2s, :escape)
  _ = hover.handle(3s, :focus("lou"))
  expect hover.handle(4s, :focus("kim")).open == ["kim"]
}

test "the focus can be handed back after the pointer has left" {
  var hover = hover_page()
  _ = rest(edit hover, on_bold, 0s)
  _ = hover.handle(1s, :focus_in_card("bold"))
  _ = hover.handle(2s, :escape)
  _ = hover.handle(2050ms, :pointer_left)
  expect hover.handle(2100ms, :focus("bold")) == idle
}

test "the focus can be handed back after Escape has closed several cards around it" {
  var hover = hover_page()
  for id in ["kim", "club", "badge"] { _ = hover.handle(0s, :focus(id)) }
  for _ in 0..3 { _ = hover.handle(1s, :escape) }
  expect hover.handle(1100ms, :focus("kim")) == idle
}

test "handing the focus back before Escape keeps the parent, even with no close delay" {
  var hover = hover_page(Settings { close_delay: each(0ms, 150ms) })
  for id in ["kim", "club"] { _ = hover.handle(0s, :focus(id)) }
  _ = hover.handle(1s, :focus_in_card("club"))
  expect hover.handle(2s, :focus("club")) == steady(["kim", "club"])
  expect hover.handle(2s, :escape) == steady(["kim"])

  // The app's own focus handler may report the same move again.
  expect hover.handle(2s, :focus("club")) == steady(["kim"])
}

test "the focus isn't handed back to a card that it was never in" {
  var hover = hover_page()
  _ = rest(edit hover, on_bold, 0s)
  _ = hover.handle(1s, :focus("kim"))
  _ = hover.handle(1s, :focus_in_card("kim"))
  for _ in 0..2 { _ = hover.handle(2s, :escape) }
  _ = hover.handle(3s, :pointer_left)
  expect hover.handle(4s, :focus("bold")).open == ["bold"]
}

test "the focus that was in a dismissed card doesn't hold it the next time" {
  var hover = hover_page()
  _ = hover.handle(0s, :focus("bold"))
  _ = hover.handle(0s, :focus_in_card("bold"))
  _ = hover.handle(0s, :pointer_moved(on_bold))
  _ = hover.handle(1s, :escape)
  _ = hover.handle(1s, :pointer_left)
  expect rest(edit hover, on_bold, 2s) == ["bold"]
  expect rest(edit hover, above_toolbar, 3s).is_empty()
}

test "the focus leaves a dismissed trigger as soon as the card around it closes" {
  var hover = hover_page()
  for id in ["kim", "club"] { _ = hover.handle(0s, :focus(id)) }
  _ = hover.handle(1s, :escape)
  expect hover.handle(2s, :escape) == idle

  // The app moves the club onto the page, so the very next event can enter it.
  hover.remove("club")
  area = Rect(0.0, 500.0, 80.0, 20.0)
  hover.register("club", Trigger { area, card: Rect(0.0, 530.0, 80.0, 20.0), group: "clubs" })
  expect hover.handle(3s, :focus("club")).open == ["club"]
}

test "focusing a hidden trigger is neither entering it nor leaving it" {
  var hover = hover_page()
  for id in ["kim", "club"] { _ = hover.handle(0s, :focus(id)) }
  _ = hover.handle(0s, :focus("kim"))
  _ = hover.handle(0s, :pointer_moved(left_on_club))
  _ = hover.handle(1s, :escape)
  expect hover.handle(1s, :focus("lou")).open == ["lou"]
  _ = hover.handle(2s, :focus("club"))
  _ = hover.handle(3s, :focus("kim"))
  expect hover.handle(4s, :focus("club")).open == ["kim"]
}

// Each is a first visit to Ada's trigger on the mixed page, with what it should open.
fn first_visit() -> (Event, Text) {
  each(
    (:pointer_moved(on_ada), "63500: ada"),
    (:pressed(on_ada), "63000: ada"),
    (:focus("ada"), "63000: ada"),
  )
}

// Opens Ada's card by a pause, dismisses it with only the pointer inside, and visits its trigger.
fn dismiss_and_visit(edit hover: Hover, visit: Event) -> List<Text> {
  replay(edit hover, [
    (60s, :pointer_moved(on_ada)),
    (61s, :pointer_moved(in_ada_card)),
    (62s, :escape),
    (63s, visit),
  ])
}

test "the focus that a press took from a nested card has no bearing on the parent's next opening" {
  var hover = mixed_page()
  seen = replay(edit hover, [
    (0s, :pressed(on_ada)),
    (1s, :pressed(on_team)),
    (2s, :focus_in_card("team")),
    (3s, :pressed(on_team)),
    (3s, :blur),
    (4s, :pressed(on_nothing)),
  ])

  expect seen == ["0: ada", "1000: ada, team", "3000: ada", "4000: nothing"]
  (visit, opened) = first_visit()
  expect dismiss_and_visit(edit hover, visit) == ["60500: ada", "62000: nothing", opened]
}

const into_team: List<(Duration, Event)> = [
  (0s, :focus("ada")),
  (100ms, :focus("team")),
  (200ms, :focus_in_card("team")),
]

test "the focus that Escape took from a nested card has no bearing on the parent's next opening" {
  var hover = mixed_page()
  seen = replay(edit hover, into_team + [(1s, :escape)])
  expect seen == ["0: ada", "100: ada, team", "1000: ada", "1150: nothing"]
  (visit, opened) = first_visit()
  expect dismiss_and_visit(edit hover, visit) == ["60500: ada", "62000: nothing", opened]
}

test "handing the focus back after two Escapes in a row reopens nothing" {
  var hover = mixed_page()
  seen = replay(edit hover, into_team + [(1s, :escape), (1100ms, :escape), (1200ms, :focus("ada"))])
  expect seen == ["0: ada", "100: ada, team", "1000: ada", "1100: nothing"]
}

test "while the focus may yet be handed back, the pointer has to visit and leave before it enters" {
  var hover = mixed_page()
  seen = replay(edit hover, [
    (0s, :requested("ada")),
    (100ms, :focus("team")),
    (200ms, :focus_in_card("team")),
    (1s, :escape),
    (2s, :pointer_moved(on_team)),
    (3s, :pointer_moved(in_ada_card)),
    (4s, :pointer_moved(on_team)),
  ])

  expect seen == ["0: ada", "100: ada, team", "1000: ada", "4500: ada, team"]
}

table Nested | id: Str | on_trigger: Point | in_card: Point {
  kim        | "kim"   | on_kim            | in_kim_card
  club       | "club"  | on_club           | in_club_card
  badge      | "badge" | on_badge          | in_badge_card
}

type Step = tab_to(Nested) | tab_into(Nested) | press(Nested) | escape | blur | wait

// Pauses on each trigger down to this one, and visits it twice, which ends any dismissal.
fn open_by_pointer(edit hover: Hover, card: Nested, start: Duration) {
  for level, outer in Nested.all[..=Int(card)] {
    at = start + level * 1s
    for _ in 0..2 {
      _ = hover.handle(at, :pointer_left)
      _ = hover.handle(at, :pointer_moved(outer.on_trigger))
    }

    expect hover.handle(at + 500ms, :tick).open.last() == outer.id
  }
}

test "wherever the focus was before a card last opened, it has no bearing on dismissing it" (
  history: List<Step>,
  card: Nested,
) {
  var hover = hover_page(), now = 0s
  for step in history {
    match step {
      :tab_to(last) | :tab_into(last) => {
        for outer in Nested.all[..=Int(last)] { _ = hover.handle(now, :focus(outer.id)) }
        if step is :tab_into(_) { _ = hover.handle(now, :focus_in_card(last.id)) }
      }
      :press(pressed) => _ = hover.handle(now, :pressed(pressed.in_card))
      :escape => _ = hover.handle(now, :escape)
      :blur => _ = hover.handle(now, :blur)
      :wait => now += 1s
    }
  }

  _ = hover.handle(now, :blur)
  expect hover.handle(now, :pressed(on_nothing)) == idle

  open_by_pointer(edit hover, card, now)
  _ = hover.handle(now + 5s, :pointer_moved(card.in_card))
  expect not hover.handle(now + 6s, :escape).open.has(card.id)
  expect rest(edit hover, card.on_trigger, now + 6s).last() == card.id
}

test "the focus that a redrawn trigger lost counts for the card around it, until that closes" {
  var hover = mixed_page()
  icon = Trigger {
    area: Rect(310.0, 50.0, 20.0, 20.0),
    card: Rect(310.0, 80.0, 60.0, 20.0),
    group: "icons",
    parent: "ada",
    kind: :plain,
  }

  hover.register("icon", icon)
  for event in [Event.requested("ada"), :focus("icon"), :escape] { _ = hover.handle(0s, event) }
  hover.remove("icon")
  hover.register("icon", icon)

  is_reopened = each(false, true)
  if is_reopened {
    for id in ["bo", "ada"] { _ = hover.handle(1s, :requested(id)) }
  }

  // This dismisses the icon afresh, which mustn't make the loss a new one.
  on_icon = Point(320.0, 60.0)
  _ = hover.handle(2s, :pressed(on_icon))
  expect hover.handle(3s, :escape) == idle
  expect hover.handle(4s, :focus("ada")).open.has("ada") == is_reopened
}
