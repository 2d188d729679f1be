import hovercards { Event, Point, Rect, Settings, Trigger, View }
import ./driver { changes_after, idle, offset, replay, steady }
import ./pages { between_ada_and_card, in_ada_card, mixed_page, on_ada, on_bo, on_link, on_r0 }

test "a request pins a card, just as a press does" {
  var hover = mixed_page()
  for at in [0ms, 100ms] {
    expect hover.handle(at, :requested("ada")) == steady(["ada"])
  }

  expect hover.handle(1s, :pressed(on_ada)) == idle
  expect hover.handle(2s, :requested("ada")) == steady(["ada"])
  expect hover.handle(3s, :escape) == idle
}

test "the cards around a requested one open first, and aren't pinned" {
  var hover = mixed_page()
  expect hover.handle(0s, :requested("team")) == steady(["ada", "team"])
  expect hover.handle(1s, :pressed(in_ada_card)) == steady(["ada"])
  expect changes_after(edit hover, 2s, :pointer_left) == ["2150: nothing"]
}

test "a request replaces a card that's pinned and pointed at" {
  var hover = mixed_page()
  _ = hover.handle(0s, :pressed(on_ada))
  expect hover.handle(100ms, :pointer_moved(in_ada_card)) == steady(["ada"])
  expect hover.handle(1s, :requested("bo")) == steady(["bo"])
  expect hover.handle(2s, :requested("team")) == steady(["ada", "team"])
  expect hover.handle(3s, :requested("bo")) == steady(["bo"])
}

test "a pause carries on through a request, and open cards keep their order" {
  var hover = mixed_page()
  _ = hover.handle(0s, :pointer_moved(on_r0))
  expect hover.handle(200ms, :requested("ada")) == View { open: ["ada"], next_check: 500ms }
  expect hover.handle(500ms, :tick) == steady(["ada", "r0"])
  expect hover.handle(1s, :requested("ada")) == steady(["ada", "r0"])
  expect hover.handle(2s, :requested("team")) == steady(["ada", "r0", "team"])
}

test "a request drops a pause that would replace its card" {
  var hover = mixed_page()
  _ = hover.handle(0s, :pointer_moved(on_bo))
  expect hover.handle(200ms, :requested("ada")) == steady(["ada"])
  expect hover.handle(1s, :pointer_moved(offset(on_bo, x: 10.0))) == steady(["ada"])
}

test "only a pinnable card can be asked for, and the focus stays where it is" {
  var hover = mixed_page()
  _ = hover.handle(0s, :focus("link"))
  expect hover.handle(100ms, :requested("link")) == steady(["link"])
  expect hover.handle(200ms, :requested("r0")) == steady(["link"])
  expect hover.handle(300ms, :requested("nobody")) == steady(["link"])
  expect hover.handle(400ms, :requested("ada")) == steady(["link", "ada"])
  expect changes_after(edit hover, 1s, :blur) == ["1150: ada"]
}

test "a request saves a card that's about to close" {
  var hover = mixed_page()
  expect changes_after(edit hover, 0s, :pointer_moved(on_ada)) == ["500: ada"]
  expect hover.handle(1s, :pointer_left) == View { open: ["ada"], next_check: 1150ms }
  at = each(1100ms, 5s)  // At the second, the caller is late with its tick.
  expect hover.handle(at, :requested("ada")) == steady(["ada"])
}

test "an outer card that a press closed opens like any other" {
  var hover = mixed_page()
  expect hover.handle(0s, :pressed(on_ada)) == steady(["ada"])
  expect hover.handle(1s, :pressed(on_ada)) == idle
  expect hover.handle(2s, :requested("team")) == steady(["ada", "team"])
}

test "a request doesn't undo Escape, for its card or for one around it" {
  var hover = mixed_page()
  _ = hover.handle(0s, :requested("ada"))
  _ = hover.handle(1s, :escape)
  _ = hover.handle(2s, :requested("bo"))
  expect hover.handle(3s, :requested(each("ada", "team"))) == steady(["bo"])

  // Entering the trigger ends the dismissal.
  expect hover.handle(4s, :pointer_moved(on_ada)) == steady(["bo"])
  expect hover.handle(5s, :requested("team")) == steady(["ada", "team"])
}

test "a request for a card that Escape has dismissed opens no outer card" {
  var hover = mixed_page()
  _ = hover.handle(0s, :requested("team"))
  expect changes_after(edit hover, 1s, :escape) == ["1150: nothing"]
  _ = hover.handle(2s, :requested("bo"))
  expect hover.handle(3s, :requested("team")) == steady(["bo"])
}

test "a request replaces a card that's being crossed to" {
  var hover = mixed_page()
  _ = changes_after(edit hover, 0s, :pointer_moved(on_ada))
  expect hover.handle(1s, :pointer_moved(between_ada_and_card))
    == View { open: ["ada"], next_check: 1300ms }
  expect hover.handle(1100ms, :requested("bo")) == steady(["bo"])
}

// Pauses on a neighbor of the focused link, on the way to Ada's card, and then sends these events.
fn pause_while_crossing(later: [(Duration, Event)]) -> List<Text> {
  var hover = mixed_page()
  area = Rect(282.0, 0.0, 10.0, 30.0)
  hover.register("l2", Trigger { area, card: Rect(600.0, 630.0, 50.0, 50.0), group: "links" })
  on_l2 = Point(285.0, 12.0)
  events: List<(Duration, Event)> = [
    (0s, :focus("link")),
    (0s, :pointer_moved(offset(on_ada, x: 30.0))),
    (600ms, :pointer_moved(on_l2)),
  ]

  replay(edit hover, events + later)
}

test "a request that ends a crossing lets the pause that was waiting for it open its card" {
  before: List<Text> = ["0: link", "500: link, ada"]
  expect pause_while_crossing([(700ms, :requested("bo"))]) == before + ["700: bo, l2"]
  expect pause_while_crossing([]) == before + ["900: ada, l2", "1050: l2"]
}

test "each card that a request opens replaces its group's, and an outer one needn't be pinnable" {
  var hover = mixed_page()
  card = Rect(700.0, 0.0, 50.0, 50.0)
  hover.register("help", Trigger { area: card, card, group: "links", kind: :pinnable })
  hover.register("note", Trigger {
    area: card,
    card,
    group: "teams",
    parent: "link",
    kind: :pinnable,
  })

  for id in ["help", "ada", "team"] { _ = hover.handle(0s, :requested(id)) }
  expect hover.handle(1s, :requested("note")) == steady(["ada", "link", "note"])
}

test "a card that a request covers closes as if the pointer had left it" {
  close_delay = each(150ms, 0ms)
  var hover = mixed_page(Settings { close_delay })
  hover.place("ada", Rect(200.0, 0.0, 80.0, 20.0), Rect(0.0, 290.0, 100.0, 40.0))
  _ = changes_after(edit hover, 0s, :pointer_moved(on_link))
  if close_delay > 0s {
    expect hover.handle(1s, :requested("ada")) == View { open: ["link", "ada"], next_check: 1150ms }
    expect hover.handle(1150ms, :tick) == steady(["ada"])
  } else {
    expect hover.handle(1s, :requested("ada")) == steady(["ada"])
  }
}

test "the focus is forgotten with a card that a request replaces" {
  var hover = mixed_page()
  _ = hover.handle(0s, :focus("ada"))
  _ = hover.handle(0s, :focus_in_card("ada"))
  expect hover.handle(1s, :requested("bo")) == steady(["bo"])
  _ = hover.handle(2s, :requested("team"))
  expect changes_after(edit hover, 3s, :escape) == ["3150: nothing"]
}

test "an app clears an Escape by removing the trigger, sending a tick and registering it again" {
  var hover = mixed_page()
  _ = hover.handle(0s, :requested("bo"))
  _ = hover.handle(1s, :escape)
  hover.remove("bo")
  has_ticked = each(true, false)
  if has_ticked { _ = hover.handle(2s, :tick) }
  area = Rect(200.0, 40.0, 80.0, 20.0)
  hover.register("bo", Trigger { area, card: area, group: "people", kind: :pinnable })
  expect hover.handle(2s, :requested("bo")).open.has("bo") == has_ticked
}
