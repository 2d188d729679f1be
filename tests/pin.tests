import hovercards { Hover, Point, Rect, Settings, Trigger, View }
import ./driver { changes_after, idle, offset, steady }
import ./pages { in_ada_card, mixed_page, on_ada, on_bo, on_nothing, on_r0, on_team }

fn pinning_ada(settings: Settings = Settings {}) -> Hover {
  var hover = mixed_page(settings)
  expect hover.handle(0s, :pressed(on_ada)) == steady(["ada"])
  hover
}

test "a pinned card stays through a pause on its neighbor, until a press closes it" {
  var hover = pinning_ada(Settings { warm_delay: each(60ms, 0ms) })
  expect hover.handle(100ms, :pointer_left) == steady(["ada"])
  expect hover.handle(1s, :pointer_moved(on_bo)) == steady(["ada"])
  expect hover.handle(2s, :pressed(on_bo)) == steady(["bo"])
  expect hover.handle(3s, :pressed(on_nothing)) == idle
}

test "a press undoes a dismissal by a press, but not one by Escape" {
  var hover = pinning_ada()
  expect hover.handle(1s, :pressed(on_ada)) == idle
  expect hover.handle(2s, :pressed(on_ada)) == steady(["ada"])
  expect hover.handle(3s, :escape) == idle
  expect hover.handle(4s, :pressed(on_ada)) == idle
  expect hover.handle(5s, :pointer_left) == idle
  expect hover.handle(6s, :pressed(on_ada)) == steady(["ada"])
}

test "a pin holds its card's ancestors, without pinning them" {
  var hover = mixed_page()
  expect changes_after(edit hover, 0s, :pointer_moved(on_ada)) == ["500: ada"]
  expect hover.handle(1s, :pressed(on_team)) == steady(["ada", "team"])
  expect hover.handle(1100ms, :pointer_left) == steady(["ada", "team"])
  expect hover.handle(2s, :pointer_moved(on_bo)) == steady(["ada", "team"])
  expect hover.handle(3s, :pressed(in_ada_card)) == steady(["ada"])
  expect changes_after(edit hover, 4s, :pointer_left) == ["4150: nothing"]
}

test "other groups open beside a pinned card, and the focus takes its own, which ends the pin" {
  var hover = pinning_ada()
  expect changes_after(edit hover, 100ms, :pointer_moved(on_r0)) == ["600: ada, r0"]
  expect hover.handle(1s, :focus("bo")) == steady(["r0", "bo"])
  expect changes_after(edit hover, 1500ms, :pointer_left) == ["1650: bo"]
  expect hover.handle(2s, :focus("ada")) == steady(["ada"])
  expect changes_after(edit hover, 3s, :blur) == ["3150: nothing"]
}

test "a press on a pinned card, or on what's nested in it, leaves it pinned" {
  var hover = pinning_ada()
  _ = hover.handle(1s, each(:pressed(in_ada_card), :pressed(on_team)))
  _ = hover.handle(2s, :pressed(in_ada_card))
  expect hover.handle(3s, :pointer_left) == steady(["ada"])
}

test "a press that unpins a card cools its group, and the card stays closed" {
  var hover = pinning_ada()
  expect hover.handle(1s, :pressed(on_ada)) == idle
  expect hover.handle(1010ms, each(:pointer_moved(offset(on_ada, x: 20.0)), :focus("ada"))) == idle
  expect changes_after(edit hover, 1100ms, :pointer_moved(on_bo)) == ["1600: bo"]
}

test "a press on a trigger that Escape has dismissed still closes the other cards" {
  var hover = pinning_ada()
  _ = hover.handle(1s, :escape)
  expect hover.handle(2s, :focus("link")) == steady(["link"])
  expect hover.handle(3s, :pressed(on_ada)) == idle
}

test "a press on a plain trigger doesn't make a dismissal by Escape one that a press can undo" {
  var hover = mixed_page()
  _ = changes_after(edit hover, 0s, :pointer_moved(on_r0))
  _ = hover.handle(1s, :escape)
  _ = hover.handle(2s, :pressed(on_r0))
  hover.remove("r0")
  area = Rect(0.0, 0.0, 32.0, 32.0)
  hover.register("r0", Trigger { area, card: area, group: "rail", kind: :pinnable })
  expect hover.handle(3s, :pressed(on_r0)) == idle
}

test "the focus can be handed back from a card that's nested in the one that a press unpins" {
  var hover = pinning_ada()
  card = Rect(700.0, 0.0, 50.0, 50.0)
  hover.register("badge", Trigger { area: card, card, group: "badges", parent: "team" })
  for id in ["team", "badge"] { _ = hover.handle(1s, :focus(id)) }
  _ = hover.handle(1s, :focus_in_card("badge"))
  _ = hover.handle(2s, each(:tick, :escape))
  expect hover.handle(2010ms, :pressed(on_ada)) == idle
  _ = hover.handle(2020ms, :pointer_left)
  expect hover.handle(2030ms, :focus("ada")) == idle
}

test "a pin ends when its trigger is removed" {
  var hover = pinning_ada()
  _ = hover.handle(1s, :pointer_left)
  hover.remove("ada")
  area = Rect(200.0, 0.0, 80.0, 20.0)
  hover.register("ada", Trigger { area, card: area, group: "people", kind: :pinnable })
  expect hover.handle(2s, :focus("ada")) == steady(["ada"])
  expect changes_after(edit hover, 3s, :blur) == ["3150: nothing"]
}

test "a pause that a pin dropped doesn't start again until the pointer moves" {
  var hover = pinning_ada()
  _ = hover.handle(1s, :pointer_moved(on_bo))
  hover.remove("ada")
  expect hover.handle(2s, :tick) == idle
  expect changes_after(edit hover, 3s, :pointer_moved(offset(on_bo, x: 10.0))) == ["3500: bo"]
}

test "crossing to a pinned card asks for no check, unless that's holding up a pause" {
  var hover = pinning_ada(Settings { open_delay: 100ms })
  card = Rect(0.0, 600.0, 50.0, 50.0)
  hover.register("star", Trigger { area: Rect(290.0, 0.0, 8.0, 20.0), card, group: "stars" })
  just_past_ada = Point(285.0, 10.0)
  on_star = Point(292.0, 10.0)
  expect hover.handle(1s, :pointer_moved(just_past_ada)) == steady(["ada"])
  expect hover.handle(1010ms, :pointer_moved(on_star)) == View { open: ["ada"], next_check: 1110ms }
  expect hover.handle(1110ms, :tick) == View { open: ["ada"], next_check: 1310ms }
  expect hover.handle(1310ms, :tick) == steady(["ada", "star"])
}
