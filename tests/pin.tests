import hovercards { Hover, Rect, Settings, Trigger, View }
import ./driver { changes_after, idle, point_at, press_at, steady }
import ./pages { mixed_page }

const press_ada = press_at(240.0, 10.0)
const press_team = press_at(320.0, 20.0)

fn pinning_ada(settings: Settings = Settings {}) -> Hover {
  var hover = mixed_page(settings)
  expect hover.handle(0s, press_ada) == steady(["ada"])
  hover
}

test "a pinned card stays through a pause on its neighbor, until a press closes it" {
  var hover = pinning_ada(Settings { warm_delay: each(60ms, 0ms) })
  expect hover.handle(100ms, :pointer_left) == steady(["ada"])
  expect hover.handle(1s, point_at(240.0, 50.0)) == steady(["ada"])
  expect hover.handle(2s, press_at(240.0, 50.0)) == steady(["bo"])
  expect hover.handle(3s, press_at(900.0, 900.0)) == idle
}

test "a press undoes a dismissal by a press, but not one by Escape" {
  var hover = pinning_ada()
  expect hover.handle(1s, press_ada) == idle
  expect hover.handle(2s, press_ada) == steady(["ada"])
  expect hover.handle(3s, :escape) == idle
  expect hover.handle(4s, press_ada) == idle
  expect hover.handle(5s, :pointer_left) == idle
  expect hover.handle(6s, press_ada) == steady(["ada"])
}

test "a pin holds its card's ancestors, without pinning them" {
  var hover = mixed_page()
  expect changes_after(edit hover, 0s, point_at(240.0, 10.0)) == ["500: ada"]
  expect hover.handle(1s, press_team) == steady(["ada", "team"])
  expect hover.handle(1100ms, :pointer_left) == steady(["ada", "team"])
  expect hover.handle(2s, point_at(240.0, 50.0)) == steady(["ada", "team"])
  expect hover.handle(3s, press_at(400.0, 150.0)) == steady(["ada"])
  expect changes_after(edit hover, 4s, :pointer_left) == ["4150: nothing"]
}

test "other groups open beside a pinned card, and the focus takes its own, which ends the pin" {
  var hover = pinning_ada()
  expect changes_after(edit hover, 100ms, point_at(16.0, 16.0)) == ["600: ada, r0"]
  expect hover.handle(1s, :focus("bo")) == steady(["r0", "bo"])
  expect changes_after(edit hover, 1500ms, :pointer_left) == ["1650: bo"]
  expect hover.handle(2s, :focus("ada")) == steady(["ada"])
  expect changes_after(edit hover, 3s, :blur) == ["3150: nothing"]
}

test "a press on a pinned card, or on what's nested in it, leaves it pinned" {
  var hover = pinning_ada()
  _ = hover.handle(1s, each(press_at(400.0, 150.0), press_team))
  _ = hover.handle(2s, press_at(400.0, 150.0))
  expect hover.handle(3s, :pointer_left) == steady(["ada"])
}

test "a press that unpins a card cools its group, and the card stays closed" {
  var hover = pinning_ada()
  expect hover.handle(1s, press_ada) == idle
  expect hover.handle(1010ms, each(point_at(260.0, 10.0), :focus("ada"))) == idle
  expect changes_after(edit hover, 1100ms, point_at(240.0, 50.0)) == ["1600: bo"]
}

test "a press on a trigger that Escape has dismissed still closes the other cards" {
  var hover = pinning_ada()
  _ = hover.handle(1s, :escape)
  expect hover.handle(2s, :focus("link")) == steady(["link"])
  expect hover.handle(3s, press_ada) == idle
}

test "a press on a plain trigger doesn't make a dismissal by Escape one that a press can undo" {
  var hover = mixed_page()
  _ = changes_after(edit hover, 0s, point_at(16.0, 16.0))
  _ = hover.handle(1s, :escape)
  _ = hover.handle(2s, press_at(16.0, 16.0))
  hover.remove("r0")
  area = Rect(0.0, 0.0, 32.0, 32.0)
  hover.register("r0", Trigger { area, card: area, group: "rail", kind: :pinnable })
  expect hover.handle(3s, press_at(16.0, 16.0)) == idle
}

test "the focus can be handed back from a card that's nested in the one that a press unpins" {
  var hover = pinning_ada()
  card = Rect(700.0, 0.0, 50.0, 50.0)
  hover.register("badge", Trigger { area: card, card, group: "badges", parent: "team" })
  for id in ["team", "badge"] { _ = hover.handle(1s, :focus(id)) }
  _ = hover.handle(1s, :focus_in_card("badge"))
  _ = hover.handle(2s, each(:tick, :escape))
  expect hover.handle(2010ms, press_ada) == idle
  _ = hover.handle(2020ms, :pointer_left)
  expect hover.handle(2030ms, :focus("ada")) == idle
}

test "a pin ends when its trigger is removed" {
  var hover = pinning_ada()
  _ = hover.handle(1s, :pointer_left)
  hover.remove("ada")
  area = Rect(200.0, 0.0, 80.0, 20.0)
  hover.register("ada", Trigger { area, card: area, group: "people", kind: :pinnable })
  expect hover.handle(2s, :focus("ada")) == steady(["ada"])
  expect changes_after(edit hover, 3s, :blur) == ["3150: nothing"]
}

test "a pause that a pin dropped doesn't start again until the pointer moves" {
  var hover = pinning_ada()
  _ = hover.handle(1s, point_at(240.0, 50.0))
  hover.remove("ada")
  expect hover.handle(2s, :tick) == idle
  expect changes_after(edit hover, 3s, point_at(250.0, 50.0)) == ["3500: bo"]
}

test "crossing to a pinned card asks for no check, unless that's holding up a pause" {
  var hover = pinning_ada(Settings { open_delay: 100ms })
  card = Rect(0.0, 600.0, 50.0, 50.0)
  hover.register("star", Trigger { area: Rect(290.0, 0.0, 8.0, 20.0), card, group: "stars" })
  expect hover.handle(1s, point_at(285.0, 10.0)) == steady(["ada"])
  expect hover.handle(1010ms, point_at(292.0, 10.0)) == View { open: ["ada"], next_check: 1110ms }
  expect hover.handle(1110ms, :tick) == View { open: ["ada"], next_check: 1310ms }
  expect hover.handle(1310ms, :tick) == steady(["ada", "star"])
}
