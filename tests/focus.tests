import hovercards { Event, Point, Rect, Settings, Trigger, View }
import ./driver { idle, replay, rest, steady }
import ./pages { hover_page, mixed_page, on_bo }

test "the focus opens a card at once, and holds it until a while after it leaves" {
  var hover = hover_page()
  expect hover.handle(0s, :focus("bold")) == steady(["bold"])
  expect hover.handle(9s, :blur) == View { open: ["bold"], next_check: 9150ms }
  expect hover.handle(9149ms, :tick) == View { open: ["bold"], next_check: 9150ms }
  expect hover.handle(9150ms, :tick) == idle
}

test "with no close delay, a card closes at once" {
  var hover = hover_page(Settings { close_delay: 0s })
  _ = hover.handle(0s, :focus("bold"))
  expect hover.handle(1s, :blur) == idle
}

test "tabbing along a group shows one card at a time" {
  var hover = hover_page()
  _ = hover.handle(0s, :focus("bold"))
  expect hover.handle(1ms, :focus("italic")) == steady(["italic"])
}

test "the focus holds every card that it's inside, and they close together" {
  var hover = hover_page()
  _ = hover.handle(0s, :focus("kim"))
  _ = hover.handle(1s, :blur)
  expect hover.handle(1s, :focus_in_card("kim")) == steady(["kim"])
  _ = hover.handle(2s, :focus("club"))
  expect hover.handle(3s, :focus("badge")) == steady(["kim", "club", "badge"])
  _ = hover.handle(4s, :blur)
  expect hover.handle(4150ms, :tick) == idle
}

test "focusing something unknown or hidden counts as a blur" {
  var hover = hover_page()
  _ = hover.handle(0s, :focus("bold"))
  view = hover.handle(1s, :focus(each("search box", "club")))
  expect view == View { open: ["bold"], next_check: 1150ms }
}

test "an event that's stamped too early counts as happening at the latest time" {
  var hover = hover_page()
  _ = hover.handle(5s, :focus("bold"))
  expect hover.handle(4s, :blur).next_check == 5150ms
}

test "removing a trigger closes its card and those inside it" {
  var hover = hover_page()
  for id in ["kim", "club", "badge"] { _ = hover.handle(0s, :focus(id)) }
  hover.remove("club")
  expect hover.handle(1s, :tick) == View { open: ["kim"], next_check: 1150ms }
  expect hover.remove("badge") fails :unknown_id("badge")
}

test "the focus that was on a removed trigger doesn't hold a new one with its id" {
  var hover = hover_page()
  id = each("kim", "club")
  _ = hover.handle(0s, :focus("kim"))
  _ = hover.handle(0s, :focus(id))
  hover.remove("kim")
  area = Rect(0.0, 500.0, 80.0, 20.0)
  hover.register(id, Trigger { area, card: Rect(0.0, 530.0, 80.0, 20.0), group: "people" })
  expect rest(edit hover, Point(40.0, 510.0), 1s) == [id]
  _ = hover.handle(2s, :pointer_left)
  expect hover.handle(2150ms, :tick) == idle
}

test "a card that the pointer replaced doesn't return, though it still has the focus" {
  var hover = mixed_page(), events: List<(Duration, Event)> = [(0s, :focus("ada"))]
  is_focus_inside = each(false, true)
  if is_focus_inside { events.push((100ms, :focus_in_card("ada"))) }
  events += [(1s, :pointer_moved(on_bo)), (2s, :pointer_left)]
  expect replay(edit hover, events) == ["0: ada", "1060: bo", "2150: nothing"]
  expect hover.handle(1m, :tick) == idle
}
