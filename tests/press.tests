import hovercards { Hover, Point, Rect, Settings, Trigger, View }
import ./driver { changes_after, idle, point_at, press_at, rest, steady }
import ./pages { hover_page, mixed_page }

test "a press dismisses a plain tooltip and cools its group, even before it has opened" {
  var hover = mixed_page()
  _ = hover.handle(0s, point_at(16.0, 16.0))
  expect hover.handle(200ms, press_at(16.0, 16.0)) == idle
  expect hover.handle(210ms, :focus("r0")) == idle
  expect changes_after(edit hover, 1s, point_at(16.0, 48.0)) == ["1500: r1"]
  expect hover.handle(2s, press_at(16.0, 48.0)) == idle
  expect changes_after(edit hover, 2100ms, point_at(16.0, 16.0)) == ["2600: r0"]
}

test "a press elsewhere closes a focused card, and one on a hover trigger does nothing more" {
  var hover = mixed_page()
  expect hover.handle(0s, :focus("link")) == steady(["link"])
  expect hover.handle(1s, press_at(900.0, 900.0)) == idle
  expect changes_after(edit hover, 1100ms, point_at(40.0, 310.0)) == ["1160: link"]
  expect hover.handle(2s, press_at(40.0, 310.0)) == steady(["link"])
  expect hover.handle(3s, :pointer_left) == steady(["link"])
  expect changes_after(edit hover, 4s, :blur) == ["4150: nothing"]
  expect hover.handle(5s, press_at(40.0, 310.0)) == idle
}

test "a press goes through a plain tooltip to the trigger under it" {
  var hover = mixed_page()
  _ = rest(edit hover, Point(16.0, 16.0), 0s)
  expect hover.handle(1s, press_at(16.0, 48.0)) == idle
  expect hover.handle(1s, :focus("r1")) == idle
  expect hover.handle(2s, :focus("r0")) == steady(["r0"])
}

test "a press keeps the pressed card and those that it's nested in" {
  var hover = hover_page()
  for id in ["kim", "club", "badge", "bold"] { _ = hover.handle(0s, :focus(id)) }

  // The first is on the club's trigger, and the second on its card.
  press = each(press_at(340.0, 310.0), press_at(490.0, 350.0))
  expect hover.handle(1s, press) == steady(["kim", "club"])
}

test "a crossing doesn't save a card from a press" {
  var hover = hover_page()
  _ = rest(edit hover, Point(20.0, 210.0), 0s)
  expect hover.handle(1s, point_at(150.0, 260.0)).next_check == 1300ms
  expect hover.handle(1010ms, press_at(160.0, 265.0)) == idle
}

test "a press drops a pause, even one that needs no more time, until the pointer moves" {
  var hover = hover_page(Settings { warm_delay: each(0ms, 60ms) })
  _ = hover.handle(0s, :focus("bold"))
  expect hover.handle(1s, press_at(48.0, 16.0)) == idle
  expect hover.handle(1100ms, point_at(49.0, 16.0)) == idle
  expect rest(edit hover, Point(58.0, 16.0), 1200ms) == ["italic"]

  // The caller is late with the tick that would have opened this one.
  _ = hover.handle(3s, point_at(50.0, 210.0))
  expect hover.handle(4s, press_at(50.0, 210.0)) == idle
}

test "a second press on a plain trigger has to be followed by leaving it, as the first was" {
  var hover = mixed_page()
  _ = hover.handle(0s, :focus("r0"))
  _ = hover.handle(1s, press_at(16.0, 16.0))
  _ = hover.handle(2s, :blur)
  _ = hover.handle(3s, press_at(16.0, 16.0))
  expect hover.handle(3s, :focus("r0")) == idle
  _ = hover.handle(4s, :pointer_left)
  expect changes_after(edit hover, 5s, point_at(16.0, 16.0)) == ["5500: r0"]
}

test "the focus can be restored to a plain trigger that's registered afresh and pressed again" {
  var hover = mixed_page()
  _ = hover.handle(0s, :focus("r0"))
  _ = hover.handle(1s, press_at(16.0, 16.0))
  hover.remove("r0")
  area = Rect(0.0, 0.0, 32.0, 32.0)
  hover.register("r0", Trigger { area, card: area, group: "rail", kind: :plain })
  _ = hover.handle(2s, press_at(16.0, 16.0))
  _ = hover.handle(2s, :pointer_left)
  expect hover.handle(3s, :focus("r0")) == idle
}

test "the focus that was in a card that a press closed doesn't hold it the next time" {
  var hover = mixed_page()
  _ = hover.handle(0s, :focus("link"))
  _ = hover.handle(0s, :focus_in_card("link"))
  _ = hover.handle(1s, press_at(900.0, 900.0))
  expect rest(edit hover, Point(40.0, 310.0), 2s) == ["link"]
  expect hover.handle(3s, :pointer_left) == View { open: ["link"], next_check: 3150ms }
}

fn tap(edit hover: Hover, at: Duration, x: F64, y: F64) -> View {
  _ = hover.handle(at, press_at(x, y))
  hover.handle(at + 80ms, :pointer_left)
}

test "taps pin and unpin a card, even after Escape, and open no other kind" {
  var hover = mixed_page()
  expect tap(edit hover, 0s, 240.0, 10.0) == steady(["ada"])
  expect tap(edit hover, 1s, 240.0, 10.0) == idle
  expect tap(edit hover, 2s, 240.0, 10.0) == steady(["ada"])
  expect hover.handle(3s, :escape) == idle
  expect tap(edit hover, 4s, 240.0, 10.0) == steady(["ada"])
  expect tap(edit hover, 5s, 400.0, 150.0) == steady(["ada"])
  expect tap(edit hover, 6s, 16.0, each(16.0, 310.0, 900.0)) == idle
}
