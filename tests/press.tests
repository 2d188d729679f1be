import hovercards { Hover, Point, Rect, Settings, Trigger, View }
import ./driver { changes_after, idle, offset, rest, steady }
import ./pages {
  halfway_to_kim_card, hover_page, in_ada_card, left_in_club_card, left_on_kim, mixed_page, on_ada,
  on_club, on_italic, on_kim, on_link, on_nothing, on_r0, on_r1,
}

test "a press dismisses a plain tooltip and cools its group, even before it has opened" {
  var hover = mixed_page()
  _ = hover.handle(0s, :pointer_moved(on_r0))
  expect hover.handle(200ms, :pressed(on_r0)) == idle
  expect hover.handle(210ms, :focus("r0")) == idle
  expect changes_after(edit hover, 1s, :pointer_moved(on_r1)) == ["1500: r1"]
  expect hover.handle(2s, :pressed(on_r1)) == idle
  expect changes_after(edit hover, 2100ms, :pointer_moved(on_r0)) == ["2600: r0"]
}

test "a press elsewhere closes a focused card, and one on a hover trigger does nothing more" {
  var hover = mixed_page()
  expect hover.handle(0s, :focus("link")) == steady(["link"])
  expect hover.handle(1s, :pressed(on_nothing)) == idle
  expect changes_after(edit hover, 1100ms, :pointer_moved(on_link)) == ["1160: link"]
  expect hover.handle(2s, :pressed(on_link)) == steady(["link"])
  expect hover.handle(3s, :pointer_left) == steady(["link"])
  expect changes_after(edit hover, 4s, :blur) == ["4150: nothing"]
  expect hover.handle(5s, :pressed(on_link)) == idle
}

test "a press goes through a plain tooltip to the trigger under it" {
  var hover = mixed_page()
  _ = rest(edit hover, on_r0, 0s)
  expect hover.handle(1s, :pressed(on_r1)) == idle
  expect hover.handle(1s, :focus("r1")) == idle
  expect hover.handle(2s, :focus("r0")) == steady(["r0"])
}

test "a press keeps the pressed card and those that it's nested in" {
  var hover = hover_page()
  for id in ["kim", "club", "badge", "bold"] { _ = hover.handle(0s, :focus(id)) }
  point = each(on_club, left_in_club_card)
  expect hover.handle(1s, :pressed(point)) == steady(["kim", "club"])
}

test "a crossing doesn't save a card from a press" {
  var hover = hover_page()
  _ = rest(edit hover, left_on_kim, 0s)
  expect hover.handle(1s, :pointer_moved(halfway_to_kim_card)).next_check == 1300ms
  expect hover.handle(1010ms, :pressed(offset(halfway_to_kim_card, 10.0, 5.0))) == idle
}

test "a press drops a pause, even one that needs no more time, until the pointer moves" {
  var hover = hover_page(Settings { warm_delay: each(0ms, 60ms) })
  _ = hover.handle(0s, :focus("bold"))
  expect hover.handle(1s, :pressed(on_italic)) == idle
  expect hover.handle(1100ms, :pointer_moved(offset(on_italic, x: 1.0))) == idle
  expect rest(edit hover, offset(on_italic, x: 10.0), 1200ms) == ["italic"]

  // The caller is late with the tick that would have opened this one.
  _ = hover.handle(3s, :pointer_moved(on_kim))
  expect hover.handle(4s, :pressed(on_kim)) == idle
}

test "a second press on a plain trigger has to be followed by leaving it, as the first was" {
  var hover = mixed_page()
  _ = hover.handle(0s, :focus("r0"))
  _ = hover.handle(1s, :pressed(on_r0))
  _ = hover.handle(2s, :blur)
  _ = hover.handle(3s, :pressed(on_r0))
  expect hover.handle(3s, :focus("r0")) == idle
  _ = hover.handle(4s, :pointer_left)
  expect changes_after(edit hover, 5s, :pointer_moved(on_r0)) == ["5500: r0"]
}

test "the focus can be restored to a plain trigger that's registered afresh and pressed again" {
  var hover = mixed_page()
  _ = hover.handle(0s, :focus("r0"))
  _ = hover.handle(1s, :pressed(on_r0))
  hover.remove("r0")
  area = Rect(0.0, 0.0, 32.0, 32.0)
  hover.register("r0", Trigger { area, card: area, group: "rail", kind: :plain })
  _ = hover.handle(2s, :pressed(on_r0))
  _ = hover.handle(2s, :pointer_left)
  expect hover.handle(3s, :focus("r0")) == idle
}

test "the focus that was in a card that a press closed doesn't hold it the next time" {
  var hover = mixed_page()
  _ = hover.handle(0s, :focus("link"))
  _ = hover.handle(0s, :focus_in_card("link"))
  _ = hover.handle(1s, :pressed(on_nothing))
  expect rest(edit hover, on_link, 2s) == ["link"]
  expect hover.handle(3s, :pointer_left) == View { open: ["link"], next_check: 3150ms }
}

fn tap(edit hover: Hover, at: Duration, point: Point) -> View {
  _ = hover.handle(at, :pressed(point))
  hover.handle(at + 80ms, :pointer_left)
}

test "taps pin and unpin a card, even after Escape, and open no other kind" {
  var hover = mixed_page()
  expect tap(edit hover, 0s, on_ada) == steady(["ada"])
  expect tap(edit hover, 1s, on_ada) == idle
  expect tap(edit hover, 2s, on_ada) == steady(["ada"])
  expect hover.handle(3s, :escape) == idle
  expect tap(edit hover, 4s, on_ada) == steady(["ada"])
  expect tap(edit hover, 5s, in_ada_card) == steady(["ada"])
  expect tap(edit hover, 6s, each(on_r0, on_link, on_nothing)) == idle
}
