import hovercards { Hover, Point, Rect, Trigger, View }
import ./driver { changes_after, rest, steady }
import ./pages { mixed_page, on_link, on_r0, on_r1 }

const square = Rect(10.0, 340.0, 20.0, 20.0)
const on_icon = Point(20.0, 350.0)

// The link's card has a plain icon in it, whose tooltip sticks out over the card's right edge.
fn reading_icon() -> Hover {
  var hover = mixed_page()
  card = Rect(100.0, 340.0, 200.0, 20.0)
  hover.register("icon", Trigger {
    area: square,
    card,
    group: "icons",
    parent: "link",
    kind: :plain,
  })

  _ = rest(edit hover, on_link, 0s)
  expect rest(edit hover, on_icon, 1s) == ["link", "icon"]
  hover
}

test "a plain tooltip hides no trigger, and pointing at it doesn't hold it" {
  var hover = mixed_page()
  expect changes_after(edit hover, 0s, :pointer_moved(on_r0)) == ["500: r0"]
  expect changes_after(edit hover, 1s, :pointer_moved(on_r1)) == ["1060: r1"]
  in_r1_card = Point(100.0, 80.0)
  expect changes_after(edit hover, 2s, :pointer_moved(in_r1_card)) == ["2150: nothing"]
}

test "a plain tooltip hides no card" {
  var hover = reading_icon()
  in_both_cards = Point(150.0, 350.0)
  expect changes_after(edit hover, 2s, :pointer_moved(in_both_cards)) == ["2150: link"]
}

test "pointing at a nested plain tooltip doesn't hold its parent" {
  var hover = reading_icon()
  in_tooltip_only = Point(250.0, 350.0)
  expect changes_after(edit hover, 2s, :pointer_moved(in_tooltip_only)) == ["2150: nothing"]
}

test "a plain tooltip has no corridor" {
  var hover = mixed_page()
  _ = rest(edit hover, on_r1, 0s)
  between_r1_and_card = Point(16.0, 66.0)
  expect hover.handle(1s, :pointer_moved(between_r1_and_card))
    == View { open: ["r1"], next_check: 1150ms }
}

test "nothing can be nested in a plain tooltip" {
  var hover = mixed_page()
  inner = Trigger { area: square, card: square, group: each("new", "rail"), parent: "r0" }
  expect hover.register("inner", inner) fails :plain_parent("r0")
  expect hover.remove("inner") fails :unknown_id("inner")
}

test "focusing inside a plain tooltip counts as a blur" {
  var hover = mixed_page()
  expect hover.handle(0s, :focus("r0")) == steady(["r0"])
  expect changes_after(edit hover, 1s, :focus_in_card("r0")) == ["1150: nothing"]
}

test "focusing inside a plain tooltip doesn't take its group from a pause" {
  var hover = mixed_page()
  _ = hover.handle(0s, :focus("r0"))
  _ = hover.handle(1s, :pointer_moved(on_r1))
  expect changes_after(edit hover, 1010ms, :focus_in_card("r0")) == ["1060: r1"]
}
