import hovercards { Point, Rect, Settings, Trigger, View }
import ./driver { glide, idle, offset, replay, rest, steady }
import ./pages {
  above_toolbar, below_toolbar, hover_page, in_club_card, left_of_toolbar, left_on_club, mixed_page,
  on_bold, on_kim, on_lou, right_of_toolbar,
}

test "a pause opens a card, and leaving closes it" {
  var hover = hover_page()
  expect hover.handle(0s, :pointer_moved(on_bold)) == View { open: [], next_check: 500ms }
  expect hover.handle(499ms, :tick).open.is_empty()
  expect hover.handle(500ms, :tick) == steady(["bold"])
  left = hover.handle(2s, each(:pointer_moved(above_toolbar), :pointer_left))
  expect left == View { open: ["bold"], next_check: 2150ms }
  expect hover.handle(2150ms, :tick) == idle
}

test "a sweep across the toolbar opens nothing, however often the mouse reports" {
  var hover = hover_page()
  seen = glide(edit hover, left_of_toolbar, right_of_toolbar, 0s, 320ms, each(1ms, 8ms, 32ms))
  expect seen == [[]] and hover.handle(9s, :tick) == idle
}

test "it's speed that counts, and not the time spent over a long trigger" {
  var hover = hover_page()
  row = Rect(0.0, 500.0, 2000.0, 20.0)
  hover.register("row", Trigger { area: row, card: Rect(0.0, 530.0, 99.0, 20.0), group: "rows" })
  interval = each(1ms, 8ms, 100ms)
  expect glide(edit hover, Point(0.0, 510.0), Point(1800.0, 510.0), 0s, 6s, interval) == [[]]
  expect glide(edit hover, Point(1800.0, 510.0), Point(1900.0, 510.0), 6s, 1s, interval)
    == [[], ["row"]]
}

test "a tremor doesn't restart the pause" {
  var hover = hover_page()
  for step in 0..500 {
    _ = hover.handle(step * 1ms, :pointer_moved(offset(on_bold, x: F64(step % 2) * 3.0)))
  }

  expect hover.handle(500ms, :tick).open == ["bold"]
}

test "a fast move restarts the pause, however long the hand trembled before it" {
  var hover = hover_page()
  edge_of_kim = Point(5.0, 210.0)
  for step in 0..50 {
    _ = hover.handle(step * 10ms, :pointer_moved(offset(edge_of_kim, x: F64(step % 2))))
  }

  other_edge = offset(edge_of_kim, x: 90.0)
  expect hover.handle(500ms, :pointer_moved(other_edge)) == View { open: [], next_check: 1s }
}

test "a tremor onto another trigger starts a pause of its own" {
  var hover = hover_page()
  edge_of_bold = Point(31.0, 16.0)
  _ = hover.handle(0s, :pointer_moved(edge_of_bold))
  expect hover.handle(400ms, :pointer_moved(offset(edge_of_bold, x: 1.0))).next_check == 900ms
}

test "a caller that stalls doesn't flash a card that the pointer has already left" {
  var hover = hover_page()
  _ = hover.handle(0s, :pointer_moved(on_bold))
  expect hover.handle(2s, :pointer_moved(below_toolbar)) == idle
}

test "a nested trigger works only while its parent's card is open" {
  var hover = hover_page()
  expect rest(edit hover, left_on_club, 0s).is_empty()
  expect rest(edit hover, on_kim, 1s) == ["kim"]
  expect rest(edit hover, left_on_club, 2s) == ["kim", "club"]
  expect rest(edit hover, in_club_card, 3s) == ["kim", "club"]
}

test "a nested trigger is cut off at the edge of its parent's card" {
  var hover = mixed_page()
  hover.register("edge", Trigger {
    area: Rect(480.0, 150.0, 40.0, 20.0),
    card: Rect(600.0, 300.0, 50.0, 50.0),
    group: "edges",
    parent: "ada",
  })

  sticking_out = Point(510.0, 160.0)
  inside = Point(490.0, 160.0)
  seen = replay(edit hover, [
    (0s, :requested("ada")),
    (1s, :pointer_moved(sticking_out)),
    (2s, :pointer_moved(inside)),
  ])

  expect seen == ["0: ada", "2500: ada, edge"]
}

test "a card hides the triggers under it" {
  var hover = hover_page()
  hover.place("kim", Rect(0.0, 200.0, 100.0, 20.0), Rect(0.0, 220.0, 200.0, 200.0))
  _ = rest(edit hover, on_kim, 0s)
  expect rest(edit hover, on_lou, 1s) == ["kim"]
}

test "scrolling under a resting pointer closes one card, and opens no other" {
  var hover = hover_page()
  _ = rest(edit hover, on_kim, 0s)
  card = Rect(200.0, 180.0, 200.0, 200.0)
  hover.place("kim", Rect(0.0, 180.0, 100.0, 20.0), card)
  hover.place("lou", Rect(0.0, 200.0, 100.0, 20.0), card)
  expect hover.handle(1s, :tick).next_check == 1150ms
  expect hover.handle(1150ms, :tick) == idle
}

test "a resting pointer doesn't take the group back from the keyboard until it moves" {
  var hover = hover_page()
  _ = hover.handle(0s, :pointer_moved(on_bold))
  _ = hover.handle(100ms, :focus("italic"))
  expect rest(edit hover, offset(on_bold, x: 1.0), 1s) == ["italic"]
  expect rest(edit hover, offset(on_bold, x: 8.0), 2s) == ["bold"]
}

test "the delay still applies at the latest time that there is" {
  var hover = hover_page()
  expect hover.handle(Duration.from_seconds(Int.max_value()), :pointer_moved(on_bold)).open
    .is_empty()
}

test "where two cards overlap, the pointer is on the top one" {
  var hover = hover_page()
  _ = rest(edit hover, on_kim, 0s)
  hover.place("bold", Rect(0.0, 0.0, 32.0, 32.0), Rect(290.0, 290.0, 100.0, 40.0))
  expect hover.handle(1s, :focus("bold")).open == ["kim", "bold"]
  _ = hover.handle(1s, :blur)

  // The club's trigger is here too, in Kim's card.
  _ = hover.handle(1s, :pointer_moved(left_on_club))
  expect hover.handle(1300ms, :tick) == View { open: ["kim", "bold"], next_check: 1450ms }
  expect hover.handle(1450ms, :tick) == steady(["bold"])
}

test "a pause that can never finish asks for no check" {
  var hover = hover_page(Settings { open_delay: Duration.from_seconds(Int.max_value()) })
  expect hover.handle(1s, :pointer_moved(on_bold)) == idle
}

test "the keyboard takes a group even if its card is open already" {
  var hover = hover_page()
  _ = hover.handle(0s, :focus("kim"))
  _ = hover.handle(1s, :pointer_moved(on_lou))

  // Lou's card would replace Kim's, and take the club's with it.
  (id, open) = each(("kim", "kim"), ("club", "kim club"))
  _ = hover.handle(1010ms, :focus(id))
  expect hover.handle(2s, :tick).open.join(" ") == open
}

test "the keyboard doesn't cancel a pause in another group" {
  var hover = hover_page()
  _ = hover.handle(0s, :pointer_moved(on_bold))
  expect hover.handle(100ms, :focus("kim")) == View { open: ["kim"], next_check: 500ms }
  expect hover.handle(500ms, :tick).open == ["kim", "bold"]
}

test "tabbing into a card takes its group from an earlier pause" {
  var hover = hover_page()
  _ = hover.handle(0s, :focus("kim"))
  _ = hover.handle(1s, :pointer_moved(on_lou))
  _ = hover.handle(1010ms, :focus_in_card("kim"))
  expect hover.handle(1060ms, :tick) == steady(["kim"])
}

test "a pause survives the focus moving into an unrelated card, while its own group has one open" {
  var hover = hover_page()
  _ = hover.handle(0s, :focus("bold"))
  _ = rest(edit hover, on_kim, 0s)
  left_on_lou = Point(10.0, 235.0)
  _ = hover.handle(1s, :pointer_moved(left_on_lou))
  _ = hover.handle(1010ms, :focus_in_card("bold"))
  expect hover.handle(1060ms, :tick) == steady(["bold", "lou"])
}
