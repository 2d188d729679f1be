import hovercards { Hover, Rect, Settings, Trigger, View }
import ./driver { glide, offset, rest, steady }
import ./pages { buttons, hover_page, on_bold, on_italic, on_kim, on_quote, right_of_toolbar }

fn reading_bold(settings: Settings = Settings {}) -> Hover {
  var hover = hover_page(settings)
  _ = rest(edit hover, on_bold, 0s)
  hover
}

test "a neighbor takes over quickly, however long the first card was open" {
  var hover = reading_bold()
  expect hover.handle(60s, :pointer_moved(on_italic))
    == View { open: ["bold"], next_check: 60060ms }
  expect hover.handle(60060ms, :tick) == steady(["italic"])
}

test "browsing the toolbar slowly shows every tooltip, with no gap" {
  var hover = reading_bold()
  seen = glide(edit hover, on_bold, on_quote, 1s, 1200ms, each(1ms, 8ms, 30ms))
  expect seen == buttons.map(id => List.filled(1, id))
}

test "drifting toward a tooltip on the way to the next button doesn't hold that up" {
  var hover = reading_bold()
  _ = glide(edit hover, on_bold, offset(on_italic, y: F64(each(0..=6))), 1s, 200ms)
  expect hover.handle(1200ms, :tick).open == ["italic"]
}

test "a sweep that starts at an open tooltip opens no others" {
  var hover = reading_bold()
  seen = glide(edit hover, on_bold, right_of_toolbar, 1s, 480ms, each(1ms, 8ms, 30ms))
  expect seen == [["bold"], []]
}

test "a group stays warm for a while after its card closes" {
  var hover = reading_bold()
  _ = hover.handle(1s, :pointer_left)
  expect hover.handle(1150ms, :tick).open.is_empty()
  (back, delay) = each((1650ms, 60ms), (1651ms, 500ms))
  expect hover.handle(back, :pointer_moved(on_italic)).next_check == back + delay
}

test "an open card warms no group but its own" {
  var hover = reading_bold()
  _ = hover.handle(1s, :pointer_moved(on_kim))
  expect hover.handle(1150ms, :tick) == View { open: [], next_check: 1500ms }
}

test "removing an open card's trigger cools its group" {
  var hover = reading_bold()
  _ = hover.handle(1s, :tick)
  hover.remove("bold")
  expect hover.handle(1s, :pointer_moved(on_italic)).next_check == 1500ms
}

test "being warm never makes the wait longer" {
  var hover = reading_bold(Settings { open_delay: 20ms })
  expect hover.handle(1s, :pointer_moved(on_italic)).next_check == 1020ms
}

test "a pause doesn't carry a warm delay over to a trigger in a cold group" {
  var hover = reading_bold()
  _ = hover.handle(1s, :pointer_moved(on_italic))
  hover.remove("italic")
  (group, open) = each(("toolbar", "italic"), ("menu", "bold"))
  area = Rect(32.0, 0.0, 32.0, 32.0)
  hover.register("italic", Trigger { area, card: Rect(0.0, 40.0, 50.0, 20.0), group })
  expect hover.handle(1060ms, :tick).open == [open]
}
