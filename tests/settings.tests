// Each setting is tried on both sides of its default.
import hovercards { Settings, View }
import ./driver { glide, idle, offset, point_at, rest }
import ./pages { halfway_to_kim_card, hover_page, left_on_kim, on_bold, on_italic, on_quote }

test "open_delay is the pause that a cold trigger needs" {
  open_delay = each(100ms, 2s)
  var hover = hover_page(Settings { open_delay })
  expect hover.handle(0s, :pointer_moved(left_on_kim)).next_check == open_delay
  expect hover.handle(open_delay - 1us, :tick).open.is_empty()
  expect hover.handle(open_delay, :tick).open == ["kim"]
}

test "warm_delay is the pause that a warm trigger needs" {
  warm_delay = each(10ms, 200ms)
  var hover = hover_page(Settings { warm_delay })
  _ = hover.handle(0s, :focus("bold"))
  expect hover.handle(1s, :pointer_moved(on_italic)).next_check == 1s + warm_delay
  expect hover.handle(1s + warm_delay, :tick).open == ["italic"]
}

test "with no warm_delay, a sweep opens warm triggers but no cold one" {
  var hover = hover_page(Settings { warm_delay: 0s })
  expect glide(edit hover, on_quote, on_bold, 0s, 160ms) == [[]]
  expect hover.handle(1s, :tick).open == ["bold"]
  expect hover.handle(1001ms, :pointer_moved(on_quote)).open == ["quote"]
}

test "warm_period is how long a group stays warm" {
  warm_period = each(0s, 100ms, 3s)
  var hover = hover_page(Settings { warm_period })
  _ = hover.handle(0s, :focus("bold"))
  _ = hover.handle(1s, :blur)
  expect hover.handle(1150ms, :tick) == idle
  (late, delay) = each((0us, 60ms), (1us, 500ms))
  back = 1150ms + warm_period + late
  expect hover.handle(back, :pointer_moved(on_italic)).next_check == back + delay
}

test "close_delay is how long a card outstays what held it" {
  close_delay = each(20ms, 2s)
  var hover = hover_page(Settings { close_delay })
  _ = rest(edit hover, left_on_kim, 0s)
  expect hover.handle(1s, :pointer_left) == View { open: ["kim"], next_check: 1s + close_delay }
  expect hover.handle(1s + close_delay, :tick) == idle
}

test "corridor_timeout is how long the pointer may stall on its way" {
  corridor_timeout = each(50ms, 2s)
  var hover = hover_page(Settings { corridor_timeout })
  _ = rest(edit hover, left_on_kim, 0s)
  stalled = 1s + corridor_timeout
  expect hover.handle(1s, :pointer_moved(halfway_to_kim_card)).next_check == stalled
  expect hover.handle(stalled, :tick) == View { open: ["kim"], next_check: stalled + 150ms }
}

test "slow_speed is the fastest move that doesn't restart a pause" {
  slow_speed = each(40.0, 280.0)
  var hover = hover_page(Settings { slow_speed })
  _ = hover.handle(0s, :pointer_moved(left_on_kim))
  (extra, due) = each((0.0, 500ms), (0.5, 750ms))
  point = offset(left_on_kim, x: slow_speed / 4.0 + extra)
  expect hover.handle(250ms, :pointer_moved(point)).next_check == due
}

test "jitter is the longest twitch that doesn't restart a pause" {
  jitter = each(1.0, 12.0)
  var hover = hover_page(Settings { jitter })
  _ = hover.handle(0s, :pointer_moved(left_on_kim))
  (extra, due) = each((0.0, 500ms), (0.5, 501ms))
  point = offset(left_on_kim, x: jitter + extra)
  expect hover.handle(1ms, :pointer_moved(point)).next_check == due
}

test "jitter is how far a corridor reaches past its card" {
  jitter = each(0.0, 4.0, 12.0)
  var hover = hover_page(Settings { jitter })
  _ = rest(edit hover, left_on_kim, 0s)

  // Halfway from (18, 208), where the corridor's top edge starts, to the top left corner of the
  // widened card, the pointer is just inside or just outside.
  (above, check) = each((-0.25, 1300ms), (0.25, 1150ms))
  halfway = point_at(109.0 - jitter / 2.0, 204.0 - jitter / 2.0 - above)
  expect hover.handle(1s, halfway).next_check == check
}
