// Each setting is tried on both sides of its default.
import hovercards { Point, Settings, View }
import ./driver { glide, idle, point_at, rest }
import ./pages { hover_page }

const on_kim = Point(20.0, 210.0)

test "open_delay is the pause that a cold trigger needs" {
  open_delay = each(100ms, 2s)
  var hover = hover_page(Settings { open_delay })
  expect hover.handle(0s, :pointer_moved(on_kim)).next_check == open_delay
  expect hover.handle(open_delay - 1us, :tick).open.is_empty()
  expect hover.handle(open_delay, :tick).open == ["kim"]
}

test "warm_delay is the pause that a warm trigger needs" {
  warm_delay = each(10ms, 200ms)
  var hover = hover_page(Settings { warm_delay })
  _ = hover.handle(0s, :focus("bold"))
  expect hover.handle(1s, point_at(48.0, 16.0)).next_check == 1s + warm_delay
  expect hover.handle(1s + warm_delay, :tick).open == ["italic"]
}

test "with no warm_delay, a sweep opens warm triggers but no cold one" {
  var hover = hover_page(Settings { warm_delay: 0s })
  expect glide(edit hover, Point(180.0, 16.0), Point(16.0, 16.0), 0s, 160ms) == [[]]
  expect hover.handle(1s, :tick).open == ["bold"]
  expect hover.handle(1001ms, point_at(180.0, 16.0)).open == ["quote"]
}

test "warm_period is how long a group stays warm" {
  warm_period = each(0s, 100ms, 3s)
  var hover = hover_page(Settings { warm_period })
  _ = hover.handle(0s, :focus("bold"))
  _ = hover.handle(1s, :blur)
  expect hover.handle(1150ms, :tick) == idle
  (late, delay) = each((0us, 60ms), (1us, 500ms))
  back = 1150ms + warm_period + late
  expect hover.handle(back, point_at(48.0, 16.0)).next_check == back + delay
}

test "close_delay is how long a card outstays what held it" {
  close_delay = each(20ms, 2s)
  var hover = hover_page(Settings { close_delay })
  _ = rest(edit hover, on_kim, 0s)
  expect hover.handle(1s, :pointer_left) == View { open: ["kim"], next_check: 1s + close_delay }
  expect hover.handle(1s + close_delay, :tick) == idle
}

test "corridor_timeout is how long the pointer may stall on its way" {
  corridor_timeout = each(50ms, 2s)
  var hover = hover_page(Settings { corridor_timeout })
  _ = rest(edit hover, on_kim, 0s)
  stalled = 1s + corridor_timeout
  expect hover.handle(1s, point_at(150.0, 260.0)).next_check == stalled
  expect hover.handle(stalled, :tick) == View { open: ["kim"], next_check: stalled + 150ms }
}

test "slow_speed is the fastest move that doesn't restart a pause" {
  slow_speed = each(40.0, 280.0)
  var hover = hover_page(Settings { slow_speed })
  _ = hover.handle(0s, :pointer_moved(on_kim))
  (extra, due) = each((0.0, 500ms), (0.5, 750ms))
  expect hover.handle(250ms, point_at(20.0 + slow_speed / 4.0 + extra, 210.0)).next_check == due
}

test "jitter is the longest twitch that doesn't restart a pause" {
  jitter = each(1.0, 12.0)
  var hover = hover_page(Settings { jitter })
  _ = hover.handle(0s, :pointer_moved(on_kim))
  (extra, due) = each((0.0, 500ms), (0.5, 501ms))
  expect hover.handle(1ms, point_at(20.0 + jitter + extra, 210.0)).next_check == due
}

test "jitter is how far a corridor reaches past its card" {
  jitter = each(0.0, 4.0, 12.0)
  var hover = hover_page(Settings { jitter })
  _ = rest(edit hover, on_kim, 0s)

  // Halfway from (18, 208), where the corridor's top edge starts, to the top left corner of the
  // widened card, the pointer is just inside or just outside.
  (above, check) = each((-0.25, 1300ms), (0.25, 1150ms))
  halfway = point_at(109.0 - jitter / 2.0, 204.0 - jitter / 2.0 - above)
  expect hover.handle(1s, halfway).next_check == check
}
