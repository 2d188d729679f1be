// Passes that go on for longer than a delay without leaving the jitter.
import hovercards { Event, Hover, Rect, Settings, Trigger }
import ./page { point_at, replay }

fn toolbar(settings: Settings) -> Hover {
  var hover = Hover(settings)
  for k in 0..12 {
    x = F64(k) * 32.0
    area = Rect(x, 0.0, 32.0, 32.0)
    card = Rect(x, 40.0, 80.0, 24.0)
    hover.register("t{k}", Trigger { area, card, group: "toolbar", kind: :plain })
  }

  hover
}

// Rests on the first button, and then goes right at 300 pixels a second.
fn warm_pass(steps: Int) -> List<(Duration, Event)> {
  List.filled_by(steps + 1, i => {
    (if i == 0 { 0s } else { 1s + i * 10ms }, point_at(16.0 + 3.0 * F64(i), 16.0))
  })
}

test "with a large jitter, a pass opens a warm tooltip only as it sets off" {
  var hover = toolbar(Settings { jitter: 20.0 })
  expect replay(edit hover, warm_pass(128)) == ["500: t0", "1120: t1", "1310: nothing"]
}

test "when that pass stops, the card opens within the delay of its last move" {
  var hover = toolbar(Settings { jitter: 20.0 })
  expect replay(edit hover, warm_pass(64)) == ["500: t0", "1120: t1", "1310: nothing", "1700: t6"]
}

test "with a short open delay too, a pass opens no cold tooltip" {
  var hover = toolbar(Settings { jitter: 20.0, open_delay: 60ms })
  pass = List.filled_by(220, i => (i * 10ms, point_at(3.0 * F64(i) - 200.0, 16.0)))
  expect replay(edit hover, pass) == []
}
