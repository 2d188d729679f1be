import hovercards { Event, Hover, Point, Rect, Settings, Trigger, View }
import math { tau }
import random { Rng }
import ./driver {
  glide, idle, nearest_pixel, offset, point_at, replay, rest, steady, straight_path, timeline,
}
import ./pages {
  between_ada_and_card, halfway_to_kim_card, hover_page, in_team_card, left_in_club_card,
  left_on_kim, mixed_page, on_ada, on_badge, on_club, on_team,
}

// The straight path between Kim and here runs over Lou, and then over a wide gap.
const low_in_card = Point(210.0, 300.0)

// This is on Lou, and in the corridor from Kim to her card.
const crossing_lou = Point(70.0, 230.0)

fn reading_kim() -> Hover {
  var hover = hover_page()
  _ = rest(edit hover, left_on_kim, 0s)
  hover
}

test "the pointer can cross a neighbor to reach a card, and go back, at any speed" {
  var hover = reading_kim()
  lasting = each(200ms, 1s, 6s)
  interval = each(1ms, 8ms, 40ms)
  expect glide(edit hover, left_on_kim, low_in_card, 1s, lasting, interval) == [["kim"]]
  expect hover.handle(1s + lasting, :tick) == steady(["kim"])
  expect glide(edit hover, low_in_card, left_on_kim, 10s, lasting, interval) == [["kim"]]
}

test "crossing to a nested card holds all of its ancestors" {
  var hover = reading_kim()
  _ = rest(edit hover, on_club, 1s)
  high_in_club_card = Point(490.0, 280.0)
  expect glide(edit hover, on_club, high_in_club_card, 2s, 2s) == [["kim", "club"]]
  _ = rest(edit hover, on_badge, 5s)
  left_in_badge_card = Point(610.0, 285.0)
  expect glide(edit hover, on_badge, left_in_badge_card, 6s, 2s) == [["kim", "club", "badge"]]
}

test "going from a nested card to another part of its parent closes only the nested one" {
  var hover = reading_kim()
  _ = rest(edit hover, on_club, 1s)
  corner_of_kim_card = Point(390.0, 395.0)
  seen = glide(edit hover, left_in_club_card, corner_of_kim_card, 2s, 2s)
  expect seen == [["kim", "club"], ["kim"]]
}

test "stopping in the corridor lets the card close, even with a tremor" {
  var hover = reading_kim()
  expect hover.handle(1s, :pointer_moved(halfway_to_kim_card)).next_check == 1300ms
  for step in 1..300 {
    trembling = offset(halfway_to_kim_card, x: -F64(step % 2))
    _ = hover.handle(1s + step * 1ms, :pointer_moved(trembling))
  }

  expect hover.handle(1300ms, :tick) == View { open: ["kim"], next_check: 1450ms }
  expect hover.handle(1450ms, :tick) == idle
}

test "stopping on a neighbor in the corridor opens it" {
  var hover = reading_kim()
  _ = hover.handle(1s, :pointer_moved(crossing_lou))
  expect hover.handle(1299ms, :tick) == View { open: ["kim"], next_check: 1300ms }
  expect hover.handle(1300ms, :tick) == steady(["lou"])
}

test "leaving the corridor starts the close delay" {
  var hover = reading_kim()
  _ = hover.handle(1s, :pointer_moved(halfway_to_kim_card))
  far_above_corridor = Point(160.0, 100.0)
  expect hover.handle(1010ms, each(:pointer_moved(far_above_corridor), :pointer_left)).next_check
    == 1160ms
  expect hover.handle(1160ms, :tick) == idle
}

test "a brief stray from the corridor is forgiven" {
  var hover = reading_kim()
  above_corridor = Point(120.0, 195.0)
  in_corridor = Point(140.0, 210.0)
  _ = hover.handle(1s, :pointer_moved(above_corridor))
  expect hover.handle(1100ms, :pointer_moved(in_corridor))
    == View { open: ["kim"], next_check: 1400ms }
}

test "turning back in a corridor loses the card, since that isn't getting closer" {
  var hover = mixed_page()
  edge_of_ada_card = Point(310.0, 10.0)
  seen = replay(edit hover, [
    (0s, :pointer_moved(on_ada)),
    (600ms, :pointer_moved(edge_of_ada_card)),
    (1s, :pointer_moved(offset(between_ada_and_card, x: 5.0))),
    (1100ms, :pointer_moved(offset(between_ada_and_card, x: -5.0))),
    (1200ms, :pointer_moved(between_ada_and_card)),
    (1500ms, :pointer_moved(offset(between_ada_and_card, x: 9.0))),
  ])

  expect seen == ["500: ada", "1550: nothing"]
}

test "removing a trigger ends the crossing to its card" {
  var hover = reading_kim()
  _ = hover.handle(1s, :pointer_moved(crossing_lou))
  hover.remove("kim")

  // The pointer is on Lou, whose pause had been waiting for the crossing to end.
  view = hover.handle(1100ms, each(:tick, :pointer_moved(offset(crossing_lou, x: 1.0))))
  expect view == steady(["lou"])
}

test "a straight path keeps the card, though its first pixel off the trigger points elsewhere" {
  var hover = reading_kim()
  right_on_kim = Point(85.0, 212.0)
  bottom_of_kim_card = Point(205.0, 395.0)
  expect glide(edit hover, right_on_kim, bottom_of_kim_card, 1s, 2184ms) == [["kim"]]
}

fn random_pixel(edit rng: Rng, rect: Rect) -> Point {
  Point(rect.x + (rng.float() * rect.width).floor(), rect.y + (rng.float() * rect.height).floor())
}

test "a path of whole pixels reaches a card in any direction, over a warm neighbor" (seed: Int) {
  var rng = random.new(seed), hover = Hover()
  angle = rng.float() * tau
  area = Rect(-20.0, -10.0, 40.0, 20.0)
  corner = Point((250.0 * angle.cos()).round(), (250.0 * angle.sin()).round())
  card = Rect(corner.x, corner.y, F64(1 + rng.below(100)), F64(1 + rng.below(100)))
  all_around = Rect(-500.0, -500.0, 1000.0, 1000.0)
  hover.register("neighbor", Trigger { area: all_around, card, group: "people" })
  hover.register("ada", Trigger { area, card, group: "people" })

  from = random_pixel(edit rng, area)
  to = random_pixel(edit rng, card)
  lasting = 200ms + rng.below(4000) * 1ms
  interval = [1ms, 8ms, 16ms][rng.below(3)]
  _ = rest(edit hover, from, 0s)
  expect glide(edit hover, from, to, 1s, lasting, interval) == [["ada"]]
}

// Ends with an Escape that closes the team's card under the pointer, 60 pixels from Ada's.
const escape_on_team: List<(Duration, Event)> = [
  (0s, :pointer_moved(on_ada)),
  (600ms, :pointer_moved(on_team)),
  (2s, :pointer_moved(in_team_card)),
  (3s, :escape),
]

const team_dismissed: List<Text> = ["500: ada", "1100: ada, team", "3000: ada"]

test "the pointer can cross to the parent of a card that Escape closed under it" {
  var hover = mixed_page()
  way = List.filled_by(
    50,
    i => (3010ms + i * 10ms, Event.pointer_moved(offset(in_team_card, x: -2.0 * F64(i + 1)))),
  )
  expect replay(edit hover, escape_on_team + way) == team_dismissed
}

test "after Escape on a nested card, resting or going elsewhere closes the parent" {
  var hover = mixed_page()
  (steps, dx, dy) = each((0, 0.0, 0.0), (50, 2.0, 0.0), (50, 0.0, 2.0), (50, -0.1, 20.0))
  way = List.filled_by(steps, i => {
    (3010ms + i * 10ms, Event.pointer_moved(offset(in_team_card, dx * F64(i + 1), dy * F64(i + 1))))
  })

  expect replay(edit hover, escape_on_team + way) == team_dismissed + ["3150: nothing"]
}

test "with no close delay, Escape on a nested card closes its parent in the same answer" {
  var hover = mixed_page(Settings { close_delay: 0s })
  expect replay(edit hover, escape_on_team) == ["500: ada", "1100: ada, team", "3000: nothing"]
}

test "Escape leaves a way back for a pointer that's still crossing to the nested card" {
  between_cards = Point(510.0, 50.0)
  escape_on_the_way: List<(Duration, Event)> = [
    (0s, :pointer_moved(on_ada)),
    (600ms, :pointer_moved(on_team)),
    (2s, :pointer_moved(between_cards)),
    (2050ms, :escape),
  ]

  way_back: List<(Duration, Event)> = [
    (2100ms, :pointer_moved(offset(between_cards, x: -5.0))),
    (2300ms, :pointer_moved(offset(between_cards, x: -20.0))),
  ]

  var turning = mixed_page(), resting = mixed_page()
  dismissed: List<Text> = ["500: ada", "1100: ada, team", "2050: ada"]
  expect replay(edit turning, escape_on_the_way + way_back) == dismissed
  expect replay(edit resting, escape_on_the_way) == dismissed + ["2200: nothing"]
}

// A rectangle somewhere in the square that's this far to the right.
fn random_card(edit rng: Rng, left: F64) -> Rect {
  corner = random_pixel(edit rng, Rect(left, 0.0, 200.0, 200.0))
  Rect(corner.x, corner.y, F64(20 + rng.below(80)), F64(20 + rng.below(80)))
}

test "no Escape inside a card closes it while the pointer is on its way there" (seed: Int) {
  var rng = random.new(seed), hover = Hover(), cards = List<Rect>()
  var area = Rect(-100.0, 0.0, 20.0, 20.0), parent: Text? = none
  ids: List<Text> = ["a", "b", "c", "d"]
  for level, id in ids {
    card = random_card(edit rng, 400.0 * F64(level))
    hover.register(id, Trigger { area, card, group: id, parent })
    expect rest(edit hover, Point(area.x, area.y), level * 1s).last() == id
    cards.push(card)
    area = Rect(card.x, card.y, 10.0, 10.0)
    parent = id
  }

  // The pointer is on the innermost card, or halfway to it from its trigger.
  var from = random_pixel(edit rng, cards[3])
  if rng.chance(0.5) {
    from = Point((from.x + cards[2].x) / 2.0, (from.y + cards[2].y) / 2.0)
  }

  _ = hover.handle(5s, :pointer_moved(from))
  _ = hover.handle(5s, :escape)

  // It goes to any card around that, and further Escapes may close those between, at any point.
  goal = rng.below(3)
  to = random_pixel(edit rng, cards[goal])
  path = straight_path(from, to, steps: 5 + rng.below(50))
  for step in 1..path.size {
    at = 5s + step * 50ms
    open = hover.handle(at, :tick).open
    expect open.has(ids[goal])
    if open.last() != ids[goal] and rng.chance(0.1) { _ = hover.handle(at, :escape) }
    _ = hover.handle(at, :pointer_moved(path[step]))
  }

  expect hover.handle(1m, :tick).open.has(ids[goal])
}

test "after Escape on a nested card, stalling on the way to the parent closes it" {
  var hover = mixed_page()
  halfway_back = offset(in_team_card, x: -30.0)
  seen = replay(edit hover, escape_on_team + [(3100ms, :pointer_moved(halfway_back))])
  expect seen == team_dismissed + ["3550: nothing"]
}

test "Escape gives no corridor to a pointer that was neither on the card nor on its way there" {
  var hover = mixed_page()
  below_team_card = Point(560.0, 150.0)
  seen = replay(edit hover, [
    (0s, :pointer_moved(below_team_card)),
    (0s, :requested("team")),
    (3s, :escape),
    (3100ms, :pointer_moved(offset(below_team_card, x: -30.0))),
  ])

  expect seen == ["0: ada, team", "3000: ada", "3150: nothing"]
}

// Two buttons in a row, each with a wide card just under it.
fn row(settings: Settings = Settings {}) -> Hover {
  var hover = Hover(settings)
  for (id, x) in [("a", 0.0), ("b", 32.0)] {
    area = Rect(x, 0.0, 32.0, 32.0)
    hover.register(id, Trigger { area, card: Rect(x, 36.0, 320.0, 200.0), group: "row" })
  }

  hover
}

// Rests on the first button, and then goes right at 200 pixels a second.
fn along_row(steps: Int, y_at: fn(F64) -> F64) -> List<Text> {
  var hover = row(), events: List<(Duration, Event)> = [(0s, point_at(16.0, 28.0))]
  for i in 1..=steps {
    events.push((1s + i * 10ms, point_at(16.0 + 2.0 * F64(i), y_at(F64(i)))))
  }

  replay(edit hover, events)
}

test "a path that gains no pixel on its card within the warm delay is taken for browsing" {
  expect along_row(144, i => (28.0 + i / 12.0).round()) == ["500: a", "1140: b"]
  expect along_row(16, _ => 28.0) == ["500: a", "1140: b"]
}

test "a shallow path keeps its card if it isn't rounded to whole pixels" {
  expect along_row(144, i => 28.0 + i / 12.0) == ["500: a"]
}

test "a crossing has to gain a pixel in each warm delay, which is between 16 and 17 a second" {
  // Each gains a pixel just before it leaves the button, which is the worst moment.
  (rate, open) = each((16.0, "b"), (17.0, "a"))
  var hover = row(), events: List<(Duration, Event)> = [(0s, point_at(31.0, 28.0))]
  for i in 1..=600 {
    y = (28.0 + rate * F64(i) / 1000.0).floor()
    events.push((1s + i * 1ms, point_at(32.0 + F64(i / 5), y)))
  }

  expect timeline(edit hover, events).last() is some(change) and change.open == [open]
}

test "at any speed, a straight path keeps its card if it gains as README.md says" (seed: Int) {
  var rng = random.new(seed)
  settings = Settings {
    warm_delay: [30ms, 60ms, 400ms][rng.below(3)],
    close_delay: [40ms, 150ms][rng.below(2)],
    corridor_timeout: [60ms, 300ms][rng.below(2)],
  }

  interval = [1ms, 8ms, 16ms][rng.below(3)]
  time_for_a_pixel =
    min(min(settings.warm_delay, settings.close_delay), settings.corridor_timeout - interval)
  from = random_pixel(edit rng, Rect(0.0, 0.0, 32.0, 32.0))
  to = random_pixel(edit rng, Rect(0.0, 36.0, 320.0, 10.0))
  steps = ((to.y - from.y) * 0.99 * F64(time_for_a_pixel.ms()) / F64(interval.ms())).to_int_clamped(
    1,
    99999,
  )

  var hover = row(settings), events: List<(Duration, Event)> = [(0s, :pointer_moved(from))]
  path = straight_path(from, to, steps)
  for step in 1..=steps {
    events.push((1s + step * interval, :pointer_moved(nearest_pixel(path[step]))))
  }

  expect replay(edit hover, events) == ["500: a"]
}
