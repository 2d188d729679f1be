// What counts as leaving a dismissed trigger, and as entering it again.
import hovercards { Hover, Point, Rect, Trigger }
import ./driver { changes_after, idle, offset, replay }
import ./pages { mixed_page, on_ada, on_team }

const left_on_link = Point(20.0, 310.0)
const right_on_link = Point(60.0, 310.0)

// The note's card covers the right half of the link.
fn page_with_note() -> Hover {
  var hover = mixed_page()
  hover.register("note", Trigger {
    area: Rect(600.0, 600.0, 20.0, 20.0),
    card: Rect(40.0, 250.0, 100.0, 75.0),
    group: "notes",
    kind: :pinnable,
  })

  hover
}

test "passing over the empty spot where a trigger was doesn't enter it" {
  var hover = mixed_page()
  seen = replay(edit hover, [
    (0s, :requested("team")),
    (1s, :escape),
    (2s, :pointer_moved(on_team)),
    (2010ms, :pointer_moved(offset(on_team, y: 80.0))),
    (3s, :requested("team")),
  ])

  expect seen == ["0: ada, team", "1000: ada", "1150: nothing"]
}

test "passing over a hidden trigger's spot on another card doesn't enter it" {
  var hover = mixed_page()
  seen = replay(edit hover, [
    (0s, :requested("team")),
    (1s, :escape),
    (1500ms, :requested("bo")),
    (2s, :pointer_moved(on_team)),
    (2010ms, :pointer_moved(offset(on_team, y: 80.0))),
    (3s, :requested("team")),
  ])

  expect seen == ["0: ada, team", "1000: ada", "1150: nothing", "1500: bo"]
}

test "moving onto a card that covers part of a trigger is leaving it" {
  var hover = page_with_note()
  seen = replay(edit hover, [
    (0s, :requested("note")),
    (100ms, :pointer_moved(left_on_link)),
    (1s, :escape),
    (2s, :pointer_moved(right_on_link)),
    (3s, :pointer_moved(left_on_link)),
  ])

  expect seen == ["0: note", "600: note, link", "1000: note", "3500: note, link"]
}

test "a card that opens and closes over a resting pointer is neither leaving nor entering" {
  var hover = page_with_note()
  seen = replay(edit hover, [
    (0s, :pointer_moved(right_on_link)),
    (1s, :escape),
    (2s, :requested("note")),
    (3s, :escape),
    (4s, :pointer_moved(offset(right_on_link, x: 10.0))),
  ])

  expect seen == ["500: link", "1000: nothing", "2000: note", "3000: nothing"]
}

test "a card that covered a resting pointer before the Escape is neither leaving nor entering" {
  var hover = page_with_note()
  seen = replay(edit hover, [
    (0s, :pointer_moved(right_on_link)),
    (100ms, :requested("note")),
    (200ms, :focus("link")),
    (1s, :blur),
    (1s, :escape),
    (2s, :escape),
    (3s, :pointer_moved(offset(right_on_link, x: 10.0))),
  ])

  expect seen == ["100: note", "200: note, link", "1000: note", "2000: nothing"]
}

test "a pointer that had moved onto the covering card before the Escape has left already" {
  var hover = page_with_note()
  seen = replay(edit hover, [
    (0s, :requested("note")),
    (100ms, :pointer_moved(left_on_link)),
    (950ms, :pointer_moved(right_on_link)),
    (1s, :escape),
    (2s, :pointer_moved(left_on_link)),
  ])

  expect seen == ["0: note", "600: note, link", "1000: note", "2500: note, link"]
}

test "a trigger that scrolls away and back has been left, and takes a move to enter" {
  var hover = mixed_page()
  _ = hover.handle(0s, :pressed(on_ada))
  _ = hover.handle(1s, :escape)
  for y in [50.0, 0.0] {
    hover.place("ada", Rect(200.0, y, 80.0, 20.0), Rect(300.0, y, 200.0, 200.0))
    expect hover.handle(2s, :requested("ada")) == idle
  }

  expect changes_after(edit hover, 3s, :pointer_moved(offset(on_ada, x: 10.0))) == ["3500: ada"]
}
