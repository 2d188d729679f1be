const square = Rect(0.0, 0.0, 10.0, 10.0)
const middle = Point(5.0, 5.0)

fn trigger_in(group: Str, parent: Text? = none) -> Trigger {
  Trigger { area: square, card: square, group, parent }
}

fn family() -> Layout {
  var layout = Layout()
  layout.register("author", trigger_in("people"))
  layout.register("team", trigger_in("teams", "author"))
  layout.register("editor", trigger_in("people"))
  layout.register("badge", trigger_in("badges", "team"))
  layout
}

test "a change that's refused says why, and changes nothing" {
  var layout = family()
  expect layout.register("team", trigger_in("new")) fails :duplicate_id("team")
  expect layout.register("new", trigger_in("new", "new")) fails :unknown_parent("new")
  expect layout.register("new", trigger_in("teams", "team")) fails :same_group_as_ancestor("team")
  expect layout.register("new", trigger_in("people", "badge")) fails :same_group_as_ancestor(
    "author"
  )
  expect layout.place("new", square, square) fails :unknown_id("new")
  expect layout.remove("new") fails :unknown_id("new")
  expect layout == family()
}

expect family().lineage("badge") == ["badge", "team", "author"]
expect family().lineage("editor") == ["editor"]
expect family().lineage("new").is_empty()

test "the first trigger can't have a parent" {
  var layout = Layout()
  expect layout.register("team", trigger_in("teams", "author")) fails :unknown_parent("author")
}

test "removing a trigger removes all that's nested in it" {
  var layout = family()
  layout.remove("author")
  expect layout.triggers.keys() == ["editor"]
}

test "the trigger at a point is the latest one with that parent" {
  var layout = family()
  expect layout.trigger_at(middle, none) == "editor"
  expect layout.trigger_at(middle, "author") == "team"
  expect layout.trigger_at(middle, "badge") is none

  layout.place("editor", Rect(50.0, 0.0, 10.0, 10.0), square)
  expect layout.trigger_at(middle, none) == "author"
  expect layout.trigger_at(Point(55.0, 5.0), none) == "editor"
}
