fn Stack.ids(self) -> List<Text> { @cards.map(card => card.id) }

fn three_deep() -> Stack {
  var stack = Stack()
  stack.open(Card { id: "author", group: "people", parent: none })
  stack.open(Card { id: "team", group: "teams", parent: "author" })
  stack.open(Card { id: "bold", group: "toolbar", parent: none })
  stack.open(Card { id: "badge", group: "badges", parent: "team" })
  stack
}

test "a card replaces its group's card, and all that was nested in that" {
  var stack = three_deep()
  stack.open(Card { id: "editor", group: "people", parent: none })
  expect stack.ids() == ["bold", "editor"]
}

test "opening a card again leaves its children open" {
  var stack = three_deep()
  stack.open(Card { id: "author", group: "people", parent: none })
  expect stack == three_deep()
}

test "a card whose parent is closed doesn't open, and displaces nothing" {
  var stack = three_deep()
  stack.open(Card { id: "other team", group: "teams", parent: "editor" })
  expect stack == three_deep()
}

test "closing a card closes its children, but not its parent" {
  var stack = three_deep()
  stack.close_where(card => card.id == "team")
  expect stack.ids() == ["author", "bold"]
}

expect three_deep().lineage("badge") == ["badge", "team", "author"]
expect three_deep().lineage("editor").is_empty()
