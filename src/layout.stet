// The registered triggers: where they are, and how they're grouped and nested.
import ./geometry { Point, Rect }

pub data Trigger {
  // What the user points at.
  area: Rect,
  // Where its card is while that's open.
  card: Rect,
  // Triggers in a group share a warm-up, and take turns to show a card.
  group: Text,
  // The id of the trigger whose card this one is inside, or none if it's on the page.
  parent: Text? = none,
}

// Each case holds the id that's at fault.
pub type LayoutError =
  | duplicate_id(Text)
  | unknown_id(Text)
  | unknown_parent(Text)
  | same_group_as_ancestor(Text)

pub LayoutError is Shown {
  fn text(self) -> Text {
    match self {
      :duplicate_id(id) => "the trigger \"{id}\" is already registered"
      :unknown_id(id) => "the trigger \"{id}\" isn't registered"
      :unknown_parent(id) => "the parent \"{id}\" has to be registered first"
      :same_group_as_ancestor(id) => "a trigger inside the card of \"{id}\" can't share its group"
    }
  }
}

// The triggers stay in the order they were registered, so a parent comes before its children.
pub type Layout { pub readonly triggers: Map<Text, Trigger> }

pub fn Layout.new() -> Layout { Layout { triggers: Map() } }

pub fn Layout.trigger(self, id: Str) -> read Trigger {
  require @triggers.has(id)

  @triggers[id]
}

pub fn Layout.register(edit self, id: Str, take trigger: Trigger) fails LayoutError {
  claim every other, was in old @triggers { identical(@triggers.get(other), some(was)) }

  if @triggers.has(id) { fail :duplicate_id(id) }

  // No line of ancestors is longer than the list of triggers.
  var next = copy trigger.parent
  for _ in 0..=@triggers.size {
    ancestor_id = next else break
    ancestor = @triggers.get(ancestor_id) else fail :unknown_parent(ancestor_id)
    if ancestor.group == trigger.group { fail :same_group_as_ancestor(ancestor_id) }
    next = ancestor.parent
  }

  @triggers[id] = trigger
}

pub fn Layout.place(edit self, id: Str, area: Rect, card: Rect) fails LayoutError {
  edit trigger = @triggers.get(id) else fail :unknown_id(id)
  trigger.area = area
  trigger.card = card
}

// Removes a trigger, and all that are nested in its card.
pub fn Layout.remove(edit self, id: Str) fails LayoutError {
  claim if fails { identical(self, old self) }
  claim every other, kept in @triggers { identical((old @triggers).get(other), some(kept)) }

  if not @triggers.has(id) { fail :unknown_id(id) }

  var removed = Set<Text>()
  removed.add(id)
  for other, trigger in @triggers {
    if trigger.parent is some(parent) and removed.has(parent) { removed.add(other) }
  }

  @triggers.retain((other, _) => not removed.has(other))
}

// Finds the trigger at a point in one card, or on the page if parent is none. Where triggers
// overlap, the one that was registered last is on top.
pub fn Layout.trigger_at(self, point: Point, parent: Text?) -> Text? {
  claim if result is some(id) {
    @triggers.get(id) is some(trigger) and trigger.area.contains(point) and trigger.parent == parent
  }

  for index in reverse 0..@triggers.size {
    trigger = @triggers.value_at(index)
    if trigger.area.contains(point) and trigger.parent == parent { return @triggers.key_at(index) }
  }

  none
}
