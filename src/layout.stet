// The registered triggers: where they are, and how they're grouped and nested.
part layout_proofs

import ./geometry { Point, Rect }

pub type Kind =
  // The pointer and the focus can move into its card.
  | hover
  // Its card is a tooltip that's only for reading. The pointer passes through it.
  | plain
  // It's like a hover trigger, and a press on it pins its card open.
  | pinnable

pub data Trigger {
  // What the user points at.
  area: Rect,
  // Where its card is while that's open.
  card: Rect,
  // Triggers in a group share a warm-up, and take turns to show a card.
  group: Text,
  // The id of the trigger whose card this one is inside, or none if it's on the page.
  parent: Text? = none,
  kind: Kind = :hover,
}

// Whether its card, while that's open, keeps the pointer from what's under it at this point.
pub fn Trigger.hides(self, point: Point) -> Bool { @kind is not :plain and @card.contains(point) }

// Each case holds the id that's at fault.
pub type LayoutError =
  | duplicate_id(Text)
  | unknown_id(Text)
  | unknown_parent(Text)
  | same_group_as_ancestor(Text)
  | plain_parent(Text)

pub LayoutError is Shown {
  fn text(self) -> Text {
    match self {
      :duplicate_id(id) => "the trigger \"{id}\" is already registered"
      :unknown_id(id) => "the trigger \"{id}\" isn't registered"
      :unknown_parent(id) => "the parent \"{id}\" has to be registered first"
      :same_group_as_ancestor(id) => "a trigger inside the card of \"{id}\" can't share its group"
      :plain_parent(id) => "nothing can be nested in the plain tooltip of \"{id}\""
    }
  }
}

// The triggers stay in the order they were registered.
pub type Layout { pub readonly triggers: Map<Text, Trigger> }
  // A trigger's parent is registered too, and comes before it.
  claim every id, trigger in @triggers {
    if trigger.parent is some(parent) { comes_before(@triggers, parent, id) }
  }

  // No trigger shares a group with a card that it's inside.
  claim every _, trigger in @triggers {
    every levels: Int {
      not reaches_group(@triggers, trigger.parent, trigger.group, levels)
    }
  }

spec fn comes_before(triggers: Map<Text, Trigger>, first: Str, second: Str) -> Bool {
  triggers.position(first) is some(i) and triggers.position(second) is some(j) and i < j
}

// Whether this trigger or one of its ancestors is in the group, looking at so many levels.
pub spec fn reaches_group(
  triggers: Map<Text, Trigger>,
  start: Text?,
  group: Str,
  levels: Int,
) -> Bool {
  decreases max(levels, 0)

  levels > 0
    and start is some(id)
    and triggers.get(id) is some(trigger)
    and (trigger.group == group or reaches_group(triggers, trigger.parent, group, levels - 1))
}

pub fn Layout.new() -> Layout { Layout { triggers: Map() } }

pub fn Layout.trigger(self, id: Str) -> read Trigger {
  require @triggers.has(id)

  @triggers[id]
}

pub fn Layout.is_plain(self, id: Str) -> Bool { @triggers.get(id)?.kind == :plain }

pub fn Layout.is_pinnable(self, id: Str) -> Bool { @triggers.get(id)?.kind == :pinnable }

// Lists a trigger and those that it's nested in, from the inside out.
pub fn Layout.lineage(self, id: Str) -> List<Text> {
  claim terminates
  claim result.first() == if @triggers.has(id) { some(id) } else { none }
  claim every at, inner in result {
    @triggers.get(inner) is some(trigger) and trigger.parent == result.get(at + 1)
  }

  var ids = List<Text>(), next: Text? = id
  while next is some(inner) and @triggers.get(inner) is some(trigger) {
    // Each ancestor was registered before the last, so the list can't outgrow the triggers.
    invariant ids.size <= @triggers.size
    invariant if ids.is_empty() { next == id } else { ids[0] == id }
    invariant if not ids.is_empty() and next is some(ahead) {
      @triggers.position(ahead) is some(at) and at < @triggers.size - ids.size
    }

    invariant every at, listed in ids {
      @triggers.get(listed) is some(found)
        and found.parent == if at + 1 < ids.size { some(ids[at + 1]) } else { next }
    }

    decreases @triggers.size - ids.size

    ids.push(inner)
    next = trigger.parent
  }

  ids
}

pub fn Layout.register(edit self, id: Str, take trigger: Trigger) fails LayoutError {
  claim every other, was in old @triggers { identical(@triggers.get(other), some(was)) }
  claim if succeeds { identical(@triggers.get(id), some(old trigger)) }

  // Nothing can be nested in a plain tooltip.
  claim if old trigger.parent is some(parent) and (old self).is_plain(parent) { fails }

  if @triggers.has(id) { fail :duplicate_id(id) }

  // No line of ancestors is longer than the list of triggers.
  var next = copy trigger.parent
  for level in 0..=@triggers.size {
    // Each ancestor comes before the last, and none so far was in the group.
    invariant next == trigger.parent or (trigger.parent is some(parent) and @triggers.has(parent))
    invariant if trigger.parent is some(parent) and @is_plain(parent) {
      level == 0 and next == parent
    }

    invariant if level > 0 and next is some(ahead) {
      @triggers.position(ahead) is some(at) and at < @triggers.size - level
    }

    invariant every levels: Int {
      if reaches_group(@triggers, trigger.parent, trigger.group, levels) {
        reaches_group(@triggers, next, trigger.group, levels - level)
      }
    }

    ancestor_id = next else break
    ancestor = @triggers.get(ancestor_id) else fail :unknown_parent(ancestor_id)
    if ancestor.kind is :plain { fail :plain_parent(ancestor_id) }
    if ancestor.group == trigger.group { fail :same_group_as_ancestor(ancestor_id) }
    next = ancestor.parent
  }

  @triggers[id] = trigger
  prove is_part_of(old @triggers, @triggers)
}

pub fn Layout.place(edit self, id: Str, area: Rect, card: Rect) fails LayoutError {
  edit trigger = @triggers.get(id) else fail :unknown_id(id)
  trigger.area = area
  trigger.card = card
  prove is_part_of(old @triggers, @triggers)
}

// Removes a trigger, and all that are nested in its card.
pub fn Layout.remove(edit self, id: Str) fails LayoutError {
  claim if fails { identical(self, old self) }
  claim every other, kept in @triggers { identical((old @triggers).get(other), some(kept)) }
  claim fails == not (old @triggers).has(id)

  // The trigger goes, and another goes only if its parent does.
  claim every other, was in old @triggers {
    is_nested = was.parent is some(parent) and not @triggers.has(parent)
    @triggers.has(other) == not (other == id or is_nested)
  }

  if not @triggers.has(id) { fail :unknown_id(id) }

  var removed = Set<Text>()
  removed.add(id)
  for other, trigger in @triggers {
    // Parents come first, so one pass finds everything that's nested in the trigger.
    invariant removed.has(id)
    invariant every gone in removed {
      gone == id or (@triggers.get(gone)?.parent is some(parent) and removed.has(parent))
    }

    invariant every gone in removed { gone == id or not _rest.has(gone) }
    invariant every done, nested in @triggers {
      if not _rest.has(done) and nested.parent is some(parent) and removed.has(parent) {
        removed.has(done)
      }
    }

    if trigger.parent is some(parent) and removed.has(parent) { removed.add(other) }
  }

  @triggers.retain((other, _) => not removed.has(other))
  prove is_part_of(@triggers, old @triggers)
  prove every _, trigger in @triggers {
    every levels: Int {
      not reaches_group(@triggers, trigger.parent, trigger.group, levels)
    }
  } by {
    same_ancestors(@triggers, old @triggers, trigger.parent, trigger.group, levels)
  }
}

// Finds the trigger at a point in one card, or on the page if parent is none. Where triggers
// overlap, the one that was registered last is on top.
pub fn Layout.trigger_at(self, point: Point, parent: Text?) -> Text? {
  claim if result is some(id) {
    @triggers.get(id) is some(trigger) and trigger.area.contains(point) and trigger.parent == parent
  }

  claim every id, trigger in @triggers {
    if trigger.area.contains(point) and trigger.parent == parent {
      result is some(top) and not comes_before(@triggers, top, id)
    }
  }

  for index in reverse 0..@triggers.size {
    trigger = @triggers.value_at(index)
    if trigger.area.contains(point) and trigger.parent == parent { return @triggers.key_at(index) }
  }

  none
}
