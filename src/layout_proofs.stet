// The lemma behind Layout's claims.
part of layout

// Whether each trigger of `part` has its parent there, and is nested and grouped as in `whole`.
spec fn is_part_of(part: Map<Text, Trigger>, whole: Map<Text, Trigger>) -> Bool {
  every id, trigger in part {
    whole.get(id) is some(other)
      and (other.group == trigger.group and other.parent == trigger.parent)
      and (if trigger.parent is some(parent) { part.has(parent) })
  }
}

// Adding, moving or removing other triggers doesn't change a trigger's ancestors.
proof fn same_ancestors(
  part: Map<Text, Trigger>,
  whole: Map<Text, Trigger>,
  start: Text?,
  group: Str,
  levels: Int,
) {
  about is_part_of(part, whole), reaches_group(whole, start, group, levels)

  require is_part_of(part, whole), if start is some(id) { part.has(id) }

  claim reaches_group(part, start, group, levels) == reaches_group(whole, start, group, levels)

  decreases max(levels, 0)

  if levels > 0 and start is some(id) {
    same_ancestors(part, whole, part[id].parent, group, levels - 1)
  }
}
