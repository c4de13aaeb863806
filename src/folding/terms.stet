// The terms in which folding's claims are written. None of this runs, and it's kept apart from the
// code that it judges.
part of folding

spec fn fits(root: Node, folds: Folds, screen: Extent) -> Bool {
  least(root, :width, folds, false) < screen.width
    and least(root, :height, folds, false) < screen.height
}

// The outline would need more width or more height if this fold were opened.
spec fn saves_room(root: Node, id: Id, folds: Folds) -> Bool {
  opened = without(folds, id)
  least(root, :width, opened, false) > least(root, :width, folds, false)
    or least(root, :height, opened, false) > least(root, :height, folds, false)
}

spec fn is_subset(part: Folds, whole: Folds) -> Bool {
  every id in part { whole.has(id) }
}

spec fn ranks_below(node: Node, level: Int) -> Bool {
  is_below(node, if node.is_kept_open { level - kept_rank } else { level })
}

// `after` folds each split in the node that ranks below `level`, and any other split
// only if `before` does.
spec fn adds_all_below(node: Node, level: Int, before: Folds, after: Folds) -> Bool {
  :group(kind, children) = node.content else return true
  (kind is :tabs or after.has(node.id) == (before.has(node.id) or ranks_below(node, level)))
    and children.all(child => adds_all_below(child, level, before, after))
}

// The splits in a node that are eligible to fold: they take room along the axis by being open, and
// need more than their neighbors leave them. `room` is what the node's own neighbors leave it.
spec fn eligible(node: Node, axis: Axis, folds: Folds, is_tab: Bool, room: Int) -> [Node] {
  :group(_, children) = node.content else return []
  along = open_axis(node, folds)
  inner = children.flat_map(child => {
    eligible(child, axis, folds, along is none, room_for(child, node, axis, folds, is_tab, room))
  })

  takes_room = (along == axis and not only_wraps_kept(node))
    or (is_tab and along is not none and axis is :height)
  if takes_room and least(node, axis, folds, is_tab) > room { inner + [node] } else { inner }
}

// The room that's left for one part of a group, after the other parts and any line of tabs.
spec fn room_for(
  part: Node,
  group: Node,
  axis: Axis,
  folds: Folds,
  is_tab: Bool,
  room: Int,
) -> Int {
  along = open_axis(group, folds)
  if along == axis {
    room - least(group, axis, folds, is_tab) + least(part, axis, folds, false)
  } else if is_tab and along is not none and axis is :height {
    room - 1
  } else {
    room
  }
}

spec fn some_kept_split_folds(node: Node, folds: Folds) -> Bool {
  :group(_, children) = node.content else return false
  (node.is_kept_open and folds.has(node.id))
    or children.any(child => some_kept_split_folds(child, folds))
}

spec fn all_kept_splits_fold(node: Node, folds: Folds) -> Bool {
  :group(_, children) = node.content else return true
  (not node.is_kept_open or folds.has(node.id))
    and children.all(child => all_kept_splits_fold(child, folds))
}

// Of the splits in the node, exactly those that aren't kept open are folded.
spec fn only_kept_splits_are_open(node: Node, folds: Folds) -> Bool {
  :group(kind, children) = node.content else return true
  (kind is :tabs or folds.has(node.id) != node.is_kept_open)
    and children.all(child => only_kept_splits_are_open(child, folds))
}

// `after` is `before`, but with each split that's in `folds` no longer kept open.
spec fn is_released(after: Node, before: Node, folds: Folds) -> Bool {
  after.id == before.id
    and after.name == before.name
    and after.share == before.share
    and after.is_kept_open == (before.is_kept_open and not folds.has(before.id))
    and match (after.content, before.content) {
      (:pane(pane), :pane(was)) => pane == was
      (:group(kind, parts), :group(was, children)) => kind == was
        and parts.size == children.size
        and every at in 0..parts.size { is_released(parts[at], children[at], folds) }
      else => false
    }
}
