// Lemmas for the claims of folding.stet, and the terms that only its helpers use.
part of folding

spec fn lists_all(folded: [Split], folds: Folds) -> Bool {
  every id in folds { folded.any(split => split.id == id) }
}

proof fn still_listed(folded: [Split], folds: Folds) {
  claim every id in folds {
    if folded.any(split => split.id == id) {
      folded.filter(split => folds.has(split.id)).any(split => split.id == id)
    }
  }
}

// `lesser` adds the splits below a level to `folds`, and that's enough to fit along the axis.
spec fn would_do(
  root: Node,
  axis: Axis,
  size: Int,
  level: Int,
  folds: Folds,
  lesser: Folds,
) -> Bool {
  is_subset(folds, lesser)
    and adds_all_below(root, level, folds, lesser)
    and least(root, axis, lesser, false) < size
}

// The record has the node's id and rank.
spec fn stands_for(split: Split, node: Node) -> Bool {
  node.id == split.id and every level: Int { ranks_below(node, level) == (split.rank < level) }
}

// The splits that are cramped on a screen of this size are exactly these nodes.
spec fn are_cramped(splits: [Split], size: Int, nodes: [Node]) -> Bool {
  nodes.all(node => splits.any(split => split.span > size and stands_for(split, node)))
    and splits.all(split => split.span <= size or nodes.any(node => stands_for(split, node)))
}

proof fn folding_costs_no_width(
  node: Node,
  fewer: Folds,
  more: Folds,
  was_tab: Bool,
  is_tab: Bool,
) {
  require every id in fewer { more.has(id) }
  claim least(node, :width, more, is_tab) <= least(node, :width, fewer, was_tab)

  if node.content is :group(_, children) {
    spec was_tabs = open_axis(node, fewer) is none
    spec is_tabs = open_axis(node, more) is none
    prove every child in children {
      least(child, :width, more, is_tabs) <= least(child, :width, fewer, was_tabs)
    } by {
      folding_costs_no_width(child, fewer, more, was_tabs, is_tabs)
    }
  }
}

// If folding the splits below a level would save room that's short, then one of them is eligible.
proof fn lesser_is_eligible(
  node: Node,
  axis: Axis,
  level: Int,
  folds: Folds,
  more: Folds,
  was_tab: Bool,
  is_tab: Bool,
  room: Int,
) {
  require adds_all_below(node, level, folds, more), is_tab or not was_tab
  require least(node, axis, folds, was_tab) > room
  require every split in eligible(node, axis, folds, was_tab, room) {
    not ranks_below(split, level)
  }

  claim least(node, axis, folds, was_tab) <= least(node, axis, more, is_tab)

  if node.content is :group(_, children) {
    spec was_tabs = open_axis(node, folds) is none
    spec is_tabs = open_axis(node, more) is none
    prove every child in children {
      if least(child, axis, folds, was_tabs) > room_for(child, node, axis, folds, was_tab, room) {
        least(child, axis, folds, was_tabs) <= least(child, axis, more, is_tabs)
      }
    } by {
      lesser_is_eligible(
        child,
        axis,
        level,
        folds,
        more,
        was_tabs,
        is_tabs,
        room_for(child, node, axis, folds, was_tab, room),
      )
    }
  }
}

// An eligible split that's below the level is among those that were added.
proof fn lesser_was_added(
  node: Node,
  axis: Axis,
  level: Int,
  folds: Folds,
  more: Folds,
  is_tab: Bool,
  room: Int,
) {
  require adds_all_below(node, level, folds, more)
  claim every split in eligible(node, axis, folds, is_tab, room) {
    if ranks_below(split, level) { more.has(split.id) }
  }

  if node.content is :group(_, children) {
    spec is_tabs = open_axis(node, folds) is none
    prove every child in children {
      every split in eligible(
        child,
        axis,
        folds,
        is_tabs,
        room_for(child, node, axis, folds, is_tab, room),
      ) {
        if ranks_below(split, level) { more.has(split.id) }
      }
    } by {
      lesser_was_added(
        child,
        axis,
        level,
        folds,
        more,
        is_tabs,
        room_for(child, node, axis, folds, is_tab, room),
      )
    }
  }
}

proof fn below_by_importance(node: Node, level: Int) {
  claim is_below(node, level) == (node.importance() < level)
}

proof fn only_kept_rank_higher(node: Node, others: Folds) {
  require folds_all_but_kept(node, others)
  claim adds_all_below(node, kept_rank, Set(), others)

  prove ranks_below(node, kept_rank) == (rank_of(node) < kept_rank)

  if node.content is :group(_, children) {
    prove every child in children { adds_all_below(child, kept_rank, Set(), others) } by {
      only_kept_rank_higher(child, others)
    }
  }
}

proof fn adds_the_rest(node: Node, level: Int, start: Folds, between: Folds, end: Folds) {
  require adds_all_below(node, level, start, end)
  require is_subset(start, between), is_subset(between, end)
  claim adds_all_below(node, level, between, end)

  if node.content is :group(_, children) {
    prove every child in children { adds_all_below(child, level, between, end) } by {
      adds_the_rest(child, level, start, between, end)
    }
  }
}

proof fn eligible_only_if_short(node: Node, axis: Axis, folds: Folds, is_tab: Bool, room: Int) {
  claim if least(node, axis, folds, is_tab) <= room {
    eligible(node, axis, folds, is_tab, room).size == 0
  }

  if node.content is :group(_, children) and least(node, axis, folds, is_tab) <= room {
    spec is_tabs = open_axis(node, folds) is none
    prove every child in children {
      eligible(child, axis, folds, is_tabs, room_for(child, node, axis, folds, is_tab, room)).size
        == 0
    } by {
      eligible_only_if_short(
        child,
        axis,
        folds,
        is_tabs,
        room_for(child, node, axis, folds, is_tab, room),
      )
    }
  }
}

spec fn open_splits(node: Node, folds: Folds) -> Int {
  claim result >= 0

  :group(_, children) = node.content else return 0
  own = if open_axis(node, folds) is none { 0 } else { 1 }
  own + children.sum(child => open_splits(child, folds))
}

// Folding opens nothing, and an eligible split was open.
proof fn fewer_are_open(
  node: Node,
  axis: Axis,
  fewer: Folds,
  more: Folds,
  is_tab: Bool,
  room: Int,
) {
  require is_subset(fewer, more)
  claim open_splits(node, more) <= open_splits(node, fewer)
  claim if eligible(node, axis, fewer, is_tab, room).any(split => more.has(split.id)) {
    open_splits(node, more) < open_splits(node, fewer)
  }

  if node.content is :group(_, children) {
    spec is_tabs = open_axis(node, fewer) is none
    prove every child in children {
      spec left = room_for(child, node, axis, fewer, is_tab, room)
      open_splits(child, more) <= open_splits(child, fewer)
        and if eligible(child, axis, fewer, is_tabs, left).any(split => more.has(split.id)) {
          open_splits(child, more) < open_splits(child, fewer)
        }
    } by {
      fewer_are_open(
        child,
        axis,
        fewer,
        more,
        is_tabs,
        room_for(child, node, axis, fewer, is_tab, room),
      )
    }
  }
}
