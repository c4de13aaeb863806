// Lemmas for the claims of folding.stet, and the terms that only its helpers use.
part of folding

spec fn lists_all(folded: [Split], folds: Folds) -> Bool {
  every id in folds { folded.any(split => split.id == id) }
}

proof fn still_listed(folded: [Split], folds: Folds) {
  claim every id in folds {
    if folded.any(split => split.id == id) {
      folded.filter(split => folds.has(split.id)).any(split => split.id == id)
    }
  }
}

// `lesser` adds the splits below a level to `folds`, and that's enough to fit along the axis.
spec fn would_do(
  root: Node,
  axis: Axis,
  size: Int,
  level: Int,
  folds: Folds,
  lesser: Folds,
) -> Bool {
  is_subset(folds, lesser)
    and adds_all_below(root, level, folds, lesser)
    and least(root, axis, lesser, false) < size
}

// The record has the node's id and rank.
spec fn stands_for(split: Split, node: Node) -> Bool {
  node.id == split.id and every level: Int { ranks_below(node, level) == (split.rank < level) }
}

// The splits that are cramped on a screen of this size are exactly these nodes.
spec fn are_cramped(splits: [Split], size: Int, nodes: [Node]) -> Bool {
  nodes.all(node => splits.any(split => split.span > size and stands_for(split, node)))
    and splits.all(split => split.span <= size or nodes.any(node => stands_for(split, node)))
}

proof fn folding_costs_no_width(
  node: Node,
  fewer: Folds,
  more: Folds,
  was_tab: Bool,
  is_tab: Bool,
) {
  require every id in fewer { more.has(id) }
  claim least(node, :width, more, is_tab) <= least(node, :width, fewer, was_tab)

  if node.content is :group(_, children) {
    spec was_tabs = open_axis(node, fewer) is none
    spec is_tabs = open_axis(node, more) is none
    prove every child in children {
      least(child, :width, more, is_tabs) <= least(child, :width, fewer, was_tabs)
    } by {
      folding_costs_no_width(child, fewer, more, was_tabs, is_tabs)
    }
  }
}

// If folding the splits below a level would save room that's short, then one of them is eligible.
proof fn lesser_is_eligible(
  node: Node,
  axis: Axis,
  level: Int,
  folds: Folds,
  more: Folds,
  was_tab: Bool,
  is_tab: Bool,
  room: Int,
) {
  require adds_all_below(node, level, folds, more), is_tab or not was_tab
  require least(node, axis, folds, was_tab) > room
  require every split in eligible(node, axis, folds, was_tab, room) {
    not ranks_below(split, level)
  }

  claim least(node, axis, folds, was_tab) <= least(node, axis, more, is_tab)

  if node.content is :group(_, children) {
    spec was_tabs = open_axis(node, folds) is none
    spec is_tabs = open_axis(node, more) is none
    prove every child in children {
      if least(child, axis, folds, was_tabs) > room_for(child, node, axis, folds, was_tab, room) {
        least(child, axis, folds, was_tabs) <= least(child, axis, more, is_tabs)
      }
    } by {
      lesser_is_eligible(
        child,
        axis,
        level,
        folds,
        more,
        was_tabs,
        is_tabs,
        room_for(child, node, axis, folds, was_tab, room),
      )
    }
  }
}

// An eligible split that's below the level is among those that were added.
proof fn lesser_was_added(
  node: Node,
  axis: Axis,
  level: Int,
  folds: Folds,
  more: Folds,
  is_tab: Bool,
  room: Int,
) {
  require adds_all_below(node, level, folds, more)
  claim every split in eligible(node, axis, folds, is_tab, room) {
    if ranks_below(split, level) { more.has(split.id) }
  }

  if node.content is :group(_, children) {
    spec is_tabs = open_axis(node, folds) is none
    prove every child in children {
      every split in eligible(
        child,
        axis,
        folds,
        is_tabs,
        room_for(child, node, axis, folds, is_tab, room),
      ) {
        if ranks_below(split, level) { more.has(split.id) }
      }
    } by {
      lesser_was_added(
        child,
        axis,
        level,
        folds,
        more,
        is_tabs,
        room_for(child, node, axis, folds, is_tab, room),
      )
    }
  }
}

proof fn below_by_importance(node: Node, level: Int) {
  claim is_below(node, level) == (node.importance() < level)
}

proof fn only_kept_rank_higher(node: Node, others: Folds) {
  require only_kept_splits_are_open(node, others)
  claim adds_all_below(node, kept_rank, Set(), others)

  prove ranks_below(node, kept_rank) == (rank_of(node) < kept_rank)

  if node.content is :group(_, children) {
    prove every child in children { adds_all_below(child, kept_rank, Set(), others) } by {
      only_kept_rank_higher(child, others)
    }
  }
}

proof fn adds_the_rest(node: Node, level: Int, start: Folds, between: Folds, end: Folds) {
  require adds_all_below(node, level, start, end)
  require is_subset(start, between), is_subset(between, end)
  claim adds_all_below(node, level, between, end)

  if node.content is :group(_, children) {
    prove every child in children { adds_all_below(child, level, between, end) } by {
      adds_the_rest(child, level, start, between, end)
    }
  }
}

proof fn eligible_only_if_short(node: Node, axis: Axis, folds: Folds, is_tab: Bool, room: Int) {
  claim if least(node, axis, folds, is_tab) <= room {
    eligible(node, axis, folds, is_tab, room).size == 0
  }

  if node.content is :group(_, children) and least(node, axis, folds, is_tab) <= room {
    spec is_tabs = open_axis(node, folds) is none
    prove every child in children {
      eligible(child, axis, folds, is_tabs, room_for(child, node, axis, folds, is_tab, room)).size
        == 0
    } by {
      eligible_only_if_short(
        child,
        axis,
        folds,
        is_tabs,
        room_for(child, node, axis, folds, is_tab, room),
      )
    }
  }
}

spec fn open_splits(node: Node, folds: Folds) -> Int {
  claim result >= 0

  :group(_, children) = node.content else return 0
  own = if open_axis(node, folds) is none { 0 } else { 1 }
  own + children.sum(child => open_splits(child, folds))
}

// Folding opens nothing, and an eligible split was open.
proof fn fewer_are_open(
  node: Node,
  axis: Axis,
  fewer: Folds,
  more: Folds,
  is_tab: Bool,
  room: Int,
) {
  require is_subset(fewer, more)
  claim open_splits(node, more) <= open_splits(node, fewer)
  claim if eligible(node, axis, fewer, is_tab, room).any(split => more.has(split.id)) {
    open_splits(node, more) < open_splits(node, fewer)
  }

  if node.content is :group(_, children) {
    spec is_tabs = open_axis(node, fewer) is none
    prove every child in children {
      spec left = room_for(child, node, axis, fewer, is_tab, room)
      open_splits(child, more) <= open_splits(child, fewer)
        and if eligible(child, axis, fewer, is_tabs, left).any(split => more.has(split.id)) {
          open_splits(child, more) < open_splits(child, fewer)
        }
    } by {
      fewer_are_open(
        child,
        axis,
        fewer,
        more,
        is_tabs,
        room_for(child, node, axis, fewer, is_tab, room),
      )
    }
  }
}

spec fn kept_count(node: Node) -> Int {
  claim result >= 0

  :group(_, children) = node.content else return 0
  own = if node.is_kept_open { 1 } else { 0 }
  own + children.sum(child => kept_count(child))
}

proof fn fewer_are_kept(after: Node, before: Node, freed: Folds) {
  require is_released(after, before, freed)
  claim kept_count(after) <= kept_count(before)
  claim if some_kept_split_folds(before, freed) { kept_count(after) < kept_count(before) }

  if after.content is :group(_, parts) and before.content is :group(_, children) {
    prove every at in 0..parts.size {
      kept_count(parts[at]) <= kept_count(children[at])
        and if some_kept_split_folds(children[at], freed) {
          kept_count(parts[at]) < kept_count(children[at])
        }
    } by {
      fewer_are_kept(parts[at], children[at], freed)
    }
  }
}

proof fn releases_nothing(after: Node, before: Node, freed: Folds) {
  require is_released(after, before, freed), not some_kept_split_folds(before, freed)
  claim identical(after, before)

  if after.content is :group(_, parts) and before.content is :group(_, children) {
    prove every at in 0..parts.size { identical(parts[at], children[at]) } by {
      releases_nothing(parts[at], children[at], freed)
    }
  }
}

// What carries the claims of `fold_with_releases` from one round to the next.
proof fn only_keeping_differs(after: Node, before: Node, freed: Folds) {
  require is_released(after, before, freed)
  claim every axis: Axis {
    every size: Int {
      each_pane_fits(after, axis, size) == each_pane_fits(before, axis, size)
    }
  }

  claim every axis: Axis {
    every folds: Folds {
      least(after, axis, folds, false) == least(before, axis, folds, false)
    }
  } by {
    same_room(after, before, freed, axis, folds, false)
  }

  claim every level: Int {
    every lesser: Folds {
      if adds_all_below(before, level, Set(), lesser) and is_subset(freed, lesser) {
        adds_all_below(after, level, Set(), lesser)
      }
    }
  } by {
    still_below(after, before, freed, level, lesser)
  }

  claim every plain: Node {
    every folds: Folds {
      if all_kept_splits_fold(before, folds) and is_released(plain, before, folds) {
        all_kept_splits_fold(after, folds) and is_released(plain, after, folds)
      }
    }
  }
}

proof fn same_importance(after: Node, before: Node, freed: Folds, level: Int) {
  require is_released(after, before, freed)
  claim is_below(after, level) == is_below(before, level)

  if after.content is :group(_, parts) and before.content is :group(_, children) {
    prove every at in 0..parts.size {
      is_below(parts[at], level) == is_below(children[at], level)
    } by {
      same_importance(parts[at], children[at], freed, level)
    }
  }
}

proof fn same_room(
  after: Node,
  before: Node,
  freed: Folds,
  axis: Axis,
  folds: Folds,
  is_tab: Bool,
) {
  require is_released(after, before, freed)
  claim least(after, axis, folds, is_tab) == least(before, axis, folds, is_tab)

  spec is_tabs = open_axis(before, folds) is none

  if after.content is :group(_, parts) and before.content is :group(_, children) {
    prove every at in 0..parts.size {
      least(parts[at], axis, folds, is_tabs) == least(children[at], axis, folds, is_tabs)
    } by {
      same_room(parts[at], children[at], freed, axis, folds, is_tabs)
    }
  }
}

// Releasing a split that's below the level leaves it below.
proof fn still_below(after: Node, before: Node, freed: Folds, level: Int, lesser: Folds) {
  require is_released(after, before, freed), is_subset(freed, lesser)
  require adds_all_below(before, level, Set(), lesser)
  claim adds_all_below(after, level, Set(), lesser)

  same_importance(after, before, freed, level)
  below_by_importance(before, level - kept_rank)

  if after.content is :group(_, parts) and before.content is :group(_, children) {
    prove every at in 0..parts.size { adds_all_below(parts[at], level, Set(), lesser) } by {
      still_below(parts[at], children[at], freed, level, lesser)
    }
  }
}

proof fn none_is_kept(after: Node, before: Node, freed: Folds, folds: Folds) {
  require is_released(after, before, freed), all_kept_splits_fold(before, freed)
  claim not some_kept_split_folds(after, folds)

  if after.content is :group(_, parts) and before.content is :group(_, children) {
    prove every at in 0..parts.size { not some_kept_split_folds(parts[at], folds) } by {
      none_is_kept(parts[at], children[at], freed, folds)
    }
  }
}
