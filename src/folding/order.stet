// The order of folding: along one axis, the eligible split of the lowest rank goes first.
part of folding

// Splits fold in order of rank, which is their importance, plus this for one that's kept open. So
// that's passed over while any other is eligible. It may still fold where another choice would have
// spared it, since an earlier fold can cost it a line of tabs.
const kept_rank = max_number + 1

// `axis` is the one that the split would fold for. `span` is the screen that it needs along that,
// together with the neighbors that it competes with. It's cramped if the screen is any smaller.
data Split { id: Id, axis: Axis, rank: Int, span: Int }

// Adds each split that it folds to both `folds` and `folded`, which keeps the order. Returns the
// smallest size at which it would have passed over the same splits.
fn fold_until_it_fits(
  root: Node,
  axis: Axis,
  size: Int,
  edit folds: Folds,
  edit folded: List<Split>,
) -> Int {
  claim if each_pane_fits(root, axis, size) { least(root, axis, folds, false) < size }
  claim least(root, :width, folds, false) <= least(root, :width, old folds, false)
  claim if least(root, axis, old folds, false) < size { identical(folds, old folds) }
  claim if lists_all(old folded, old folds) { lists_all(folded, folds) }

  // Whatever had folded before, no split folds if those of a lower rank would be enough.
  claim every level: Int {
    every lesser: Folds {
      if would_do(root, axis, size, level, old folds, lesser) { is_subset(folds, lesser) }
    }
  }

  var smallest = 0
  loop {
    decreases open_splits(root, folds)
    invariant every level: Int {
      every lesser: Folds {
        if would_do(root, axis, size, level, old folds, lesser) { is_subset(folds, lesser) }
      }
    }

    cramped = next_to_fold(root, axis, size, folds, edit smallest) else return smallest
    proof eligible_only_if_short(root, axis, folds, false, size - 1)
    prove every level: Int {
      every lesser: Folds {
        if would_do(root, axis, size, level, old folds, lesser) { lesser.has(cramped.id) }
      }
    } by {
      adds_the_rest(root, level, old folds, folds, lesser)
      if eligible(root, axis, folds, false, size - 1).all(split => not ranks_below(split, level)) {
        lesser_is_eligible(root, axis, level, folds, lesser, false, false, size - 1)
      }

      lesser_was_added(root, axis, level, folds, lesser, false, size - 1)
    }

    spec before = folds
    folds.add(cramped.id)
    proof folding_costs_no_width(root, before, folds, false, false)
    proof fewer_are_open(root, axis, before, folds, false, size - 1)
    folded.push(cramped)
  }
}

// Returns the eligible split of the lowest rank. Raises `smallest` to the size that's needed by the
// splits that it passes over.
fn next_to_fold(root: Node, axis: Axis, size: Int, folds: Folds, edit smallest: Int) -> Split? {
  spec choices = eligible(root, axis, folds, false, size - 1)
  claim (result is none) == (choices.size == 0)
  claim if result is some(split) {
    choices.any(node => stands_for(split, node))
      and choices.all(node => not ranks_below(node, split.rank))
  }

  claim if result is none and each_pane_fits(root, axis, size) {
    least(root, axis, folds, false) < size
  }

  splits = candidates(root, axis, folds, false, 1).sorted_by(split => split.rank)
  at = splits.find_where(split => split.span > size) else splits.size
  prove are_cramped(splits, size, choices)
  for passed in splits[..at] { smallest = max(smallest, passed.span) }
  splits.get(at)
}

// Lists the splits in a node that take room along the axis by being open. Inner and lower ones come
// first, which breaks ties. `beside` is the room that's taken outside the node.
fn candidates(node: Node, axis: Axis, folds: Folds, is_tab: Bool, beside: Int) -> List<Split> {
  // If the node doesn't fit, though each of its panes would, then something in it is cramped.
  claim every size: Int {
    if each_pane_fits(node, axis, size)
        and beside == 1
        and least(node, axis, folds, is_tab) >= size {
      result.any(split => split.span > size)
    }
  }

  claim every size: Int {
    are_cramped(result, size, eligible(node, axis, folds, is_tab, size - beside))
  }

  :group(_, children) = node.content else return []
  span = beside + needed(node, axis, folds, is_tab)
  along = open_axis(node, folds)
  has_tab_line = is_tab and along is not none and axis is :height
  takes_room = (along == axis and not only_wraps_kept(node)) or has_tab_line
  var splits = List<Split>()
  for at, child in reverse children {
    invariant if not takes_room and beside == 1 {
      every size: Int {
        every done in children[at..] {
          if each_pane_fits(done, axis, size) and least(done, axis, folds, along is none) >= size {
            splits.any(split => split.span > size)
          }
        }
      }
    }

    invariant every size: Int {
      are_cramped(
        splits,
        size,
        children[at..].flat_map(
          done => eligible(
            done,
            axis,
            folds,
            along is none,
            room_for(done, node, axis, folds, is_tab, size - beside),
          )
        ),
      )
    }

    beside_child = if along == axis {
      span - needed(child, axis, folds, false)
    } else if has_tab_line {
      beside + 1
    } else {
      beside
    }

    splits.append(candidates(child, axis, folds, along is none, beside_child))
  }

  if takes_room {
    split = Split { id: node.id, axis, rank: rank_of(node), span }
    prove stands_for(split, node)
    splits.push(split)
  }

  splits
}

fn rank_of(split: Node) -> Int {
  claim every level: Int { ranks_below(split, level) == (result < level) } by {
    below_by_importance(split, level - kept_rank)
  }

  split.importance() + if split.is_kept_open { kept_rank } else { 0 }
}

// Folding a split that has one part saves nothing, and can cost a line of tabs. The splits inside
// it would win that line back by folding, but one that's kept open would leave others to pay.
fn only_wraps_kept(node: Node) -> Bool {
  node.content is :group(_, children) and children.size == 1 and has_kept(node)
}
