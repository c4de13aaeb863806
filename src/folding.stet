// Chooses the splits that fold into tabs on a screen.
part proofs/folding

import ./measure {
  Extent, Folds, each_pane_fits, least, needed, open_axis, screen_needed, smallest_screen,
}
import ./tree { Axis, Id, Node, is_below, max_number }

// Splits fold in order of rank, which is their importance, plus this for one that's kept open. So
// that's passed over while any other is eligible. It may still fold where another choice would have
// spared it, since an earlier fold can cost it a line of tabs.
const kept_rank = max_number + 1

// `axis` is the one that the split would fold for. `span` is the screen that it needs along that,
// together with the neighbors that it competes with. It's cramped if the screen is any smaller.
data Split { id: Id, axis: Axis, rank: Int, span: Int }

spec fn ranks_below(node: Node, level: Int) -> Bool {
  is_below(node, if node.is_kept_open { level - kept_rank } else { level })
}

// The splits in a node that are eligible to fold: they take room along the axis by being open, and
// need more than their neighbors leave them. `room` is what the node's own neighbors leave it.
spec fn eligible(node: Node, axis: Axis, folds: Folds, is_tab: Bool, room: Int) -> [Node] {
  :group(_, children) = node.content else return []
  along = open_axis(node, folds)
  inner = children.flat_map(child => {
    eligible(child, axis, folds, along is none, room_for(child, node, axis, folds, is_tab, room))
  })

  takes_room = (along == axis and not only_wraps_kept(node))
    or (is_tab and along is not none and axis is :height)
  if takes_room and least(node, axis, folds, is_tab) > room { inner + [node] } else { inner }
}

// The room that's left for one part of a group, after the other parts and any line of tabs.
spec fn room_for(
  part: Node,
  group: Node,
  axis: Axis,
  folds: Folds,
  is_tab: Bool,
  room: Int,
) -> Int {
  along = open_axis(group, folds)
  if along == axis {
    room - least(group, axis, folds, is_tab) + least(part, axis, folds, false)
  } else if is_tab and along is not none and axis is :height {
    room - 1
  } else {
    room
  }
}

// `after` folds each split in the node that ranks below `level`, and any other split
// only if `before` does.
spec fn adds_all_below(node: Node, level: Int, before: Folds, after: Folds) -> Bool {
  :group(kind, children) = node.content else return true
  (kind is :tabs or after.has(node.id) == (before.has(node.id) or ranks_below(node, level)))
    and children.all(child => adds_all_below(child, level, before, after))
}

// Of the splits in the node, exactly those that aren't kept open are folded.
spec fn only_kept_splits_are_open(node: Node, folds: Folds) -> Bool {
  :group(kind, children) = node.content else return true
  (kind is :tabs or folds.has(node.id) != node.is_kept_open)
    and children.all(child => only_kept_splits_are_open(child, folds))
}

spec fn is_subset(part: Folds, whole: Folds) -> Bool {
  every id in part { whole.has(id) }
}

spec fn fits(root: Node, folds: Folds, screen: Extent) -> Bool {
  least(root, :width, folds, false) < screen.width
    and least(root, :height, folds, false) < screen.height
}

// The outline would need more width or more height if this fold were opened.
spec fn saves_room(root: Node, id: Id, folds: Folds) -> Bool {
  opened = without(folds, id)
  least(root, :width, opened, false) > least(root, :width, folds, false)
    or least(root, :height, opened, false) > least(root, :height, folds, false)
}

// `after` is `before`, but with each split that's in `folds` no longer kept open.
spec fn is_released(after: Node, before: Node, folds: Folds) -> Bool {
  after.id == before.id
    and after.name == before.name
    and after.share == before.share
    and after.is_kept_open == (before.is_kept_open and not folds.has(before.id))
    and match (after.content, before.content) {
      (:pane(pane), :pane(was)) => pane == was
      (:group(kind, parts), :group(was, children)) => kind == was
        and parts.size == children.size
        and every at in 0..parts.size { is_released(parts[at], children[at], folds) }
      else => false
    }
}

spec fn all_kept_splits_fold(node: Node, folds: Folds) -> Bool {
  :group(_, children) = node.content else return true
  (not node.is_kept_open or folds.has(node.id))
    and children.all(child => all_kept_splits_fold(child, folds))
}

// If the splits that are kept open all fold anyway, then keeping them has changed nothing.
pub proof fn keeping_costs_nothing(root: Node, plain: Node, screen: Extent) {
  claim if folds_for(root, screen) returns kept {
    if folds_for(plain, screen) returns not_kept {
      if kept is some(chosen)
          and all_kept_splits_fold(root, chosen)
          and is_released(plain, root, chosen) {
        not_kept == kept
      }
    }
  }

  prove every freed: Folds {
    every folds: Folds {
      if is_released(plain, root, freed) and all_kept_splits_fold(root, freed) {
        not some_kept_split_folds(plain, folds)
      }
    }
  } by {
    none_is_kept(plain, root, freed, folds)
  }
}

// At this height, the same splits fold down to a width of `same_down_to`. They may below it too.
pub data Choice { folds: Folds, same_down_to: Int }

// Returns the folds with which the outline fits the screen, or none if a pane is too large for it.
pub fn folds_for(root: Node, screen: Extent) -> Folds? { fold_with_releases(root, screen)?.folds }

// A split that folds though it's kept open counts as released, so that no other folds in its place.
pub fn fold_with_releases(root: Node, screen: Extent) -> Choice? {
  claim (result is not none)
    == (each_pane_fits(root, :width, screen.width) and each_pane_fits(root, :height, screen.height))
  claim if result?.folds is some(chosen) { fits(root, chosen, screen) }

  // Nothing folds if everything fits.
  claim if result?.folds is some(chosen) and fits(root, Set(), screen) { chosen.size == 0 }

  // Nothing folds for no gain.
  claim if result?.folds is some(chosen) {
    every id in chosen { saves_room(root, id, chosen) }
  }

  // No split folds if it would be enough to fold those of a lower rank.
  claim every level: Int {
    every lesser: Folds {
      if result?.folds is some(chosen)
          and adds_all_below(root, level, Set(), lesser)
          and fits(root, lesser, screen) {
        is_subset(chosen, lesser)
      }
    }
  }

  // No split that's kept open folds if it would be enough to fold all the others.
  claim every others: Folds {
    if result?.folds is some(chosen)
        and only_kept_splits_are_open(root, others)
        and fits(root, others, screen) {
      is_subset(chosen, others)
    }
  } by {
    only_kept_rank_higher(root, others)
  }

  // If every kept split folds, the folds are those of the outline with nothing kept open.
  claim every plain: Node {
    if result?.folds is some(chosen)
        and all_kept_splits_fold(root, chosen)
        and is_released(plain, root, chosen) {
      fold_without_releases(plain, screen)?.folds == chosen
    }
  }

  // Where no kept split folds, nothing is released.
  claim if fold_without_releases(root, screen) is some(first)
      and not some_kept_split_folds(root, first.folds) {
    result == first
  }

  decreases kept_count(root)

  choice = try fold_without_releases(root, screen)
  if not needs_release(root, choice.folds) {
    prove every plain: Node {
      if is_released(plain, root, choice.folds) { identical(plain, root) }
    } by {
      releases_nothing(plain, root, choice.folds)
    }

    return choice
  }

  freer = released(root, choice.folds)
  proof fewer_are_kept(freer, root, choice.folds)
  proof only_keeping_differs(freer, root, choice.folds)
  next = try fold_with_releases(freer, screen)
  Choice { ..next, same_down_to: max(choice.same_down_to, next.same_down_to) }
}

fn needs_release(node: Node, folds: Folds) -> Bool {
  claim result == some_kept_split_folds(node, folds)

  :group(_, children) = node.content else return false
  (node.is_kept_open and folds.has(node.id)) or children.any(child => needs_release(child, folds))
}

fn released(node: Node, folds: Folds) -> Node {
  claim is_released(result, node, folds)

  :group(kind, children) = node.content else return node
  Node {
    ..node,
    content: :group(kind, children.map(child => released(child, folds))),
    is_kept_open: node.is_kept_open and not folds.has(node.id),
  }
}

// Chooses the folds with no split released, so a kept split folds only after all the others.
fn fold_without_releases(root: Node, screen: Extent) -> Choice? {
  claim (result is not none)
    == (each_pane_fits(root, :width, screen.width) and each_pane_fits(root, :height, screen.height))
  claim if result?.folds is some(chosen) { fits(root, chosen, screen) }

  // Nothing folds if everything fits.
  claim if result?.folds is some(chosen) and fits(root, Set(), screen) { chosen.size == 0 }

  // Nothing folds for no gain.
  claim if result?.folds is some(chosen) {
    every id in chosen { saves_room(root, id, chosen) }
  }

  // No split folds if it would be enough to fold those of a lower rank.
  claim every level: Int {
    every lesser: Folds {
      if result?.folds is some(chosen)
          and adds_all_below(root, level, Set(), lesser)
          and fits(root, lesser, screen) {
        is_subset(chosen, lesser)
      }
    }
  }

  smallest = smallest_screen(root)
  if screen.width < smallest.width or screen.height < smallest.height { return none }

  // Width goes first, since folding a row can cost a line, while no fold ever costs width.
  var folds = Set<Id>(), folded = List<Split>()
  same_down_to = fold_until_it_fits(root, :width, screen.width, edit folds, edit folded)
  width = screen_needed(root, :width, folds)
  open_needless(root, folded, Extent { width, height: Int.max_value() }, edit folds)

  // A row that has opened again may yet fold for height.
  spec tried = folded
  folded.retain(split => folds.has(split.id))
  prove lists_all(folded, folds) by { still_listed(tried, folds) }

  prove every level: Int {
    every lesser: Folds {
      if adds_all_below(root, level, Set(), lesser) and fits(root, lesser, screen) {
        would_do(root, :height, screen.height, level, folds, lesser)
      }
    }
  } by {
    adds_the_rest(root, level, Set(), folds, lesser)
  }

  _ = fold_until_it_fits(root, :height, screen.height, edit folds, edit folded)
  height = screen_needed(root, :height, folds)
  open_needless(root, folded, Extent { width, height }, edit folds)
  Choice { folds, same_down_to }
}

// Adds each split that it folds to both `folds` and `folded`, which keeps the order. Returns the
// smallest size at which it would have passed over the same splits.
fn fold_until_it_fits(
  root: Node,
  axis: Axis,
  size: Int,
  edit folds: Folds,
  edit folded: List<Split>,
) -> Int {
  claim if each_pane_fits(root, axis, size) { least(root, axis, folds, false) < size }
  claim least(root, :width, folds, false) <= least(root, :width, old folds, false)
  claim if least(root, axis, old folds, false) < size { identical(folds, old folds) }
  claim if lists_all(old folded, old folds) { lists_all(folded, folds) }

  // Whatever had folded before, no split folds if those of a lower rank would be enough.
  claim every level: Int {
    every lesser: Folds {
      if would_do(root, axis, size, level, old folds, lesser) { is_subset(folds, lesser) }
    }
  }

  var smallest = 0
  loop {
    decreases open_splits(root, folds)
    invariant every level: Int {
      every lesser: Folds {
        if would_do(root, axis, size, level, old folds, lesser) { is_subset(folds, lesser) }
      }
    }

    cramped = next_to_fold(root, axis, size, folds, edit smallest) else return smallest
    proof eligible_only_if_short(root, axis, folds, false, size - 1)
    prove every level: Int {
      every lesser: Folds {
        if would_do(root, axis, size, level, old folds, lesser) { lesser.has(cramped.id) }
      }
    } by {
      adds_the_rest(root, level, old folds, folds, lesser)
      if eligible(root, axis, folds, false, size - 1).all(split => not ranks_below(split, level)) {
        lesser_is_eligible(root, axis, level, folds, lesser, false, false, size - 1)
      }

      lesser_was_added(root, axis, level, folds, lesser, false, size - 1)
    }

    spec before = folds
    folds.add(cramped.id)
    proof folding_costs_no_width(root, before, folds, false, false)
    proof fewer_are_open(root, axis, before, folds, false, size - 1)
    folded.push(cramped)
  }
}

// Returns the eligible split of the lowest rank. Raises `smallest` to the size that's needed by the
// splits that it passes over.
fn next_to_fold(root: Node, axis: Axis, size: Int, folds: Folds, edit smallest: Int) -> Split? {
  spec choices = eligible(root, axis, folds, false, size - 1)
  claim (result is none) == (choices.size == 0)
  claim if result is some(split) {
    choices.any(node => stands_for(split, node))
      and choices.all(node => not ranks_below(node, split.rank))
  }

  claim if result is none and each_pane_fits(root, axis, size) {
    least(root, axis, folds, false) < size
  }

  splits = candidates(root, axis, folds, false, 1).sorted_by(split => split.rank)
  at = splits.find_where(split => split.span > size) else splits.size
  prove are_cramped(splits, size, choices)
  for passed in splits[..at] { smallest = max(smallest, passed.span) }
  splits.get(at)
}

// Lists the splits in a node that take room along the axis by being open. Inner and lower ones come
// first, which breaks ties. `beside` is the room that's taken outside the node.
fn candidates(node: Node, axis: Axis, folds: Folds, is_tab: Bool, beside: Int) -> List<Split> {
  // If the node doesn't fit, though each of its panes would, then something in it is cramped.
  claim every size: Int {
    if each_pane_fits(node, axis, size)
        and beside == 1
        and least(node, axis, folds, is_tab) >= size {
      result.any(split => split.span > size)
    }
  }

  claim every size: Int {
    are_cramped(result, size, eligible(node, axis, folds, is_tab, size - beside))
  }

  :group(_, children) = node.content else return []
  span = beside + needed(node, axis, folds, is_tab)
  along = open_axis(node, folds)
  has_tab_line = is_tab and along is not none and axis is :height
  takes_room = (along == axis and not only_wraps_kept(node)) or has_tab_line
  var splits = List<Split>()
  for at, child in reverse children {
    invariant if not takes_room and beside == 1 {
      every size: Int {
        every done in children[at..] {
          if each_pane_fits(done, axis, size) and least(done, axis, folds, along is none) >= size {
            splits.any(split => split.span > size)
          }
        }
      }
    }

    invariant every size: Int {
      are_cramped(
        splits,
        size,
        children[at..].flat_map(
          done => eligible(
            done,
            axis,
            folds,
            along is none,
            room_for(done, node, axis, folds, is_tab, size - beside),
          )
        ),
      )
    }

    beside_child = if along == axis {
      span - needed(child, axis, folds, false)
    } else if has_tab_line {
      beside + 1
    } else {
      beside
    }

    splits.append(candidates(child, axis, folds, along is none, beside_child))
  }

  if takes_room {
    split = Split { id: node.id, axis, rank: rank_of(node), span }
    prove stands_for(split, node)
    splits.push(split)
  }

  splits
}

fn rank_of(split: Node) -> Int {
  claim every level: Int { ranks_below(split, level) == (result < level) } by {
    below_by_importance(split, level - kept_rank)
  }

  split.importance() + if split.is_kept_open { kept_rank } else { 0 }
}

// Folding a split that has one part saves nothing, and can cost a line of tabs. The splits inside
// it would win that line back by folding, but one that's kept open would leave others to pay.
fn only_wraps_kept(node: Node) -> Bool {
  node.content is :group(_, children) and children.size == 1 and has_kept(node)
}

pub fn has_kept(node: Node) -> Bool {
  node.is_kept_open or (node.content is :group(_, children) and children.any(has_kept))
}

// Opens the splits whose folds gain nothing, as when a row sits above a wider pane. That can't be
// told before folding, since two rows of equal width save nothing until both have folded.
//
// `limit` is the size that folding reached, and not the screen's. Otherwise a less important split
// would open in the room that a more important one had made.
fn open_needless(root: Node, folded: [Split], limit: Extent, edit folds: Folds) {
  claim is_subset(folds, old folds)
  claim if (old folds).size == 0 { identical(folds, old folds) }
  claim if least(root, :width, old folds, false) < limit.width {
    least(root, :width, folds, false) < limit.width
  }

  claim if least(root, :height, old folds, false) < limit.height {
    least(root, :height, folds, false) < limit.height
  }

  claim if lists_all(folded, old folds) and fits(root, old folds, limit) {
    every id in folds { saves_room(root, id, folds) }
  }

  // Opening one split can add a line of tabs that makes another fold pointless, so this repeats.
  loop {
    decreases folds.size

    count = folds.size
    spec before = folds
    for at, split in reverse folded {
      invariant folds.size <= count
      invariant if folds.size == count { identical(folds, before) }
      invariant if folds.size == count and fits(root, before, limit) {
        every done in folded[at..] {
          if before.has(done.id) { saves_room(root, done.id, before) }
        }
      }

      try_to_open(root, split, limit, edit folds)
    }

    if folds.size == count { return }
  }
}

fn try_to_open(root: Node, split: Split, limit: Extent, edit folds: Folds) {
  if not folds.has(split.id) { return }

  // A fold for height can leave width to spare, which a row that folded for width mustn't take.
  opened = without(folds, split.id)
  if screen_needed(root, split.axis, opened) <= screen_needed(root, split.axis, folds)
      and screen_needed(root, :width, opened) <= limit.width
      and screen_needed(root, :height, opened) <= limit.height {
    folds = opened
  }
}

fn without(take folds: Folds, id: Id) -> Folds {
  claim every other: Id {
    result.has(other) == ((old folds).has(other) and other != id)
  }

  _ = folds.swap_remove(id)
  folds
}
