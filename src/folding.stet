// Chooses the splits that fold into tabs on a screen.
import ./measure { Folds, Screen, needed, open_axis, screen_needed, smallest_screen }
import ./tree { Axis, Id, Node, Weight }

// `span` is the screen that the split needs, along the axis being folded, together with the
// neighbors that it competes with. The split is cramped if the screen is smaller than that.
data Split { id: Id, axis: Axis, importance: Weight, span: Int }

// Returns the folds with which the outline fits the screen, or none if a pane is too large for it.
pub fn folds_for(root: Node, screen: Screen) -> Folds? {
  smallest = smallest_screen(root)
  if screen.width < smallest.width or screen.height < smallest.height { return none }

  // Width goes first, since folding a row can cost a line, while no fold ever costs width.
  var folds = Set<Id>(), folded = List<Split>()
  _ = fold_until_it_fits(root, :width, screen.width, edit folds, edit folded)
  width = screen_needed(root, :width, folds)
  open_needless(root, folded, Screen { width, height: Int.max_value() }, edit folds)

  _ = fold_until_it_fits(root, :height, screen.height, edit folds, edit folded)
  open_needless(root, folded, Screen { width, height: screen.height }, edit folds)
  folds
}

// Returns a width down to which the same rows fold as at this one, in the same order. So the layout
// can't change in between, though it needn't change just below.
pub fn same_down_to(root: Node, width: Int) -> Int {
  var folds = Set<Id>(), folded = List<Split>()
  fold_until_it_fits(root, :width, width, edit folds, edit folded)
}

// Adds each split that it folds to both `folds` and `folded`, which keeps the order. Returns the
// smallest size at which it would have passed over the same splits.
fn fold_until_it_fits(
  root: Node,
  axis: Axis,
  size: Int,
  edit folds: Folds,
  edit folded: List<Split>,
) -> Int {
  var smallest = 0
  loop {
    splits = candidates(root, axis, folds, false, 1).sorted_by(split => split.importance)
    at = splits.find_where(split => split.span > size) else splits.size
    for passed in splits[..at] { smallest = max(smallest, passed.span) }
    cramped = splits.get(at) else return smallest
    folds.add(cramped.id)
    folded.push(cramped)
  }
}

// Lists the splits in a node that take room along the axis by being open. Inner and lower ones come
// first, which breaks ties. `beside` is the room that's taken outside the node.
fn candidates(node: Node, axis: Axis, folds: Folds, is_tab: Bool, beside: Int) -> List<Split> {
  :group(_, children) = node.content else return []
  span = beside + needed(node, axis, folds, is_tab)
  along = open_axis(node, folds)
  has_tab_line = is_tab and along is not none and axis is :height
  var splits = List<Split>()
  for child in reverse children {
    beside_child = if along == axis {
      span - needed(child, axis, folds, false)
    } else if has_tab_line {
      beside + 1
    } else {
      beside
    }

    splits.append(candidates(child, axis, folds, along is none, beside_child))
  }

  if along is some(own_axis) and (own_axis == axis or has_tab_line) {
    splits.push(Split { id: node.id, axis: own_axis, importance: node.importance(), span })
  }

  splits
}

// Opens the splits whose folds gain nothing, as when a row sits above a wider pane. That can't be
// told before folding, since two rows of equal width save nothing until both have folded.
//
// `limit` has the width that folding reached, and not the screen's. Otherwise a less important row
// would open in the room that a more important one had made.
fn open_needless(root: Node, folded: [Split], limit: Screen, edit folds: Folds) {
  // Opening one split can add a line of tabs that makes another fold pointless, so this repeats.
  loop {
    count = folds.size
    for split in reverse folded {
      if folds.has(split.id) { try_to_open(root, split, limit, edit folds) }
    }

    if folds.size == count { return }
  }
}

fn try_to_open(root: Node, split: Split, limit: Screen, edit folds: Folds) {
  // A column stays folded if that saves any height, for the same reason as a row does for width.
  max_height = if split.axis is :height {
    screen_needed(root, :height, folds)
  } else {
    limit.height
  }

  _ = folds.swap_remove(split.id)
  if screen_needed(root, :width, folds) > limit.width
      or screen_needed(root, :height, folds) > max_height {
    folds.add(split.id)
  }
}
