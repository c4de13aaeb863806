// Chooses the splits that fold into tabs on a screen.
import ./measure { Folds, Screen, screen_needed, smallest_screen }
import ./tree { Axis, Id, Node, Weight }

data Split { id: Id, axis: Axis, importance: Weight }

// Returns the folds with which the outline fits the screen, or none if a pane is too large for it.
pub fn folds_for(root: Node, screen: Screen) -> Folds? {
  smallest = smallest_screen(root)
  if screen.width < smallest.width or screen.height < smallest.height { return none }

  // Width goes first, since folding a row can cost a line, while no fold ever costs width.
  order = folding_order(root)
  var folds = folds_for_width(root, screen.width)
  reached = Screen { width: screen_needed(root, :width, folds), height: screen.height }
  fold_until_it_fits(root, order, :height, screen.height, edit folds)
  open_ineligible(root, order, reached, edit folds)
  folds
}

// Returns the rows that fold at this width, whatever the height.
pub fn folds_for_width(root: Node, width: Int) -> Folds {
  rows = folding_order(root).filter(split => split.axis is :width)
  var folds = Set<Id>()
  fold_until_it_fits(root, rows, :width, width, edit folds)
  reached = Screen { width: screen_needed(root, :width, folds), height: Int.max_value() }
  open_ineligible(root, rows, reached, edit folds)
  folds
}

fn fold_until_it_fits(root: Node, order: [Split], axis: Axis, room: Int, edit folds: Folds) {
  for split in order {
    if screen_needed(root, axis, folds) <= room { return }
    folds.add(split.id)
  }
}

// Opens the splits whose folds gain nothing, as when a row sits above a wider pane. That can't be
// told before folding, since two rows of equal width save nothing until both have folded.
//
// `limit` has the width that folding reached, and not the screen's. Otherwise a less important row
// would open in the room that a more important one had made.
fn open_ineligible(root: Node, order: [Split], limit: Screen, edit folds: Folds) {
  // Opening one split can add a line of tabs that makes another fold pointless, so this repeats.
  loop {
    count = folds.size
    for split in reverse order {
      if folds.has(split.id) { try_to_open(root, split, limit, edit folds) }
    }

    if folds.size == count { return }
  }
}

fn try_to_open(root: Node, split: Split, limit: Screen, edit folds: Folds) {
  // A column stays folded if that saves any height, for the same reason as a row does for width.
  max_height = if split.axis is :height {
    screen_needed(root, :height, folds)
  } else {
    limit.height
  }

  _ = folds.swap_remove(split.id)
  if screen_needed(root, :width, folds) > limit.width
      or screen_needed(root, :height, folds) > max_height {
    folds.add(split.id)
  }
}

// The sort is stable, so among equals an inner split comes first, and then the lower one.
fn folding_order(root: Node) -> List<Split> {
  splits_from_last(root).sorted_by(split => split.importance)
}

fn splits_from_last(node: Node) -> List<Split> {
  :group(kind, children) = node.content else return []
  var splits = List<Split>()
  for child in reverse children { splits.append(splits_from_last(child)) }
  if kind.axis is some(axis) {
    splits.push(Split { id: node.id, axis, importance: node.importance() })
  }

  splits
}
