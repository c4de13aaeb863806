// Opening the splits whose folds have turned out to gain nothing.
part of folding

// Opens the splits whose folds gain nothing, as when a row sits above a wider pane. That can't be
// told before folding, since two rows of equal width save nothing until both have folded.
//
// `limit` is the size that folding reached, and not the screen's. Otherwise a less important split
// would open in the room that a more important one had made.
fn open_needless(root: Node, folded: [Split], limit: Extent, edit folds: Folds) {
  claim is_subset(folds, old folds)
  claim if (old folds).size == 0 { identical(folds, old folds) }
  claim if least(root, :width, old folds, false) < limit.width {
    least(root, :width, folds, false) < limit.width
  }

  claim if least(root, :height, old folds, false) < limit.height {
    least(root, :height, folds, false) < limit.height
  }

  claim if lists_all(folded, old folds) and fits(root, old folds, limit) {
    every id in folds { saves_room(root, id, folds) }
  }

  // Opening one split can add a line of tabs that makes another fold pointless, so this repeats.
  loop {
    decreases folds.size

    count = folds.size
    spec before = folds
    for at, split in reverse folded {
      invariant folds.size <= count
      invariant if folds.size == count { identical(folds, before) }
      invariant if folds.size == count and fits(root, before, limit) {
        every done in folded[at..] {
          if before.has(done.id) { saves_room(root, done.id, before) }
        }
      }

      try_to_open(root, split, limit, edit folds)
    }

    if folds.size == count { return }
  }
}

fn try_to_open(root: Node, split: Split, limit: Extent, edit folds: Folds) {
  if not folds.has(split.id) { return }

  // A fold for height can leave width to spare, which a row that folded for width mustn't take.
  opened = without(folds, split.id)
  if screen_needed(root, split.axis, opened) <= screen_needed(root, split.axis, folds)
      and screen_needed(root, :width, opened) <= limit.width
      and screen_needed(root, :height, opened) <= limit.height {
    folds = opened
  }
}

fn without(take folds: Folds, id: Id) -> Folds {
  claim every other: Id {
    result.has(other) == ((old folds).has(other) and other != id)
  }

  _ = folds.swap_remove(id)
  folds
}
