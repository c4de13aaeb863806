// Chooses the splits that fold into tabs on a screen.
//
// The rule: when space runs short, the least important eligible split folds first, and nothing
// folds for no gain. A split that's kept open is passed over while any other is eligible, and if it
// folds anyway, it counts as released. NOTES.md has the finer points.
//
// The steps, which are taken for width and then for height:
// 1. `fold_until_it_fits` (folding/order.stet) folds one split at a time, the least important
//    first.
// 2. `open_needless` (folding/reopening.stet) opens those whose folds gained nothing.
//
// Then, if a split that's kept open has folded:
// 3. `released` (folding/releasing.stet) stops keeping it open, and the steps start again.
//
// `fold_without_releases` is steps 1 and 2, `fold_with_releases` is all three, and `folds_for` is
// its answer alone. folding/terms.stet defines the words that their claims use.
part folding/order, folding/reopening, folding/releasing, folding/terms, proofs/folding

import ./measure {
  Extent, Folds, each_pane_fits, least, needed, open_axis, screen_needed, smallest_screen,
}
import ./tree { Axis, Id, Node, is_below, max_number }

// At this height, the same splits fold down to a width of `same_down_to`. They may below it too.
pub data Choice { folds: Folds, same_down_to: Int }

// Returns the folds with which the outline fits the screen, or none if a pane is too large for it.
pub fn folds_for(root: Node, screen: Extent) -> Folds? { fold_with_releases(root, screen)?.folds }

// Takes all the steps. A split that folds though it's kept open counts as released, so that no
// other folds in its place.
pub fn fold_with_releases(root: Node, screen: Extent) -> Choice? {
  claim (result is not none)
    == (each_pane_fits(root, :width, screen.width) and each_pane_fits(root, :height, screen.height))
  claim if result?.folds is some(chosen) { fits(root, chosen, screen) }

  // Nothing folds if everything fits.
  claim if result?.folds is some(chosen) and fits(root, Set(), screen) { chosen.size == 0 }

  // Nothing folds for no gain.
  claim if result?.folds is some(chosen) {
    every id in chosen { saves_room(root, id, chosen) }
  }

  // No split folds if it would be enough to fold those of a lower rank.
  claim every level: Int {
    every lesser: Folds {
      if result?.folds is some(chosen)
          and adds_all_below(root, level, Set(), lesser)
          and fits(root, lesser, screen) {
        is_subset(chosen, lesser)
      }
    }
  }

  // No split that's kept open folds if it would be enough to fold all the others.
  claim every others: Folds {
    if result?.folds is some(chosen)
        and only_kept_splits_are_open(root, others)
        and fits(root, others, screen) {
      is_subset(chosen, others)
    }
  } by {
    only_kept_rank_higher(root, others)
  }

  // If every kept split folds, the folds are those of the outline with nothing kept open.
  claim every plain: Node {
    if result?.folds is some(chosen)
        and all_kept_splits_fold(root, chosen)
        and is_released(plain, root, chosen) {
      fold_without_releases(plain, screen)?.folds == chosen
    }
  }

  // Where no kept split folds, nothing is released.
  claim if fold_without_releases(root, screen) is some(first)
      and not some_kept_split_folds(root, first.folds) {
    result == first
  }

  decreases kept_count(root)

  choice = try fold_without_releases(root, screen)
  if not needs_release(root, choice.folds) {
    prove every plain: Node {
      if is_released(plain, root, choice.folds) { identical(plain, root) }
    } by {
      releases_nothing(plain, root, choice.folds)
    }

    return choice
  }

  freer = released(root, choice.folds)
  proof fewer_are_kept(freer, root, choice.folds)
  proof only_keeping_differs(freer, root, choice.folds)
  next = try fold_with_releases(freer, screen)
  Choice { ..next, same_down_to: max(choice.same_down_to, next.same_down_to) }
}

// If the splits that are kept open all fold anyway, then keeping them has changed nothing.
pub proof fn keeping_costs_nothing(root: Node, plain: Node, screen: Extent) {
  claim if folds_for(root, screen) returns kept {
    if folds_for(plain, screen) returns not_kept {
      if kept is some(chosen)
          and all_kept_splits_fold(root, chosen)
          and is_released(plain, root, chosen) {
        not_kept == kept
      }
    }
  }

  prove every freed: Folds {
    every folds: Folds {
      if is_released(plain, root, freed) and all_kept_splits_fold(root, freed) {
        not some_kept_split_folds(plain, folds)
      }
    }
  } by {
    none_is_kept(plain, root, freed, folds)
  }
}

// Takes one round of steps 1 and 2, in which a kept split folds only after all the others.
fn fold_without_releases(root: Node, screen: Extent) -> Choice? {
  claim (result is not none)
    == (each_pane_fits(root, :width, screen.width) and each_pane_fits(root, :height, screen.height))
  claim if result?.folds is some(chosen) { fits(root, chosen, screen) }

  // Nothing folds if everything fits.
  claim if result?.folds is some(chosen) and fits(root, Set(), screen) { chosen.size == 0 }

  // Nothing folds for no gain.
  claim if result?.folds is some(chosen) {
    every id in chosen { saves_room(root, id, chosen) }
  }

  // No split folds if it would be enough to fold those of a lower rank.
  claim every level: Int {
    every lesser: Folds {
      if result?.folds is some(chosen)
          and adds_all_below(root, level, Set(), lesser)
          and fits(root, lesser, screen) {
        is_subset(chosen, lesser)
      }
    }
  }

  smallest = smallest_screen(root)
  if screen.width < smallest.width or screen.height < smallest.height { return none }

  // Width goes first, since folding a row can cost a line, while no fold ever costs width.
  var folds = Set<Id>(), folded = List<Split>()
  same_down_to = fold_until_it_fits(root, :width, screen.width, edit folds, edit folded)
  width = screen_needed(root, :width, folds)
  open_needless(root, folded, Extent { width, height: Int.max_value() }, edit folds)

  // A row that has opened again may yet fold for height.
  spec tried = folded
  folded.retain(split => folds.has(split.id))
  prove lists_all(folded, folds) by { still_listed(tried, folds) }

  prove every level: Int {
    every lesser: Folds {
      if adds_all_below(root, level, Set(), lesser) and fits(root, lesser, screen) {
        would_do(root, :height, screen.height, level, folds, lesser)
      }
    }
  } by {
    adds_the_rest(root, level, Set(), folds, lesser)
  }

  _ = fold_until_it_fits(root, :height, screen.height, edit folds, edit folded)
  height = screen_needed(root, :height, folds)
  open_needless(root, folded, Extent { width, height }, edit folds)
  Choice { folds, same_down_to }
}
