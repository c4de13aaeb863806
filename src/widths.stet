// The widths at which an outline's folds change, found by walking down from a wide screen.
import ./folding
import ./measure { Extent, Folds }
import ./tree { Node, max_number }

// The folds at each width from `from` up to where the band before it starts.
pub data Band { from: Int, folds: Folds }

// Lists a band for each step down from `widest`, until the screen is too small. A step ends where
// the folds are chosen differently, though they may come out the same.
fn walk_down(root: Node, widest: Int, height: Int) -> List<Band> {
  narrowest = measure.smallest_screen(root).width
  var steps = List<Band>(), width = widest
  while folding.fold_with_releases(root, Extent { width, height }) is some(choice) {
    from = max(choice.same_down_to, narrowest)
    steps.push(Band { from, folds: choice.folds })
    width = from - 1
  }

  steps
}

fn width_with_no_folds(root: Node) -> Int { measure.screen_needed(root, :width, Set()) }

// Lists the bands at a height, the widest first. The screen is too small below the last, or at any
// width if there are none.
//
// These are the changes that the user is told of. So they go beyond the widest screen if need be,
// and steps with the same folds are joined.
pub fn bands(root: Node, height: Int) -> List<Band> {
  var joined = List<Band>()
  for step in take walk_down(root, width_with_no_folds(root), height) {
    if joined.last()?.folds == step.folds { _ = joined.pop() }
    joined.push(step)
  }

  joined
}

// Lists the widths at which the folds can change, from the narrowest that fits.
//
// These are widths to advise for a screen, so they stop at the widest that one can be. No steps are
// joined, since two with the same folds at this height may differ at another that shares the list.
pub fn to_try(root: Node, height: Int) -> List<Int> {
  widest = min(width_with_no_folds(root), max_number)
  walk_down(root, widest, height).map(step => step.from).reversed()
}

// Returns whether `to_try` can differ between heights that fit. Width is settled before height, so
// it does only if a split is kept open, since that may be released for want of height.
pub fn depend_on_height(root: Node) -> Bool { folding.has_kept(root) }
