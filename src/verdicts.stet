// What's in view on a screen, and whether that's all that the screen requires.
import ./document { Document, Screen }
import ./folding
import ./measure { Extent, each_pane_fits }
import ./tiling { shows_pane }
import ./tree { Id, Node, max_number }

// `in_view` has the inside size of each pane that's in view. It's empty if the screen is too small.
pub data Verdict { passes: Bool, in_view: Map<Id, Extent> }

pub fn judge(root: Node, size: Extent, required: Set<Id>) -> Verdict {
  spec fits =
    each_pane_fits(root, :width, size.width) and each_pane_fits(root, :height, size.height)
  claim result.passes == (fits and every id in required { result.in_view.has(id) })
  claim every id: Id {
    result.in_view.has(id)
      == (tiling.arrange(root, size, root.id) is some(drawn) and shows_pane(drawn.tiles, id))
  }

  // The top node is inside no tab, so selecting it brings none forward.
  layout = tiling.arrange(root, size, root.id) else return Verdict { passes: false, in_view: Map() }
  var in_view = Map<Id, Extent>()
  for tile in layout.tiles {
    if tile.pane is not none {
      in_view[tile.id] = Extent { width: tile.rect.width - 1, height: tile.rect.height - 1 }
    }
  }

  Verdict { passes: required.all(id => in_view.has(id)), in_view }
}

pub fn judge_all(edited: Document) -> List<Verdict> {
  claim result.size == edited.screens.size
  claim every at, screen in edited.screens {
    result[at] == judge(edited.root, screen.size, screen.required)
  }

  edited.screens.map(screen => judge(edited.root, screen.size, screen.required))
}

pub fn Verdict.word(self) -> Str {
  if @passes { "passes" } else { "fails" }
}

// Lists the widths at which the folds can change, from the narrowest that fits. They're the same at
// any height that fits, unless a split is kept open, since that may be released for want of height.
pub fn widths_to_try(root: Node, height: Int) -> List<Int> {
  narrowest = measure.smallest_screen(root).width
  var found = List<Int>(), width = min(measure.screen_needed(root, :width, Set()), max_number)
  while folding.fold_with_releases(root, Extent { width, height }) is some(choice) {
    from = max(choice.same_down_to, narrowest)
    found.push(from)
    width = from - 1
  }

  found.reversed()
}

// Returns the least greater width at which a screen that fails would pass. A pane that's in view at
// one width may not be at a greater one, so this can't bisect.
pub fn width_to_pass(root: Node, screen: Screen, to_try: [Int]) -> Int? {
  claim if result is some(width) {
    width > screen.size.width
      and judge(root, Extent { width, height: screen.size.height }, screen.required).passes
  }

  to_try.first_where(width => {
    width > screen.size.width
      and judge(root, Extent { ..screen.size, width }, screen.required).passes
  })
}
