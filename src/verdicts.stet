// What's in view on a screen, and whether that's all that the screen requires.
import ./document { Document, Screen }
import ./measure { Extent, each_pane_fits }
import ./tiling { shows_pane }
import ./tree { Id, Node }

// `in_view` has the inside size of each pane that's in view. It's empty if the screen is too small.
pub data Verdict { passes: Bool, in_view: Map<Id, Extent> }

pub fn judge(root: Node, size: Extent, required: Set<Id>) -> Verdict {
  spec fits =
    each_pane_fits(root, :width, size.width) and each_pane_fits(root, :height, size.height)
  claim result.passes == (fits and every id in required { result.in_view.has(id) })
  claim every id: Id {
    result.in_view.has(id)
      == (tiling.arrange(root, size, root.id) is some(drawn) and shows_pane(drawn.tiles, id))
  }

  // The top node is inside no tab, so selecting it brings none forward.
  layout = tiling.arrange(root, size, root.id) else return Verdict { passes: false, in_view: Map() }
  var in_view = Map<Id, Extent>()
  for tile in layout.tiles {
    if tile.pane is not none {
      in_view[tile.id] = Extent { width: tile.rect.width - 1, height: tile.rect.height - 1 }
    }
  }

  Verdict { passes: required.all(id => in_view.has(id)), in_view }
}

pub fn judge_all(edited: Document) -> List<Verdict> {
  claim result.size == edited.screens.size
  claim every at, screen in edited.screens {
    result[at] == judge(edited.root, screen.size, screen.required)
  }

  edited.screens.map(screen => judge(edited.root, screen.size, screen.required))
}

pub fn Verdict.word(self) -> Str {
  if @passes { "passes" } else { "fails" }
}

// Returns the least greater width at which a screen that fails would pass. A pane that's in view at
// one width may not be at a greater one, so this can't bisect.
pub fn width_to_pass(root: Node, screen: Screen, to_try: [Int]) -> Int? {
  claim if result is some(width) {
    width > screen.size.width
      and judge(root, Extent { width, height: screen.size.height }, screen.required).passes
  }

  to_try.first_where(width => {
    width > screen.size.width
      and judge(root, Extent { ..screen.size, width }, screen.required).passes
  })
}
