// Fits a layout to a frame that may be smaller, by scaling it down or by showing a part.
import ./borders { Edges }
import ./measure { Extent }
import ./scaling
import ./tiling { Layout }
import ./tree { Node }

// `actual` has the cell of the layout that's at the frame's top left corner.
pub type Camera = scaled | actual(left: Int, top: Int)

// Returns where each tile's borders go in the frame.
pub fn Camera.boxes(self, layout: Layout, frame: Extent, selected: Node) -> List<Edges> {
  boxes = layout.tiles.map(tile => {
    rect = tile.rect
    Edges {
      left: rect.left,
      top: rect.top,
      right: rect.left + rect.width,
      bottom: rect.top + rect.height,
    }
  })

  match self {
    :scaled => if @shrinks(layout.size, frame) {
      scaling.scale(boxes, layout, frame, focus(layout, selected))
    } else {
      boxes
    }
    :actual(x, y) => boxes.map(box => {
      Edges { left: box.left - x, top: box.top - y, right: box.right - x, bottom: box.bottom - y }
    })
  }
}

pub fn Camera.shrinks(self, screen: Extent, frame: Extent) -> Bool {
  self is :scaled and scaling.percent(screen, frame) < 100
}

// Returns whether scaling leaves out a pane or a line of tabs.
pub fn Camera.leaves_out(self, layout: Layout, frame: Extent, selected: Node) -> Bool {
  if not @shrinks(layout.size, frame) { return false }
  for at, box in @boxes(layout, frame, selected) {
    if not scaling.has_room(layout.tiles[at], box) { return true }
  }

  false
}

// Returns the place of the first tile that shows the selection.
pub fn focus(layout: Layout, selected: Node) -> Size {
  layout.tiles.find_where(tile => selected.holds(tile.id)) else panic("the selection is in front")
}

// Returns the nearest corner from which the frame shows nothing beyond the screen.
pub fn corner_near(left: Int, top: Int, screen: Extent, frame: Extent) -> (Int, Int) {
  (
    left.clamp(0, max(screen.width - frame.width, 0)),
    top.clamp(0, max(screen.height - frame.height, 0)),
  )
}
