// Fits a layout to a frame that may be smaller, by scaling it down or by showing a part.
import ./borders { Edges }
import ./measure { Extent }
import ./scaling
import ./tiling { Layout, Rect, Tile }
import ./tree { Node }

// `actual` has the cell of the layout that's at the frame's top left corner.
pub type Camera = scaled | actual(left: Int, top: Int)

// A layout as a camera shows it in a frame. The painting and the notice of missing panes both go by
// this, so they agree.
pub data Picture { camera: Camera, frame: Extent, tiles: List<Placed> }

// `box` is where the tile's borders go. It's left out if scaling leaves no room to name it.
pub data Placed { tile: read Tile, box: Edges, is_left_out: Bool }

pub fn Picture.is_partial(self) -> Bool { @tiles.any(placed => placed.is_left_out) }

pub fn Camera.picture(self, layout: Layout, frame: Extent, selected: Node) -> Picture {
  (left, top) = if self is :actual(x, y) { (x, y) } else { (0, 0) }
  var boxes = layout.tiles.map(tile => box_of(tile.rect, left, top))
  shrinks = self is :scaled and scaling.percent(layout.size, frame) < 100
  if shrinks {
    boxes = scaling.scale(boxes, layout, frame, focus(layout, selected))
  }

  var tiles = List<Placed>()
  for at, tile in layout.tiles {
    box = boxes[at]
    tiles.push(Placed { tile, box, is_left_out: shrinks and not scaling.has_room(tile, box) })
  }

  Picture { camera: self, frame, tiles }
}

// Returns a tile's borders at actual size, in a frame whose corner is at `left` and `top`.
fn box_of(rect: Rect, left: Int, top: Int) -> Edges {
  (x, y) = (rect.left - left, rect.top - top)
  Edges { left: x, top: y, right: x + rect.width, bottom: y + rect.height }
}

// Returns the place of the first tile that shows the selection.
pub fn focus(layout: Layout, selected: Node) -> Size {
  layout.tiles.find_where(tile => selected.holds(tile.id)) else panic("the selection is in front")
}

// Returns the nearest corner from which the frame shows nothing beyond the screen.
pub fn corner_near(left: Int, top: Int, screen: Extent, frame: Extent) -> (Int, Int) {
  (
    left.clamp(0, max(screen.width - frame.width, 0)),
    top.clamp(0, max(screen.height - frame.height, 0)),
  )
}
