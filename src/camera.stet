// Fits a layout to a frame that may be smaller, by scaling it down or by showing a part.
import ./borders { Edges }
import ./measure { Screen }
import ./tiling { Layout }

// `actual` has the cell of the layout that's at the frame's top left corner.
pub type Camera = scaled | actual(left: Int, top: Int)

// Returns where each tile's borders go in the frame.
pub fn Camera.boxes(self, layout: Layout, frame: Screen) -> List<Edges> {
  boxes = layout.tiles.map(tile => {
    rect = tile.rect
    Edges {
      left: rect.left,
      top: rect.top,
      right: rect.left + rect.width,
      bottom: rect.top + rect.height,
    }
  })

  match self {
    :scaled => scale(boxes, layout.screen, frame)
    :actual(x, y) => boxes.map(box => {
      Edges { left: box.left - x, top: box.top - y, right: box.right - x, bottom: box.bottom - y }
    })
  }
}

// Returns the scale, as a percentage, at which the whole screen fits in the frame.
pub fn percent(screen: Screen, frame: Screen) -> Int { ratio(screen, frame).of(100) }

data Ratio { shown: Int, actual: Int }

fn Ratio.of(self, cells: Int) -> Int { cells * @shown / @actual }

// Both axes have the same scale, so that the preview keeps the screen's shape.
fn ratio(screen: Screen, frame: Screen) -> Ratio {
  var smallest = Ratio { shown: 1, actual: 1 }
  for (room, size) in [(frame.width, screen.width), (frame.height, screen.height)] {
    next = Ratio { shown: max(room - 1, 0), actual: size - 1 }
    if next.shown * smallest.actual < smallest.shown * next.actual { smallest = next }
  }

  smallest
}

fn scale(boxes: [Edges], screen: Screen, frame: Screen) -> List<Edges> {
  by = ratio(screen, frame)
  xs = positions(boxes.map(box => box.left) + [screen.width - 1], by, frame.width)
  ys = positions(boxes.map(box => box.top) + [screen.height - 1], by, frame.height)
  boxes.map(box => {
    Edges { left: xs[box.left], top: ys[box.top], right: xs[box.right], bottom: ys[box.bottom] }
  })
}

// Maps each border to its scaled position. If there's room for all, borders that would meet are
// nudged apart, so that no pane or line of tabs vanishes.
fn positions(take borders: List<Int>, by: Ratio, room: Int) -> Map<Int, Int> {
  borders.sort()
  borders.dedup()
  var placed = Map<Int, Int>(), previous = -1
  for at, border in borders {
    position = if borders.size <= room {
      by.of(border).clamp(previous + 1, room - (borders.size - at))
    } else {
      by.of(border)
    }

    placed[border] = position
    previous = position
  }

  placed
}

// Returns the nearest corner from which the frame shows nothing beyond the screen.
pub fn corner_near(left: Int, top: Int, screen: Screen, frame: Screen) -> (Int, Int) {
  (
    left.clamp(0, max(screen.width - frame.width, 0)),
    top.clamp(0, max(screen.height - frame.height, 0)),
  )
}
