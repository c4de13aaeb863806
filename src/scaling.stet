// Scales a layout down to a frame, and moves its borders so that each tile has room to be named.
import ./borders { Edges }
import ./measure { Extent }
import ./tiling { Layout, Tile }
import ./titles

// Returns the scale, as a percentage, at which the whole screen fits in the frame.
pub fn percent(screen: Extent, frame: Extent) -> Int { ratio(screen, frame).of(100) }

data Ratio { shown: Int, actual: Int }

fn Ratio.of(self, cells: Int) -> Int { cells * @shown / @actual }

// Both axes have the same scale, so that the preview keeps the screen's shape.
fn ratio(screen: Extent, frame: Extent) -> Ratio {
  var smallest = Ratio { shown: 1, actual: 1 }
  for (room, size) in [(frame.width, screen.width), (frame.height, screen.height)] {
    next = Ratio { shown: max(room - 1, 0), actual: size - 1 }
    if next.shown * smallest.actual < smallest.shown * next.actual { smallest = next }
  }

  smallest
}

// Returns whether a tile that has been scaled to this box has room to be named.
pub fn has_room(tile: Tile, box: Edges) -> Bool {
  box.bottom > box.top and box.right - box.left > titles.room_for_initial(tile)
}

// Two borders along an axis, and how far apart they have to be once they're scaled.
data Span { from: Int, to: Int, least: Int }

// Scales the box of each of the layout's tiles to fit the frame. If they can't all have room to be
// named, those around the one at `focus` do.
pub fn scale(boxes: [Edges], layout: Layout, frame: Extent, focus: Size) -> List<Edges> {
  by = ratio(layout.size, frame)
  across = List.filled_by(boxes.size, at => {
    least = titles.room_for_initial(layout.tiles[at]) + 1
    Span { from: boxes[at].left, to: boxes[at].right, least }
  })

  down = boxes.map(box => Span { from: box.top, to: box.bottom, least: 1 })
  whole_name = Span { ..across[focus], least: titles.room_for_name(layout.tiles[focus]) + 1 }
  xs = positions(across, whole_name, by, max(frame.width - 1, 0))
  ys = positions(down, down[focus], by, max(frame.height - 1, 0))
  boxes.map(box => {
    Edges { left: xs[box.left], top: ys[box.top], right: xs[box.right], bottom: ys[box.bottom] }
  })
}

// Maps each border to a position from 0 to `last`: its scaled one, nudged so that each span has the
// room it needs. If they can't all have it, those around `wanted` do, and the rest shrink to
// nothing at the frame's edges.
fn positions(spans: [Span], wanted: Span, by: Ratio, last: Int) -> Map<Int, Int> {
  var borders = spans.flat_map(span => [span.from, span.to]).sorted()
  borders.dedup()

  // Borders that are in different tiles stay apart too, if there's room.
  var placed = nudged(borders, spans, 1, by, last)
  end = borders[borders.size - 1]
  if placed[end] > last { placed = nudged(borders, spans, 0, by, last) }
  if placed[end] <= last { return placed }

  placed = nudged(borders, spans + [wanted], 0, by, last)
  shift = ((placed[wanted.from] + placed[wanted.to] - last) / 2).clamp(0, placed[end] - last)
  Map.of(borders, border => (border, (placed[border] - shift).clamp(0, last)))
}

// Keeps the borders in order and `gap` apart. They go beyond `last` only if they can't all fit.
fn nudged(borders: [Int], spans: [Span], gap: Int, by: Ratio, last: Int) -> Map<Int, Int> {
  gaps = List.filled_by(borders.size - 1, at => Span {
    from: borders[at],
    to: borders[at + 1],
    least: gap,
  })

  in_order = (spans + gaps).sorted_by(span => span.from)

  // Each border has to leave this much room for those after it.
  var after = Map.of(borders, border => (border, 0))
  for span in reverse in_order {
    after[span.from] = max(after[span.from], span.least + after[span.to])
  }

  end = max(last, after[borders[0]])
  var placed = Map.of(borders, border => (border, min(by.of(border), end - after[border])))
  for span in in_order {
    placed[span.to] = max(placed[span.to], placed[span.from] + span.least)
  }

  placed
}
