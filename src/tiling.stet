// Divides a screen into tiles, one for each pane that's showing and each line of tabs.
import ./folding
import ./measure { Folds, Screen, needed, open_axis }
import ./tree { Axis, Id, Node, Pane, Weight }

pub data Rect { left: Int, top: Int, width: Int, height: Int }

// `is_from_fold` tells a tab that a fold made from one that the user asked for.
pub data Tab { id: Id, name: Text, is_from_fold: Bool }

// A tile's first row and first column are borders, and the rest is its pane. A tile with no pane is
// the line of tabs above the split that `id` names. If a tile has tabs, `id` is the one in front.
pub data Tile { rect: Rect, id: Id, name: Text, pane: Pane?, tabs: List<Tab> }

// The tiles cover all but the screen's last row and column, which close the border.
pub data Layout { screen: Screen, folds: Folds, tiles: List<Tile> }

// Lays the outline out with the selected node in front. It's none if a pane is too large for the
// screen.
pub fn arrange(root: Node, screen: Screen, selected: Id) -> Layout? {
  folds = try folding.folds_for(root, screen)
  rect = Rect { left: 0, top: 0, width: screen.width - 1, height: screen.height - 1 }
  tiles = place(root, rect, folds, selected, [])
  Layout { screen, folds, tiles }
}

// `tabs` are those that go above this node, if it's the one in front.
fn place(node: Node, rect: Rect, folds: Folds, selected: Id, take tabs: List<Tab>) -> List<Tile> {
  children = match node.content {
    :pane(pane) => return [Tile { rect, id: node.id, name: node.name, pane, tabs }]
    :group(_, children) => children
  }

  axis = open_axis(node, folds) else {
    line = if tabs.is_empty() { tabs_of(node, folds, false) } else { tabs }
    return place(children[front(children, selected)], rect, folds, selected, line)
  }

  if tabs.is_empty() { return place_parts(children, axis, rect, folds, selected) }
  line = Tile { rect: rect.slice(:height, 0, 1), id: node.id, name: node.name, pane: none, tabs }
  [line] + place_parts(children, axis, rect.slice(:height, 1, rect.height - 1), folds, selected)
}

fn place_parts(parts: [Node], axis: Axis, rect: Rect, folds: Folds, selected: Id) -> List<Tile> {
  minimums = parts.map(part => needed(part, axis, folds, false))
  extras = share_out(rect.size(axis) - minimums.sum(), parts.map(part => part.share))
  var tiles = List<Tile>(), offset = 0
  for at, part in parts {
    size = minimums[at] + extras[at]
    tiles.append(place(part, rect.slice(axis, offset, size), folds, selected, []))
    offset += size
  }

  tiles
}

// Divides the spare cells in proportion to the shares. They have to go somewhere, so shares that
// are all 0 count as equal.
fn share_out(spare: Size, shares: [Weight]) -> List<Size> {
  weights = if shares.sum() == 0 { shares.map(_ => 1) } else { shares.map(share => Int(share)) }
  whole = weights.sum()
  var extras = List<Size>(), carry = 0
  for weight in weights {
    due = spare * weight + carry
    extras.push(due / whole)
    carry = due % whole
  }

  extras
}

fn front(children: [Node], selected: Id) -> Size {
  if children.find_where(child => child.holds(selected)) is some(at) { return at }
  children.find_max_by(child => child.importance()) else panic("a group is never empty")
}

// Tabs directly inside tabs join the same line, so each tab is a pane or an open split.
fn tabs_of(node: Node, folds: Folds, is_from_fold: Bool) -> List<Tab> {
  if node.content is :group(_, children) and open_axis(node, folds) is none {
    return children.flat_map(child => tabs_of(child, folds, folds.has(node.id)))
  }

  [Tab { id: node.id, name: node.name, is_from_fold }]
}

fn Rect.size(self, axis: Axis) -> Int {
  match axis {
    :width => @width
    :height => @height
  }
}

fn Rect.slice(self, axis: Axis, offset: Int, size: Int) -> Rect {
  match axis {
    :width => Rect { ..self, left: @left + offset, width: size }
    :height => Rect { ..self, top: @top + offset, height: size }
  }
}
