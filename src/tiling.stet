// Divides a screen into tiles, one for each pane that's showing and each line of tabs.
part proofs/tiling

import ./folding
import ./measure { Extent, Folds, each_pane_fits, least, needed, open_axis }
import ./tree { Axis, Id, Node, Pane, Weight, has_id, id_count }

pub data Rect { left: Int, top: Int, width: Int, height: Int }

// `is_from_fold` tells a tab that a fold made from one that the user asked for.
pub data Tab { id: Id, name: Text, is_from_fold: Bool }

// A tile's first row and first column are borders, and the rest is its pane. A tile with no pane is
// the line of tabs above the split that `id` names. If a tile has tabs, `id` is the one in front.
pub data Tile { rect: Rect, id: Id, name: Text, pane: Pane?, tabs: List<Tab> }

// The tiles cover all but the screen's last row and column, which close the border.
pub data Layout { size: Extent, folds: Folds, tiles: List<Tile> }

// Each cell of `area` is in exactly one tile, and no other cell is in any.
pub spec fn covers(tiles: [Tile], area: Rect) -> Bool {
  every x: Int {
    every y: Int {
      tiles.count(tile => has_cell(tile.rect, x, y)) == if has_cell(area, x, y) { 1 } else { 0 }
    }
  }
}

pub spec fn has_cell(rect: Rect, x: Int, y: Int) -> Bool {
  rect.left <= x < rect.left + rect.width and rect.top <= y < rect.top + rect.height
}

// A tile shows one of the node's panes, with at least its minimum inside the borders. Or else it
// has no inside, and is a line of tabs.
pub spec fn is_sound(tile: Tile, node: Node) -> Bool {
  pane = tile.pane else return tile.rect.height == 1 and tile.tabs.size > 0
  has_pane(node, tile.id, pane)
    and tile.rect.width - 1 >= pane.min_width
    and tile.rect.height - 1 >= pane.min_height
}

pub spec fn has_pane(node: Node, id: Id, pane: Pane) -> Bool {
  match node.content {
    :pane(own) => node.id == id and own == pane
    :group(_, children) => children.any(child => has_pane(child, id, pane))
  }
}

// Something in the node has this id, and it isn't a group.
pub spec fn is_pane_id(node: Node, id: Id) -> Bool {
  has_id(node, id) and not is_group_id(node, id)
}

pub spec fn is_group_id(node: Node, id: Id) -> Bool {
  node.content is :group(_, children)
    and (node.id == id or children.any(child => is_group_id(child, id)))
}

pub spec fn shows_pane(tiles: [Tile], id: Id) -> Bool {
  tiles.any(tile => tile.id == id and tile.pane is not none)
}

// A pane is on show if it has a tile, and an open split if all its parts are. Tabs, or a folded
// split, need a line that has a tab for each part, and a part on show: the selected one, if any is.
pub spec fn is_on_show(node: Node, folds: Folds, selected: Id, tiles: [Tile]) -> Bool {
  match node.content {
    :pane(pane) =>
      tiles.any(tile => tile.id == node.id and tile.name == node.name and tile.pane == pane)
    :group(kind, children) => if kind is :tabs or folds.has(node.id) {
      has_selection = children.any(child => has_id(child, selected))
      children.any(child => {
        is_on_show(child, folds, selected, tiles) and has_id(child, selected) == has_selection
      }) and tiles.any(tile => has_tabs_for(tile.tabs, node, folds))
    } else {
      children.all(child => is_on_show(child, folds, selected, tiles))
    }
  }
}

pub spec fn has_tabs_for(tabs: [Tab], node: Node, folds: Folds) -> Bool {
  if node.content is :group(kind, children) and (kind is :tabs or folds.has(node.id)) {
    children.all(child => has_tabs_for(tabs, child, folds))
  } else {
    tabs.any(tab => tab.id == node.id and tab.name == node.name)
  }
}

// Each pane in the node is showing, or else it or a group that it's in has a tab that's showing.
pub spec fn is_within_reach(node: Node, tiles: [Tile]) -> Bool {
  if tiles.any(tile => tile.tabs.any(tab => tab.id == node.id)) { return true }
  match node.content {
    :pane(_) => shows_pane(tiles, node.id)
    :group(_, children) => children.all(child => is_within_reach(child, tiles))
  }
}

// Lays the outline out with the selected node in front. It's none if a pane is too large for the
// screen.
pub fn arrange(root: Node, screen: Extent, selected: Id) -> Layout? {
  claim (result is not none)
    == (each_pane_fits(root, :width, screen.width) and each_pane_fits(root, :height, screen.height))
  claim if result is some(layout) {
    covers(layout.tiles, Rect {
      left: 0,
      top: 0,
      width: screen.width - 1,
      height: screen.height - 1,
    })
  }

  claim if result is some(layout) {
    every tile in layout.tiles { is_sound(tile, root) }
  }

  claim if result is some(layout) and is_pane_id(root, selected) {
    shows_pane(layout.tiles, selected)
  }

  claim if result is some(layout) {
    layout.size == screen and layout.folds == folding.folds_for(root, screen)
  }

  claim if result is some(layout) { is_on_show(root, layout.folds, selected, layout.tiles) }
  claim if result is some(layout) { is_within_reach(root, layout.tiles) }
  claim terminates

  folds = try folding.folds_for(root, screen)
  rect = Rect { left: 0, top: 0, width: screen.width - 1, height: screen.height - 1 }
  tiles = place(root, rect, folds, selected, [])
  proof on_show_is_within_reach(root, folds, selected, tiles)
  Layout { size: screen, folds, tiles }
}

// `tabs` are those that go above this node, if it's the one in front.
fn place(node: Node, rect: Rect, folds: Folds, selected: Id, take tabs: List<Tab>) -> List<Tile> {
  proved require rect.width >= least(node, :width, folds, tabs.size > 0)
  proved require rect.height >= least(node, :height, folds, tabs.size > 0)
  proved require tabs.size == 0 or has_tabs_for(tabs, node, folds)
  claim covers(result, rect)
  claim every tile in result { is_sound(tile, node) }
  claim is_on_show(node, folds, selected, result)
  claim if old tabs.size > 0 { result.any(tile => tile.tabs == old tabs) }
  claim if is_pane_id(node, selected) { shows_pane(result, selected) }

  children = match node.content {
    :pane(pane) => return [Tile { rect, id: node.id, name: node.name, pane, tabs }]
    :group(_, children) => children
  }

  axis = open_axis(node, folds) else {
    line = if tabs.is_empty() { tabs_of(node, folds, false) } else { tabs }
    return place(children[front(children, selected)], rect, folds, selected, line)
  }

  if tabs.is_empty() { return place_parts(children, axis, rect, folds, selected) }
  line = Tile { rect: rect.slice(:height, 0, 1), id: node.id, name: node.name, pane: none, tabs }
  below = place_parts(children, axis, rect.slice(:height, 1, rect.height - 1), folds, selected)
  proof stays_on_show(node, folds, selected, below, [line] + below)
  [line] + below
}

fn place_parts(parts: [Node], axis: Axis, rect: Rect, folds: Folds, selected: Id) -> List<Tile> {
  proved require parts.size > 0
    and rect.size(axis) >= parts.sum(part => least(part, axis, folds, false))
  proved require every part in parts {
    rect.size(across(axis)) >= least(part, across(axis), folds, false)
  }

  claim covers(result, rect)
  claim every tile in result { parts.any(part => is_sound(tile, part)) }
  claim every part in parts { is_on_show(part, folds, selected, result) }
  claim if parts.any(part => is_pane_id(part, selected)) { shows_pane(result, selected) }

  minimums = parts.map(part => needed(part, axis, folds, false))
  extras = share_out(rect.size(axis) - minimums.sum(), parts.map(part => part.share))
  var tiles = List<Tile>(), offset = 0
  for at, part in parts {
    invariant offset == minimums[..at].sum() + extras[..at].sum() and offset >= 0
    invariant covers(tiles, rect.slice(axis, 0, offset))

    invariant every done in parts[..at] { is_on_show(done, folds, selected, tiles) }

    size = minimums[at] + extras[at]
    placed = place(part, rect.slice(axis, offset, size), folds, selected, [])
    proof stays_on_show(part, folds, selected, placed, tiles + placed)
    prove every done in parts[..at] { is_on_show(done, folds, selected, tiles + placed) } by {
      stays_on_show(done, folds, selected, tiles, tiles + placed)
    }

    tiles.append(placed)
    offset += size
  }

  tiles
}

// Divides the spare cells in proportion to the shares. They have to go somewhere, so shares that
// are all 0 count as equal.
fn share_out(spare: Size, shares: [Weight]) -> List<Size> {
  require shares.size > 0
  claim result.size == shares.size and result.sum() == spare

  weights = if shares.sum() == 0 { shares.map(_ => 1) } else { shares.map(share => Int(share)) }
  whole = weights.sum()
  var extras = List<Size>(), carry = 0
  for at, weight in weights {
    invariant extras.size == at and 0 <= carry < whole
    invariant extras.sum() * whole + carry == spare * weights[..at].sum()

    due = spare * weight + carry
    extras.push(due / whole)
    carry = due % whole
  }

  extras
}

fn front(children: [Node], selected: Id) -> Size {
  if children.find_where(child => child.holds(selected)) is some(at) { return at }
  children.find_max_by(child => child.importance()) else panic("a group is never empty")
}

// Tabs directly inside tabs join the same line, so each tab is a pane or an open split.
fn tabs_of(node: Node, folds: Folds, is_from_fold: Bool) -> List<Tab> {
  claim result.size > 0
  claim has_tabs_for(result, node, folds)

  if node.content is :group(_, children) and open_axis(node, folds) is none {
    line = children.flat_map(child => tabs_of(child, folds, folds.has(node.id)))
    prove every child in children { has_tabs_for(line, child, folds) } by {
      keeps_tabs(child, folds, tabs_of(child, folds, folds.has(node.id)), line)
    }

    return line
  }

  [Tab { id: node.id, name: node.name, is_from_fold }]
}

spec fn across(axis: Axis) -> Axis {
  if axis is :width { :height } else { :width }
}

fn Rect.size(self, axis: Axis) -> Int {
  match axis {
    :width => @width
    :height => @height
  }
}

fn Rect.slice(self, axis: Axis, offset: Int, size: Int) -> Rect {
  match axis {
    :width => Rect { ..self, left: @left + offset, width: size }
    :height => Rect { ..self, top: @top + offset, height: size }
  }
}
