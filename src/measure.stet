// How much room a node needs.
//
// Neighbors share a border, so each node counts only the one above it and the one to its left. The
// screen adds the last row and the last column.
import ./tree { Axis, Id, Length, Node }

// The splits that are shown as tabs.
pub type Folds = Set<Id>

// Returns the axis along which a node divides its room, or none if it shows one thing at a time.
pub fn open_axis(node: Node, folds: Folds) -> Axis? {
  claim (result == Axis.width) == (node.content is :group(:row, _) and not folds.has(node.id))
  claim (result == Axis.height) == (node.content is :group(:column, _) and not folds.has(node.id))

  :group(kind, _) = node.content else return none
  if folds.has(node.id) { none } else { kind.axis }
}

// What `needed` works out, for claims.
pub spec fn least(node: Node, axis: Axis, folds: Folds, is_tab: Bool) -> Int {
  claim result >= 2

  match node.content {
    :pane(pane) => pane.min(axis) + 1
    :group(_, children) => {
      along = open_axis(node, folds)
      line = if is_tab and along is not none and axis is :height { 1 } else { 0 }
      if along == axis {
        line + children.sum(child => least(child, axis, folds, false))
      } else {
        line + greatest(children.map(child => least(child, axis, folds, along is none)))
      }
    }
  }
}

pub spec fn greatest(numbers: [Int]) -> Int {
  claim every number in numbers { number <= result }
  claim result == 0 or any number in numbers { number == result }

  last = numbers.last() else return 0
  max(greatest(numbers[..numbers.size - 1]), last)
}

// Returns the fewest cells that a node needs along an axis. Tabs go on a pane's top border for
// nothing, but an open split that `is_tab` needs a line for them.
pub fn needed(node: Node, axis: Axis, folds: Folds, is_tab: Bool) -> Size {
  claim result == least(node, axis, folds, is_tab)

  children = match node.content {
    :pane(pane) => return pane.min(axis) + 1
    :group(_, children) => children
  }

  along = open_axis(node, folds)
  var cells: Size = 0
  for at, child in children {
    invariant if along == axis {
      cells == children[..at].sum(each => least(each, axis, folds, false))
    } else {
      cells == greatest(children.map(each => least(each, axis, folds, along is none))[..at])
    }

    part = needed(child, axis, folds, along is none)
    cells = if along == axis { cells + part } else { max(cells, part) }
  }

  if is_tab and along is not none and axis is :height { cells + 1 } else { cells }
}

// Returns the smallest screen, along an axis, that can show the outline with these folds.
pub fn screen_needed(root: Node, axis: Axis, folds: Folds) -> Int {
  needed(root, axis, folds, false) + 1
}

// A width and a height in cells, whether of a screen, a frame or the inside of a pane.
pub data Extent { width: Int, height: Int }

pub Extent is Shown {
  fn text(self) -> Text { "{@width}×{@height}" }
}

// Every pane's minimum, with a border on each side, is at most `size` along the axis.
pub spec fn each_pane_fits(node: Node, axis: Axis, size: Int) -> Bool {
  match node.content {
    :pane(pane) => (if axis is :width { pane.min_width } else { pane.min_height }) + 2 <= size
    :group(_, children) => children.all(child => each_pane_fits(child, axis, size))
  }
}

// Returns the smallest screen on which each pane fits by itself.
pub fn smallest_screen(root: Node) -> Extent {
  Extent { width: largest_pane(root, :width) + 2, height: largest_pane(root, :height) + 2 }
}

fn largest_pane(node: Node, axis: Axis) -> Length {
  claim every size: Int { each_pane_fits(node, axis, size) == (result + 2 <= size) }

  match node.content {
    :pane(pane) => pane.min(axis)
    :group(_, children) => {
      var largest: Length = 1
      for at, child in children {
        invariant if at == 0 {
          largest == 1
        } else {
          every size: Int {
            children[..at].all(each => each_pane_fits(each, axis, size)) == (largest + 2 <= size)
          }
        }

        largest = max(largest, largest_pane(child, axis))
      }

      largest
    }
  }
}
