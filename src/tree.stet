// The outline of a dashboard: named panes, nested in rows, columns and tab groups.

// Every number that the user gives fits in 16 bits, as a terminal's size does.
pub const max_number = 65_535

pub type Length = Int where 1 <= it <= max_number
pub type Weight = Int where 0 <= it <= max_number

// No two nodes of an outline have the same id.
pub type Id = Int

pub type Name = Text where is_name(it), "can't be blank or have control characters"

fn is_name(text: Str) -> Bool {
  not text.is_blank() and text.chars.all(char => not char.is_unsafe_to_print())
}

pub data Node {
  id: Id,
  name: Name,
  share: Weight = 1,
  content: Content,
  is_kept_open: Bool = false,
} where not is_kept_open or content is :group(:row | :column, _)

// What the outline shows beside a split that's kept open.
pub const kept_open_symbol = "◆"

pub type Content = pane(Pane) | group(kind: Kind, children: Children)
pub type Children = List<Node> where it.size > 0

// The minimum size is the room inside the borders.
pub data Pane { min_width: Length, min_height: Length, importance: Weight }

pub type Axis = width | height

// Rows and columns are the splits, which divide their room along an axis.
pub table Kind | title: Str | axis: Axis? {
  row          | "Row"      | :width
  column       | "Column"   | :height
  tabs         | "Tabs"     | none
}

pub fn Pane.min(self, axis: Axis) -> Length {
  match axis {
    :width => @min_width
    :height => @min_height
  }
}

// A group is as important as its most important pane.
pub fn Node.importance(self) -> Weight {
  claim every level: Int { is_below(self, level) == (result < level) }

  match @content {
    :pane(pane) => pane.importance
    :group(_, children) => {
      var highest: Weight = 0
      for at, child in children {
        invariant if at == 0 {
          highest == 0
        } else {
          every level: Int {
            children[..at].all(each => is_below(each, level)) == (highest < level)
          }
        }

        highest = max(highest, child.importance())
      }

      highest
    }
  }
}

// Every pane in the node is less important than `level`.
pub spec fn is_below(node: Node, level: Int) -> Bool {
  match node.content {
    :pane(pane) => pane.importance < level
    :group(_, children) => children.all(child => is_below(child, level))
  }
}

// Returns whether this node, or any inside it, has the id.
pub fn Node.holds(self, id: Id) -> Bool {
  claim result == has_id(self, id)

  @id == id or (@content is :group(_, children) and children.any(child => child.holds(id)))
}

pub spec fn has_id(node: Node, id: Id) -> Bool {
  node.id == id
    or (node.content is :group(_, children) and children.any(child => has_id(child, id)))
}

// The number of nodes with the id, among this one and all that's inside it.
pub spec fn id_count(node: Node, id: Id) -> Int {
  claim result >= 0

  own = if node.id == id { 1 } else { 0 }
  :group(_, children) = node.content else return own
  own + children.sum(child => id_count(child, id))
}

pub spec fn id_count_in(nodes: [Node], id: Id) -> Int { nodes.sum(node => id_count(node, id)) }

pub spec fn has_unique_ids(node: Node) -> Bool {
  every id: Id { id_count(node, id) <= 1 }
}

// One line of the outline.
pub data Row { depth: Size, node: read Node }

// Lists this node and all that's inside it, from top to bottom.
pub fn Node.rows(self, depth: Size = 0) -> List<Row> {
  var rows: List<Row> = [Row { depth, node: self }]
  if @content is :group(_, children) {
    for child in children { rows.append(child.rows(depth + 1)) }
  }

  rows
}

// Lists the ids of the panes in this node, from top to bottom.
pub fn Node.pane_ids(self) -> List<Id> {
  claim every id: Id { result.has(id) == has_pane_id(self, id) }

  :group(_, children) = @content else return [@id]
  children.flat_map(child => child.pane_ids())
}

pub spec fn has_pane_id(node: Node, id: Id) -> Bool {
  :group(_, children) = node.content else return node.id == id
  children.any(child => has_pane_id(child, id))
}

// Numbers the nodes from top to bottom, starting at `next`.
pub fn Node.renumber(edit self, edit next: Id) {
  claim next > old next
  claim every id: Id {
    id_count(self, id) == if old next <= id < next { 1 } else { 0 }
  }

  @id = next
  next += 1
  if edit @content is :group(_, children) {
    spec count = children.size
    for at, edit child in children {
      invariant next > old next and children.size == count
      invariant every id: Id {
        id_count_in(children[..at], id) == if old next < id < next { 1 } else { 0 }
      }

      child.renumber(edit next)
    }
  }
}
