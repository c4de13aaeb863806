// Outlines for the other tests.
import ./tree { Kind, Length, Node, Pane, Weight }

// These take a letter or a word for a name, and make the id from it.
pub fn id(name: Str) -> Int {
  var number = 0
  for byte in name.bytes { number = number * 256 + byte }
  number
}

pub fn pane(
  name: Str,
  width: Length,
  height: Length,
  importance: Weight = 1,
  share: Weight = 1,
) -> Node {
  content = Pane { min_width: width, min_height: height, importance }
  Node { id: id(name), name, share, content: :pane(content) }
}

pub fn group(kind: Kind, name: Str, take children: List<Node>) -> Node {
  Node { id: id(name), name, content: :group(kind, children) }
}

pub fn row(name: Str, take children: List<Node>) -> Node { group(:row, name, children) }
pub fn column(name: Str, take children: List<Node>) -> Node { group(:column, name, children) }
pub fn tabs(name: Str, take children: List<Node>) -> Node { group(:tabs, name, children) }
