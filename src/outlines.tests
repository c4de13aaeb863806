// Outlines for the other tests.
import ./tree { Kind, Length, Node, Pane, Weight }

// A node gets its id from its name.
pub fn id(name: Str) -> Int {
  var number = 0
  for byte in name.bytes { number = number *% 257 +% Int(byte) }
  number
}

pub fn pane(
  name: Str,
  width: Length,
  height: Length,
  importance: Weight = 1,
  share: Weight = 1,
) -> Node {
  content = Pane { min_width: width, min_height: height, importance }
  Node { id: id(name), name, share, content: :pane(content) }
}

pub fn group(kind: Kind, name: Str, take children: List<Node>) -> Node {
  Node { id: id(name), name, content: :group(kind, children) }
}

pub fn row(name: Str, take children: List<Node>) -> Node { group(:row, name, children) }
pub fn column(name: Str, take children: List<Node>) -> Node { group(:column, name, children) }
pub fn tabs(name: Str, take children: List<Node>) -> Node { group(:tabs, name, children) }
pub fn kept(take split: Node) -> Node { Node { ..split, is_kept_open: true } }

// Returns a node and all that's inside it, in the outline's order.
pub fn all_nodes(node: Node) -> List<Node> {
  :group(_, children) = node.content else return [node]
  var nodes: List<Node> = [node]
  for child in children { nodes.append(all_nodes(child)) }
  nodes
}

pub fn all_panes(node: Node) -> List<Node> {
  all_nodes(node).filter(each => each.content is :pane(_))
}

// Returns the first node that has this name.
pub fn node_named(root: Node, name: Str) -> Node {
  all_nodes(root).first_where(node => node.name == name) else panic("there's no {name}")
}

pub fn names_where(root: Node, is_wanted: fn(Node) -> Bool) -> List<Text> {
  all_nodes(root).filter(node => is_wanted(node)).map(node => node.name)
}

// A node's importance for the slow models, which mustn't ask the code that they check.
pub fn top_importance(node: Node) -> Int {
  all_nodes(node).map(each => if each.content is :pane(p) { p.importance } else { 0 }).max() else 0
}

// The numbers are small, so that ties are common.
pub type Small = Int where 1 <= it <= 4

// A step adds a pane to a stack, and may then put the top few nodes into a group.
pub data Step {
  width: Small,
  height: Small,
  importance: Small,
  share: Small,
  group: (Kind, Small)?,
  is_kept_open: Bool,
}

pub data Recipe { first: Step, steps: Steps, root: Kind, is_root_kept_open: Bool }
pub type Steps = List<Step> where it.size <= 10

// With `keeps_open` false, no split is kept open.
pub fn Recipe.build(self, keeps_open: Bool = true) -> Node {
  var stack = List<Node>()
  for at, step in [@first] + @steps {
    stack.push(pane("p{at}", step.width * 2, step.height, step.importance, step.share - 1))
    if step.group is some((kind, count)) {
      children = stack.split_off(max(stack.size - count, 0))
      is_kept_open = keeps_open and step.is_kept_open and kind is not :tabs
      stack.push(Node { ..group(kind, "G{at}", children), share: step.share - 1, is_kept_open })
    }
  }

  is_kept_open = keeps_open and @is_root_kept_open and @root is not :tabs
  Node { ..group(@root, "root", stack), is_kept_open }
}
