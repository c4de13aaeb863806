// Changes to the shape of an outline.
import ./tree { Children, Id, Kind, Node, Pane, has_unique_ids, id_count, id_count_in }

// The file's JSON can nest this many groups, so a deeper outline couldn't be saved.
pub const max_nesting = 127

pub type Edit =
  | add_pane
  | wrap(Kind)
  | next_kind
  | toggle_kept_open
  | dissolve
  | remove
  | move_up
  | move_down
  | move_in
  | move_out

pub table Refusal | message: Str {
  last_pane       | "A layout needs at least one pane."
  not_a_group     | "Select a row, a column or tabs for that."
  kept_pane       | "A pane never folds, so only a row or a column can be kept open."
  kept_tabs       | "Tabs show one part at a time, so only a row or a column can be kept open."
  several_roots   | "The top group can dissolve only if it holds one thing."
  at_the_end      | "It can't move any further that way."
  no_group_beside | "There's no group beside it to move into."
  too_deep        | "A file can't hold groups that are nested any deeper."
}

// Returns the outline after an edit of the selected node, and what to select next.
pub fn apply(root: Node, selected: Id, change: Edit) -> (Node, Id) {
  claim if succeeds and has_unique_ids(root) { has_unique_ids(result.0) }

  var draft = copy root
  path = path_to(root, selected) else panic("the selection exists")
  var next = selected
  match change {
    :add_pane => next = add_pane(edit draft, path)
    :wrap(kind) => next = wrap(edit draft, path, kind)
    :next_kind => next_kind(edit draft, path)
    :toggle_kept_open => toggle_kept_open(edit draft, path)
    :dissolve => next = dissolve(edit draft, path)
    :remove => next = remove(edit draft, path)
    :move_up => move_by(edit draft, path, -1)
    :move_down => move_by(edit draft, path, 1)
    :move_in => move_in(edit draft, path)
    :move_out => move_out(edit draft, path)
  }

  if draft.rows().any(row => row.depth > max_nesting) { fail Refusal.too_deep }
  (draft, next)
}

// Gives a node's name and numbers to the one that has the same id.
pub fn put(edit root: Node, node: Node) {
  claim has_no_new_ids(root, old root)

  path = path_to(root, node.id) else panic("the node exists")
  change_at(edit root, path, target => {
    (target.name, target.share) = (node.name, node.share)
    if node.content is :pane(pane) { target.content = :pane(pane) }
  })
}

pub spec fn has_no_new_ids(after: Node, before: Node) -> Bool {
  every id: Id { id_count(after, id) <= id_count(before, id) }
}

// A new pane goes at the end of a selected group, or after a selected pane.
fn add_pane(edit root: Node, path: [Size]) -> Id {
  claim if has_unique_ids(old root) { has_unique_ids(root) }

  if root.content is :pane(_) { _ = wrap(edit root, [], :row) }
  pane = new_node(root, "Pane", :pane(Pane { min_width: 20, min_height: 5, importance: 5 }))
  if node_at(root, path).content is :group(_, _) {
    change_children(edit root, path, children => children.push(pane))
  } else {
    (parent, at) = split_path(path) else panic("the root is a group")
    change_children(edit root, parent, children => children.insert(at + 1, pane))
  }

  pane.id
}

// The group takes the node's share, so that its neighbors keep their sizes.
fn wrap(edit root: Node, path: [Size], kind: Kind) -> Id {
  claim if has_unique_ids(old root) { has_unique_ids(root) }

  inner = node_at(root, path)
  group = Node { ..new_node(root, kind.title, :group(kind, [inner])), share: inner.share }
  change_at(edit root, path, node => node = group)
  group.id
}

fn next_kind(edit root: Node, path: [Size]) {
  claim if succeeds { has_no_new_ids(root, old root) }

  :group(kind, children) = node_at(root, path).content else fail Refusal.not_a_group
  next = Kind.all[(Int(kind) + 1) % Kind.all.size]
  change_at(edit root, path, node => {
    if next is :tabs { node.is_kept_open = false }
    node.content = :group(next, children)
  })
}

fn toggle_kept_open(edit root: Node, path: [Size]) {
  claim if succeeds { has_no_new_ids(root, old root) }

  :group(kind, _) = node_at(root, path).content else fail Refusal.kept_pane
  if kind is :tabs { fail Refusal.kept_tabs }
  change_at(edit root, path, node => node.is_kept_open = not node.is_kept_open)
}

// Replaces a group with what it holds.
fn dissolve(edit root: Node, path: [Size]) -> Id {
  claim if succeeds { has_no_new_ids(root, old root) }

  :group(_, inner) = node_at(root, path).content else fail Refusal.not_a_group
  if split_path(path) is some((parent, at)) {
    change_children(edit root, parent, children => {
      spec before = children
      children = children[..at] + inner + children[at + 1..]
      prove every id: Id {
        id_count_in(children, id)
          == id_count_in(before, id) - id_count(before[at], id) + id_count_in(inner, id)
      }

      proof one_step_further(old root, parent, at)
    })
  } else {
    if inner.size > 1 { fail Refusal.several_roots }
    root = inner[0]
  }

  inner[0].id
}

// Removes a node, and any group that this leaves empty. Returns the neighbor that's nearest.
fn remove(edit root: Node, path: [Size]) -> Id {
  claim if succeeds { has_no_new_ids(root, old root) }

  (parent, at) = split_path(path) else fail Refusal.last_pane
  if children_at(root, parent).size == 1 { return remove(edit root, parent) }
  change_children(edit root, parent, children => _ = children.remove(at))
  left = children_at(root, parent)
  left[min(at, left.size - 1)].id
}

fn move_by(edit root: Node, path: [Size], step: Int) {
  claim if succeeds { has_no_new_ids(root, old root) }

  (parent, at) = split_path(path) else fail Refusal.at_the_end
  if not 0 <= at + step < children_at(root, parent).size { fail Refusal.at_the_end }
  change_children(edit root, parent, children => children.swap(at, at + step))
}

// Moves a node to the end of the group above it, or else to the start of the group below.
fn move_in(edit root: Node, path: [Size]) {
  claim if succeeds { has_no_new_ids(root, old root) }

  (parent, at) = split_path(path) else fail Refusal.no_group_beside
  siblings = children_at(root, parent)
  is_above = siblings.get(at - 1)?.content is some(:group(_, _))
  if not is_above and siblings.get(at + 1)?.content is not some(:group(_, _)) {
    fail Refusal.no_group_beside
  }

  change_children(edit root, parent, children => {
    node = children.remove(at)
    change_children(edit children[if is_above { at - 1 } else { at }], [], inner => {
      inner.insert(if is_above { inner.size } else { 0 }, node)
    })
  })
}

// Moves a node to just after its group.
fn move_out(edit root: Node, path: [Size]) {
  claim if succeeds { has_no_new_ids(root, old root) }

  (parent, inner_at) = split_path(path) else fail Refusal.at_the_end
  (grandparent, at) = split_path(parent) else fail Refusal.at_the_end
  change_children(edit root, grandparent, children => {
    :group(_, inner) = edit children[at].content else panic("the path leads through groups")
    if inner.size == 1 {
      children[at] = copy inner[0]
    } else {
      node = inner.remove(inner_at)
      children.insert(at + 1, node)
    }
  })
}

// Makes a node with an id and a name, such as "Pane 2", that nothing else in the outline has.
fn new_node(root: Node, title: Str, take content: tree.Content) -> Node {
  claim id_count(root, result.id) == 0 and result.content == old content

  rows = root.rows()
  var number = 1
  while rows.any(row => row.node.name == "{title} {number}") { number += 1 }
  Node { id: highest_id(root) + 1, name: "{title} {number}", content }
}

fn highest_id(node: Node) -> Id {
  claim every id: Id {
    if id > result { id_count(node, id) == 0 }
  }

  :group(_, children) = node.content else return node.id
  var highest = node.id
  for at, child in children {
    invariant every id: Id {
      if id > highest { id_count_in(children[..at], id) == 0 }
    }

    highest = max(highest, highest_id(child))
  }

  highest
}

// A path has the position of the child to enter at each level.
fn path_to(node: Node, id: Id) -> List<Size>? {
  if node.id == id { return [] }
  :group(_, children) = node.content else return none
  for at, child in children {
    if path_to(child, id) is some(rest) { return [at] + rest }
  }

  none
}

// Returns the parent's path and the position in it, or none for the root.
fn split_path(path: [Size]) -> ([Size], Size)? {
  at = try path.last()
  (path[..path.size - 1], at)
}

// Returns a copy, which its callers go on to put somewhere else in the outline.
fn node_at(root: Node, path: [Size]) -> Node {
  claim result == found_at(root, path)

  [at, ..] = path else return root
  :group(_, children) = root.content else panic("the path leads through groups")
  node_at(children[at], path[1..])
}

spec fn found_at(root: Node, path: [Size]) -> Node {
  [at, ..] = path else return root
  :group(_, children) = root.content else return root
  found_at(children[min(at, children.size - 1)], path[1..])
}

// Following a longer path is following its start, and then its last step.
proof fn one_step_further(root: Node, path: [Size], at: Size) {
  claim found_at(root, path + [at]) == found_at(found_at(root, path), [at])
}

fn children_at(root: Node, path: [Size]) -> Children {
  :group(_, children) = node_at(root, path).content else panic("the path leads to a group")
  children
}

fn change_at(edit root: Node, path: [Size], change: fn(edit Node)) {
  var node = node_at(root, path)
  change(edit node)
  replace_at(edit root, path, node)
}

fn replace_at(edit root: Node, path: [Size], take node: Node) {
  claim every id: Id {
    id_count(root, id)
      == id_count(old root, id) - id_count(found_at(old root, path), id) + id_count(old node, id)
  }

  [at, ..] = path else {
    root = node
    return
  }

  :group(_, children) = edit root.content else panic("the path leads through groups")
  replace_at(edit children[at], path[1..], node)
}

fn change_children(edit root: Node, path: [Size], change: fn(edit Children)) {
  change_at(edit root, path, node => {
    :group(_, children) = edit node.content else panic("the path leads to a group")
    change(edit children)
  })
}
