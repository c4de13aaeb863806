// Finding the splits that are kept open, and releasing those that have folded anyway.
part of folding

pub fn has_kept(node: Node) -> Bool {
  node.is_kept_open or (node.content is :group(_, children) and children.any(has_kept))
}

fn needs_release(node: Node, folds: Folds) -> Bool {
  claim result == some_kept_split_folds(node, folds)

  :group(_, children) = node.content else return false
  (node.is_kept_open and folds.has(node.id)) or children.any(child => needs_release(child, folds))
}

fn released(node: Node, folds: Folds) -> Node {
  claim is_released(result, node, folds)

  :group(kind, children) = node.content else return node
  Node {
    ..node,
    content: :group(kind, children.map(child => released(child, folds))),
    is_kept_open: node.is_kept_open and not folds.has(node.id),
  }
}
