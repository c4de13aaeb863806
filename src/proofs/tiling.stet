// Lemmas for the claims of tiling.stet.
part of tiling

// So in an outline whose ids are unique, no group has a pane's id.
pub proof fn pane_is_counted(node: Node, id: Id, pane: Pane) {
  require has_pane(node, id, pane)
  claim has_id(node, id)
  claim id_count(node, id) >= if is_group_id(node, id) { 2 } else { 1 }

  if node.content is :group(_, children) {
    prove every child in children {
      if has_pane(child, id, pane) {
        has_id(child, id) and id_count(child, id) >= if is_group_id(child, id) { 2 } else { 1 }
      }
    } by {
      pane_is_counted(child, id, pane)
    }

    prove every child in children {
      if is_group_id(child, id) { id_count(child, id) >= 1 }
    } by {
      group_is_counted(child, id)
    }
  }
}

proof fn group_is_counted(node: Node, id: Id) {
  claim if is_group_id(node, id) { id_count(node, id) >= 1 }

  if node.content is :group(_, children) {
    prove every child in children {
      if is_group_id(child, id) { id_count(child, id) >= 1 }
    } by {
      group_is_counted(child, id)
    }
  }
}
