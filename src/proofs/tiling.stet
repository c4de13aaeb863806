// Lemmas for the claims of tiling.stet.
part of tiling

// So in an outline whose ids are unique, no group has a pane's id.
pub proof fn pane_is_counted(node: Node, id: Id, pane: Pane) {
  require has_pane(node, id, pane)
  claim has_id(node, id)
  claim id_count(node, id) >= if is_group_id(node, id) { 2 } else { 1 }

  if node.content is :group(_, children) {
    prove every child in children {
      if has_pane(child, id, pane) {
        has_id(child, id) and id_count(child, id) >= if is_group_id(child, id) { 2 } else { 1 }
      }
    } by {
      pane_is_counted(child, id, pane)
    }

    prove every child in children {
      if is_group_id(child, id) { id_count(child, id) >= 1 }
    } by {
      group_is_counted(child, id)
    }
  }
}

proof fn group_is_counted(node: Node, id: Id) {
  claim if is_group_id(node, id) { id_count(node, id) >= 1 }

  if node.content is :group(_, children) {
    prove every child in children {
      if is_group_id(child, id) { id_count(child, id) >= 1 }
    } by {
      group_is_counted(child, id)
    }
  }
}

proof fn stays_on_show(node: Node, folds: Folds, selected: Id, fewer: [Tile], more: [Tile]) {
  require every tile in fewer { more.has(tile) }
  claim if is_on_show(node, folds, selected, fewer) { is_on_show(node, folds, selected, more) }

  if node.content is :group(_, children) {
    prove every child in children {
      if is_on_show(child, folds, selected, fewer) { is_on_show(child, folds, selected, more) }
    } by {
      stays_on_show(child, folds, selected, fewer, more)
    }
  }
}

proof fn keeps_tabs(node: Node, folds: Folds, fewer: [Tab], more: [Tab]) {
  require every tab in fewer { more.has(tab) }
  claim if has_tabs_for(fewer, node, folds) { has_tabs_for(more, node, folds) }

  if node.content is :group(_, children) {
    prove every child in children {
      if has_tabs_for(fewer, child, folds) { has_tabs_for(more, child, folds) }
    } by {
      keeps_tabs(child, folds, fewer, more)
    }
  }
}

proof fn on_show_is_within_reach(node: Node, folds: Folds, selected: Id, tiles: [Tile]) {
  claim if is_on_show(node, folds, selected, tiles)
      or tiles.any(tile => has_tabs_for(tile.tabs, node, folds)) {
    is_within_reach(node, tiles)
  }

  if node.content is :group(_, children) {
    prove every child in children {
      if is_on_show(child, folds, selected, tiles)
          or tiles.any(tile => has_tabs_for(tile.tabs, child, folds)) {
        is_within_reach(child, tiles)
      }
    } by {
      on_show_is_within_reach(child, folds, selected, tiles)
    }
  }
}
