import ./outlines { Recipe, all_nodes, all_panes, column, id, pane, row }

fn shape(node: Node, selected: Id) -> Text {
  star = if node.id == selected { "*" } else { "" }
  kept = if node.is_kept_open { "kept " } else { "" }
  match node.content {
    :pane(_) => star + node.name
    :group(kind, children) =>
      "{star}{kept}{kind}({children.map(child => shape(child, selected)).join(", ")})"
  }
}

fn start() -> Node {
  row("R", [pane("a", 1, 1), column("C", [pane("b", 1, 1), pane("c", 1, 1)]), pane("d", 1, 1)])
}

fn after(selected: Str, changes: [Edit], take root: Node = start()) -> Text {
  var current = (root, id(selected))
  for change in changes { current = apply(current.0, current.1, change) }
  shape(current.0, current.1)
}

test "a pane is added after a pane, or inside a group" {
  expect after("a", [:add_pane, :add_pane]) == "row(a, Pane 1, *Pane 2, column(b, c), d)"
  expect after("C", [:add_pane]) == "row(a, column(b, c, *Pane 1), d)"
  expect after("a", [:add_pane], pane("a", 1, 1)) == "row(a, *Pane 1)"
}

test "a group is made, changed and dissolved" {
  expect after("b", [:wrap(:tabs)]) == "row(a, column(*tabs(b), c), d)"
  expect after("C", [:next_kind, :next_kind]) == "row(a, *row(b, c), d)"
  expect after("C", [:dissolve]) == "row(a, *b, c, d)"
  expect after("R", [:wrap(:tabs), :dissolve]) == "*row(a, column(b, c), d)"
  expect after("R", [:dissolve]) fails Refusal.several_roots
  expect after("a", [each(Edit.dissolve, Edit.next_kind)]) fails Refusal.not_a_group
}

test "a split is kept open until it's released or becomes tabs" {
  keep = Edit.toggle_kept_open
  expect after("C", [keep]) == "row(a, *kept column(b, c), d)"
  expect after("C", [keep, keep]) == "row(a, *column(b, c), d)"
  expect after("R", [keep, :next_kind]) == "*kept column(a, column(b, c), d)"
  expect after("C", [keep, :next_kind, :next_kind]) == "row(a, *row(b, c), d)"
  expect after("a", [keep]) fails Refusal.kept_pane
  expect after("C", [:next_kind, keep]) fails Refusal.kept_tabs
}

test "a group that takes a kept split's place isn't kept open" {
  keep = Edit.toggle_kept_open
  expect after("C", [keep, :wrap(:row)]) == "row(a, *row(kept column(b, c)), d)"
  expect after("C", [:wrap(:row), keep, :dissolve]) == "row(a, *column(b, c), d)"
  expect after("R", [:wrap(:row), keep, :dissolve]) == "*row(a, column(b, c), d)"
}

test "removing the last thing in a group removes the group, but one pane has to stay" {
  expect after("b", [:remove]) == "row(a, column(*c), d)"
  expect after("b", [:remove, :remove]) == "row(a, *d)"
  expect after("C", [:remove, :remove, :remove]) fails Refusal.last_pane
}

test "a node moves among its neighbors, into a group and out of one" {
  expect after("a", [:move_down]) == "row(column(b, c), *a, d)"
  expect after("a", [:move_in]) == "row(column(*a, b, c), d)"
  expect after("d", [:move_in, :move_up]) == "row(a, column(b, *d, c))"
  expect after("b", [:move_out]) == "row(a, column(c), *b, d)"
  expect after("b", [:remove, :move_out]) == "row(a, *c, d)"
  expect after("a", [each(Edit.move_up, Edit.move_out)]) fails Refusal.at_the_end
  expect after("b", [:move_in]) fails Refusal.no_group_beside
}

test "nesting stops where a file couldn't hold it" {
  wraps = List.filled(max_nesting, Edit.wrap(:row))
  expect after("a", wraps, pane("a", 1, 1)).starts_with("*row(row(")
  expect after("a", wraps + [Edit.wrap(:row)], pane("a", 1, 1)) fails Refusal.too_deep
}

test "an edit loses only the panes that it's told to remove" (
  recipe: Recipe,
  steps: List<(u8, Edit)>,
) {
  var root = recipe.build()
  for (choice, change) in steps.first_items(30) {
    nodes = all_nodes(root)
    chosen = nodes[choice % nodes.size]
    (edited, selected) = apply(root, chosen.id, change) catch _ { continue }
    kept = all_panes(root).filter(node => change is not :remove or not chosen.holds(node.id))
    expect kept.all(node => all_panes(edited).has(node))
    expect all_panes(edited).size == kept.size + if change is :add_pane { 1 } else { 0 }

    ids = all_nodes(edited).map(node => node.id)
    expect ids.has(selected) and Set.of(ids).size == ids.size
    root = edited
  }
}
