import ./outlines {
  Recipe, all_nodes, all_panes, column, kept, names_where, pane, row, tabs, top_importance,
}
import ./tiling
import ./tree { Weight }

// Returns the names of the folded splits, in the outline's order.
fn folded(root: Node, width: Int, height: Int) -> Text {
  folds = folds_for(root, Extent { width, height }) else return "too small"
  names_where(root, node => folds.has(node.id)).join(" ")
}

// Two panes that each take 10 by 5 with their borders.
fn pair(name: Str, importance: Weight) -> List<Node> {
  [pane("{name}1", 9, 4, importance), pane("{name}2", 9, 4, importance)]
}

test "rows fold one by one, the least important first" {
  root = row("R", [row("A", pair("a", 2)), row("B", pair("b", 5)), row("C", pair("c", 1))])
  expect folded(root, 61, 6) == ""
  expect folded(root, 60, 6) == "C" and folded(root, 51, 6) == "C"
  expect folded(root, 50, 6) == "A C"
  expect folded(root, 40, 6) == "A B C"
  expect folded(root, 30, 6) == "R A B C" and folded(root, 11, 6) == "R A B C"
  expect folded(root, 10, 6) == "too small" and folded(root, 61, 5) == "too small"
}

test "columns fold one by one, the least important first" {
  root = column("R", [
    column("A", pair("a", 2)),
    column("B", pair("b", 5)),
    column("C", pair("c", 1)),
    column("D", pair("d", 3)),
  ])
  expect folded(root, 11, 41) == ""
  expect folded(root, 11, 40) == "C" and folded(root, 11, 36) == "C"
  expect folded(root, 11, 35) == "A C"
  expect folded(root, 11, 30) == "A C D"
  expect folded(root, 11, 25) == "A B C D"
  expect folded(root, 11, 20) == "R A B C D"
}

test "of two rows that would each save a line of tabs, the less important folds" {
  root = column("R", [tabs("S", [row("A", pair("a", 1))]), tabs("T", [row("B", pair("b", 2))])])
  expect folded(root, 30, 13) == "" and folded(root, 30, 12) == "A"
  expect folded(root, 30, 11) == "A B"
}

test "a less important split stays folded though the next would be enough alone" {
  wide = row("B", [pane("b1", 39, 4, 5), pane("b2", 39, 4, 5)])
  expect folded(row("R", [row("A", pair("a", 1)), wide]), 85, 6) == "A B"
}

test "a row that folded to save a line of tabs stays folded though the next would be enough alone" {
  root = column("R", [tabs("T", [row("A", pair("a", 1))]), column("B", pair("b", 9))])
  expect folded(root, 40, 17) == "" and folded(root, 40, 16) == "A"
  expect folded(root, 40, 15) == "A B"
}

test "a row that folded for width stays folded when a more important one folds for height" {
  root = row("R", [row("A", pair("a", 1)), tabs("T", [row("B", pair("b", 9))])])
  expect folded(root, 40, 7) == "A"
  expect folded(root, 40, 6) == "A B"
}

test "a row that folded for width doesn't open if a more important one must then stay folded" {
  inner = row("B", [row("A", [pane("a", 4, 1), pane("b", 2, 1)]), pane("c", 2, 1, 2)])
  upper = column("D", [row("C", [inner, pane("d", 8, 1, 3)]), pane("e", 2, 1, 4)])
  expect folded(column("E", [upper, pane("f", 2, 1, 5)]), 20, 4) == "E D C B A"
}

test "of equals, the inner split folds first, and then the lower one" {
  root = row("R", [row("A", pair("a", 1)), row("B", pair("b", 1))])
  expect folded(root, 40, 6) == "B"
  expect folded(column("C", [column("A", pair("a", 1)), column("B", pair("b", 1))]), 11, 20) == "B"
}

test "a column isn't eligible when width is short, nor a row when height is" {
  expect folded(row("R", [column("A", pair("a", 1)), row("B", pair("b", 9))]), 30, 20) == "B"
  expect folded(column("C", [row("A", pair("a", 1)), column("B", pair("b", 9))]), 30, 15) == "B"
}

test "a split that has room enough stays open when a more important one beside it folds" {
  tall = column("B", [pane("b1", 9, 6, 9), pane("b2", 9, 6, 9)])
  expect folded(row("R", [column("A", pair("a", 1)), tall]), 30, 12) == "B"
  wide = row("B", [pane("b1", 14, 4, 9), pane("b2", 14, 4, 9)])
  expect folded(column("C", [row("A", pair("a", 1)), wide]), 25, 20) == "B"
}

test "a row above a wider pane isn't eligible" {
  left = column("C", [row("A", pair("a", 1)), pane("w", 29, 4)])
  expect folded(row("R", [left, row("B", pair("b", 9))]), 50, 20) == "B"
}

test "rows of equal width fold together or not at all" {
  left = column("C", [row("A", pair("a", 1)), row("D", pair("d", 7))])
  root = row("R", [left, row("B", pair("b", 5))])
  expect folded(root, 40, 20) == "B"
  expect folded(root, 30, 20) == "A D B"
}

test "the rows of a folded column stay open if there's a line for the tabs" {
  root = column("C", [row("A", pair("a", 1)), row("B", pair("b", 1))])
  expect folded(root, 30, 7) == "C"
  expect folded(root, 30, 6) == "C A B"
}

test "a split behind a tab folds too, so that switching tabs moves nothing else" {
  expect folded(tabs("T", [pane("x", 1, 1, 9), row("A", pair("a", 1))]), 20, 20) == "A"
}

test "once a row has its line of tabs, the column beside it may open too" {
  root = column("C", [column("A", [pane("a", 2, 1)]), row("B", [pane("b", 2, 1)])])
  expect folded(root, 9, 4) == "C"
}

test "a row that folded for width opens if a fold for height has made room" {
  outer = row("B", [row("A", [pane("a", 4, 1), pane("b", 2, 1)]), pane("c", 2, 2)])
  expect folded(tabs("T", [outer, row("D", [pane("d", 2, 1), pane("e", 4, 1)])]), 9, 4) == "B"
}

test "a split that's kept open is passed over, even for a more important one or one that holds it" {
  wide = row("R", [kept(row("A", pair("a", 0))), row("B", pair("b", 65_535))])
  expect folded(wide, 40, 9) == "B" and folded(wide, 30, 9) == "R"
  tall = column("R", [kept(column("A", pair("a", 0))), column("B", pair("b", 65_535))])
  expect folded(tall, 11, 20) == "B" and folded(tall, 11, 15) == "R"
}

test "a row that's kept open is passed over though it would save a line of tabs" {
  upper = tabs("S", [kept(row("A", pair("a", 1)))])
  expect folded(column("R", [upper, tabs("T", [row("B", pair("b", 2))])]), 30, 12) == "B"
}

test "the splits inside one that's kept open fold as usual" {
  root = kept(row("R", [row("A", pair("a", 2)), row("B", pair("b", 1))]))
  expect folded(root, 40, 6) == "B" and folded(root, 21, 6) == "A B"
}

test "a split that's kept open folds when nothing else is left, the least important first" {
  root = kept(row("R", [kept(row("A", pair("a", 1))), kept(row("B", pair("b", 2)))]))
  expect folded(root, 40, 6) == "A" and folded(root, 30, 6) == "A B"
  expect folded(root, 11, 6) == "R A B" and folded(root, 10, 6) == "too small"
  expect folded(kept(column("C", pair("c", 1))), 11, 10) == "C"
}

test "a kept split that can't fit doesn't take another kept split with it" {
  wide = kept(row("B", [pane("b1", 19, 4, 9), pane("b2", 19, 4, 9)]))
  expect folded(row("R", [kept(row("A", pair("a", 1))), wide]), 30, 9) == "R B"
}

test "a row that folds for width can cost a column that's kept open its room" {
  root = row("R", [kept(column("C", pair("c", 1))), pane("p", 9, 4)])
  expect folded(root, 21, 11) == "" and folded(root, 20, 12) == "R"
  expect folded(root, 20, 11) == "R C"
}

test "what folded in a kept split's place opens again when that has to fold too" {
  root = row("R", [kept(row("A", pair("a", 1))), pane("p", 2, 4)])
  expect folded(root, 21, 9) == "R" and folded(root, 20, 9) == "A"
}

// Generated outlines are too small for this. A folds to save a line of tabs. Once it's released, it
// and M fold for width in P's place. M's line of tabs then folds Q and C, and C alone is enough.
test "a kept split that folds only once another is released counts as released too" {
  left = kept(column("X", [
    row("M", [kept(column("C", pair("c", 2))), pane("m", 9, 4, 2)]),
    tabs("T", [kept(row("A", pair("a", 1)))]),
    column("Q", pair("q", 3)),
  ]))
  root = row("R", [left, row("P", pair("p", 5))])
  expect folded(root, 40, 22) == "Q P" and folded(root, 40, 21) == "M C A"
  screen = Extent { width: 40, height: 21 }
  expect folds_for(root, screen) == model_folds(root, screen)
}

test "a column that only wraps a split that's kept open doesn't fold, which would cost a line" {
  wrapper = column("W", [kept(row("A", pair("a", 1)))])
  parts: List<Node> = [wrapper, column("B", pair("b", 2))]
  expect folded(each(column("R", parts), kept(column("R", parts))), 30, 11) == "B"
}

// What follows checks the rules on generated outlines, with a measure of its own. They're the rules
// for whichever splits still count as kept open, and the model further down says which those are.

fn unreleased_folds(root: Node, screen: Extent) -> Folds? {
  fold_without_releases(root, screen)?.folds
}

fn is_open_split(node: Node, folds: Folds) -> Bool {
  node.content is :group(:row | :column, _) and not folds.has(node.id)
}

// Returns the width and height inside a node's outer borders.
fn inside(node: Node, folds: Folds) -> (Int, Int) {
  (kind, children) = match node.content {
    :pane(content) => return (content.min_width, content.min_height)
    :group(kind, children) => (kind, children)
  }

  is_open = is_open_split(node, folds)
  var widths = List<Int>(), heights = List<Int>()
  for child in children {
    (width, height) = inside(child, folds)
    widths.push(width)
    heights.push(height + if not is_open and is_open_split(child, folds) { 1 } else { 0 })
  }

  dividers = children.size - 1
  (
    if is_open and kind is :row { widths.sum() + dividers } else { widths.max() else 0 },
    if is_open and kind is :column { heights.sum() + dividers } else { heights.max() else 0 },
  )
}

fn fits(root: Node, folds: Folds, screen: Extent) -> Bool {
  (width, height) = inside(root, folds)
  width + 2 <= screen.width and height + 2 <= screen.height
}

// A split with a lower turn folds sooner. Those that are kept open wait for all the others.
fn turn(node: Node) -> (Bool, Int) { (node.is_kept_open, top_importance(node)) }

// Returns a node without the parts that don't compete with `split` for room along the axis.
fn rivals_of(split: Id, node: Node, axis: Axis, folds: Folds) -> Node {
  :group(kind, children) = node.content else return node
  if node.id == split or not node.holds(split) { return node }
  is_shared = kind.axis == axis and not folds.has(node.id)
  kept = children.filter(child => is_shared or child.holds(split))
  Node { ..node, content: :group(kind, kept.map(child => rivals_of(split, child, axis, folds))) }
}

// Returns whether a split is short of width even if all others that could go before it have folded.
fn is_too_wide_at_its_turn(root: Node, split: Node, width: Int) -> Bool {
  earlier = all_nodes(root).filter(other => {
    turn(other) < turn(split) or (turn(other) == turn(split) and not other.holds(split.id))
  })

  folds = Set.of(earlier.map(other => other.id))
  inside(rivals_of(split.id, root, :width, folds), folds).0 + 2 > width
}

fn check_folds(root: Node, screen: Extent) {
  splits = all_nodes(root).filter(node => is_open_split(node, Set()))
  folds = unreleased_folds(root, screen) else {
    expect all_panes(root).any(node => not fits(node, Set(), screen))
    return
  }

  expect fits(root, folds, screen)
  expect folds.all(id => splits.any(split => split.id == id))
  (width, height) = inside(root, folds)
  for_width =
    unreleased_folds(root, Extent { ..screen, height: 999 }) else panic("it's only taller")
  for split in splits.filter(each => folds.has(each.id)) {
    // Folding all that's less important wouldn't have been enough.
    lesser = splits.filter(other => turn(other) < turn(split))
    expect not fits(root, Set.of(lesser.map(other => other.id)), screen)

    // It was cramped, and not just near a split that was.
    expect inside(rivals_of(split.id, root, :width, Set()), Set()).0 + 2 > screen.width
      or inside(rivals_of(split.id, root, :height, for_width), for_width).1 + 2 > screen.height

    // The fold gains something.
    (open_width, open_height) = inside(root, folds.difference(Set.of([split.id])))
    expect open_width > width or open_height > height

    // If it folded for width, no less important row that's cramped and could save width is open.
    if for_width.has(split.id) {
      cramped = lesser.filter(other => is_too_wide_at_its_turn(root, other, screen.width))
      with_lesser = for_width.union(Set.of(cramped.map(other => other.id)))
      expect inside(root, with_lesser).0 == inside(root, for_width).0
    }
  }
}

test "folds follow the rules on every screen" (recipe: Recipe) {
  root = recipe.build(keeps_open: each(false, true))
  (width, height) = inside(root, Set())
  for columns in 3..=width + 3 by 2 {
    for rows in 2..=height + 3 { check_folds(root, Extent { width: columns, height: rows }) }
  }
}

fn room(node: Node, axis: Axis, folds: Folds) -> Int {
  (width, height) = inside(node, folds)
  2 + if axis is :width { width } else { height }
}

// Checks that folding a split wouldn't save any room along the axis. It may be folded already.
fn check_no_gain(root: Node, id: Id, axis: Axis, folds: Folds) {
  expect room(root, axis, folds.union(Set.of([id]))) >= room(root, axis, folds)
}

test "as the screen shrinks, a split opens again only if its fold no longer helps" (
  recipe: Recipe,
) {
  root = recipe.build(keeps_open: each(false, true))
  (width, height) = inside(root, Set())
  var wider = Set<Id>()
  for columns in reverse 10..=width + 2 {
    for_width = unreleased_folds(root, Extent { width: columns, height: 999 }) else panic("it fits")
    for id in wider { check_no_gain(root, id, :width, for_width) }
    wider = for_width

    var taller = for_width
    for rows in reverse 3..=height + 3 {
      folds = unreleased_folds(root, Extent { width: columns, height: rows }) else break
      for id in taller {
        check_no_gain(root, id, if for_width.has(id) { :width } else { :height }, folds)
      }

      taller = folds
    }
  }
}

// Tries every way to fold more of these splits.
fn can_fit(root: Node, folds: Folds, splits: [Node], screen: Extent) -> Bool {
  [split, ..] = splits else return fits(root, folds, screen)
  can_fit(root, folds.union(Set.of([split.id])), splits[1..], screen)
    or can_fit(root, folds, splits[1..], screen)
}

// Checks that no split has folded, since `before`, where some of those ahead of it would have done.
fn check_no_other_way(root: Node, before: Folds, screen: Extent) {
  splits = all_nodes(root).filter(node => is_open_split(node, before))
  folds = unreleased_folds(root, screen) else panic("it fits")
  last = splits.filter(split => folds.has(split.id)).map(turn).max() else return
  expect not can_fit(root, before, splits.filter(split => turn(split) < last), screen)
}

test "no split folds, kept open or not, if any choice of those that go before it would do" (
  recipe: Recipe,
  columns: u8,
) {
  root = recipe.build()
  tall = Extent { width: 10 + columns % 30, height: 999 }
  check_no_other_way(root, Set(), tall)

  // Width is settled first.
  for_width = unreleased_folds(root, tall) else panic("it fits")
  for rows in 6..=inside(root, for_width).1 + 2 {
    check_no_other_way(root, for_width, Extent { ..tall, height: rows })
  }
}

// What follows is a slow model of the rules in NOTES.md, which says exactly what should fold.

fn is_eligible(root: Node, split: Node, axis: Axis, size: Int, folds: Folds) -> Bool {
  is_tab = all_nodes(root).any(parent => {
    parent.content is :group(_, children)
      and children.any(child => child.id == split.id)
      and not is_open_split(parent, folds)
  })

  is_wrapper = split.content is :group(_, parts)
    and parts.size == 1
    and all_nodes(split).any(node => node.is_kept_open)
  saves_room = match axis {
    :width => split.content is :group(:row, _)
    :height => (split.content is :group(:column, _) and not is_wrapper) or is_tab
  }

  saves_room and room(rivals_of(split.id, root, axis, folds), axis, folds) > size
}

fn ids_of(splits: [Node]) -> Folds { Set.of(splits.map(split => split.id)) }

// `order` has the splits that are folded, the first to fold first.
fn fold_in_turn(root: Node, axis: Axis, size: Int, edit order: List<Node>) {
  loop {
    folds = ids_of(order)
    eligible = all_nodes(root).filter(node => {
      is_open_split(node, folds) and is_eligible(root, node, axis, size, folds)
    })

    // Of equals, the inner or the lower one is the later in the outline.
    lowest = eligible.map(turn).min() else return
    order.push(eligible.last_where(node => turn(node) == lowest) else panic("it's one"))
  }
}

// A split opens again if it fits the limit, and costs no room along the axis that it folded for.
fn open_for_free(root: Node, limit: Extent, for_width: Folds, edit order: List<Node>) {
  loop {
    count = order.size
    for at in reverse 0..count {
      opened = ids_of(order[..at] + order[at + 1..])
      axis: Axis = if for_width.has(order[at].id) { :width } else { :height }
      costs_room = room(root, axis, opened) > room(root, axis, ids_of(order))
      if fits(root, opened, limit) and not costs_room { _ = order.remove(at) }
    }

    if order.size == count { return }
  }
}

fn model_folds(root: Node, screen: Extent) -> Folds? {
  model_in_turn(as_it_counts(root, screen), screen)
}

// Returns the outline once each kept split that folds is released, and then any other that folds.
fn as_it_counts(take root: Node, screen: Extent) -> Node {
  loop {
    kept_ids = all_nodes(root).filter(node => node.is_kept_open).map(node => node.id)
    if kept_ids.is_empty() { return root }
    folds = model_in_turn(root, screen) else return root
    staying = kept_ids.filter(id => not folds.has(id))
    if staying == kept_ids { return root }
    root = keeping_only(staying, root)
  }
}

fn keeping_only(ids: [Id], node: Node) -> Node {
  :group(kind, children) = node.content else return node
  parts = children.map(child => keeping_only(ids, child))
  Node {
    ..node,
    content: :group(kind, parts),
    is_kept_open: kind is not :tabs and ids.has(node.id),
  }
}

fn model_in_turn(root: Node, screen: Extent) -> Folds? {
  var order = List<Node>()
  fold_in_turn(root, :width, screen.width, edit order)
  width = room(root, :width, ids_of(order))
  open_for_free(root, Extent { width, height: Int.max_value() }, ids_of(order), edit order)
  for_width = ids_of(order)
  fold_in_turn(root, :height, screen.height, edit order)
  height = room(root, :height, ids_of(order))
  open_for_free(root, Extent { width, height }, for_width, edit order)
  if fits(root, ids_of(order), screen) { ids_of(order) } else { none }
}

test "the same splits fold as in the model, on every screen" (recipe: Recipe) {
  root = recipe.build(keeps_open: each(false, true))
  (width, height) = inside(root, Set())
  for columns in 10..=width + 3 by 2 {
    for rows in 6..=height + 3 {
      screen = Extent { width: columns, height: rows }
      expect folds_for(root, screen) == model_folds(root, screen)
    }
  }
}

test "where the only split that's kept open folds, the layout is as if it weren't kept" (
  recipe: Recipe,
  choice: u8,
) {
  plain = recipe.build(keeps_open: false)
  splits = all_nodes(plain).filter(node => is_open_split(node, Set()))
  if splits.is_empty() { return }
  id = splits[choice % splits.size].id
  root = keeping_only([id], plain)
  (width, height) = inside(root, Set())
  for columns in 10..=width + 2 by 2 {
    for rows in 6..=height + 2 {
      screen = Extent { width: columns, height: rows }
      layout = tiling.arrange(root, screen, root.id) else panic("every pane fits")
      if layout.folds.has(id) { expect layout == tiling.arrange(plain, screen, root.id) }
    }
  }
}
