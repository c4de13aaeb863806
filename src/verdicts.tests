import ./folding
import ./measure { Folds }
import ./outlines { Recipe, all_nodes, all_panes, column, id, pane, row, tabs, top_importance }
import ./widths

fn ids(names: [Str]) -> Set<Id> { Set.of(names.map(name => id(name))) }

test "a screen passes if it fits, and what it requires is drawn" {
  root = row("R", [pane("a", 4, 1), tabs("T", [pane("b", 4, 1), pane("c", 4, 1, 2)])])
  wide = Extent { width: 11, height: 3 }
  expect judge(root, wide, ids(["a", "c"])).passes and not judge(root, wide, ids(["b"])).passes
  narrow = Extent { ..wide, width: 10 }
  expect judge(root, narrow, ids(["c"])).passes and not judge(root, narrow, ids(["a", "c"])).passes
  expect not judge(root, Extent { ..wide, width: 5 }, Set()).passes
}

test "a line of tabs isn't a pane in view" {
  root = tabs("T", [column("C", [pane("a", 1, 1)]), pane("b", 1, 1)])
  expect judge(root, Extent { width: 9, height: 7 }, Set()).in_view
    == Map.of_pairs([(id("a"), Extent { width: 7, height: 4 })])
}

// What follows is a slow model of NOTES.md's rules for the tab in front and for a screen's verdict.
// It doesn't work out any tiles.

// A pane is drawn unless it's in a tab that isn't the first of the most important ones.
fn is_drawn(root: Node, folds: Folds, pane_id: Id) -> Bool {
  all_nodes(root).filter(node => node.holds(pane_id)).all(node => {
    :group(kind, parts) = node.content else return true
    front = parts.first_where(part => top_importance(part) == top_importance(node))
    (kind is not :tabs and not folds.has(node.id)) or front?.holds(pane_id) == true
  })
}

test "the panes in view and the verdict are the model's, on every screen" (
  recipe: Recipe,
  choices: List<u8>,
) {
  root = recipe.build()
  panes = all_panes(root).map(node => node.id)
  required = Set.of(choices.first_items(3).map(choice => panes[choice % panes.size]))
  for width in 3..50 by 3 {
    for height in 2..20 by 2 {
      size = Extent { width, height }
      folds = folding.folds_for(root, size)
      drawn = panes.filter(each => folds is some(chosen) and is_drawn(root, chosen, each))
      verdict = judge(root, size, required)
      expect verdict.in_view.keys() == drawn
      expect verdict.passes == (folds is not none and required.all(each => drawn.has(each)))
    }
  }
}

fn screen_of(width: Int, height: Int, take required: Set<Id>) -> Screen {
  Screen { id: 1, name: "Screen", size: Extent { width, height }, required }
}

fn advice(root: Node, screen: Screen) -> Int? {
  width_to_pass(root, screen, widths.to_try(root, screen.size.height))
}

test "the width to pass at is found even if a still wider screen fails" {
  // Row A needs a line for its tab while it's open, and that makes column B fold.
  upper = tabs("T", [row("A", [pane("a1", 9, 1), pane("a2", 9, 1)])])
  lower = column("B", [pane("b1", 5, 1, 0), pane("b2", 5, 1, 0)])
  root = column("R", [upper, lower])
  expect advice(root, screen_of(5, 7, ids(["b2"]))) == 11
  expect not judge(root, Extent { width: 21, height: 7 }, ids(["b2"])).passes
}

test "the width to pass at is 65,535 at most" {
  over = each(0, 1)
  root = row("R", [pane("a", 65_000, 1), pane("b", 532 + over, 1)])
  expect advice(root, screen_of(9, 3, ids(["b"]))) == if over == 0 { some(65_535) } else { none }
  expect advice(pane("a", 65_533 + over, 1), screen_of(9, 3, Set()))
    == if over == 0 { some(65_535) } else { none }
}

test "the width to pass at is the one that trying every width finds" (
  recipe: Recipe,
  choices: List<u8>,
  rows: u8,
) {
  root = recipe.build()
  panes = all_panes(root).map(node => node.id)
  required = Set.of(choices.first_items(3).map(choice => panes[choice % panes.size]))
  height = 4 + rows % 16

  var least: Int? = none
  for width in reverse 1..120 {  // No generated outline needs this much room.
    if judge(root, Extent { width, height }, required).passes {
      least = width
    } else {
      expect advice(root, screen_of(width, height, required)) == least
    }
  }
}
