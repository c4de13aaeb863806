import ./outlines { Recipe, all_nodes, pane, row, tabs }
import ./tree

fn sized(width: Int, height: Int) -> Extent { Extent { width, height } }

// `choice` picks the selection, counting down the outline.
fn scaled_boxes(root: tree.Node, screen: Extent, frame: Extent, choice: u8 = 0) -> List<Edges> {
  nodes = all_nodes(root)
  selected = nodes[choice % nodes.size]
  layout = tiling.arrange(root, screen, selected.id) else panic("it fits")
  Camera.scaled.boxes(layout, frame, selected)
}

test "a screen is scaled down by its tighter axis, and never up" {
  expect percent(sized(201, 41), sized(101, 41)) == 50
  expect percent(sized(201, 41), sized(201, 11)) == 25
  expect percent(sized(20, 10), sized(200, 100)) == 100
}

test "a line of tabs survives scaling" {
  root = tabs("T", [row("R", [pane("a", 1, 1), pane("b", 1, 1)])])
  expect scaled_boxes(root, sized(201, 101), sized(21, 11)) == [
    Edges { left: 0, top: 0, right: 20, bottom: 1 },
    Edges { left: 0, top: 1, right: 10, bottom: 10 },
    Edges { left: 10, top: 1, right: 20, bottom: 10 },
  ]
}

test "scaled boxes stay in the frame, and still leave no gap" (
  recipe: Recipe,
  columns: u8,
  rows: u8,
  extra: u16,
  choice: u8,
) {
  frame = sized(1 + columns % 60, 1 + rows % 30)
  boxes = scaled_boxes(recipe.build(), sized(10 + Int(extra), 6 + extra / 7), frame, choice)
  right = boxes.map(box => box.right).max() else 0
  bottom = boxes.map(box => box.bottom).max() else 0
  expect right < frame.width and bottom < frame.height
  for y in 0..bottom {
    for x in 0..right {
      expect boxes.count(box => box.left <= x < box.right and box.top <= y < box.bottom) == 1
    }
  }
}

test "a corner stops at the screen's edges" {
  expect corner_near(500, -3, sized(100, 50), sized(40, 20)) == (60, 0)
  expect corner_near(5, 5, sized(10, 10), sized(40, 20)) == (0, 0)
}
