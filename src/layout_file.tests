import ./editing
import ./outlines { Recipe, pane, row }

const one_pane = `{"type":"pane","name":"a","min_width":2,"min_height":3,"share":5,"importance":4}`

fn renumbered(take root: Node) -> Node {
  var next = 0
  root.renumber(edit next)
  root
}

test "a file names each node's type and numbers" {
  source = `{"type":"row","name":"R","share":1,"children":[` + one_pane + "]}"
  root = renumbered(row("R", [pane("a", 2, 3, 4, 5)]))
  expect decode(source) == root
  expect encode(root) == json.pretty(source) + "\n"
}

test "what's saved opens as it was" (recipe: Recipe, name: Name) {
  root = renumbered(Node { ..recipe.build(), name })
  expect decode(encode(root)) == root
}

test "so does an outline with any names and numbers" (root: Node) {
  expect decode(encode(root)) == renumbered(root)
}

test "the deepest outline that edits allow can be saved, and a deeper file is refused" {
  var root = pane("a", 1, 1)
  for _ in 0..editing.max_nesting { root = row("R", [root]) }
  expect decode(encode(root)) == renumbered(root)
  expect decode(
    `{"type":"row","name":"R","share":1,"children":[` + encode(root) + "]}"
  ) fails json.Error { .. }
}

test "a file that breaks a rule is refused, with the place" {
  expect decode(one_pane.replace(":2", ":0")) fails json.Error { path: "min_width", .. }
  expect decode(one_pane.replace(":5", ":65536")) fails json.Error { path: "share", .. }
  expect decode(one_pane.replace(`"a"`, each(`" "`, `"\u001b"`))) fails json.Error {
    path: "name",
    ..,
  }

  expect decode(`{"type":"tabs","name":"T","share":1,"children":[]}`) fails json.Error {
    path: "children",
    ..,
  }

  expect decode(each("", "[]", one_pane.replace("}", `,"color":1}`))) fails json.Error { .. }
}
