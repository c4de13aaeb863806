import ./editing
import ./outlines { Recipe, all_nodes, column, kept, pane, row }

const one_pane = `{"type":"pane","name":"a","min_width":2,"min_height":3,"share":5,"importance":4}`

fn renumbered(take root: Node) -> Document {
  var next = 0
  root.renumber(edit next)
  Document.new(root)
}

test "a file names each node's type and numbers" {
  source = `{"type":"row","name":"R","share":1,"children":[` + one_pane + "]}"
  opened = renumbered(row("R", [pane("a", 2, 3, 4, 5)]))
  expect decode(source) == opened
  expect encode(opened) == json.pretty(source) + "\n"
}

test "what's saved opens as it was" (recipe: Recipe, name: Name) {
  edited = renumbered(Node { ..recipe.build(), name })
  expect decode(encode(edited)) == edited
}

test "an outline with any names and numbers opens as it was saved" (root: Node) {
  edited = renumbered(root)
  expect decode(encode(edited)) == edited
}

test "the deepest outline that edits allow can be saved, and a deeper file is refused" {
  var root = pane("a", 1, 1)
  for _ in 0..editing.max_nesting { root = row("R", [root]) }
  var deepest = renumbered(root)
  expect decode(encode(deepest)) == deepest
  expect decode(
    `{"type":"row","name":"R","share":1,"children":[` + encode(deepest) + "]}"
  ) fails json.Error { .. }

  deepest.add_screen("Wall", Extent { width: 9, height: 9 })
  deepest.toggle_required(0, deepest.root)
  expect decode(encode(deepest)) == deepest
}

test "a file that breaks a rule is refused, with the place" {
  expect decode(one_pane.replace(":2", ":0")) fails json.Error { path: "min_width", .. }
  expect decode(one_pane.replace(":5", ":65536")) fails json.Error { path: "share", .. }
  expect decode(one_pane.replace(`"a"`, each(`" "`, `"\u001b"`))) fails json.Error {
    path: "name",
    ..,
  }

  expect decode(`{"type":"tabs","name":"T","share":1,"children":[]}`) fails json.Error {
    path: "children",
    ..,
  }

  expect decode(each("", "[]", one_pane.replace("}", `,"color":1}`))) fails json.Error { .. }
}

fn group_text(kind: Str, extra: Str, child: Str = one_pane) -> Text {
  "\{\"type\":\"{kind}\",\"name\":\"G\",\"share\":1,{extra}\"children\":[{child}]}"
}

const kept_open = `"kept_open":true,`

test "a file has kept_open on each split that's kept open, and on no other" {
  source = group_text("column", kept_open, group_text("row", "", group_text("row", kept_open)))
  opened = renumbered(kept(column("G", [row("G", [kept(row("G", [pane("a", 2, 3, 4, 5)]))])])))
  expect decode(source) == opened
  expect encode(opened) == json.pretty(source) + "\n"
  expect decode(group_text("row", `"kept_open":false,`)) == decode(group_text("row", ""))
}

test "a file that keeps a pane or tabs open is refused" {
  refused = each(group_text("tabs", kept_open), one_pane.replace(`"name"`, kept_open + `"name"`))
  expect fault_in(refused) == "kept_open"
  expect fault_in(group_text("row", "", refused))?.ends_with("kept_open") == true
  expect fault_in(group_text("row", `"kept_open":1,`)) == "kept_open"
}

const wall = `{"name":"Wall","width":240,"height":67}`

// Returns a file that has these screens, and one pane that's required on those that are named.
fn with_screens(screens: [Text], required_on: Str = `"Wall"`) -> Text {
  one_pane
    .replace("}", `,"required_on":[` + required_on + "]}")
    .replace(`"name"`, `"screens":[` + screens.join(",") + `],"name"`)
}

test "a file lists its screens at the top, and each pane names those that require it" {
  var edited = renumbered(pane("a", 2, 3, 4, 5))
  edited.add_screen("Wall", Extent { width: 240, height: 67 })
  edited.toggle_required(0, edited.root)
  expect encode(edited) == json.pretty(with_screens([wall])) + "\n"
  expect decode(with_screens([wall], each(`"Wall"`, `"Wall","Wall"`))) == edited
}

// Returns the place of the fault for which a file is refused.
fn fault_in(source: Str) -> Text? {
  _ = decode(source) catch e { return e.path }
  none
}

test "a file whose screens break a rule is refused, with the place" {
  ten = List.filled_by(10, at => wall.replace("Wall", "{at}"))
  expect decode(with_screens(ten[..9], "")).screens.size == 9
  expect fault_in(with_screens(ten, "")) == "screens[9]"
  expect fault_in(with_screens([wall, wall])) == "screens[1]"
  expect fault_in(with_screens([wall], `"wall"`)) == "required_on"
  expect fault_in(with_screens([])) == "required_on"
  expect fault_in(with_screens([wall.replace("240", "0")])) == "screens[0].width"
  expect fault_in(with_screens([wall.replace("67", "65536")])) == "screens[0].height"
  expect fault_in(with_screens([wall.replace("Wall", each(" ", `\u001b`))])) == "screens[0].name"
  expect fault_in(with_screens([wall.replace("}", `,"color":1}`)])) == "screens[0].color"
}

test "only the top entry has screens, and only a pane can be required" {
  group = `{"type":"row","name":"R","share":1,"children":[`
  expect decode(group + with_screens([wall], "") + "]}") fails json.Error { .. }
  expect decode(
    group + one_pane + `],"screens":[` + wall + `],"required_on":["Wall"]}`
  ) fails json.Error { .. }
}

test "of a misplaced screen and an unknown one, the first in the outline is reported" {
  (misplaced, unknown) = (with_screens([wall], ""), with_screens([]))
  expect fault_in(group_text("row", "", "{misplaced},{unknown}")) == "screens"
  expect fault_in(group_text("row", "", "{unknown},{misplaced}")) == "required_on"
}

test "screens open as they were saved, and require the panes in the same places" (
  recipe: Recipe,
  screens: List<(Name, Length, Length, List<u8>)>,
) {
  // A file doesn't keep these ids, and the names don't tell the panes apart.
  var edited = Document.new(recipe.build())
  nodes = all_nodes(edited.root)
  for node in nodes { edited.put(Node { ..node, name: "same" }) }
  for (name, width, height, choices) in screens {
    edited.add_screen(name, Extent { width, height }) catch _ { continue }
    for choice in choices {
      edited.toggle_required(edited.screens.size - 1, nodes[choice % nodes.size])
    }
  }

  opened = decode(encode(edited))
  expect opened.root == renumbered(edited.root).root and opened.screens.size == edited.screens.size
  for at, screen in opened.screens {
    was = edited.screens[at]
    expect screen.name == was.name and screen.size == was.size
    expect all_nodes(opened.root).map(node => screen.required.has(node.id))
      == nodes.map(node => was.required.has(node.id))
  }
}
