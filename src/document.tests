import ./outlines { all_nodes, node_named }
import ./sample

const wall = Extent { width: 240, height: 67 }
const laptop = Extent { width: 94, height: 36 }

fn Document.node(self, name: Str) -> Node { node_named(@root, name) }

fn Document.toggle(edit self, at: Size, name: Str) { @toggle_required(at, @node(name)) }

// Describes each screen by its name and the panes that it requires.
fn Document.summary(self) -> Text {
  @screens
    .map(screen => {
      required = all_nodes(@root).filter(node => screen.required.has(node.id))
      expect required.size == screen.required.size
      "{screen.name}:" + required.map(node => " {node.name}").join("")
    })
    .join("; ")
}

fn with_two_screens() -> Document {
  var document = Document.new(sample.dashboard())
  document.add_screen("Wall", wall)
  document.add_screen("Laptop", laptop)
  document.toggle(0, "Charts")
  document.toggle(1, "Latency")
  document
}

test "a screen keeps its place and its requirements as it's changed, and as others go" {
  var document = with_two_screens()
  document.change_screen(0, "Lobby", laptop)
  document.change_screen(1, "Laptop", wall)
  expect document.summary() == "Lobby: Traffic Latency; Laptop: Latency"
  expect document.screens.map(screen => screen.size) == [laptop, wall]
  document.remove_screen(0)
  document.add_screen("Lobby", wall)
  expect document.summary() == "Laptop: Latency; Lobby:"
  expect document.screens[0].id != document.screens[1].id
}

test "a name that's taken and a tenth screen are refused" {
  var document = with_two_screens()
  expect document.add_screen("Wall", laptop) fails Refusal.name_taken
  expect document.change_screen(1, "Wall", wall) fails Refusal.name_taken
  expect document == with_two_screens()
  for number in 3..=9 { document.add_screen("{number}", wall) }
  expect document.add_screen("10", wall) fails Refusal.too_many_screens
  expect document.screens.size == 9
}

test "a group's panes are all required, or released if they all were" {
  var document = with_two_screens()
  document.toggle(1, "Main")
  expect document.summary().ends_with("Laptop: Traffic Latency CPU Memory Disk Logs Deploys")
  document.toggle(1, "Hosts")
  document.toggle(1, "Logs")
  expect document.summary() == "Wall: Traffic Latency; Laptop: Traffic Latency Deploys"
}

test "a requirement stays with its pane through every edit but removing it" {
  var document = with_two_screens()
  change = each(Edit.add_pane, Edit.wrap(:tabs), Edit.dissolve, Edit.move_down, Edit.move_out)
  _ = document.apply(document.node("Charts").id, change)
  document.put(Node { ..document.node("Latency"), name: "Delay" })
  expect document.summary() == "Wall: Traffic Delay; Laptop: Delay"
  _ = document.apply(document.node("Delay").id, :remove)
  expect document.summary() == "Wall: Traffic; Laptop:"
}

test "a new pane that's given a removed pane's id isn't required" {
  var document = with_two_screens()
  last = document.node("On call")
  document.toggle(0, "On call")
  selected = document.apply(last.id, :remove)
  expect document.apply(selected, :add_pane) == last.id
  expect document.summary() == with_two_screens().summary()
}
