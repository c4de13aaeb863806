// The dashboard that a new layout starts as.
import ./tree { Kind, Length, Node, Pane, Weight }

pub fn dashboard() -> Node {
  claim tree.has_unique_ids(result)

  charts = group(:row, "Charts", 2, [pane("Traffic", 36, 9, 2, 9), pane("Latency", 30, 9, 1, 7)])
  hosts = group(:row, "Hosts", 1, [
    pane("CPU", 26, 6, 1, 3),
    pane("Memory", 26, 6, 1, 2),
    pane("Disk", 26, 6, 1, 1),
  ])
  history = group(:tabs, "History", 1, [pane("Logs", 40, 6, 1, 4), pane("Deploys", 30, 5, 1, 2)])
  var root = group(:row, "Dashboard", 1, [
    group(:column, "Main", 3, [charts, hosts, history]),
    group(:column, "Side", 1, [pane("Alerts", 28, 12, 2, 8), pane("On call", 24, 5, 1, 3)]),
  ])
  var next = 0
  root.renumber(edit next)
  root
}

fn pane(
  name: Str,
  min_width: Length,
  min_height: Length,
  share: Weight,
  importance: Weight,
) -> Node {
  Node { id: 0, name, share, content: :pane(Pane { min_width, min_height, importance }) }
}

fn group(kind: Kind, name: Str, share: Weight, take children: List<Node>) -> Node {
  Node { id: 0, name, share, content: :group(kind, children) }
}
