// An outline as JSON. It has no ids, so that it's easy to write by hand and to compare.
import json { Json }
import ./tree { Length, Name, Node, Pane, Weight }

pub type Entry = pane(PaneEntry) | row(GroupEntry) | column(GroupEntry) | tabs(GroupEntry)

pub data PaneEntry {
  name: Name,
  min_width: Length,
  min_height: Length,
  share: Weight,
  importance: Weight,
}

pub data GroupEntry { name: Name, share: Weight, children: Entries }
pub type Entries = List<Entry> where it.size > 0, "can't be empty"

pub Entry is Json {
  tag = :member("type")
  is_saved = true
}

pub fn encode(root: Node) -> Text {
  written = json.encode_deep(entry_of(root)) catch _ { panic("edits stop at max_nesting") }
  json.pretty(written) + "\n"
}

// A field that isn't known is refused, since the next save would drop it.
pub fn decode(source: [u8]) -> Node {
  claim if succeeds { tree.has_unique_ids(result) }

  var root = node_of(json.decode_saved<Entry>(source)), next = 0
  root.renumber(edit next)
  root
}

fn entry_of(node: Node) -> Entry {
  match node.content {
    :pane(Pane { min_width, min_height, importance }) => {
      :pane(PaneEntry { name: node.name, min_width, min_height, share: node.share, importance })
    }
    :group(kind, children) => {
      group = GroupEntry { name: node.name, share: node.share, children: children.map(entry_of) }
      match kind {
        :row => :row(group)
        :column => :column(group)
        :tabs => :tabs(group)
      }
    }
  }
}

fn node_of(entry: Entry) -> Node {
  match entry {
    :pane(PaneEntry { name, min_width, min_height, share, importance }) => {
      Node { id: 0, name, share, content: :pane(Pane { min_width, min_height, importance }) }
    }
    :row(group) => group_of(:row, group)
    :column(group) => group_of(:column, group)
    :tabs(group) => group_of(:tabs, group)
  }
}

fn group_of(kind: tree.Kind, group: GroupEntry) -> Node {
  Node {
    id: 0,
    name: group.name,
    share: group.share,
    content: :group(kind, group.children.map(node_of)),
  }
}
