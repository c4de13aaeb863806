// A document as JSON. It has no ids, so that it's easy to write by hand and to compare.
import json { Json }
import system
import ./document { Document, Screen }
import ./measure { Extent }
import ./tree { Length, Name, Node, Pane, Weight }

// Only the top entry has `screens`.
pub type Entry = pane(PaneEntry) | row(GroupEntry) | column(GroupEntry) | tabs(GroupEntry)

pub data PaneEntry {
  screens: List<ScreenEntry> = [],
  name: Name,
  min_width: Length,
  min_height: Length,
  share: Weight,
  importance: Weight,
  // The names of the screens that require it.
  required_on: List<Name> = [],
}

pub data GroupEntry {
  screens: List<ScreenEntry> = [],
  name: Name,
  share: Weight,
  // Only a row or a column can be.
  kept_open: Bool = false,
  children: Entries,
}

pub type Entries = List<Entry> where it.size > 0, "can't be empty"
pub data ScreenEntry { name: Name, width: Length, height: Length }

pub Entry is Json {
  tag = :member("type")
  is_saved = true
}

// Defaults are left out, so a layout with no screens and nothing kept open mentions neither.
pub PaneEntry is Json { omits_defaults = true }
pub GroupEntry is Json { omits_defaults = true }

pub fn encode(edited: Document) -> Text {
  screens = edited.screens.map(screen => {
    ScreenEntry { name: screen.name, width: screen.size.width, height: screen.size.height }
  })

  var top = entry_of(edited.root, edited.screens)
  match edit top {
    :pane(pane) => pane.screens = screens
    :row(group) | :column(group) | :tabs(group) => group.screens = screens
  }

  written = json.encode_deep(top) catch _ { panic("edits stop at max_nesting") }
  json.pretty(written) + "\n"
}

// A field that isn't known is refused, since the next save would drop it.
pub fn decode(source: [u8]) -> Document {
  top = json.decode_saved<Entry>(source)
  var root = node_of(top), next = 0
  root.renumber(edit next)

  var opened = Document.new(root)
  for at, screen in screens_of(top) {
    opened.add_screen(screen.name, Extent { width: screen.width, height: screen.height }) catch e {
      fail json.Error { path: "screens[{at}]", reason: system.unquoted_line(e.message) }
    }
  }

  read_screen_fields(edit opened, top, root)
  opened
}

fn screens_of(entry: Entry) -> [ScreenEntry] {
  match entry {
    :pane(pane) => pane.screens
    :row(group) | :column(group) | :tabs(group) => group.screens
  }
}

// Goes through `required_on` and `screens` together, so that the fault that's reported is the first
// in the outline. `node` is the one that was made from the entry.
fn read_screen_fields(edit opened: Document, entry: Entry, node: Node) {
  match entry {
    :pane(pane) => add_requirements(edit opened, node, pane.required_on)
    :row(group) | :column(group) | :tabs(group) => {
      :group(_, children) = node.content else panic("a group's entry makes a group")
      for at, child in group.children {
        refuse_screens_in(child)
        read_screen_fields(edit opened, child, children[at])
      }
    }
  }
}

fn add_requirements(edit opened: Document, pane: Node, required_on: [Name]) {
  for name in Set.of(required_on) {
    at = opened.screens.find_where(screen => screen.name == name)
      else fail json.Error { path: "required_on", reason: "there's no screen named {name}" }
    opened.toggle_required(at, pane)
  }
}

fn refuse_screens_in(inner: Entry) {
  if not screens_of(inner).is_empty() {
    fail json.Error { path: "screens", reason: "can only be in the top entry" }
  }
}

fn entry_of(node: Node, screens: [Screen]) -> Entry {
  Node { id, name, share, content, is_kept_open } = node
  match content {
    :pane(Pane { min_width, min_height, importance }) => {
      required_on = screens.filter(screen => screen.required.has(id)).map(screen => screen.name)
      :pane(PaneEntry { name, min_width, min_height, share, importance, required_on })
    }
    :group(kind, children) => {
      entries = children.map(child => entry_of(child, screens))
      group = GroupEntry { name, share, kept_open: is_kept_open, children: entries }
      match kind {
        :row => :row(group)
        :column => :column(group)
        :tabs => :tabs(group)
      }
    }
  }
}

fn node_of(entry: Entry) -> Node {
  match entry {
    :pane(PaneEntry { name, min_width, min_height, share, importance, .. }) => {
      Node { id: 0, name, share, content: :pane(Pane { min_width, min_height, importance }) }
    }
    :row(group) => group_of(:row, group)
    :column(group) => group_of(:column, group)
    :tabs(group) => group_of(:tabs, group)
  }
}

fn group_of(kind: tree.Kind, group: GroupEntry) -> Node {
  if group.kept_open and kind is :tabs {
    // A message hides any path that isn't given as safe to log.
    refusal = json.Error { path: "kept_open", reason: "can only be on a row or a column" }
    fail refusal.with_logged_path("kept_open")
  }

  Node {
    id: 0,
    name: group.name,
    share: group.share,
    content: :group(kind, group.children.map(node_of)),
    is_kept_open: group.kept_open,
  }
}
