// The names and numbers of nodes and screens, and the checks on what the user types for them.
import unicode
import ./measure { Extent }
import ./tree { Length, Name, Node, Pane, max_number }

pub table Number | title: Str   | least: Int {
  min_width      | "Min width"  | 1
  min_height     | "Min height" | 1
  share          | "Share"      | 0
  importance     | "Importance" | 0
}

pub data Invalid { message: Text }

// Returns none if the node is a group, and gets that number from its panes.
pub fn Number.of(self, node: Node) -> Int? {
  match (self, node.content) {
    (:share, _) => node.share
    (:min_width, :pane(pane)) => pane.min_width
    (:min_height, :pane(pane)) => pane.min_height
    (:importance, :pane(pane)) => pane.importance
    (_, :group(_, _)) => none
  }
}

// Returns the node with a number raised or lowered.
pub fn adjusted(take node: Node, number: Number, step: Int) -> Node {
  current = number.of(node)
    else fail Invalid { message: "A group gets its minimum size and importance from its panes." }

  set(edit node, number, current + step)
  node
}

fn set(edit node: Node, number: Number, value: Int) {
  if not number.least <= value <= max_number { fail out_of_range(number) }
  match number {
    :min_width => change_pane(edit node, pane => pane.min_width = value)
    :min_height => change_pane(edit node, pane => pane.min_height = value)
    :share => node.share = value
    :importance => change_pane(edit node, pane => pane.importance = value)
  }
}

fn change_pane(edit node: Node, change: fn(edit Pane)) {
  :pane(pane) = edit node.content else panic("only a pane has this number")
  change(edit pane)
}

fn out_of_range(number: Number) -> Invalid {
  Invalid { message: "{number.title} must be a whole number from {number.least} to {max_number}." }
}

// A node's details as they're being typed.
pub data Form { name: Text, entries: List<Entry> }
pub data Entry { number: Number, text: Text }

pub fn Form.new(node: Node) -> Form {
  entries = Number.all.filter_map(number => Entry { number, text: "{try number.of(node)}" })
  Form { name: node.name, entries }
}

// Returns the node that the form was made from, with the details that were typed.
pub fn Form.applied_to(self, take node: Node) -> Node {
  node.name = parse_name(@name)
  for entry in @entries {
    set(edit node, entry.number, entry.text.trim().to_int() else fail out_of_range(entry.number))
  }

  node
}

// A screen's details as they're being typed. `at` is its place in the list, or none if it's new.
pub data ScreenForm { at: Size?, name: Text, size: Text }

pub fn parse_name(text: Str) -> Name {
  Name.of(unicode.trim(text))
    else fail Invalid { message: "A name can't be blank or have control characters." }
}

// Reads a size such as 120x36, or just a width, which keeps the height.
pub fn parse_size(text: Str, current: Extent) -> Extent {
  plain = text.lower_ascii().replace("×", "x")
  numbers = if plain.has('x') { plain.split('x').list() } else { plain.words().list() }
  (width, height) = match numbers {
    [columns] => (parse_length(columns), current.height)
    [columns, rows] => (parse_length(columns), parse_length(rows))
    else => fail invalid_size()
  }

  Extent { width, height }
}

fn parse_length(text: Str) -> Int {
  Length.of(text.trim().to_int() else fail invalid_size()) else fail invalid_size()
}

fn invalid_size() -> Invalid {
  Invalid { message: "Type a size such as 120x36, with numbers from 1 to {max_number}." }
}
