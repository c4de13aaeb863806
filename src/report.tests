import ./measure { Extent }
import ./outlines { Recipe, all_panes, column, names_where, node_named, pane, row }
import ./sample
import ./tiling

test "the report names each change, from wide to narrow" {
  expect breakpoints(sample.dashboard(), 36) == """
    Breakpoints of "Dashboard" at a height of 36

    111 and up    Nothing is folded.
    98 to 110     Row "Hosts" folds: CPU, Memory, Disk
    71 to 97      Row "Charts" folds: Traffic, Latency
    42 to 70      Row "Dashboard" folds: Main, Side
    1 to 41       Too small. The panes need at least 42×14.

    """
}

test "the report includes what folds for height, and says if no width will do" {
  root = column("C", [pane("a", 3, 3), pane("b", 3, 3)])
  expect breakpoints(root, 5).contains("5 and up      Column \"C\" folds: a, b\n1 to 4 ")
  expect breakpoints(root, 4)
    .ends_with("\n\nAny width     Too small. The panes need at least 5×5.\n")
}

test "the report says when a split opens again" {
  root = row("R", [row("A", [pane("a", 1, 1), pane("b", 1, 1)]), pane("c", 9, 1, 5)])
  expect breakpoints(root, 9)
    .contains("11 to 12      Row \"R\" folds: A, c\n              Row \"A\" opens again.")
}

test "a change that lasts for one width is listed by that width" {
  left = column("C", [row("A", [pane("a", 1, 1), pane("b", 1, 1)]), pane("w", 2, 1)])
  expect breakpoints(row("R", [left, pane("c", 1, 1, 5)]), 9)
    .contains("\n6             Row \"A\" folds: a, b\n4 to 5 ")
}

// What follows reads a report's text as the user would, and tries each width in the preview.

// No generated outline needs this much room.
const ample = 120

// `folded` has the names of the splits that are folded, or is none if the screen is too small.
data Stretch { from: Int, to: Int, folded: Set<Text>? }

fn number(digits: Str) -> Int { digits.to_int() else panic("{digits} isn't a number") }

fn read_widths(widths: Str) -> (Int, Int) {
  match widths.words().list() {
    ["Any", "width"] => (1, ample)
    [from, "and", "up"] => (number(from), ample)
    [from, "to", to] => (number(from), number(to))
    [only] => (number(only), number(only))
    else => panic("{widths} isn't a range")
  }
}

// Returns the names of the splits that the preview folds, or none if the screen is too small.
fn folded_in_preview(root: Node, width: Int, height: Int) -> Set<Text>? {
  layout = try tiling.arrange(root, Extent { width, height }, root.id)
  Set.of(names_where(root, node => layout.folds.has(node.id)))
}

// Returns what's folded after one line of the report, and checks its names against the outline.
fn after_change(root: Node, change: Str, take folded: Set<Text>) -> Set<Text>? {
  if change == "Nothing is folded." { return Set() }
  if change.strip_prefix("Too small. The panes need at least ") is some(size) {
    [width, height] = size.trim_suffix(".").split_text("×").map(number) else panic("it's a size")
    expect folded_in_preview(root, width, height) is not none
    expect folded_in_preview(root, width - 1, ample) is none
      and folded_in_preview(root, ample, height - 1) is none
    return none
  }

  [title, name, rest] = change.split('"').list() else panic("{change} names no split")
  split = node_named(root, name)
  :group(kind, parts) = split.content else panic("{name} is a pane")
  expect title == if kind is :row { "Row " } else { "Column " }
  if folded.swap_remove(name) {
    expect rest == " opens again."
  } else {
    expect rest == " folds: " + parts.map(part => part.name).join(", ")
    folded.add(name)
  }

  folded
}

fn read_report(root: Node, lines: [Str]) -> List<Stretch> {
  var stretches = List<Stretch>(), folded = Set<Text>()
  for written in lines {
    (widths, change) = (written[..14], written[14..])
    if not widths.is_blank() {
      (from, to) = read_widths(widths)
      stretches.push(Stretch { from, to, folded: none })
    }

    after = after_change(root, change, folded)
    stretches[stretches.size - 1].folded = after
    folded = after else Set()
  }

  stretches
}

test "the text gives exactly the widths where the preview changes, and what folds there" (
  recipe: Recipe,
  rows: u8,
) {
  root = recipe.build()
  height = 4 + rows % 16
  var seen = List<Stretch>()
  for width in reverse 1..=ample {
    folded = folded_in_preview(root, width, height)
    if seen.size > 0 and seen[seen.size - 1].folded == folded {
      seen[seen.size - 1].from = width
    } else {
      seen.push(Stretch { from: width, to: width, folded })
    }
  }

  report = breakpoints(root, height)
  expect report.starts_with("Breakpoints of \"root\" at a height of {height}\n\n")
  expect read_report(root, report.lines()[2..]) == seen
}

test "a screen's block follows the breakpoints, and lists no tabs if it has none" {
  var edited = Document.new(row("R", [pane("b", 3, 1), pane("a", 2, 1)]))
  expect text(edited, 9) == breakpoints(edited.root, 9)
  edited.add_screen("Tiny", Extent { width: 8, height: 4 })
  expect text(edited, 9)
    == breakpoints(edited.root, 9) + "\nScreen \"Tiny\" (8×4) passes.\n  In view: b 3×2, a 2×2\n"
}

test "each screen is told the least width that passes at its own height" (
  recipe: Recipe,
  choice: u8,
) {
  root = recipe.build(keeps_open: each(false, true))
  panes = all_panes(root)
  var edited = Document.new(root)
  for at in 0..4 {
    edited.add_screen("S{at}", Extent { width: 1, height: 6 + 2 * at })
    edited.toggle_required(at, panes[choice % panes.size])
  }

  blocks = (text(edited, 9) else panic("nothing stopped it")).split_text("\n\nScreen ")
  for at, screen in edited.screens {
    var advice = "No wider screen would pass."
    for width in 2..ample {
      if verdicts.judge(root, Extent { ..screen.size, width }, screen.required).passes {
        advice = "It would pass at a width of {width}."
        break
      }
    }

    expect blocks[at + 1].trim_end().ends_with(advice)
  }
}
