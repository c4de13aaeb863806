// The widths at which a layout changes.
import ./folding
import ./measure { Folds, Screen }
import ./tree { Node }

// Every report starts with this.
pub const heading = "Breakpoints of"

// The folds at each width from `from` up to where the band before it starts.
pub data Band { from: Int, folds: Folds }

// Lists the bands at a height, the widest first. The screen is too small below the last, or at any
// width if there are none.
pub fn bands(root: Node, height: Int) -> List<Band> {
  narrowest = measure.smallest_screen(root).width
  var found = List<Band>(), width = measure.screen_needed(root, :width, Set())
  while folding.folds_for(root, Screen { width, height }) is some(folds) {
    from = max(folding.same_down_to(root, width), narrowest)
    if found.last()?.folds == folds { _ = found.pop() }
    found.push(Band { from, folds })
    width = from - 1
  }

  found
}

pub fn text(root: Node, height: Int) -> Text {
  var lines: List<Text> = ["{heading} \"{root.name}\" at a height of {height}", ""]
  found = bands(root, height)
  for at, band in found {
    wider = found.get(at - 1)
    widths = if wider is some(above) {
      range(band.from, above.from - 1)
    } else {
      "{band.from} and up"
    }

    for index, change in changes(root, wider?.folds else Set(), band.folds) {
      lines.push(line(if index == 0 { widths } else { "" }, change))
    }
  }

  widths = if found.last() is some(last) { range(1, last.from - 1) } else { "Any width" }
  lines.push(line(widths, "Too small. The panes need at least {measure.smallest_screen(root)}."))
  lines.join("\n") + "\n"
}

fn range(low: Int, high: Int) -> Text {
  if low == high { "{low}" } else { "{low} to {high}" }
}

fn line(widths: Str, change: Str) -> Text { "{widths.pad_end(12)}  {change}" }

fn changes(root: Node, before: Folds, after: Folds) -> List<Text> {
  if before == after { return ["Nothing is folded."] }
  var found = List<Text>()
  for row in root.rows() {
    node = row.node
    :group(kind, children) = node.content else continue
    if after.has(node.id) and not before.has(node.id) {
      found.push(
        "{kind.title} \"{node.name}\" folds: {children.map(child => child.name[..]).join(", ")}"
      )
    } else if before.has(node.id) and not after.has(node.id) {
      found.push("{kind.title} \"{node.name}\" opens again.")
    }
  }

  found
}
