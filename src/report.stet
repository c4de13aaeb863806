// The report's text: the widths at which a layout changes, and what's in view on each screen.
import cores
import tasks
import ./document { Document, Screen, ScreenId }
import ./measure { Folds }
import ./tree { Length, Name, Node, max_number }
import ./verdicts { Verdict }
import ./widths

fn first_line(name: Str, height: Int) -> Text {
  "Breakpoints of \"{name}\" at a height of {height}"
}

// The file's whole first line is that of a report on some dashboard, at some height.
pub spec fn begins_as_report(contents: [u8]) -> Bool {
  written = contents.cut('\n').0
  any name: Name {
    any height: Length {
      (written.strip_suffix("\r") else written) == first_line(name, height).bytes
    }
  }
}

pub fn is_report(contents: [u8]) -> Bool {
  claim if result { begins_as_report(contents) }

  ended = contents.cut('\n').0
  written = (ended.strip_suffix("\r") else ended).utf8() else return false

  // A name may have quotes of its own.
  (_, some(rest)) = written.cut('"') else return false
  name = Name.of(rest.cut_last('"').0) else return false
  number = rest.cut_last(' ').1?.to_int() else return false
  height = Length.of(number) else return false
  written == first_line(name, height)
}

// `height` is the one to give the breakpoints for. This is slow for a large outline, so it runs
// where a signal can stop it, and then returns none.
pub fn text(edited: Document, height: Int) -> Text? {
  (blocks, first) = tasks.all(
    () => screen_blocks(edited),
    () => cores.compute(() => breakpoints(edited.root, height)),
  )
  (try first) + (try blocks)
}

fn breakpoints(root: Node, height: Int) -> Text {
  var lines: List<Text> = [first_line(root.name, height), ""]
  found = widths.bands(root, height)
  for at, band in found {
    wider = found.get(at - 1)
    label = if wider is some(above) {
      range(band.from, above.from - 1)
    } else {
      "{band.from} and up"
    }

    for index, change in changes(root, wider?.folds else Set(), band.folds) {
      lines.push(line(if index == 0 { label } else { "" }, change))
    }
  }

  label = if found.last() is some(last) { range(1, last.from - 1) } else { "Any width" }
  lines.push(line(label, too_small(root)))
  lines.join("\n") + "\n"
}

fn too_small(root: Node) -> Text {
  "Too small. The panes need at least {measure.smallest_screen(root)}."
}

fn range(low: Int, high: Int) -> Text {
  if low == high { "{low}" } else { "{low} to {high}" }
}

fn line(label: Str, change: Str) -> Text { "{label.pad_end(12)}  {change}" }

fn changes(root: Node, before: Folds, after: Folds) -> List<Text> {
  if before == after { return ["Nothing is folded."] }
  var found = List<Text>()
  for row in root.rows() {
    node = row.node
    :group(kind, children) = node.content else continue
    if after.has(node.id) and not before.has(node.id) {
      found.push(
        "{kind.title} \"{node.name}\" folds: {children.map(child => child.name[..]).join(", ")}"
      )
    } else if before.has(node.id) and not after.has(node.id) {
      found.push("{kind.title} \"{node.name}\" opens again.")
    }
  }

  found
}

fn screen_blocks(edited: Document) -> Text? {
  found = try cores.compute(() => verdicts.judge_all(edited))
  var failing = List<Screen>()
  for at, screen in edited.screens {
    if not found[at].passes { failing.push(screen) }
  }

  advice = try advise_all(edited.root, failing)
  var blocks = ""
  for at, screen in edited.screens {
    blocks += "\n" + screen_block(edited.root, screen, found[at], advice.get(screen.id))
  }

  blocks
}

// Tells each failing screen the width at which it would pass. Finding the widths to try can take
// nearly as long as the breakpoints, so it's done once for all the screens where it can be.
fn advise_all(root: Node, failing: [Screen]) -> Map<ScreenId, Text>? {
  if failing.is_empty() { return Map() }
  if widths.depend_on_height(root) {
    return side_by_side(
      failing,
      screen => advise(root, screen, widths.to_try(root, screen.size.height)),
    )
  }

  for_any_height = try cores.compute(() => widths.to_try(root, max_number))
  side_by_side(failing, screen => advise(root, screen, for_any_height))
}

fn side_by_side(screens: [Screen], work: fn(Screen) -> Text) -> Map<ScreenId, Text>? {
  answers = tasks.map(screens, screen => cores.compute(() => work(screen)))
  var by_id = Map<ScreenId, Text>()
  for at, answer in answers { by_id[screens[at].id] = try answer }
  by_id
}

fn advise(root: Node, screen: Screen, to_try: [Int]) -> Text {
  match verdicts.width_to_pass(root, screen, to_try) {
    some(width) => "It would pass at a width of {width}."
    none => "No wider screen would pass."
  }
}

fn screen_block(root: Node, screen: Screen, verdict: Verdict, advice: Str?) -> Text {
  var lines: List<Text> = ["Screen \"{screen.name}\" ({screen.size}) {verdict.word()}."]
  if verdict.in_view.is_empty() {
    lines.push(too_small(root))
  } else {
    panes = root.rows().filter(row => row.node.content is :pane(_))
    in_view = panes.filter_map(row => "{row.node.name} {try verdict.in_view.get(row.node.id)}")
    behind = panes.filter(row => not verdict.in_view.has(row.node.id)).map(row => {
      row.node.name + if screen.required.has(row.node.id) { " (required)" } else { "" }
    })

    lines.push("In view: {in_view.join(", ")}")
    if not behind.is_empty() { lines.push("Behind tabs: {behind.join(", ")}") }
  }

  if advice is some(sentence) { lines.push(sentence) }
  lines.join("\n  ") + "\n"
}
