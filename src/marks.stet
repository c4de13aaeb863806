// How verdicts are shown: in a line for all the screens, and beside each pane for the current one.
import extra/tui { Run, Style }
import ./document { Screen }
import ./tree { Node }
import ./verdicts { Verdict }

pub table Mark | symbol: Str | style: Style {
  blank        | " "         | Style {}
  met          | "✓"         | Style { color: :green }
  unmet        | "✗"         | Style { color: :red, bold: true }
  hidden       | "·"         | Style { dim: true }
}

pub const legend = "✓ required, in view   ✗ required, not in view   · not required, not in view"

pub fn of_node(node: Node, screen: Screen, verdict: Verdict) -> Mark {
  if node.content is :group(_, _) { return :blank }
  of_pane(screen.required.has(node.id), verdict.in_view.has(node.id))
}

table of_pane(is_required: Bool, is_in_view: Bool) -> Mark {
  true  | true  => :met
  true  | false => :unmet
  false | true  => :blank
  false | false => :hidden
}

// Gives each screen's number and verdict, and shortens the longest names until the line fits.
pub fn verdict_line(screens: [Screen], found: [Verdict], columns: Size) -> List<Run> {
  // Each has a digit, a mark and a space before its name, and two spaces after it.
  for_names = columns - 5 * screens.size
  widths = screens.map(screen => tui.display_width(screen.name))
  var longest = columns
  while longest > 0 and widths.sum(width => min(width, longest)) > for_names { longest -= 1 }

  List.filled_by(screens.size, at => {
    mark: Mark = if found[at].passes { :met } else { :unmet }
    name = if longest > 0 { " {tui.truncate(screens[at].name, longest)} " } else { "" }
    Run { text: "{at + 1}{mark.symbol}{name} ", style: mark.style }
  })
}
