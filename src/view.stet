// The screen: the outline, the preview beside it, and a line of hints.
import extra/term_ui as ui
import extra/tui { Run, Style }
import ./app { App }
import ./camera { Camera, Picture }
import ./dialogs
import ./keys
import ./marks
import ./measure { Extent, Folds }
import ./preview
import ./scaling
import ./tiling { Layout }
import ./tree { Node, Row, kept_open_symbol }
import ./titles

const outline_columns = [
  ui.TableColumn { title: "Name" },
  ui.TableColumn { title: "Min", width: :fit, align: :right },
  ui.TableColumn { title: "Share", width: :fit, align: :right },
  ui.TableColumn { title: "Imp", width: :fit, align: :right },
]

const hints = "? keys  ←→ [] width  a add  r c t wrap  Enter edit  s save  q quit"
const partial_notice = "Not all panes are shown. Select one to see it."
const muted = Style { dim: true }

// This runs again after every key, so the state changes only inside a handler.
pub fn show(edit app: App) {
  layout = app.layout()
  if not app.verdicts.is_empty() { verdict_line(app) }
  var room: Size = 0, chosen: Size? = none
  ui.with_size((columns, rows) => ui.row(height: :fill, gap: 1, () => {
    room = rows
    ui.column(width: :fixed(min(columns * 2 / 5, 40)), () => {
      chosen = outline(app, layout?.folds else Set())
    })

    ui.column(width: :fill, () => {
      if not app.document.screens.is_empty() { screen_title(app) }
      if layout is some(shown) { preview_of(edit app, shown) } else { too_small(app) }
    })
  }))

  status_line(app)

  // The layout is for the selection as it was, so that changes only once everything is drawn.
  if chosen is some(row) { app.select_row(row) }
  keys.handle(edit app)
  dialogs.show(edit app, room)
}

fn verdict_line(app: App) {
  ui.with_size(height: :fixed(1), (columns, _) => {
    ui.styled_text(marks.verdict_line(app.document.screens, app.verdicts, columns), wraps: false)
  })
}

fn status_line(app: App) {
  match app.notice {
    some(:news(text)) => ui.label(text, style: Style { color: :green })
    some(:problem(text)) => ui.text(text, style: Style { color: :red, bold: true })
    none => ui.row(gap: 1, () => {
      ui.label(hints, style: muted, width: :fill)
      if app.has_unsaved_edits() { ui.label("unsaved") }
    })
  }
}

// Returns the line that a key or the mouse has just chosen, if any.
fn outline(app: App, folds: Folds) -> Size? {
  rows = app.document.root.rows()
  selected = app.selected_row()
  is_chosen_again = app.zoom is :panned(_, _) and sees_click()
  at = ui.table_list("outline", outline_columns, rows.size, selected, (row, column) => {
    node = rows[row].node
    outline_cell(rows[row], column, folds.has(node.id), mark_for(app, node))
  })

  if at != selected or is_chosen_again { at } else { none }
}

// A list doesn't report a click on the line that's selected already. This does, and passes it on.
// It costs every key another run of the view.
fn sees_click() -> Bool {
  var is_clicked = false
  ui.on_event(event => {
    if event is :mouse(mouse) and mouse.act is :press(:left) { is_clicked = true }
    false
  })

  is_clicked
}

fn mark_for(app: App, node: Node) -> Run {
  at = app.current_screen() else return Run { text: "" }
  mark = marks.of_node(node, app.document.screens[at], app.verdicts[at])
  Run { text: "{mark.symbol} ", style: mark.style }
}

fn outline_cell(row: Row, column: Size, is_folded: Bool, mark: Run) {
  node = row.node
  is_group = node.content is :group(_, _)
  style = Style { color: if is_folded { titles.fold_color } else { :usual } }
  match column {
    0 => {
      name = Run {
        text: " ".repeat(row.depth) + node.name,
        style: Style { ..style, bold: is_group },
      }

      ui.styled_text([mark, name], wraps: false)
    }
    1 => {
      text = match node.content {
        :pane(pane) => "{pane.min_width}×{pane.min_height}"
        :group(kind, _) => if is_folded { "folded" } else { "{kind}" }
      }

      // The symbol goes here, where a long or deeply indented name can't hide it.
      with_symbol = if node.is_kept_open { "{kept_open_symbol} {text}" } else { text }
      ui.label(with_symbol, style: style, align: :right)
    }
    2 => ui.label("{node.share}", style: style, align: :right)
    // A group's importance comes from its panes.
    else => ui.label("{node.importance()}", style: Style { ..style, dim: is_group }, align: :right)
  }
}

fn screen_title(app: App) {
  at = app.current_screen() else return ui.label("No screen is current.", style: muted)
  ui.label("{app.document.screens[at].name} {app.verdicts[at].word()}", style: Style { bold: true })
}

fn preview_of(edit app: App, layout: Layout) {
  ui.with_size((columns, rows) => {
    picture = picture_for(app, layout, columns, rows)
    ui.label(heading(layout, picture), style: Style { bold: true })
    if picture.is_partial() { ui.label(partial_notice, style: Style { color: :red }) }
    ui.canvas((edit frame) => preview.paint(edit frame, picture, app.selection()))
    if picture.camera is :actual(left, top) { handle_panning(edit app, left, top) }
  })
}

// A picture that's partial is taken again, with a row left for the notice. With less room, it's
// still partial.
fn picture_for(app: App, layout: Layout, columns: Size, rows: Size) -> Picture {
  below_heading = Extent { width: columns, height: max(rows - 1, 0) }
  below_notice = Extent { width: columns, height: max(rows - 2, 0) }
  lens = camera_for(app, layout, below_heading)
  selected = app.selection()
  first = lens.picture(layout, below_heading, selected)
  if first.is_partial() { lens.picture(layout, below_notice, selected) } else { first }
}

fn camera_for(app: App, layout: Layout, room: Extent) -> Camera {
  (left, top) = match app.zoom {
    :scaled => return :scaled
    :panned(x, y) => (x, y)
    :following => {
      rect = layout.tiles[camera.focus(layout, app.selection())].rect
      (rect.left, rect.top)
    }
  }

  (x, y) = camera.corner_near(left, top, layout.size, room)
  :actual(x, y)
}

fn handle_panning(edit app: App, left: Int, top: Int) {
  if ui.is_pressed(:left, mods: :shift) { app.zoom = :panned(left - 10, top) }
  if ui.is_pressed(:right, mods: :shift) { app.zoom = :panned(left + 10, top) }
  if ui.is_pressed(:up, mods: :shift) { app.zoom = :panned(left, top - 5) }
  if ui.is_pressed(:down, mods: :shift) { app.zoom = :panned(left, top + 5) }
}

fn heading(layout: Layout, picture: Picture) -> Text {
  percent = scaling.percent(layout.size, picture.frame)
  scale = match picture.camera {
    _ if percent == 100 => "actual size"
    :scaled => "scaled to {percent}%"
    :actual(left, top) => "actual size from {left},{top}"
  }

  "{layout.size} · {layout.folds.size} folded · {scale}"
}

fn too_small(app: App) {
  ui.label("{app.preview_size} · too small", style: Style { bold: true, color: :red })
  smallest = measure.smallest_screen(app.document.root)
  ui.text("\nEven one pane at a time, this layout needs a screen of {smallest}.")
}
