// The state of the editor, and what the user can do to it. Nothing here uses a port.
import ./measure { Screen }
import ./tiling { Layout }
import ./tree { Id, Node, max_number }

pub table Preset | screen: Screen {
  small          | Screen { width: 80, height: 24 }
  laptop         | Screen { width: 120, height: 36 }
  desktop        | Screen { width: 180, height: 50 }
  wall           | Screen { width: 320, height: 90 }
}

// At actual size, the preview follows the selection until it's panned.
pub type Zoom = scaled | following | panned(left: Int, top: Int)

pub data App {
  root: Node,
  selected: Id,
  screen: Screen = Preset.laptop.screen,
  zoom: Zoom = :scaled,
}

pub fn App.new(take root: Node) -> App { App { selected: root.id, root } }

pub fn App.layout(self) -> Layout? { tiling.arrange(@root, @screen, @selected) }

pub fn App.selected_row(self) -> Size {
  @root.rows().find_where(row => row.node.id == @selected) else panic("the selection exists")
}

pub fn App.selection(self) -> read Node { @root.rows()[@selected_row()].node }

pub fn App.select(edit self, id: Id) {
  if id != @selected and @zoom is :panned(_, _) { @zoom = :following }
  @selected = id
}

// Does nothing beyond the first or last row.
pub fn App.select_row(edit self, at: Int) {
  id = @root.rows().get(at)?.node.id else return
  @select(id)
}

// Selects the next pane down the outline, or up it if `step` is -1, and goes round at the ends.
pub fn App.select_next_pane(edit self, step: Int) {
  rows = @root.rows()
  var at = (@selected_row() + step).floor_mod(rows.size)
  while rows[at].node.content is :group(_, _) { at = (at + step).floor_mod(rows.size) }
  id = rows[at].node.id
  @select(id)
}

// The size stops at the ends of its range, as a slider does.
pub fn App.resize_by(edit self, columns: Int, rows: Int) {
  @screen = Screen {
    width: (@screen.width + columns).clamp(1, max_number),
    height: (@screen.height + rows).clamp(1, max_number),
  }
}

pub fn App.toggle_zoom(edit self) {
  @zoom = if @zoom is :scaled { :following } else { :scaled }
}
