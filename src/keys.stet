// What each key does. The help is made from the same table.
import extra/term_ui as ui
import extra/tui { Key }
import ./app { App }
import ./details { Form }

// A key with no `label` is described by the row above it.
pub table Action   | key: Key   | label: Str | help: Str {
  down             | :char('j') | "↓ ↑ j k"  | "select a line"
  up               | :char('k') | ""         | ""
  next_pane        | :char('n') | "n p"      | "next or previous pane"
  previous_pane    | :char('p') | ""         | ""
  narrower         | :left      | "← →"      | "screen width by 1"
  wider            | :right     | ""         | ""
  much_narrower    | :char(',') | ", ."      | "screen width by 10"
  much_wider       | :char('.') | ""         | ""
  narrow_to_change | :char('[') | "[ ]"      | "width to the next change"
  widen_to_change  | :char(']') | ""         | ""
  shorter          | :char('-') | "- +"      | "screen height by 1"
  taller           | :char('+') | ""         | ""
  screen_1         | :char('1') | "1 to 9"   | "a screen, or else a preset"
  screen_2         | :char('2') | ""         | ""
  screen_3         | :char('3') | ""         | ""
  screen_4         | :char('4') | ""         | ""
  screen_5         | :char('5') | ""         | ""
  screen_6         | :char('6') | ""         | ""
  screen_7         | :char('7') | ""         | ""
  screen_8         | :char('8') | ""         | ""
  screen_9         | :char('9') | ""         | ""
  list_screens     | :char('S') | "S"        | "add, edit or remove screens"
  toggle_required  | :char('m') | "m"        | "require or release panes"
  type_size        | :char('g') | "g"        | "type a screen size"
  zoom             | :char('z') | "z"        | "zoom; then Shift-arrows pan"
  details          | :enter     | "Enter"    | "type a name and numbers"
  less_width       | :char('w') | "w W"      | "less or more min width"
  more_width       | :char('W') | ""         | ""
  less_height      | :char('h') | "h H"      | "less or more min height"
  more_height      | :char('H') | ""         | ""
  less_share       | :char('f') | "f F"      | "less or more share"
  more_share       | :char('F') | ""         | ""
  less_important   | :char('i') | "i I"      | "less or more important"
  more_important   | :char('I') | ""         | ""
  add_pane         | :char('a') | "a"        | "add a pane"
  wrap_in_row      | :char('r') | "r c t"    | "wrap in row, column or tabs"
  wrap_in_column   | :char('c') | ""         | ""
  wrap_in_tabs     | :char('t') | ""         | ""
  next_kind        | :char(' ') | "Space"    | "change a group's kind"
  toggle_kept_open | :char('o') | "o"        | "keep a split open or release"
  dissolve         | :char('d') | "d"        | "dissolve a group"
  remove           | :char('x') | "x"        | "remove"
  move_down        | :char('J') | "J K"      | "move down or up"
  move_up          | :char('K') | ""         | ""
  move_out         | :char('<') | "< >"      | "move out of or into a group"
  move_in          | :char('>') | ""         | ""
  undo             | :char('u') | "u U"      | "undo or redo"
  redo             | :char('U') | ""         | ""
  show_report      | :char('b') | "b"        | "report of the breakpoints"
  save             | :char('s') | "s"        | "save the layout and report"
  show_help        | :char('?') | "?"        | "show these keys"
  quit             | :char('q') | "q"        | "quit"
}

pub fn handle(edit app: App) {
  for action in Action.all {
    if ui.is_pressed(action.key) { act(edit app, action) }
  }
}

fn act(edit app: App, action: Action) {
  app.notice = none
  match action {
    :down => app.select_row(app.selected_row() + 1)
    :up => app.select_row(app.selected_row() - 1)
    :next_pane => app.select_next_pane(1)
    :previous_pane => app.select_next_pane(-1)
    :narrower => app.resize_by(-1, 0)
    :wider => app.resize_by(1, 0)
    :much_narrower => app.resize_by(-10, 0)
    :much_wider => app.resize_by(10, 0)
    :narrow_to_change => app.narrow_to_change()
    :widen_to_change => app.widen_to_change()
    :shorter => app.resize_by(0, -1)
    :taller => app.resize_by(0, 1)
    :screen_1 => app.choose_number(1)
    :screen_2 => app.choose_number(2)
    :screen_3 => app.choose_number(3)
    :screen_4 => app.choose_number(4)
    :screen_5 => app.choose_number(5)
    :screen_6 => app.choose_number(6)
    :screen_7 => app.choose_number(7)
    :screen_8 => app.choose_number(8)
    :screen_9 => app.choose_number(9)
    :list_screens => app.list_screens(app.current_screen() else 0)
    :toggle_required => app.toggle_required()
    :type_size => app.dialog = :size("")
    :zoom => app.toggle_zoom()
    :details => app.dialog = :details(Form(app.selection()))
    :less_width => app.adjust(:min_width, -1)
    :more_width => app.adjust(:min_width, 1)
    :less_height => app.adjust(:min_height, -1)
    :more_height => app.adjust(:min_height, 1)
    :less_share => app.adjust(:share, -1)
    :more_share => app.adjust(:share, 1)
    :less_important => app.adjust(:importance, -1)
    :more_important => app.adjust(:importance, 1)
    :add_pane => app.apply(:add_pane)
    :wrap_in_row => app.apply(:wrap(:row))
    :wrap_in_column => app.apply(:wrap(:column))
    :wrap_in_tabs => app.apply(:wrap(:tabs))
    :next_kind => app.apply(:next_kind)
    :toggle_kept_open => app.apply(:toggle_kept_open)
    :dissolve => app.apply(:dissolve)
    :remove => app.apply(:remove)
    :move_down => app.apply(:move_down)
    :move_up => app.apply(:move_up)
    :move_out => app.apply(:move_out)
    :move_in => app.apply(:move_in)
    :undo => app.undo()
    :redo => app.redo()
    :show_report => if app.report() is some(text) { app.dialog = :report(text) }
    :save => app.request = :save
    :show_help => app.dialog = :help
    :quit => app.ask_to_quit()
  }
}
