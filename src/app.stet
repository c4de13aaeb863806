// The state of the editor, and what the user can do to it. Nothing here uses a file or the screen.
import cores
import ./details { Form, Number, ScreenForm }
import ./document { Document, Screen, ScreenId }
import ./editing { Edit }
import ./measure { Extent }
import ./report
import ./tiling { Layout, has_pane, shows_pane }
import ./tree { Id, Node, Pane, max_number }
import ./verdicts { Verdict }
import ./widths { Band }

pub table Preset | size: Extent {
  small          | Extent { width: 80, height: 24 }
  laptop         | Extent { width: 120, height: 36 }
  desktop        | Extent { width: 180, height: 50 }
  wall           | Extent { width: 320, height: 90 }
}

// At actual size, the preview follows the selection until it's panned.
pub type Zoom = scaled | following | panned(left: Int, top: Int)

pub type Notice = news(Text) | problem(Text)

pub type Dialog =
  | help
  | details(Form)
  | size(typed: Text)
  | screens(selected: Size)
  | screen_details(ScreenForm)
  | report(Text)
  | unsaved

// What the user has asked for that only main can do.
pub type Request = save | save_and_quit | quit

// A document to go back to, and what was selected in it.
pub type Version { document: Document, selected: Id }

pub type App {
  pub readonly document: Document,
  // The document as it was opened or last saved, or none if a save has failed since.
  pub saved: Document?,
  // One for each screen. They're kept, since the view runs several times for each key.
  pub readonly verdicts: List<Verdict>,
  pub readonly selected: Id,
  // This is the current screen's size, if there is one.
  pub readonly preview_size: Extent = Preset.laptop.size,
  current: ScreenId? = none,
  pub zoom: Zoom = :scaled,
  pub notice: Notice? = none,
  pub dialog: Dialog? = none,
  // A dialog that's typed into has had an Esc, which may yet prove to be the start of an Alt key.
  pub is_escape_pending: Bool = false,
  pub request: Request? = none,
  pub readonly past: List<Frozen<Version>> = [],
  undone: List<Frozen<Version>> = [],
}
  // No verdict is ever stale, or depends on the selection or the preview.
  claim @verdicts == verdicts.judge_all(@document)
  claim every screen in @document.screens {
    if screen.id == @current { screen.size == @preview_size }
  }

pub fn App.new(take opened: Document) -> App {
  var app = App {
    selected: opened.root.id,
    saved: opened,
    verdicts: verdicts.judge_all(opened),
    document: opened,
  }

  if not opened.screens.is_empty() { app.choose_screen(0) }
  app
}

pub fn App.has_unsaved_edits(self) -> Bool { @document != @saved }

pub fn App.ask_to_quit(edit self) {
  claim if @saved != @document { @dialog is some(:unsaved) and @request == old @request }

  if @has_unsaved_edits() { @dialog = :unsaved } else { @request = :quit }
}

pub fn App.layout(self) -> Layout? {
  // Whichever pane is selected, it's showing.
  claim every pane: Pane {
    if result is some(layout) and has_pane(@document.root, @selected, pane) {
      shows_pane(layout.tiles, @selected)
    }
  }

  prove every pane: Pane {
    if has_pane(@document.root, @selected, pane) { tiling.is_pane_id(@document.root, @selected) }
  } by {
    tiling.pane_is_counted(@document.root, @selected, pane)
  }

  tiling.arrange(@document.root, @preview_size, @selected)
}

pub fn App.selected_row(self) -> Size {
  @document.root.rows().find_where(row => row.node.id == @selected)
    else panic("the selection exists")
}

pub fn App.selection(self) -> read Node { @document.root.rows()[@selected_row()].node }

pub fn App.select(edit self, id: Id) {
  if id == @selected { return }
  @selected = id
  @notice = none
  @follow_selection()
}

fn App.follow_selection(edit self) {
  if @zoom is :panned(_, _) { @zoom = :following }
}

// Brings the row back into view even if it's selected already. Does nothing beyond the first or
// last row.
pub fn App.select_row(edit self, at: Int) {
  id = @document.root.rows().get(at)?.node.id else return
  @select(id)
  @follow_selection()
}

// Selects the next pane down the outline, or up it if `step` is -1, and goes round at the ends.
pub fn App.select_next_pane(edit self, step: Int) {
  rows = @document.root.rows()
  var at = (@selected_row() + step).floor_mod(rows.size)
  while rows[at].node.content is :group(_, _) { at = (at + step).floor_mod(rows.size) }
  id = rows[at].node.id
  @select(id)
}

// Returns the current screen's place in the list.
pub fn App.current_screen(self) -> Size? {
  @document.screens.find_where(screen => screen.id == @current)
}

fn App.choose_screen(edit self, at: Size) {
  (@current, @preview_size) = (@document.screens[at].id, @document.screens[at].size)
}

// Previews the screen with this number, or the preset if the layout has no screens.
pub fn App.choose_number(edit self, number: Int) {
  at = number - 1
  if @document.screens.get(at) is not none { return @choose_screen(at) }
  if @document.screens.is_empty() and Preset.all.get(at) is some(preset) {
    return @resize_to(preset.size)
  }

  @refuse("There's no screen {number}. S lists the screens.")
}

// Changes the preview's size, and not any screen's.
pub fn App.resize_to(edit self, size: Extent) {
  if size != @preview_size { (@current, @preview_size) = (none, size) }
}

// The size stops at the ends of its range, as a slider does.
pub fn App.resize_by(edit self, columns: Int, rows: Int) {
  @resize_to(Extent {
    width: (@preview_size.width + columns).clamp(1, max_number),
    height: (@preview_size.height + rows).clamp(1, max_number),
  })
}

// Narrows the screen just enough to change the layout.
pub fn App.narrow_to_change(edit self) {
  bands = @bands() else return
  band = bands.first_where(each => each.from <= @preview_size.width)
    else return @refuse("Nothing changes on a narrower screen.")
  @resize_to(Extent { ..@preview_size, width: band.from - 1 })
}

// Widens the screen just enough to change the layout.
pub fn App.widen_to_change(edit self) {
  bands = @bands() else return
  band = bands.last_where(each => @preview_size.width < each.from <= max_number)
    else return @refuse("Nothing changes on a wider screen.")
  @resize_to(Extent { ..@preview_size, width: band.from })
}

// These two are slow for a large outline, so they run where a signal can stop them. Then they
// return none, and the program is about to end.
fn App.bands(self) -> List<Band>? {
  cores.compute(() => widths.bands(@document.root, @preview_size.height))
}

pub fn App.report(self) -> Text? { report.text(@document, @preview_size.height) }

pub fn App.toggle_zoom(edit self) {
  @zoom = if @zoom is :scaled { :following } else { :scaled }
}

pub fn App.apply(edit self, change: Edit) {
  var draft = copy @document
  selected = draft.apply(@selected, change) catch refusal { return @refuse(refusal.message) }
  @record(draft, selected)
}

pub fn App.adjust(edit self, number: Number, step: Int) {
  node = details.adjusted(@selection(), number, step) catch e { return @refuse(e.message) }
  @put(node)
}

// The dialog stays open if what was typed is refused.
pub fn App.submit_details(edit self, form: Form) {
  node = form.applied_to(@selection()) catch e { return @refuse(e.message) }
  @put(node)
  @close_dialog()
}

pub fn App.submit_size(edit self, typed: Str) {
  size = details.parse_size(typed, @preview_size) catch e { return @refuse(e.message) }
  @resize_to(size)
  @close_dialog()
}

pub fn App.list_screens(edit self, selected: Size) {
  (@dialog, @notice) = (:screens(selected), none)
}

pub fn App.ask_for_new_screen(edit self) {
  @document.check_room_for_screen() catch e { return @refuse(e.message) }
  (@dialog, @notice) =
    (:screen_details(ScreenForm { at: none, name: "", size: "{@preview_size}" }), none)
}

pub fn App.ask_to_change_screen(edit self, at: Size) {
  screen = @document.screens[at]
  form = ScreenForm { at, name: screen.name, size: "{screen.size}" }
  (@dialog, @notice) = (:screen_details(form), none)
}

// Goes back to the list, unless what was typed is refused.
pub fn App.submit_screen(edit self, form: ScreenForm) {
  var draft = copy @document
  offered = if form.at is some(at) { draft.screens[at].size } else { @preview_size }
  name = details.parse_name(form.name) catch e { return @refuse(e.message) }
  size = details.parse_size(form.size, offered) catch e { return @refuse(e.message) }
  place = form.at else draft.screens.size
  {
    if form.at is none {
      draft.add_screen(name, size)
    } else {
      draft.change_screen(place, name, size)
    }
  } catch e {
    return @refuse(e.message)
  }

  @record(draft, @selected)
  @choose_screen(place)
  @list_screens(place)
}

pub fn App.remove_screen(edit self, at: Size) {
  var draft = copy @document
  draft.remove_screen(at)
  @record(draft, @selected)
  @notice = none
}

pub fn App.toggle_required(edit self) {
  at = @current_screen()
    else return @refuse("No screen is current. Choose one by its number, or add one with S.")
  var draft = copy @document
  draft.toggle_required(at, @selection())
  @record(draft, @selected)
}

pub fn App.close_dialog(edit self) { (@dialog, @notice) = (none, none) }

fn App.put(edit self, node: Node) {
  var draft = copy @document
  draft.put(node)
  @record(draft, @selected)
}

// Every change to the document comes through here, so that it can be undone.
fn App.record(edit self, take edited: Document, selected: Id) {
  if edited == @document { return }
  previous = @switch_to(Version { document: edited, selected })
  @past.push(previous)
  @undone.clear()
}

pub fn App.undo(edit self) {
  version = @past.pop() else return @refuse("There's nothing to undo.")
  current = @switch_to(version.value)
  @undone.push(current)
}

pub fn App.redo(edit self) {
  version = @undone.pop() else return @refuse("There's nothing to redo.")
  current = @switch_to(version.value)
  @past.push(current)
}

// Returns the version that it replaces.
fn App.switch_to(edit self, take next: Version) -> Frozen<Version> {
  selected = @selected
  @select(next.selected)

  // The current screen may have been resized, or have gone. A new one could then be given its id.
  current: read Screen? = next.document.screens.first_where(screen => screen.id == @current)
  (@current, @preview_size) = (current?.id, current?.size else @preview_size)
  @verdicts = verdicts.judge_all(next.document)
  Frozen.of(Version { document: replace(edit @document, take next.document), selected })
}

pub fn App.refuse(edit self, reason: Str) { @notice = :problem(reason) }
