// All that a layout's file holds: an outline, and the screens that it has to serve.
import ./editing { Edit }
import ./measure { Extent }
import ./tree { Id, Name, Node, has_pane_id, has_unique_ids }

// There's a digit to choose each by.
pub const max_screens = 9

// A screen keeps its id when it's renamed, or when one before it is removed.
pub type ScreenId = Int

// `required` has the ids of the panes that have to be in view on it.
pub data Screen { id: ScreenId, name: Name, size: Extent, required: Set<Id> = Set() }

pub table Refusal  | message: Str {
  too_many_screens | "A layout can't have more than nine screens."
  name_taken       | "Another screen has that name."
}

pub type Document { pub readonly root: Node, pub readonly screens: List<Screen> = [] }
  claim has_unique_ids(@root)
  claim @screens.size <= 9
  claim every later in 0..@screens.size {
    every earlier in 0..later {
      @screens[earlier].name != @screens[later].name and @screens[earlier].id < @screens[later].id
    }
  }

spec fn is_same_screen(one: Screen, other: Screen) -> Bool {
  one.id == other.id and one.name == other.name and one.size == other.size
}

spec fn changes_only(at: Size, after: Document, before: Document) -> Bool {
  after.root == before.root
    and after.screens.size == before.screens.size
    and every other in 0..after.screens.size {
      other == at or identical(after.screens[other], before.screens[other])
    }
}

pub fn Document.new(take root: Node) -> Document {
  proved require has_unique_ids(root)

  Document { root }
}

// Edits the selected node, and returns what to select next.
pub fn Document.apply(edit self, selected: Id, change: Edit) -> Id {
  claim if fails { identical(self, old self) }

  // Each screen requires what it did, less the panes that have gone.
  claim @screens.size == (old @screens).size
  claim if succeeds {
    every at in 0..@screens.size {
      is_same_screen(@screens[at], (old @screens)[at]) and every id: Id {
        @screens[at].required.has(id)
          == ((old @screens)[at].required.has(id) and has_pane_id(@root, id))
      }
    }
  }

  (root, next) = editing.apply(@root, selected, change)

  // A new pane may be given the id of one that was removed, and mustn't inherit its requirements.
  remaining = Set.of(root.pane_ids())
  for edit screen in @screens { screen.required.retain_all(remaining) }
  @root = root
  next
}

// Gives a node's name and numbers to the one that has the same id.
pub fn Document.put(edit self, node: Node) {
  claim identical(@screens, old @screens)

  editing.put(edit @root, node)
}

pub fn Document.check_room_for_screen(self) {
  if @screens.size >= max_screens { fail Refusal.too_many_screens }
}

pub fn Document.add_screen(edit self, name: Name, size: Extent) {
  claim fails == ((old @screens).size == 9 or (old @screens).any(screen => screen.name == name))
  claim if fails { identical(self, old self) }
  claim if succeeds {
    @screens.last() is some(added)
      and added.name == name
      and added.size == size
      and added.required.size == 0
      and identical(@screens, old @screens + [added])
      and @root == old @root
  }

  @check_room_for_screen()
  if @screens.any(screen => screen.name == name) { fail Refusal.name_taken }
  id = (@screens.last()?.id else 0) + 1
  @screens.push(Screen { id, name, size })
}

pub fn Document.change_screen(edit self, at: Size, name: Name, size: Extent) {
  claim if fails { identical(self, old self) }
  claim if succeeds {
    changes_only(at, self, old self)
      and identical(@screens[at], Screen { ..(old @screens)[at], name, size })
  }

  if name != @screens[at].name and @screens.any(screen => screen.name == name) {
    fail Refusal.name_taken
  }

  (@screens[at].name, @screens[at].size) = (name, size)
}

pub fn Document.remove_screen(edit self, at: Size) {
  claim identical(@screens, (old @screens)[..at] + (old @screens)[at + 1..]) and @root == old @root

  _ = @screens.remove(at)
}

// Has a screen require all the panes in a node, or releases them if it required them all.
pub fn Document.toggle_required(edit self, at: Size, node: Node) {
  claim changes_only(at, self, old self) and is_same_screen(@screens[at], (old @screens)[at])
  spec had = (old @screens)[at].required
  spec had_all = every id: Id {
    if has_pane_id(node, id) { had.has(id) }
  }

  claim every id: Id {
    @screens[at].required.has(id) == if has_pane_id(node, id) { not had_all } else { had.has(id) }
  }

  panes = Set.of(node.pane_ids())
  edit required = @screens[at].required
  if required.has_all(panes) { required.remove_all(panes) } else { required.add_all(panes) }
}
