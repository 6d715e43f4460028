// The setup that's being worked on, with its selection and its undo history.
import ./edits
import ./setup { Item, Refusal, Setup, makes_sense, refused }

data Version { setup: Setup, selected: Item? }

pub type Editor {
  pub readonly setup: Setup,
  // This is none only if the floor is empty.
  pub readonly selected: Item?,
  // Frozen, since the whole editor is copied at each key.
  past: List<Frozen<Version>> = [],
  future: List<Frozen<Version>> = [],
}
  // No change, undo or redo leads to a setup that makes no sense.
  claim makes_sense(@setup)
  claim every version in @past { makes_sense(version.setup) }
  claim every version in @future { makes_sense(version.setup) }

pub fn Editor.new(take setup: Setup) -> Editor {
  proved require makes_sense(setup)

  selected = setup.items().first()
  Editor { setup, selected }
}

// Makes a change on a draft, and keeps it only if the setup still makes sense. `change` returns
// what to select.
pub fn Editor.apply(edit self, change: fn(edit Setup) -> Item? fails Refusal) {
  var draft = copy @setup
  selected = change(edit draft)
  draft.check()
  if draft == @setup { return }

  @past.push(@version())
  @future.clear()
  @selected = selected
  @setup = draft
}

pub fn Editor.change_selected(edit self, change: fn(edit Setup, Item) fails Refusal) {
  item = @selection()
  @apply((edit draft) => {
    change(edit draft, item)
    item
  })
}

pub fn Editor.selection(self) -> Item { @selected else fail refused("The floor is empty.") }

// Selects whatever came before the thing that's removed.
pub fn Editor.remove_selected(edit self) {
  item = @selection()
  position = @position()
  @apply((edit draft) => {
    edits.remove(edit draft, item)
    draft.items().get(max(position - 1, 0))
  })
}

// Moves the selection this many places through the setup's items, and wraps round at the ends.
pub fn Editor.select_next(edit self, places: Int) {
  position = @position()
  items = @setup.items()
  @selected = items[(position + places).floor_mod(items.size)]
}

fn Editor.position(self) -> Size {
  @setup.items().find(@selection()) else panic("the selection isn't in the setup")
}

fn Editor.version(self) -> Frozen<Version> {
  Frozen.of(Version { setup: @setup, selected: @selected })
}

pub fn Editor.undo(edit self) {
  version = @past.pop() else fail refused("There's nothing to undo.")
  @future.push(@version())
  (@setup, @selected) = (version.setup, version.selected)
}

pub fn Editor.redo(edit self) {
  version = @future.pop() else fail refused("There's nothing to redo.")
  @past.push(@version())
  (@setup, @selected) = (version.setup, version.selected)
}
