import ./placing
import ./samples { trio }

fn Editor.move_right(edit self, distance: Int) {
  @change_selected((edit draft, item) => edits.move_by(edit draft, item, distance, 0))
}

test "a change that's refused leaves no trace" {
  var editor = Editor.new(trio())
  expect editor.move_right(601) fails Refusal { message: "Drums can't be outside the room." }
  expect editor.setup == trio()
  expect editor.undo() fails Refusal { .. }
}

test "undo brings back a removed player with its microphones, and redo removes it again" {
  var editor = Editor.new(trio())
  editor.remove_selected()
  editor.undo()
  expect editor.setup == trio() and editor.selected == :player(0)
  editor.redo()
  expect editor.setup.players.size == 2
}

test "a new change can't be followed by a redo" {
  var editor = Editor.new(trio())
  editor.move_right(10)
  editor.undo()
  editor.move_right(-10)
  expect editor.redo() fails Refusal { .. }
}

test "the selection wraps round" {
  var editor = Editor.new(trio())
  editor.select_next(-1)
  expect editor.selected == :screen(0)
  editor.select_next(1)
  expect editor.selected == :player(0)
}

test "an empty floor has nothing to select" {
  var editor = Editor.new(Setup {})
  expect editor.select_next(1) fails Refusal { message: "The floor is empty." }
}

type Step = add_player | add_mic | add_screen | remove | next | move(i8) | raise(i8) | undo | redo

fn Editor.take_step(edit self, step: Step) {
  selected = @selected
  match step {
    :add_player => @apply((edit draft) => placing.add_player(edit draft, :horn))
    :add_mic => @apply((edit draft) => placing.add_mic(edit draft, selected))
    :add_screen => @apply((edit draft) => placing.add_screen(edit draft, selected))
    :remove => @remove_selected()
    :next => @select_next(1)
    :move(distance) => @move_right(4 * Int(distance))
    :raise(distance) =>
      @change_selected((edit draft, item) => { edits.raise_by(edit draft, item, distance) })
    :undo => @undo()
    :redo => @redo()
  }
}

test "any steps leave a sensible setup and selection, and can all be undone" (steps: List<Step>) {
  var editor = Editor.new(Setup {})
  for step in steps {
    before = copy editor.setup
    editor.take_step(step) catch _ { expect editor.setup == before }
    editor.setup.check()
    items = editor.setup.items()
    expect if editor.selected is some(item) { items.has(item) } else { items.is_empty() }
  }

  while not editor.past.is_empty() { editor.undo() }
  expect editor.setup == Setup {}
}
