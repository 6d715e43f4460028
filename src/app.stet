// The state of the interface, and what each command does to it.
import ./archive { Archive, Saved }
import ./editor { Editor }
import ./edits
import ./floor { Zoom }
import ./form { Form }
import ./placing { Instrument }
import ./setup { Setup, makes_sense, refused }

// How far one key moves or turns something.
pub table Stride | centimetres: Int | degrees: Int {
  normal         | 10               | 5
  fine           | 1                | 1
  coarse         | 50               | 15
}

pub table Page | title: Str {
  floor        | "1 Floor"
  leaks        | "2 Leaks"
  channels     | "3 Channels"
}

pub type Dialog = instruments | help | form(Form) | save_before_quitting

// What the last line says, until the next command.
pub type Notice = done(Text) | warning(Text) | refused(Text)

pub data App {
  editor: Editor,
  archive: Archive,
  page: Page = :floor,
  stride: Stride = :normal,
  zoom: Zoom = 0,
  dialog: Dialog? = none,
  notice: Notice? = none,
  has_quit: Bool = false,
}

pub fn App.new(take archive: Archive, take setup: Setup) -> App {
  proved require makes_sense(setup)

  App { editor: Editor.new(setup), archive }
}

pub fn App.is_saved(self) -> Bool { @archive.holds(@editor.setup) }

// A number in a command is a count of strides, places, decibels or zoom levels.
pub type Command =
  | show(Page)
  | open(Dialog)
  | edit_room
  | edit_selected
  | add_player(Instrument)
  | add_mic
  | add_screen
  | remove
  | select(Int)
  | move(right: Int, down: Int)
  | raise(Int)
  | turn(Int)
  | tilt(Int)
  | change_level(Int)
  | next_pattern
  | next_wanted
  | aim_at_wanted
  | take_suggested_turn
  | next_stride
  | zoom(Int)
  | undo
  | redo
  | save
  | quit
  | save_and_quit
  | discard_and_quit

// If the command is refused, the notice says why.
pub fn App.run(edit self, command: Command) {
  // No command quits with unsaved changes, except the one that discards them.
  claim if @has_quit and not old @has_quit { @is_saved() or command is :discard_and_quit }

  (@notice, @dialog) = (none, none)
  @attempt(command) catch refusal { @notice = :refused(refusal.message) }
}

fn App.attempt(edit self, command: Command) {
  (selected, stride) = (@editor.selected, @stride)
  match command {
    :show(page) => @page = page
    :open(dialog) => @dialog = dialog
    :edit_room => @dialog = :form(Form.new(@editor.setup, none))
    :edit_selected => @dialog = :form(Form.new(@editor.setup, @editor.selection()))
    :add_player(kind) => @editor.apply((edit draft) => placing.add_player(edit draft, kind))
    :add_mic => @editor.apply((edit draft) => placing.add_mic(edit draft, selected))
    :add_screen => @editor.apply((edit draft) => placing.add_screen(edit draft, selected))
    :remove => {
      @editor.remove_selected()
      @notice = :done("Removed. Press u to bring it back.")
    }
    :select(places) => @editor.select_next(places)
    :move(right, down) => @editor.change_selected((edit draft, item) => {
      edits.move_by(edit draft, item, right * stride.centimetres, down * stride.centimetres)
    })
    :raise(strides) => @editor.change_selected((edit draft, item) => {
      edits.raise_by(edit draft, item, strides * stride.centimetres)
    })
    :turn(strides) => @editor.change_selected((edit draft, item) => {
      edits.turn_by(edit draft, item, strides * stride.degrees)
    })
    :tilt(strides) => @editor.change_selected((edit draft, item) => {
      edits.tilt_by(edit draft, item, strides * stride.degrees)
    })
    :change_level(decibels) => @editor.change_selected((edit draft, item) => {
      edits.change_level(edit draft, item, decibels)
    })
    :next_pattern => @editor.change_selected(edits.next_pattern)
    :next_wanted => @editor.change_selected(edits.next_wanted)
    :aim_at_wanted => @editor.change_selected(edits.aim_at_wanted)
    :take_suggested_turn => @editor.change_selected(edits.take_suggested_turn)
    :next_stride => @stride = Stride.all[(Int(stride) + 1) % Stride.all.size]
    :zoom(levels) => if Zoom.of(@zoom + levels) is some(zoom) { @zoom = zoom }
    :undo => @editor.undo()
    :redo => @editor.redo()
    :save => _ = @save()
    :quit => if @is_saved() { @has_quit = true } else { @dialog = :save_before_quitting }
    // After a save that had to go elsewhere, the program stays open to say where.
    :save_and_quit => if @save() is :in_place { @has_quit = true }
    :discard_and_quit => @has_quit = true
  }
}

fn App.save(edit self) -> Saved {
  saved = @archive.save(@editor.setup) catch e {
    outcome = if @archive.may_hold(@editor.setup) {
      "The save didn't finish, but it may have replaced the old setup"
    } else {
      "Not saved"
    }

    fail refused("{outcome}: {e}{@kept_lines()}")
  }

  folder = @archive.folder.display()
  @notice = match saved {
    :in_place => :done("Saved in {folder}.{@kept_lines()}")
    :as_copy => :warning("Someone else's work is in that folder, so yours is now in {folder}.")
  }

  saved
}

// Each name has a line of its own, so that a long path can't cause it to be wrapped.
fn App.kept_lines(self) -> Text {
  @archive.kept.map(name => "\nThe old sheet is kept as {name}.").join("")
}

// The form stays open until all of it is accepted.
pub fn App.submit_form(edit self) {
  some(:form(form)) = copy @dialog else panic("no form is open")
  selected = @editor.selected
  @dialog = none
  @editor.apply((edit draft) => {
    form.fill_in(edit draft)
    selected
  }) catch refusal {
    @dialog = :form(Form { ..form, problem: refusal.message })
  }
}
