// The screen: one of three pages, a line of hints and any dialog.
import extra/term_ui as ui
import extra/tui { Style }
import ./app { App, Page }
import ./details
import ./floor
import ./geometry { metres }
import ./keys
import ./placing { Instrument }
import ./reports
import ./setup { Item }
import ./styles { faint }

const bold = Style { bold: true }

// This runs several times for each key, so it changes the state only inside a handler.
pub fn show(edit app: App) {
  ui.intercept_keys(event => {
    :key(key, mods) = event else return false
    if app.dialog is not none { return false }
    app.run(keys.command(app.page, key, mods) else return false)
    true
  })

  heading(app)
  match app.page {
    :floor => floor_page(app)
    :leaks => reports.leak_page(app.editor.setup)
    :channels => reports.channel_page(app.editor.setup)
  }

  status_line(app)

  match app.dialog {
    some(:instruments) => instrument_dialog(edit app)
    some(:help) => help_dialog(edit app)
    some(:form(_)) => form_dialog(edit app)
    some(:save_before_quitting) => quit_dialog(edit app)
    none => {}
  }

  if app.has_quit { ui.quit() }
}

fn heading(app: App) {
  setup = app.editor.setup
  ui.row(gap: 2, () => {
    ui.label(setup.title, style: bold, width: :fill)
    if not app.is_saved() { ui.label("unsaved (s)", style: Style { color: :yellow }) }
    ui.label("{metres(setup.room.width)} × {metres(setup.room.depth)} m")
    ui.row(() => {
      for page in Page.all {
        ui.label(" {page.title} ", style: Style { reverse: page == app.page })
      }
    })
  })
}

fn floor_page(app: App) {
  (setup, selected) = (app.editor.setup, app.editor.selected)
  ui.row(height: :fill, gap: 1, () => {
    ui.canvas((edit frame) => floor.draw(edit frame, setup, selected, app.zoom))
    ui.column(width: :fixed(30), () => details.show(setup, selected))
  })
}

table hints(page: Page, selected: Item?) -> Str {
  :floor | none             => "p add a player  r set up the room"
  :floor | some(:player(_)) => "←↑↓→ move  +- loudness  m add its mic  Enter edit  Tab next"
  :floor | some(:mic(_))    => "←↑↓→ move  [] turn  c pattern  w player  Enter edit  Tab"
  :floor | some(:screen(_)) => "←↑↓→ move  [] turn  +- loss  Enter edit  Tab next"
  _      | _                => "arrows scroll  1 back to the floor"
}

fn status_line(app: App) {
  match app.notice {
    some(:done(message)) => ui.text(message, style: Style { color: :green })
    some(:warning(message) | :refused(message)) =>
      ui.text(message, style: Style { color: :red, bold: true })
    none => ui.row(gap: 2, () => {
      ui.label(hints(app.page, app.editor.selected), style: faint, width: :fill)
      ui.label("f {app.stride.centimetres} cm {app.stride.degrees}°  ? help", style: faint)
    })
  }
}

fn instrument_dialog(edit app: App) {
  ui.dialog("instruments", "Add a player", width: :fixed(32), () => {
    for kind in Instrument.all {
      ui.label(" {kind.key}  {kind.label.pad_end(16)}{"{kind.loudness}".pad_start(4)} dB")
      if ui.is_pressed(:char(kind.key)) { app.run(:add_player(kind)) }
    }

    ui.label(" Esc cancel", style: faint)
    if ui.is_pressed(:escape) { app.dialog = none }
  })
}

fn help_dialog(edit app: App) {
  ui.dialog("help", "Keys", width: :fixed(74), () => {
    for (names, meaning) in keys.help {
      ui.row(padding: (1, 0), () => {
        ui.label(names, style: bold, width: :fixed(17))
        ui.label(meaning)
      })
    }

    ui.label(" Esc close", style: faint)
    for key in [tui.Key.escape, :enter, :char('?'), :char('q')] {
      if ui.is_pressed(key) { app.dialog = none }
    }
  })
}

fn quit_dialog(edit app: App) {
  ui.dialog("quit", "Save before quitting?", width: :fixed(44), () => {
    ui.label(" s save   d discard   Esc keep working")
    if ui.is_pressed(:char('s')) { app.run(:save_and_quit) }
    if ui.is_pressed(:char('d')) { app.run(:discard_and_quit) }
    if ui.is_pressed(:escape) { app.dialog = none }
  })
}

table form_title(item: Item?) -> Str {
  none             => "Room"
  some(:player(_)) => "Player"
  some(:mic(_))    => "Microphone"
  some(:screen(_)) => "Screen"
}

fn form_dialog(edit app: App) {
  var is_submitted = false, is_canceled = false
  if edit app.dialog is some(:form(form)) {
    ui.dialog("form", form_title(form.item), width: :fixed(64), () => {
      for edit entry in form.entries {
        ui.row(gap: 1, padding: (1, 0), () => {
          style = Style { reverse: ui.has_focus(entry.field.name) }
          ui.label("{entry.field.label} {entry.field.unit}", style: style, width: :fixed(19))
          if ui.text_input(entry.field.name, edit entry.text) { is_submitted = true }
        })
      }

      ui.label(" {form.problem}", style: Style { color: :red, bold: true })
      ui.label(" ↑↓ choose  Ctrl-U clear  Enter accept  Esc cancel", style: faint)
      is_canceled = ui.is_pressed(:escape)
    })
  }

  if is_submitted { app.submit_form() }
  if is_canceled { app.dialog = none }
}
