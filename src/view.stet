// What the screen shows, and what each key does.
import extra/term_ui as ui
import ./geometry { metres }
import ./setup { Setup }

pub fn show(edit setup: Setup) {
  title = "{metres(setup.room.width)} × {metres(setup.room.depth)} m"
  ui.panel(title, height: :fill, () => {
    for player in setup.players { ui.label("{player.name}, {player.loudness} dB") }
  })

  if ui.is_pressed(:char('q'), help: "quit") { ui.quit() }
  ui.key_help()
}
