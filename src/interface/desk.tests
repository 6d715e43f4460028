// Drives the interface with no terminal, and reads its screen back.
import extra/term_ui as ui
import extra/tui
import /src/app { App }
import /src/archive
import /src/setup { Setup }
import /src/view

pub data Desk { app: App, session: ui.Session = ui.Session.new((80, 24)) }

pub fn Desk.new(take band: Setup) -> Desk { Desk { app: App.new(archive.recall("band").0, band) } }

pub fn Desk.render(edit self) -> tui.Frame {
  @session.render((edit provider) => with ui.View = edit provider { view.show(edit @app) })
}

// Types these keys, and returns the text on the screen.
pub fn Desk.press(edit self, typed: Str) -> Text {
  @session.send_keys(typed)
  @render().text()
}

// Returns whether some row of the screen has these words, however they're spaced.
pub fn shows(screen: Str, phrase: Str) -> Bool {
  screen.lines().any(line => line.words().list().join(" ").contains(phrase))
}

// Returns the rows between the heading and the status line, from this column on. Blank rows are
// left out, and words have one space between them.
pub fn rows_of(screen: Str, first_column: Size = 0) -> List<Text> {
  lines = screen.lines()
  lines[1..lines.size - 1]
    .map(line => {
      var kept = "", column = 0
      for char in line.chars {
        if column >= first_column { kept.push_char(char) }
        column += tui.display_width("{char}")
      }

      kept.words().list().join(" ")
    })
    .filter(row => row != "")
}

// Returns the rows of the panel that's beside the plot.
pub fn panel_of(screen: Str) -> List<Text> { rows_of(screen, first_column: 50) }
