// micplot FOLDER
//
// Plans where players, microphones and screens stand in a recording room.
import cli
import io
import screen_io { ScreenIo }
import system
import terminal
import extra/term_ui as ui
import ./app { App }
import ./archive
import ./setup { Refusal }
import ./setup_file
import ./view

// Plans a recording room's players, microphones and screens. The setup in FOLDER is recalled, or a
// new one is begun. Press ? for the keys.
data Options { folder: cli.File }

Options is cli.Cli { folder as "FOLDER" }

// Files are only read, or saved by the archive's own rules.
claim never uses files except [files.read, archive.Archive.save, archive.Archive.rescue]

// How long the program has to finish after a signal such as SIGTERM.
const time_to_stop = 5s

// The mouse is left to the terminal, for copying numbers. Esc and a quick second key are two keys.
const screen_options = ui.Options { uses_mouse: false, uses_alt: false }

// Takes over the terminal, runs the view until it ends, and then puts the terminal back.
fn run_on_screen(edit app: App) -> ui.Ending {
  (ending, received) = terminal.full_screen(time_to_stop, screen => with ScreenIo = screen.io() {
    ui.run(edit app, screen_options, (edit draft, edit provider) => with ui.View = edit provider {
      view.show(edit draft)
    })
  })

  // If a signal stopped the program, it exits by that signal once main has returned.
  if received is some(signal) { Signals.exit_with_signal(signal) }
  ending
}

// Keeps the changes that the engineer had no chance to save.
fn rescue(edit app: App) {
  // Unsaved changes are written to disk, or else printed.
  claim (old app).is_saved()
    or archive.Archive.rescue(_, (old app).editor.setup) returned _
    or Console.print(setup_file.encode((old app).editor.setup)) called

  if app.is_saved() { return }
  app.archive.rescue(app.editor.setup) catch e {
    Console.print(setup_file.encode(app.editor.setup))
    return io.print_error("micplot: can't save the setup, so it's printed above: {e}")
  }

  io.print_error("micplot: the unsaved changes are in {app.archive.folder.display()}")
}

fn main() -> u8 {
  // Unless the engineer quit, there's an attempt to keep any unsaved changes.
  claim after run_on_screen(_) returned ending { ending is :quit or rescue called }
  claim after run_on_screen(_) failed _ { rescue called }

  options = cli.read<Options>("micplot") catch e { return cli.report(e) }
  (folder, recalled) = archive.recall(options.folder.path()) catch e {
    reason: LogLine = match e {
      io.Error(problem) => "{problem}"
      Refusal(refusal) => "{system.unquoted_line(refusal.message)}"
    }

    return io.report(1, "micplot: can't recall setup.json: {reason}")
  }

  var app = App.new(folder, recalled)
  app.warn_on_opening()
  ending = run_on_screen(edit app) catch e {
    rescue(edit app)
    return io.report(1, "micplot: can't use the terminal: {e}")
  }

  // Quitting asks about unsaved changes first.
  if ending is :quit {
    // After "save and quit", there was no time to read this on the screen.
    for name in app.archive.kept { io.print_error("micplot: the old sheet is kept as {name}") }
    return 0
  }

  rescue(edit app)
  130  // as a shell reports Ctrl-C
}
