// micplot FOLDER
//
// Plans where players, microphones and screens stand in a recording room.
import cli
import io
import screen_io { ScreenIo }
import system
import terminal
import extra/term_ui as ui
import ./app { App, Notice }
import ./archive
import ./backlog { QueuedOutput, QueuedScreen }
import ./setup { Refusal }
import ./setup_file
import ./view
import ./warnings

// Plans a recording room's players, microphones and screens. The setup in FOLDER is recalled, or a
// new one is begun. Press ? for the keys.
data Options { folder: cli.File }

Options is cli.Cli { folder as "FOLDER" }

// Files are only read, or saved by the archive's own rules.
claim never uses files except [files.read, archive.Archive.save, archive.Archive.rescue]

// The view is never run without the rescue that follows it.
claim never uses run_view except [run_and_rescue]

// How long the program has to finish after a signal such as SIGTERM. A rescue takes a moment,
// and the rest lets a frozen terminal wake and be put back.
const time_to_stop = 8s

// The mouse is left to the terminal, for copying numbers. Esc and a quick second key are two keys.
const screen_options = ui.Options { uses_mouse: false, uses_alt: false }

// Runs the view until it ends. A signal ends it even if the terminal has frozen.
fn run_view(edit app: App, screen: terminal.Screen) -> ui.Ending {
  with Stdout = QueuedOutput {}, ScreenIo = screen.io(), ScreenIo = QueuedScreen {} {
    ui.run(edit app, screen_options, (edit draft, edit provider) => with ui.View = edit provider {
      view.show(edit draft)
    })
  }
}

// Putting the terminal back may block for good, so any rescue has to come before that.
fn run_and_rescue(edit app: App, screen: terminal.Screen) -> ui.Ending {
  // Unless the engineer quit, there's an attempt to keep any unsaved changes.
  claim result is :quit or App.rescue called
  claim before backlog.flush() { run_view returned :quit or App.rescue called }

  ending = run_view(edit app, screen)
  if ending is not :quit { app.rescue() }
  backlog.flush()
  ending
}

// Takes over the terminal, runs the view until it ends, and then puts the terminal back.
fn run_on_screen(edit app: App) -> ui.Ending {
  (ending, received) =
    terminal.full_screen(time_to_stop, screen => run_and_rescue(edit app, screen))

  // If a signal stopped the program, it exits by that signal once main has returned.
  if received is some(signal) { Signals.exit_with_signal(signal) }
  ending
}

fn report_rescue(app: App) {
  // Changes that didn't reach the disk are printed.
  claim app.is_saved() or Console.print(setup_file.encode(app.editor.setup)) called

  if not app.is_saved() { Console.print(setup_file.encode(app.editor.setup)) }
  if app.rescue_outcome is some(outcome) { io.print_error("micplot: {outcome}") }
}

fn main() -> u8 {
  // Unless the engineer quit, any changes that are still unsaved are printed.
  claim after run_on_screen(_) returned ending { ending is :quit or report_rescue called }
  claim after run_on_screen(_) failed _ { report_rescue called }

  // Whatever becomes of the setup, the folder's copies are looked for.
  claim after archive.recall(_) failed _ { archive.copies_in called }

  options = cli.read<Options>("micplot") catch e { return cli.report(e) }
  (folder, recalled) = archive.recall(options.folder.path()) catch e {
    reason: LogLine = match e {
      io.Error(problem) => "{problem}"
      Refusal(refusal) => "{system.unquoted_line(refusal.message)}"
    }

    Log.line("micplot: can't recall setup.json: {reason}")
    if warnings.of_copies(options.folder.path()) is some(warning) {
      io.print_error("micplot: {warning}")
    }

    return 1
  }

  var app = App.new(folder, recalled)
  app.notice = warnings.on_opening(app.archive, app.editor.setup).map(text => Notice.warning(text))
  ending = run_on_screen(edit app) catch e {
    report_rescue(app)
    return io.report(1, "micplot: can't use the terminal: {e}")
  }

  // Quitting asks about unsaved changes first.
  if ending is :quit {
    // After "save and quit", there was no time to read this on the screen.
    for name in app.archive.kept { io.print_error("micplot: the old sheet is kept as {name}") }
    return 0
  }

  report_rescue(app)
  130  // as a shell reports Ctrl-C
}
