// Runs the interface so that an interruption doesn't lose unsaved changes. In order:
//
// 1. The view runs until the engineer quits, or Ctrl-C, a signal or a closed terminal ends it.
// 2. Unless the engineer quit, any unsaved changes are written to disk.
// 3. The terminal is put back. A frozen one may block this for good, so it has to follow step 2.
// 4. The engineer is told where the changes are. If they aren't on disk, they're printed.
import io
import screen_io { ScreenIo }
import system
import terminal
import extra/term_ui as ui
import ./app { App }
import ./archive { Archive }
import ./backlog { QueuedOutput, QueuedScreen }
import ./setup_file
import ./view

// How long the program has to finish after a signal such as SIGTERM. A rescue takes a moment,
// and the rest lets a frozen terminal wake and be put back.
const time_to_stop = 8s

// The mouse is left to the terminal, for copying numbers. Esc and a quick second key are two keys.
const screen_options = ui.Options { uses_mouse: false, uses_alt: false }

// What came of step 2.
type Outcome = not_tried | written | failed(io.Error)

// Takes all four steps. If it fails, the terminal couldn't be taken over or put back.
pub fn run_interface(edit app: App) -> ui.Ending {
  // Unless the engineer quit, any changes that are still unsaved are printed.
  claim (succeeds and result is :quit) or report called

  // They're printed only after the full screen has been left, so that they stay in view.
  claim before report(_, _) {
    terminal.full_screen returned _ or terminal.full_screen failed _
  }

  var outcome = Outcome.not_tried
  (ending, received) = terminal.full_screen(time_to_stop, screen => {
    run_and_rescue(edit app, edit outcome, screen)
  }) catch e {
    report(app, outcome)
    fail e
  }

  // If a signal stopped the program, it exits by that signal once main has returned.
  if received is some(signal) { Signals.exit_with_signal(signal) }
  if ending is not :quit { report(app, outcome) }
  ending
}

// Takes steps 1 and 2, and begins 3. The outcome isn't a result, since it's still needed if the
// rest of step 3 fails.
fn run_and_rescue(edit app: App, edit outcome: Outcome, screen: terminal.Screen) -> ui.Ending {
  // Unless the engineer quit, there's an attempt to keep any unsaved changes.
  claim result is :quit or write_unsaved called
  claim before backlog.flush() { run_view returned :quit or write_unsaved called }

  ending = run_view(edit app, screen)
  if ending is not :quit { outcome = write_unsaved(edit app) }
  backlog.flush()
  ending
}

// Step 1. Output is queued, so that a signal ends the view even if the terminal has frozen.
fn run_view(edit app: App, screen: terminal.Screen) -> ui.Ending {
  with Stdout = QueuedOutput {}, ScreenIo = screen.io(), ScreenIo = QueuedScreen {} {
    ui.run(edit app, screen_options, (edit draft, edit provider) => with ui.View = edit provider {
      view.show(edit draft)
    })
  }
}

// Step 2. It works after a signal too.
fn write_unsaved(edit app: App) -> Outcome {
  claim (old app).is_saved() or Archive.rescue(_, old app.editor.setup) called

  // They count as saved only if they were written, so that otherwise they're printed.
  claim app.editor.setup == old app.editor.setup
  claim not app.is_saved() or (old app).is_saved() or Archive.rescue(_, app.editor.setup) returned _

  if app.is_saved() { return :not_tried }
  as_cleanup(() => app.archive.rescue(app.editor.setup)) catch e { return :failed(e) }
  :written
}

// Step 4.
fn report(app: App, outcome: Outcome) {
  // Changes that didn't reach the disk are printed.
  claim app.is_saved() or Console.print(setup_file.encode(app.editor.setup)) called

  if not app.is_saved() {
    Console.print(setup_file.encode(app.editor.setup))
    if outcome is :failed(problem) {
      io.print_error("micplot: can't save the setup, so it's printed above: {problem}")
    }
  } else if outcome is :written {
    io.print_error("micplot: the unsaved changes are in {app.archive.folder.display()}")
  }
}
