// micplot FOLDER
//
// Plans where players, microphones and screens stand in a recording room.
import cli
import io
import system
import ./app { App, Notice }
import ./archive
import ./rescue
import ./setup { Refusal }
import ./warnings

// Plans a recording room's players, microphones and screens. The setup in FOLDER is recalled, or a
// new one is begun. Press ? for the keys.
data Options { folder: cli.File }

Options is cli.Cli { folder as "FOLDER" }

// Files are only read, or saved by the archive's own rules.
claim never uses files except [files.read, archive.Archive.save, archive.Archive.rescue]

// The view is never run without the rescue that follows it, or the report that follows that.
claim never uses rescue.run_view except [rescue.run_and_rescue]
claim never uses rescue.run_and_rescue except [rescue.run_interface]

fn main() -> u8 {
  // Whatever becomes of the setup, the folder's copies are looked for.
  claim after archive.recall(_) failed _ { archive.copies_in called }

  options = cli.read<Options>("micplot") catch e { return cli.report(e) }
  (folder, recalled) = archive.recall(options.folder.path()) catch e {
    reason: LogLine = match e {
      io.Error(problem) => "{problem}"
      Refusal(refusal) => "{system.unquoted_line(refusal.message)}"
    }

    Log.line("micplot: can't recall setup.json: {reason}")
    if warnings.of_copies(options.folder.path()) is some(warning) {
      io.print_error("micplot: {warning}")
    }

    return 1
  }

  var app = App.new(folder, recalled)
  app.notice = warnings.on_opening(app.archive, app.editor.setup).map(text => Notice.warning(text))
  ending = rescue.run_interface(edit app) catch e {
    return io.report(1, "micplot: can't use the terminal: {e}")
  }

  if ending is not :quit { return 130 }  // as a shell reports Ctrl-C

  // After "save and quit", there was no time to read this on the screen.
  for name in app.archive.kept { io.print_error("micplot: the old sheet is kept as {name}") }
  0
}
