import io
import sim
import system { FakeDisk }
import ./samples { trio }

with Fs, Disk, FileInfo, FileControl = FakeDisk.new()

fn store(setup: Setup) {
  var folder = archive.recall("band").0
  _ = folder.save(setup)
}

// Recalls the trio from its folder, and turns the drums up.
fn with_a_change() -> App {
  store(trio())
  (folder, recalled) = archive.recall("band")
  var app = App.new(folder, recalled)
  app.run(:change_level(1))
  app
}

fn App.says(self, phrase: Str) -> Bool {
  @notice is some(:done(message) | :warning(message) | :refused(message))
    and message.contains(phrase)
}

test "a save that goes elsewhere at the second try still stays open to say where" {
  var app = with_a_change()
  store(Setup { ..trio(), title: "Theirs" })
  Fs.max_file_size = 100
  app.run(:save)
  expect app.says("Not saved")

  Fs.max_file_size = 1_000_000
  app.run(:save_and_quit)
  expect not app.has_quit and app.says("yours is now in {app.archive.folder.display()}")
  expect app.notice is some(:warning(_))
  expect archive.recall(app.archive.folder).1 == app.editor.setup
}

test "a save doesn't say \"Not saved\" if only a sheet didn't fit, since the old setup is gone" {
  var app = with_a_change()
  Fs.max_file_size = 3000
  app.run(:save_and_quit)
  expect archive.recall("band").1 == app.editor.setup
  expect not app.has_quit and app.says("floor-plot.svg") and not app.says("Not saved")
}

test "whatever the disk does, what's said of a save is true" {
  var app = with_a_change()
  is_edited = each(false, true)
  if is_edited { io.save("band/channels.csv", "Gains") }
  simulate(() => app.run(:save))

  // An edit that's no longer in its sheet can be found by the message.
  is_named = app.says("kept as channels-kept-1.csv")
  if is_named { expect io.read_text("band/channels-kept-1.csv") == "Gains" }
  if is_edited and not is_named { expect io.read_text("band/channels.csv") == "Gains" }

  (folder, recalled) = archive.recall("band")
  if app.says("Not saved") { expect recalled == trio() }
  if app.notice is some(:done(_)) {
    expect recalled == app.editor.setup and not folder.has_stale_sheets(recalled)
  } else {
    expect app.notice is some(:refused(_)) and not app.is_saved()
  }
}

test "a sheet that can't be read or kept isn't replaced, and nor is the setup" {
  var app = with_a_change()
  io.save("band/channels.csv", "Gains ".repeat(10_000))
  before = copy Fs.files
  if each(true, false) { Fs.denied = ["band/channels.csv"] } else { Fs.max_file_size = 50_000 }
  app.run(:save_and_quit)
  expect not app.has_quit and app.says("Not saved") and app.says("band/channels")
  expect Fs.files == before
}

test "a save that fails still names the sheet that it kept" {
  var app = with_a_change()
  io.save("band/channels.csv", "Gains")
  Fs.max_file_size = 3000
  app.run(:save)
  expect app.says("didn't finish") and app.says("kept as channels-kept-1.csv")
}
