import sim
import system { FakeDisk }
import tasks
import ./samples { quartet, trio }

with Fs, Disk, FileInfo, FileControl = FakeDisk.new()

fn titled(title: Str) -> Setup { Setup { ..trio(), title } }

fn opened() -> Archive { recall("band").0 }

fn save_anew(title: Str) {
  var archive = opened()
  _ = archive.save(titled(title))
}

test "a new folder is empty until it's saved, and then recalls the last save" {
  var archive = opened()
  expect archive.holds(new_setup()) and Fs.files.is_empty()
  expect archive.save(titled("First")) == :in_place and archive.save(trio()) == :in_place
  expect archive.holds(trio()) and recall("band").1 == trio()
}

test "someone else's save is left alone, and later saves go on in the copy" {
  var mine = opened()
  save_anew("Theirs")
  expect mine.save(titled("Mine")) == :as_copy and mine.save(titled("Mine again")) == :in_place
  expect recall("band").1.title == "Theirs" and recall("band/copy-1").1.title == "Mine again"
}

test "three runs that save at once all keep their work" {
  archive = opened()
  simulate(only: [], () => {
    _ = tasks.map(["A", "B", "C"], title => {
      var own = copy archive
      own.save(titled(title))
    })
  })

  titles = [recall("band").1.title, recall("band/copy-1").1.title, recall("band/copy-2").1.title]
  expect titles.sorted() == ["A", "B", "C"]
}

test "a rescue never replaces a saved setup" {
  var archive = opened()
  archive.rescue(titled("First"))
  archive.rescue(titled("Second"))
  expect recall("band").1.title == "First" and recall("band/copy-1").1.title == "Second"
}

test "whatever the disk does, the old setup or the new one is recalled, and saving again works" {
  save_anew("Old")
  var archive = opened()
  simulate(() => {
    _ = archive.save(titled("New")) catch _ {}
  })

  was_saved = archive.holds(titled("New"))
  Disk.restart(Sim.below(9))

  recalled = recall("band").1
  expect recalled == titled("New") or (recalled == titled("Old") and not was_saved)
  if was_saved { expect not archive.has_stale_sheets(recalled) }
  expect archive.save(titled("Newer")) == :in_place
}

test "another program's channel list isn't replaced" {
  io.make_folders("band")
  io.save("band/channels.csv", "theirs")
  var archive = opened()
  expect archive.save(trio()) == :as_copy and io.read_text("band/channels.csv") == "theirs"
}

test "three runs that are interrupted at once all keep their work" {
  archive = opened()
  simulate(only: [], () => {
    _ = tasks.map(["A", "B", "C"], title => {
      var own = copy archive
      own.rescue(titled(title))
    })
  })

  titles = [recall("band").1.title, recall("band/copy-1").1.title, recall("band/copy-2").1.title]
  expect titles.sorted() == ["A", "B", "C"]
}

test "a copy doesn't replace what another run is saving under the same name" {
  archives = [opened(), recall("band/copy-1").0]
  save_anew("Theirs")
  simulate(only: [], () => {
    folders = tasks.map([0, 1], run => {
      var own = copy archives[run]
      _ = own.save(titled("Run {run}"))
      copy own.folder
    })

    expect folders.map(folder => copy recall(folder).1.title) == ["Run 0", "Run 1"]
  })
}

test "a setup that can't be read isn't taken for a missing one" {
  var archive = opened()
  io.make_folders("band/setup.json")
  expect recall("band") fails io.Error { .. }
  expect archive.save(trio()) fails io.Error { .. }
  expect not archive.holds(trio()) and Fs.files.is_empty()
}

test "either sheet is stale if it's missing or changed" {
  save_anew("Old")
  (archive, recalled) = recall("band")
  expect not archive.has_stale_sheets(recalled)
  sheet: Path = "band/{each("channels.csv", "floor-plot.svg")}"
  if each(true, false) { io.remove(sheet) } else { io.save(sheet, "by hand") }
  expect archive.has_stale_sheets(recalled)
}

test "each save writes the whole of both sheets for that setup" {
  save_anew("Old")
  var archive = opened()
  _ = archive.save(quartet())
  expect io.read_text("band/channels.csv") == channel_sheet.encode(quartet())
  expect io.read_text("band/floor-plot.svg") == plot_sheet.encode(quartet())
  expect recall("band").1 == quartet()
}

test "someone else's plot isn't replaced, in the folder or in a copy's" {
  io.make_folders("band/copy-1")
  io.save("band/floor-plot.svg", "theirs")
  io.save("band/copy-1/floor-plot.svg", "theirs too")
  var archive = opened()
  if each(true, false) { _ = archive.save(trio()) } else { archive.rescue(trio()) }
  expect io.read_text("band/floor-plot.svg") == "theirs"
  expect io.read_text("band/copy-1/floor-plot.svg") == "theirs too"
  expect recall("band/copy-2").1 == trio()
}

test "if someone puts an earlier setup back, it isn't replaced" {
  var mine = opened()
  _ = mine.save(titled("First"))
  _ = mine.save(titled("Second"))
  save_anew("First")
  expect mine.save(titled("Third")) == :as_copy and recall("band").1.title == "First"
}

test "a save that fails after replacing the file doesn't take it for someone else's" {
  save_anew("Old")
  var archive = opened()
  simulate(() => {
    _ = archive.save(titled("New")) catch _ {}
  })

  expect archive.save(titled("Newer")) == :in_place and recall("band").1 == titled("Newer")
}

test "a rescue keeps the work while another run is stuck in its save" {
  save_anew("Old")
  var archive = opened()
  _stuck = io.lock("band/")
  archive.rescue(titled("Mine"))
  expect recall("band").1.title == "Old" and recall("band/copy-1").1.title == "Mine"
}

// After a signal, the program has only a few seconds left.
test "whatever is in the folder and whoever has it locked, a rescue keeps the work at once" {
  var archive = opened(), locks = List<io.Lock>(), theirs = List<Path>()
  folders: List<Path> = ["band", "band/copy-1"]
  for folder in folders {
    if each(false, true) {
      var other = recall(folder).0
      _ = other.save(titled("Theirs"))
      theirs.push(folder)
    }

    if each(false, true) {
      io.make_folders(folder)
      locks.push(io.lock("{folder}/"))
    }
  }

  started = Clock.monotonic()
  archive.rescue(titled("Mine"))
  expect Clock.monotonic() - started < 1s
  expect recall(archive.folder).1.title == "Mine"
  expect theirs.all(folder => recall(folder).1.title == "Theirs")
}

// Two of these differ only in their titles, and so have the same channel list.
type Band = trio | retitled | quartet

table Band.setup(self) -> Setup {
  :trio     => trio()
  :retitled => titled("Retitled")
  :quartet  => quartet()
}

// The sheets as the ticket names them, apart from the program's own table.
table Paper | file: Str        | kept_as: Str {
  list      | "channels.csv"   | "channels-kept-N.csv"
  plot      | "floor-plot.svg" | "floor-plot-kept-N.svg"
}

fn Paper.kept(self, number: Int) -> Text { @kept_as.replace("N", "{number}") }

table Paper.printed(self, setup: Setup) -> List<u8> {
  :list | _ => channel_sheet.encode(setup).into_bytes()
  :plot | _ => plot_sheet.encode(setup).into_bytes()
}

type KeptNumber = Int where 1 <= it <= 4

// All but the first two are done by hand.
type Step =
  | save(Band)
  | reopen
  | add_to(Paper, List<u8>)
  | overwrite(Paper, List<u8>)
  | put_back(Paper, Band)
  | delete(Paper)
  | take_name(Paper, KeptNumber)
  | free_name(Paper, KeptNumber)

type Steps = List<Step> where it.size <= 20

// What the files should be once `setup` is saved over `replaced`.
fn after_saving(
  take files: Map<Text, List<u8>>,
  replaced: Setup,
  setup: Setup,
) -> Map<Text, List<u8>> {
  for paper in Paper.all {
    path = "band/{paper.file}"
    if copy files.get(path) is some(there)
        and there != paper.printed(replaced)
        and there != paper.printed(setup) {
      var number = 1
      while files.has("band/{paper.kept(number)}") { number += 1 }
      files["band/{paper.kept(number)}"] = there
    }

    files[path] = paper.printed(setup)
  }

  files["band/setup.json"] = setup_file.encode(setup).into_bytes()
  files
}

test "whatever is done by hand between saves, each keeps just what it should" (steps: Steps) {
  var archive = opened(), replaced = trio()
  _ = archive.save(replaced)
  for step in steps + [:save(:trio)] {
    match step {
      :save(band) => {
        expected = after_saving(Fs.files, replaced, band.setup())
        expect archive.save(band.setup()) == :in_place and Fs.files == expected
        replaced = band.setup()
      }
      :reopen => archive = opened()
      :add_to(paper, bytes) => {
        path: Path = "band/{paper.file}"
        io.save(path, (read_if_there(path) else []) + bytes)
      }
      :overwrite(paper, bytes) => io.save("band/{paper.file}", bytes)
      :put_back(paper, band) => io.save("band/{paper.file}", paper.printed(band.setup()))
      :delete(paper) => io.remove("band/{paper.file}")
      :take_name(paper, number) => io.save("band/{paper.kept(number)}", "mine")
      :free_name(paper, number) => io.remove("band/{paper.kept(number)}")
    }
  }
}

// Saves a setup, and then writes over both its sheets.
fn opened_and_edited() -> Archive {
  save_anew("Old")
  archive = opened()
  for paper in Paper.all { io.save("band/{paper.file}", "My {paper.name}") }
  archive
}

// Returns whether each edit is whole, in its sheet or in a kept one.
fn has_both_edits() -> Bool {
  Paper.all.all(paper => {
    [Text(paper.file), paper.kept(1), paper.kept(2)].any(name => {
      Fs.files.get("band/{name}") is some(bytes) and bytes == "My {paper.name}".bytes
    })
  })
}

test "whatever the disk does, edits outlast a save and the next" {
  var archive = opened_and_edited()
  simulate(() => {
    _ = archive.save(quartet()) catch _ {}
  })

  expect has_both_edits()
  _ = archive.save(trio())
  Disk.restart(Sim.below(9))
  expect has_both_edits()
}

test "wherever the power is cut, edits outlast a save and the next" {
  var archive = opened_and_edited()
  changes = each(0..=40)
  Disk.power_loss_after = changes
  _ = archive.save(quartet()) catch _ {}
  if changes == 40 { expect archive.holds(quartet()) }  // So no step is left out.

  Disk.restart(each(0..10))
  expect has_both_edits()
  save_anew("Next")
  expect has_both_edits()
}

test "after a save that changed nothing on the disk, the next keeps no sheet" {
  save_anew("Old")
  var archive = opened()
  Fs.max_file_size = 100
  expect archive.save(quartet()) fails io.Error { .. }
  Fs.max_file_size = 1_000_000
  expect archive.save(titled("New")) == :in_place and Fs.files.size == 3
}

test "a sheet that's left by a save that was cut short is kept" {
  save_anew("Old")
  var archive = opened()
  Fs.max_file_size = 3000
  expect archive.save(quartet()) fails io.Error { .. }
  Fs.max_file_size = 1_000_000
  expect archive.save(trio()) == :in_place and Fs.files.size == 4
  expect io.read_text("band/floor-plot-kept-1.svg") == plot_sheet.encode(titled("Old"))
}

test "a folder doesn't leave its name free for a kept sheet" {
  var archive = opened_and_edited()
  io.make_folders("band/channels-kept-1.csv")
  _ = archive.save(trio())
  expect io.read_text("band/channels-kept-2.csv") == "My list"
}

test "two runs that save the same setup at once keep each edit once" {
  archive = opened_and_edited()
  simulate(only: [], () => {
    _ = tasks.map([0, 1], _ => {
      var own = copy archive
      own.save(titled("Old"))
    })
  })

  expect has_both_edits() and Fs.files.size == 5
}

test "copies are in the order of their numbers, however those are written" {
  names: List<Text> = ["copy-0", "copy-009", "copy-10", "copy-{"9".repeat(30)}"]
  for name in names { Fs.files["band/{name}/setup.json"] = [] }
  expect copies_in("band") == names
}

test "a copy that can't be looked into still counts" {
  Fs.files["band/copy-1/setup.json"] = []
  Fs.denied = ["band/copy-1/setup.json"]
  expect copies_in("band") == ["copy-1"]
}

test "a link isn't taken for a copy" {
  Fs.files["band/copy-1/setup.json"] = []
  targets: List<Path> = ["copy-1", "copy-2", "../nowhere"]
  file_details.make_symlink(targets[each(0..3)], "band/copy-2")
  expect copies_in("band") == ["copy-1"]
}
