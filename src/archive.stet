// The folder that holds one setup, and the sheets that are made from it.
import file_details
import io
import ./channel_sheet
import ./placing { new_setup }
import ./plot_sheet
import ./setup { Setup, makes_sense }
import ./setup_file

pub type Archive {
  pub readonly folder: Path,
  // What the folder holds, or the empty setup if it's new. It's none after a save has failed.
  saved: Setup?,
  // The setup file as this run last read or wrote it, and as each save since then has tried to.
  known_files: List<List<u8>>,
  // The names under which the latest save kept sheets, even if it went on to fail.
  pub readonly kept: List<Text> = [],
}

// How long to wait for another run's save.
const lock_wait = 5s

table Sheet    | stem: Str    | extension: Str {
  channel_list | "channels"   | "csv"
  floor_plot   | "floor-plot" | "svg"
}

fn Sheet.kept_name(self, number: Int) -> Text { "{@stem}-kept-{number}.{@extension}" }

fn Sheet.contents(self, setup: Setup) -> Text {
  match self {
    :channel_list => channel_sheet.encode(setup)
    :floor_plot => plot_sheet.encode(setup)
  }
}

fn setup_path(folder: Path) -> Path { "{folder}/setup.json" }

fn sheet_path(folder: Path, sheet: Sheet) -> Path { "{folder}/{sheet.stem}.{sheet.extension}" }

fn file_in(folder: Path, name: Str) -> Path { "{folder}/{name}" }

fn read_if_there(path: Path) -> List<u8>? {
  // A file that can't be read isn't taken for a missing one.
  claim if succeeds and result is none { io.read(path) failed io.Error { reason: :missing, .. } }
  claim if succeeds and result is some(bytes) { io.read(path) returned bytes }

  io.read(path) catch io.Error { reason: :missing, .. } { return none }
}

// A folder that has no setup yet gives an empty one, and isn't touched until it's saved.
pub fn recall(folder: Path) -> (Archive, Setup) {
  claim if succeeds { makes_sense(result.1) }

  bytes = read_if_there(setup_path(folder))
    else return (Archive { folder, saved: new_setup(), known_files: [] }, new_setup())

  setup = setup_file.decode(bytes)
  (Archive { folder, saved: setup, known_files: [bytes] }, setup)
}

pub fn Archive.holds(self, setup: Setup) -> Bool { @saved == some(setup) }

pub fn Archive.has_assumed_heights(self) -> Bool {
  @known_files.any(bytes => setup_file.is_from_before_heights(bytes))
}

// A save that fails may have got as far as the setup file. This is false only if it's known not to.
pub fn Archive.may_hold(self, setup: Setup) -> Bool {
  found = read_if_there(setup_path(@folder)) catch _ { return true }
  found == some(setup_file.encode(setup).into_bytes())
}

// Returns whether a saved setup's sheets are missing or differ, as after a save that was cut short.
pub fn Archive.has_stale_sheets(self, setup: Setup) -> Bool {
  if @known_files.is_empty() { return false }
  Sheet.all.any(sheet => {
    read_if_there(sheet_path(@folder, sheet)) != some(sheet.contents(setup).into_bytes())
  })
}

// Returns the names of the subfolders that hold copies, with the highest number last.
pub fn copies_in(folder: Path) -> List<Text> {
  names = io.list_names(folder) catch io.Error { reason: :missing | :not_folder, .. } { return [] }
  names.filter(name => is_copy(folder, name)).sorted_by(name => {
    // A number may be too long for an Int.
    digits = name[name.skip("copy-".size, "0")..]
    (digits.size, digits)
  })
}

fn is_copy(folder: Path, name: Str) -> Bool {
  digits = name.strip_prefix("copy-") else return false
  if digits.is_empty() or not digits.bytes.all(byte => byte.is_digit()) { return false }

  // A subfolder that can't be looked into may still have work in it. A link isn't a subfolder.
  path = file_in(folder, name)
  details = file_details.metadata(path, follow: false) catch _ { return true }
  if details?.kind is not some(:folder) { return false }
  io.exists(setup_path(path)) catch _ { true }
}

// `as_copy` means that someone else's work was in the way, so the archive is now a new subfolder.
pub type Saved = in_place | as_copy

pub fn Archive.save(edit self, setup: Setup) -> Saved {
  // It writes only in a folder where it has just found nobody else's work, or no setup at all.
  claim never uses files except [files.read, io.make_folders, io.lock, Archive.write]
  claim before Archive.write(archive, _) {
    (last Archive.has_unseen_work(checked) returned false and checked.folder == archive.folder)
      or (last io.exists(path) returned false and path == setup_path(archive.folder))
  }

  // If it succeeds, this setup has been written.
  claim if succeeds { Archive.write(_, setup) returned _ }
  claim if succeeds { @holds(setup) }

  // Later saves go to another folder only if this one says so.
  claim (succeeds and result is :as_copy) or @folder == old @folder

  @kept.clear()
  io.make_folders(@folder)
  _lock = io.lock("{@folder}/", lock_wait)
  if @has_unseen_work() {
    @write_copy(setup)
    return :as_copy
  }

  @write(setup)
  :in_place
}

// Keeps changes that the engineer never chose to save, without replacing the setup that they did.
pub fn Archive.rescue(edit self, setup: Setup) {
  // It writes only in a folder where it has found no setup at all.
  claim never uses files except [files.read, io.make_folders, io.lock, Archive.write]
  claim before Archive.write(archive, _) {
    any io.exists(path) returned false { path == setup_path(archive.folder) }
  }

  claim if succeeds { Archive.write(_, setup) returned _ }

  // After a signal, there's no time to wait for another run's save.
  io.make_folders(@folder)
  _lock = io.lock("{@folder}/", 0s) catch io.Error { reason: :busy, .. } {
    return @write_copy(setup)
  }

  if io.exists(setup_path(@folder)) or @has_unseen_work() {
    @write_copy(setup)
  } else {
    @write(setup)
  }
}

fn Archive.has_unseen_work(self) -> Bool {
  // A setup file counts as seen only if it's one that this run has read or written.
  claim if succeeds and not result {
    any read_if_there(path) returned found {
      path == setup_path(@folder)
        and (found is none or (found is some(bytes) and @known_files.has(bytes)))
    }
  }

  if read_if_there(setup_path(@folder)) is some(bytes) { return not @known_files.has(bytes) }

  // The setup is always written first, so a sheet that's here without one isn't this program's.
  Sheet.all.any(sheet => io.exists(sheet_path(@folder, sheet)))
}

// The archive moves to the copy only once that's whole.
fn Archive.write_copy(edit self, setup: Setup) {
  var number = 1
  loop {
    folder: Path = "{@folder}/copy-{number}"
    number += 1
    if io.exists(folder) { continue }

    // Another run may have been started on this very folder, and that run takes only its lock.
    io.make_folders(folder)
    _lock = io.lock("{folder}/", lock_wait)
    if io.exists(setup_path(folder)) { continue }
    var moved = Archive { folder, saved: none, known_files: [] }
    moved.write(setup)
    self = moved
    return
  }
}

fn Archive.write(edit self, setup: Setup) {
  // The setup counts as saved only once its own text is in the folder's setup file.
  claim @holds(setup) == succeeds
  claim if succeeds {
    any io.save(path, contents, _) returned _ {
      path == setup_path(@folder) and contents == setup_file.encode(setup).bytes
    }
  }

  // It replaces nothing but the setup file and the two sheets, in the folder that was looked at.
  claim never uses files except [files.read, io.save, io.save_new]
  claim @folder == old @folder
  claim before io.save(path, contents, _) {
    (path == setup_path(old @folder) and contents == setup_file.encode(setup).bytes)
      or path == sheet_path(old @folder, :channel_list)
      or path == sheet_path(old @folder, :floor_plot)
  }

  // Any other file that it makes is a kept sheet in that folder.
  claim before io.save_new(path, _, _) {
    any Sheet.kept_name(_, _) returned name { path == file_in(old @folder, name) }
  }

  // No sheet is replaced while it has the only copy of something.
  claim before io.save(path, _, _) {
    path == setup_path(old @folder) or is_safe_to_replace(path, setup)
  }

  // This comes first, while the setup file still tells which sheets are the program's own.
  @saved = none
  @keep_edited_sheets(setup)

  // A save that fails may still have replaced the file.
  bytes = setup_file.encode(setup).into_bytes()
  @known_files.push(bytes)

  io.save(setup_path(@folder), bytes)
  @known_files = [bytes]
  for sheet in Sheet.all { io.save(sheet_path(@folder, sheet), sheet.contents(setup)) }
  @saved = setup
}

// The file was found to be missing, or to have nothing by hand, or all of it is now in a new file.
spec fn is_safe_to_replace(path: Path, setup: Setup) -> Bool {
  any read_if_there(looked_at) returned found {
    looked_at == path
      and (found is none
        or (found is some(bytes)
          and (is_sheet_of(setup, bytes)
            or (any setup_file.decode(_) returned replaced { is_sheet_of(replaced, bytes) })
            or (any io.save_new(_, kept, _) returned _ { kept == bytes }))))
  }
}

spec fn is_sheet_of(setup: Setup, bytes: [u8]) -> Bool {
  bytes == channel_sheet.encode(setup).bytes or bytes == plot_sheet.encode(setup).bytes
}

// A sheet that isn't this version's, for the folder's setup or the new one, may have been edited.
fn Archive.keep_edited_sheets(edit self, setup: Setup) {
  replaced = setup_in(@folder)
  for sheet in Sheet.all {
    found = read_if_there(sheet_path(@folder, sheet)) else continue
    if replaced is some(earlier) and found == sheet.contents(earlier).bytes { continue }
    if found == sheet.contents(setup).bytes { continue }

    var number = 1
    while io.exists(file_in(@folder, sheet.kept_name(number))) { number += 1 }
    name = sheet.kept_name(number)
    io.save_new(file_in(@folder, name), found, lock_wait)
    @kept.push(name)
  }
}

// This is none if the setup file is missing or damaged.
fn setup_in(folder: Path) -> Setup? {
  bytes = try read_if_there(setup_path(folder))
  setup_file.decode(bytes) catch _ { return none }
}
