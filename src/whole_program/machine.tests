// Drives the real program on a simulated machine, where its folder is called band.
import csv
import extra/tui
import server/scenarios {
  HostProcess, becomes_true, main_host, read_file, start_command, write_file,
}
import /src/samples { trio }
import /src/setup { Setup }
import /src/setup_file

pub fn screen(run: HostProcess) -> Text {
  var pane = tui.Pane.new(80, 24, 0)
  _ = pane.push(run.terminal_output().bytes)
  pane.frame(0).text()
}

pub fn last_lines(run: HostProcess, count: Size) -> List<Text> {
  screen(run).lines().last_items(count).map(line => Text(line.trim()))
}

// Types the keys, and waits for the screen to show the text.
pub fn press(run: HostProcess, keys: Str, expected: Str) {
  run.type_text(keys)
  expect becomes_true(10s, () => screen(run).contains(expected))
}

pub fn start() -> HostProcess {
  run = start_command("band", has_terminal: true)
  press(run, "", "1 Floor")
  run
}

pub fn quit(run: HostProcess) {
  run.type_text("q")
  expect run.wait_for_exit(1s) == 0
}

pub fn has_left_full_screen(run: HostProcess) -> Bool {
  run.terminal_output().contains("\x1b[?1049l")
}

// Makes and saves drums with two microphones and a singer with one, and leaves the program open.
pub fn make_band() -> HostProcess {
  run = start()
  press(run, "pdmmpvms", "Saved in band")
  run
}

pub fn store_trio() { write_file("band/setup.json", setup_file.encode(trio())) }

pub fn saved_in(folder: Str) -> Setup {
  setup_file.decode(read_file("{folder}/setup.json") else panic("{folder} has no setup"))
}

// Returns every file on the disk, with all its bytes.
pub fn disk_contents() -> Map<Text, List<u8>> {
  main_host().edit_disk((edit disk) => copy disk.files)
}

pub fn files() -> List<Text> {
  paths = disk_contents().keys()
  paths.filter_map(path => path.strip_prefix("band/").map(name => Text(name))).sorted()
}

// Returns the saved channel list's cells under this heading.
pub fn column(heading: Str) -> List<Text> {
  rows = csv.rows(read_file("band/channels.csv") else panic("there's no list"), ',')
  at = rows[0].find(heading) else panic("there's no {heading}")
  rows[1..].map(row => copy row[at])
}

// Adds a line to a file in the folder, and returns all that it then holds.
pub fn edit_by_hand(name: Str) -> Text {
  edited = (read_file("band/{name}") else panic("there's no {name}")) + "Gains: 32, 28, 40\n"
  write_file("band/{name}", edited)
  edited
}
