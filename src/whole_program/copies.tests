// What opening a folder says of the copies in it.
import server/scenarios { main_host, run_command, start_command, write_file }
import /src/main as micplot
import /src/samples { trio }
import /src/setup_file
import ./machine {
  disk_contents, edit_by_hand, last_lines, make_band, press, quit, saved_in, screen, start,
  store_trio,
}

// Something in the folder that may be a copy. `file` makes it, after its name.
table Content | file: Str            | is_copy: Bool {
  good        | "/setup.json"        | true
  damaged     | "/setup.json"        | true
  unfinished  | "/channels.csv"      | false
  deeper      | "/copy-1/setup.json" | false
  plain_file  | ""                   | false
}

const other_names: List<Text> = [
  "copy-N.old", "copy--N", "copy-+N", "copy-N ", "copyN", "my-copy-N", "N", "copy-", "copy-old",
]

data Entry { number: u16, content: Content, other_name: u8? }

type Entries = List<Entry> where it.size <= 12

// Why a setup can't be recalled.
type Flaw = not_json | not_text | unknown_field | lost_figure | makes_no_sense | folder | denied

// Returns the numbers of the copies among them.
fn store_entries(entries: [Entry]) -> List<Int> {
  var names = Set<Text>(), copies = List<Int>()
  for entry in entries {
    pattern = entry.other_name.map(at => copy other_names[at % other_names.size]) else "copy-N"
    name = pattern.replace("N", "{entry.number}")
    if names.has(name) { continue }
    names.add(name)
    text = if entry.content == :damaged { "\{" } else { setup_file.encode(trio()) }
    write_file("band/{name}{entry.content.file}", text)
    if entry.content.is_copy and entry.other_name is none { copies.push(entry.number) }
  }

  copies
}

fn expect_told_of(copies: [Int], shown: Str) {
  words = shown.split_in(ascii_set(" .\n")).filter(word => word.starts_with("copy-"))
  expect words.join(" ") == (copies.max().map(highest => "copy-{highest}") else "")
  expect shown.contains("copies") == (copies.size > 1)
  if copies.size > 1 { expect shown.contains(" {copies.size} copies") }
}

test "work that was rescued after a hangup is pointed out at every opening" with scenarios {
  scenarios.run(micplot.main, autostart: false, () => {
    run = make_band()
    press(run, "g", "Screen 1")
    run.signal(:hup)
    expect run.wait_for_exit(10s) == 129

    again = start()
    expect screen(again).contains("copy-1") and not screen(again).contains("■")
    press(again, "s", "Saved in band")
    quit(again)
    expect screen(start()).contains("copy-1")

    rescued = start_command("band/copy-1", has_terminal: true)
    press(rescued, "", "■")
    expect not screen(rescued).contains("copy")
  })
}

test "however work went into a copy, the next opening names that copy" with scenarios {
  scenarios.run(micplot.main, autostart: false, () => {
    run = start()
    press(run, "pd", "Drums")
    write_file("band/{each("setup.json", "channels.csv")}", setup_file.encode(trio()))
    match each("\x03", "s", "hup", "term") {
      "hup" => run.signal(:hup)
      "term" => run.signal(:term)
      key => run.type_text(key)
    }

    scenarios.wait(10s)
    expect saved_in("band/copy-1").players.size == 1
    expect screen(start()).contains("copy-1")
  })
}

test "whatever is in the folder, opening counts its copies and names the highest" (
  entries: Entries,
  has_setup: Bool,
) with scenarios {
  scenarios.run(micplot.main, autostart: false, () => {
    if has_setup { store_trio() }
    copies = store_entries(entries)
    before = disk_contents()
    shown = screen(start())
    expect_told_of(copies, shown)
    expect shown.contains("don't match") == has_setup and shown.contains("Drums") == has_setup
    expect disk_contents() == before
  })
}

test "copies and sheets that don't match are both pointed out" with scenarios {
  scenarios.run(micplot.main, autostart: false, () => {
    quit(make_band())
    for name in ["copy-2", "copy-old"] {
      write_file("band/{name}/setup.json", setup_file.encode(trio()))
    }

    write_file("band/copy-10/setup.json", "damaged")
    write_file("band/copy-11/gone", "")
    scenarios.remove_file("band/copy-11/gone")
    write_file("band/copy-12", "a plain file")
    _ = edit_by_hand("channels.csv")
    expect last_lines(start(), 2) == [
      "Work was saved in 2 copies. The highest is the subfolder copy-10.",
      "The saved sheets don't match this setup. Saving (s) will keep the old ones.",
    ]
  })
}

test "whatever a setup is refused for, its folder's copies are counted and named" (
  entries: Entries,
  flaw: Flaw,
) with scenarios {
  scenarios.run(micplot.main, autostart: false, () => {
    (path, good) = ("band/setup.json", setup_file.encode(trio()))
    match flaw {
      :not_json => write_file(path, "")
      :not_text => write_file(path, [u8(0xff), 0])
      :unknown_field => write_file(path, good.replace(`"title"`, `"reverb"`))
      :lost_figure => write_file(path, good.replace(`"depth": 600,`, ""))
      :makes_no_sense => write_file(path, good.replace(`"width": 800`, `"width": 100`))
      :folder => write_file("{path}/in-the-way", "")
      :denied => {
        write_file(path, good)
        main_host().edit_disk((edit disk) => disk.denied = [path])
      }
    }

    copies = store_entries(entries)
    before = disk_contents()
    result = run_command("band")
    expect result.exit_code == 1 and result.stderr.contains("can't recall setup.json")
    expect_told_of(copies, result.stderr)
    expect disk_contents() == before
  })
}

test "a damaged setup's refusal names the copy that has my work" with scenarios {
  scenarios.run(micplot.main, autostart: false, () => {
    (copies, said) = each(
      (0, ""),
      (1, "micplot: Work was saved in a copy. Open the subfolder copy-1 to see it.\n"),
      (2, "micplot: Work was saved in 2 copies. The highest is the subfolder copy-2.\n"),
    )
    first = start()
    press(first, "pdms", "Saved in band")
    quit(first)
    for _ in 0..copies {
      run = start()
      press(run, "m", "unsaved")
      run.type_text("\x03")
      expect run.wait_for_exit(10s) == 130
    }

    write_file("band/setup.json", "\{")
    before = disk_contents()
    result = run_command("band")
    (refusal, rest) = result.stderr.cut('\n')
    expect result.exit_code == 1 and refusal.starts_with("micplot: can't recall setup.json: ")
    expect rest == said
    expect disk_contents() == before
    if copies > 0 {
      press(start_command("band/copy-1", has_terminal: true), "3", "Drums 2")
    }
  })
}

test "a file in place of the folder has no copies to look for" with scenarios {
  scenarios.run(micplot.main, autostart: false, () => {
    write_file("band", "shopping list")
    result = run_command("band")
    expect result.exit_code == 1 and result.stderr.contains("can't recall setup.json")
    expect not result.stderr.contains("cop")
  })
}
