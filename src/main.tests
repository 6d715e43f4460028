// These tests run the real main on a simulated machine. So do those in whole_program/, by subject.
import server/scenarios { main_host, read_file, run_command, start_command, write_file }
import ./keystrokes { latency }
import ./samples { singer_and_amplifier, trio }
import ./setup_file
import ./whole_program/machine {
  column, disk_contents, edit_by_hand, files, has_left_full_screen, last_lines, make_band, press,
  quit, saved_in, screen, start, store_trio,
}

test "a setup is made, saved and recalled" with scenarios {
  scenarios.run(main, autostart: false, () => {
    first = start()
    press(first, "pdmms", "Saved in band")
    first.type_text("q")
    expect first.wait_for_exit(1s) == 0 and has_left_full_screen(first)

    press(start(), "3", "Drums 2")
  })
}

test "Alt and a letter act as that letter" with scenarios {
  scenarios.run(main, autostart: false, () => {
    run = start()
    press(run, "pd=m\x1b[3~u", "116.5")
    press(run, "\x1bx", "Removed. Press u to bring it back.")
    expect screen(run).contains("No microphone yet.")
  })
}

test "a file that isn't a setup is refused, and left alone" with scenarios {
  scenarios.run(main, autostart: false, () => {
    write_file("band/setup.json", "shopping list")
    result = run_command("band")
    expect result.exit_code == 1 and result.stderr.contains("can't recall setup.json")
    expect read_file("band/setup.json") == "shopping list"
  })
}

test "with no terminal, the program says that it can't use one" with scenarios {
  scenarios.run(main, autostart: false, () => {
    result = run_command("band")
    expect result.exit_code == 1 and result.stderr.contains("can't use the terminal")
  })
}

test "work that was rescued after a hangup is pointed out at every opening" with scenarios {
  scenarios.run(main, autostart: false, () => {
    run = make_band()
    press(run, "g", "Screen 1")
    run.signal(:hup)
    expect run.wait_for_exit(10s) == 129

    again = start()
    expect screen(again).contains("copy-1") and not screen(again).contains("■")
    press(again, "s", "Saved in band")
    quit(again)
    expect screen(start()).contains("copy-1")

    rescued = start_command("band/copy-1", has_terminal: true)
    press(rescued, "", "■")
    expect not screen(rescued).contains("copy")
  })
}

test "however work went into a copy, the next opening names that copy" with scenarios {
  scenarios.run(main, autostart: false, () => {
    run = start()
    press(run, "pd", "Drums")
    write_file("band/{each("setup.json", "channels.csv")}", setup_file.encode(trio()))
    match each("\x03", "s", "hup", "term") {
      "hup" => run.signal(:hup)
      "term" => run.signal(:term)
      key => run.type_text(key)
    }

    scenarios.wait(10s)
    expect saved_in("band/copy-1").players.size == 1
    expect screen(start()).contains("copy-1")
  })
}

// Something in the folder that may be a copy. `file` makes it, after its name.
table Content | file: Str            | is_copy: Bool {
  good        | "/setup.json"        | true
  damaged     | "/setup.json"        | true
  unfinished  | "/channels.csv"      | false
  deeper      | "/copy-1/setup.json" | false
  plain_file  | ""                   | false
}

const other_names: List<Text> = [
  "copy-N.old", "copy--N", "copy-+N", "copy-N ", "copyN", "my-copy-N", "N", "copy-", "copy-old",
]

data Entry { number: u16, content: Content, other_name: u8? }

type Entries = List<Entry> where it.size <= 12

// Returns the numbers of the copies among them.
fn store_entries(entries: [Entry]) -> List<Int> {
  var names = Set<Text>(), copies = List<Int>()
  for entry in entries {
    pattern = entry.other_name.map(at => copy other_names[at % other_names.size]) else "copy-N"
    name = pattern.replace("N", "{entry.number}")
    if names.has(name) { continue }
    names.add(name)
    text = if entry.content == :damaged { "\{" } else { setup_file.encode(trio()) }
    write_file("band/{name}{entry.content.file}", text)
    if entry.content.is_copy and entry.other_name is none { copies.push(entry.number) }
  }

  copies
}

fn expect_told_of(copies: [Int], shown: Str) {
  words = shown.split_in(ascii_set(" .\n")).filter(word => word.starts_with("copy-"))
  expect words.join(" ") == (copies.max().map(highest => "copy-{highest}") else "")
  expect shown.contains("copies") == (copies.size > 1)
  if copies.size > 1 { expect shown.contains(" {copies.size} copies") }
}

test "whatever is in the folder, opening counts its copies and names the highest" (
  entries: Entries,
  has_setup: Bool,
) with scenarios {
  scenarios.run(main, autostart: false, () => {
    if has_setup { store_trio() }
    copies = store_entries(entries)
    before = disk_contents()
    shown = screen(start())
    expect_told_of(copies, shown)
    expect shown.contains("don't match") == has_setup and shown.contains("Drums") == has_setup
    expect disk_contents() == before
  })
}

// Why a setup can't be recalled.
type Flaw = not_json | not_text | unknown_field | lost_figure | makes_no_sense | folder | denied

test "whatever a setup is refused for, its folder's copies are counted and named" (
  entries: Entries,
  flaw: Flaw,
) with scenarios {
  scenarios.run(main, autostart: false, () => {
    (path, good) = ("band/setup.json", setup_file.encode(trio()))
    match flaw {
      :not_json => write_file(path, "")
      :not_text => write_file(path, [u8(0xff), 0])
      :unknown_field => write_file(path, good.replace(`"title"`, `"reverb"`))
      :lost_figure => write_file(path, good.replace(`"depth": 600,`, ""))
      :makes_no_sense => write_file(path, good.replace(`"width": 800`, `"width": 100`))
      :folder => write_file("{path}/in-the-way", "")
      :denied => {
        write_file(path, good)
        main_host().edit_disk((edit disk) => disk.denied = [path])
      }
    }

    copies = store_entries(entries)
    before = disk_contents()
    result = run_command("band")
    expect result.exit_code == 1 and result.stderr.contains("can't recall setup.json")
    expect_told_of(copies, result.stderr)
    expect disk_contents() == before
  })
}

test "a file in place of the folder has no copies to look for" with scenarios {
  scenarios.run(main, autostart: false, () => {
    write_file("band", "shopping list")
    result = run_command("band")
    expect result.exit_code == 1 and result.stderr.contains("can't recall setup.json")
    expect not result.stderr.contains("cop")
  })
}

test "copies and sheets that don't match are both pointed out" with scenarios {
  scenarios.run(main, autostart: false, () => {
    quit(make_band())
    for name in ["copy-2", "copy-old"] {
      write_file("band/{name}/setup.json", setup_file.encode(trio()))
    }

    write_file("band/copy-10/setup.json", "damaged")
    write_file("band/copy-11/gone", "")
    scenarios.remove_file("band/copy-11/gone")
    write_file("band/copy-12", "a plain file")
    _ = edit_by_hand("channels.csv")
    expect last_lines(start(), 2) == [
      "Work was saved in 2 copies. The highest is the subfolder copy-10.",
      "The saved sheets don't match this setup. Saving (s) will keep the old ones.",
    ]
  })
}

// What the program saved before heights, after the keys p d m m p v m g s, without its spaces.
const setup_before_heights: Text = `{"title":"Untitled","notes":"",`
  + `"room":{"width":800,"depth":600,"temperature":24},"sample_rate":48000,"players":[`
  + `{"name":"Drums","at":{"x":400,"y":300},"loudness":105},`
  + `{"name":"Voice","at":{"x":200,"y":150},"loudness":82}],"mics":[`
  + `{"channel":1,"name":"Drums","at":{"x":400,"y":330},"aim":0,"pattern":"cardioid",`
  + `"wanted":"Drums","notes":""},`
  + `{"channel":2,"name":"Drums 2","at":{"x":400,"y":360},"aim":0,"pattern":"cardioid",`
  + `"wanted":"Drums","notes":""},`
  + `{"channel":3,"name":"Voice","at":{"x":200,"y":180},"aim":0,"pattern":"cardioid",`
  + `"wanted":"Voice","notes":""}],`
  + `"screens":[{"at":{"x":300,"y":240},"facing":121,"width":120,"loss":10}]}`

test "a setup from before heights says that they're assumed, until it's saved" with scenarios {
  scenarios.run(main, autostart: false, () => {
    write_file("band/setup.json", setup_before_heights)
    first = start()
    expect screen(first).contains("heights are assumed") and not screen(first).contains("unsaved")
    quit(first)
    expect read_file("band/setup.json") == setup_before_heights

    second = start()
    expect screen(second).contains("heights are assumed")
    press(second, "s", "Saved in band")
    quit(second)
    expect not screen(start()).contains("assumed")
  })
}

test "no heights are said to be assumed in a new folder, or in a saved empty room" with scenarios {
  scenarios.run(main, autostart: false, () => {
    run = start()
    expect not screen(run).contains("assumed")
    press(run, "s", "Saved in band")
    expect not screen(start()).contains("assumed")
  })
}

const channels_before_heights: Text = "\u{feff}Channel,Microphone,Player,Pattern,"
  + "From left wall (m),From top wall (m),Aim (degrees),Distance (m),Delay (samples),Delay (ms),"
  + "Waits for channel,Polarity,Sample rate (Hz),Temperature (C),Notes\r\n"
  + "1,Drums,Drums,cardioid,4.00,3.30,0,0.30,42,0.88,2,,48000,24,\r\n"
  + "2,Drums 2,Drums,cardioid,4.00,3.60,0,0.60,0,0.00,,,48000,24,\r\n"
  + "3,Voice,Voice,cardioid,2.00,1.80,0,0.30,0,0.00,,,48000,24,\r\n"

// One line stands for the whole plot.
const plot_before_heights: Text = "The room is 8.00 × 6.00 m. Delays are for 48000 Hz and 24 °C."

test "a folder from before heights has the same figures, and its sheets are kept" with scenarios {
  scenarios.run(main, autostart: false, () => {
    write_file("band/setup.json", setup_before_heights)
    write_file("band/channels.csv", channels_before_heights)
    write_file("band/floor-plot.svg", plot_before_heights)
    write_file("band/copy-1/setup.json", setup_before_heights)
    before = disk_contents()
    of_copy: Text = "Work was saved in a copy. Open the subfolder copy-1 to see it."

    first = start()
    expect last_lines(first, 3) == [
      "This setup was saved before heights, so its heights are assumed.",
      of_copy,
      "The saved sheets don't match this setup. Saving (s) will keep the old ones.",
    ]
    press(first, "\x1b[Z", "3.00 m tall")
    press(first, "\x1b[Z", "■ Drums           -17.1")
    press(first, "\x1b[Z\x1b[Z", "Delay 42 samples")
    quit(first)
    expect disk_contents() == before

    second = start()
    press(second, "s", "Saved in band")
    expect read_file("band/channels-kept-1.csv") == channels_before_heights
    expect read_file("band/floor-plot-kept-1.svg") == plot_before_heights
    quit(second)

    third = start()
    expect last_lines(third, 1) == [of_copy] and not screen(third).contains("assumed")
  })
}

// Takes each line that has one of these names out of the saved setup, one at a time. The program
// has to refuse the file and leave it alone. Returns what it said each time.
fn refusals_without_each(names: [Str]) -> List<Text> {
  whole = read_file("band/setup.json") else panic("it's saved")
  lines = whole.lines()
  var refusals = List<Text>()
  for at, line in lines {
    if not names.any(name => line.contains(name)) { continue }
    damaged = (lines[..at] + lines[at + 1..]).join("\n")
    write_file("band/setup.json", damaged)
    result = run_command("band")
    expect result.exit_code == 1 and read_file("band/setup.json") == damaged
    refusals.push(result.stderr)
  }

  refusals
}

test "heights and tilts are saved and recalled, and none can go missing" with scenarios {
  scenarios.run(main, autostart: false, () => {
    write_file("band/setup.json", setup_file.encode(singer_and_amplifier()))
    first = start()
    press(first, "\t\ttgs", "Saved in band")
    quit(first)
    tilt = saved_in("band").mics[0].tilt
    expect (tilt - 22).abs() <= 3

    panels: List<Text> = ["1.60 m high", "0.40 m high", "1.60 m high, tilt {tilt}°", "2.00 m tall"]
    second = start()
    for at, text in panels {
      press(second, if at == 0 { "" } else { "\t" }, text)
    }

    quit(second)

    plot = read_file("band/floor-plot.svg") else panic("there's no plot")
    expect ["3.00 m ceiling", "0.40 m high", "2.00 m tall"].all(text => plot.contains(text))
    expect plot.count("1.60 m high") == 2 and plot.contains("tilt {tilt}°")
    expect read_file("band/channels.csv") is some(list)
      and list.contains(",4.00,3.30,1.60,{saved_in("band").mics[0].aim},{tilt},")

    refusals = refusals_without_each(["ceiling", "height", "tilt"])
    expect refusals.size == 6 and refusals.all(said => said.contains("can't recall setup.json"))
  })
}

fn latencies_in(folder: Str) -> List<Int> { saved_in(folder).mics.map(mic => Int(mic.latency)) }

test "a latency is saved and recalled, and none can go missing" with scenarios {
  scenarios.run(main, autostart: false, () => {
    first = start()
    press(first, "pdmmpvm\x1b[Z\x1b[Z" + latency("30") + "s", "Saved in band")
    quit(first)

    second = start()
    press(second, "\t\t", "Latency 30 samples")
    expect screen(second).contains("Delay 12 samples for ch 2")
    quit(second)

    expect read_file("band/floor-plot.svg") is some(plot)
      and plot.contains("latency 30 samples · delay 12 samples")
      and plot.count("latency") == 1
    expect column("Latency (samples)") == ["30", "0", "0"]
    expect column("Delay (samples)") == ["12", "0", "0"] and column("Delay (ms)")[0] == "0.25"

    refusals = refusals_without_each(["latency"])
    expect refusals.size == 3 and refusals.all(said => said.contains("latency"))
  })
}

test "a room microphone's latency is saved, with no delay" with scenarios {
  scenarios.run(main, autostart: false, () => {
    press(start(), "m" + latency("9999") + "s", "Saved in band")
    expect column("Latency (samples)") == ["9999"] and column("Delay (samples)") == [""]
  })
}

// What the program saved before latencies, after the keys p d m m p v m s, without its spaces.
const setup_before_latencies: Text = `{"title":"Untitled","notes":"",`
  + `"room":{"width":800,"depth":600,"ceiling":300,"temperature":24},"sample_rate":48000,`
  + `"players":[{"name":"Drums","at":{"x":400,"y":300},"height":100,"loudness":105},`
  + `{"name":"Voice","at":{"x":200,"y":150},"height":100,"loudness":82}],"mics":[`
  + `{"channel":1,"name":"Drums","at":{"x":400,"y":330},"height":100,"aim":0,"tilt":0,`
  + `"pattern":"cardioid","wanted":"Drums","notes":""},`
  + `{"channel":2,"name":"Drums 2","at":{"x":400,"y":360},"height":100,"aim":0,"tilt":0,`
  + `"pattern":"cardioid","wanted":"Drums","notes":""},`
  + `{"channel":3,"name":"Voice","at":{"x":200,"y":180},"height":100,"aim":0,"tilt":0,`
  + `"pattern":"cardioid","wanted":"Voice","notes":""}],"screens":[]}`

const channels_before_latencies: Text = "\u{feff}Channel,Microphone,Player,Pattern,"
  + "From left wall (m),From top wall (m),Height (m),Aim (degrees),Tilt (degrees),Distance (m),"
  + "Delay (samples),Delay (ms),Waits for channel,Polarity,Sample rate (Hz),Temperature (C),"
  + "Notes\r\n"
  + "1,Drums,Drums,cardioid,4.00,3.30,1.00,0,0,0.30,42,0.88,2,,48000,24,\r\n"
  + "2,Drums 2,Drums,cardioid,4.00,3.60,1.00,0,0,0.60,0,0.00,,,48000,24,\r\n"
  + "3,Voice,Voice,cardioid,2.00,1.80,1.00,0,0,0.30,0,0.00,,,48000,24,\r\n"

test "a setup from before latencies opens with each at 0, and isn't changed" with scenarios {
  scenarios.run(main, autostart: false, () => {
    (text, is_assumed) = each((setup_before_latencies, false), (setup_before_heights, true))
    write_file("band/setup.json", text)
    write_file("band/channels.csv", channels_before_latencies)
    before = disk_contents()
    expect latencies_in("band") == [0, 0, 0]

    run = start()
    expect screen(run).contains("heights are assumed") == is_assumed
    expect not screen(run).contains("unsaved") and not screen(run).contains("atenc")
    press(run, "\t\t", "Delay 42 samples for ch 2")
    quit(run)
    expect disk_contents() == before

    // The old list has no column for latencies, so it's kept like any older version's.
    press(start(), "s", "Saved in band")
    expect read_file("band/channels-kept-1.csv") == channels_before_latencies
    expect column("Latency (samples)") == ["0", "0", "0"]
  })
}

// What the program printed before labels could move, after the keys p d m m p v m s.
const clear_plot: [u8] = embed "golden/drums-and-voice.svg"

test "an older plot whose labels are clear still matches, and is saved as it was" with scenarios {
  scenarios.run(main, autostart: false, () => {
    quit(make_band())
    write_file("band/floor-plot.svg", clear_plot)
    run = start()
    expect not screen(run).contains("don't match")
    press(run, "s", "Saved in band")
    expect read_file("band/floor-plot.svg") is some(plot) and plot.bytes == clear_plot
    expect files() == ["channels.csv", "floor-plot.svg", "setup.json"]
  })
}

test "a damaged setup's refusal names the copy that has my work" with scenarios {
  scenarios.run(main, autostart: false, () => {
    (copies, said) = each(
      (0, ""),
      (1, "micplot: Work was saved in a copy. Open the subfolder copy-1 to see it.\n"),
      (2, "micplot: Work was saved in 2 copies. The highest is the subfolder copy-2.\n"),
    )
    first = start()
    press(first, "pdms", "Saved in band")
    quit(first)
    for _ in 0..copies {
      run = start()
      press(run, "m", "unsaved")
      run.type_text("\x03")
      expect run.wait_for_exit(10s) == 130
    }

    write_file("band/setup.json", "\{")
    before = disk_contents()
    result = run_command("band")
    (refusal, rest) = result.stderr.cut('\n')
    expect result.exit_code == 1 and refusal.starts_with("micplot: can't recall setup.json: ")
    expect rest == said
    expect disk_contents() == before
    if copies > 0 {
      press(start_command("band/copy-1", has_terminal: true), "3", "Drums 2")
    }
  })
}

test "a microphone that has lost its player from the file opens as a room microphone"
    with scenarios {
  scenarios.run(main, autostart: false, () => {
    quit(make_band())
    whole = read_file("band/setup.json") else panic("it's saved")
    (before, some(after)) = whole.cut_text(`"channel": 2`) else panic("it has a channel 2")
    write_file("band/setup.json", "{before}\"channel\": 2{after.replace(`"wanted": "Drums",`, "")}")

    run = start()
    expect screen(run).contains("don't match") and not screen(run).contains("unsaved")
    press(run, "3", "Delays are for")
    expect screen(run).lines()[2..4].map(line => line.words().list().join(" "))
      == ["1 Drums Drums cardioid 0.30 0 0.00", "2 Drums 2 cardioid"]
  })
}
