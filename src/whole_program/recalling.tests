// What comes back from a setup's file, and what happens if some of it is lost.
import server/scenarios { read_file, run_command, write_file }
import /src/keystrokes { latency }
import /src/main as micplot
import /src/samples { singer_and_amplifier }
import /src/setup_file
import ./machine { column, make_band, press, quit, saved_in, screen, start }

// Takes each line that has one of these names out of the saved setup, one at a time. The program
// has to refuse the file and leave it alone. Returns what it said each time.
fn refusals_without_each(names: [Str]) -> List<Text> {
  whole = read_file("band/setup.json") else panic("it's saved")
  lines = whole.lines()
  var refusals = List<Text>()
  for at, line in lines {
    if not names.any(name => line.contains(name)) { continue }
    damaged = (lines[..at] + lines[at + 1..]).join("\n")
    write_file("band/setup.json", damaged)
    result = run_command("band")
    expect result.exit_code == 1 and read_file("band/setup.json") == damaged
    refusals.push(result.stderr)
  }

  refusals
}

test "a file that isn't a setup is refused, and left alone" with scenarios {
  scenarios.run(micplot.main, autostart: false, () => {
    write_file("band/setup.json", "shopping list")
    result = run_command("band")
    expect result.exit_code == 1 and result.stderr.contains("can't recall setup.json")
    expect read_file("band/setup.json") == "shopping list"
  })
}

test "heights and tilts are saved and recalled, and none can go missing" with scenarios {
  scenarios.run(micplot.main, autostart: false, () => {
    write_file("band/setup.json", setup_file.encode(singer_and_amplifier()))
    first = start()
    press(first, "\t\ttgs", "Saved in band")
    quit(first)
    tilt = saved_in("band").mics[0].tilt
    expect (tilt - 22).abs() <= 3

    panels: List<Text> = ["1.60 m high", "0.40 m high", "1.60 m high, tilt {tilt}°", "2.00 m tall"]
    second = start()
    for at, text in panels {
      press(second, if at == 0 { "" } else { "\t" }, text)
    }

    quit(second)

    plot = read_file("band/floor-plot.svg") else panic("there's no plot")
    expect ["3.00 m ceiling", "0.40 m high", "2.00 m tall"].all(text => plot.contains(text))
    expect plot.count("1.60 m high") == 2 and plot.contains("tilt {tilt}°")
    expect read_file("band/channels.csv") is some(list)
      and list.contains(",4.00,3.30,1.60,{saved_in("band").mics[0].aim},{tilt},")

    refusals = refusals_without_each(["ceiling", "height", "tilt"])
    expect refusals.size == 6 and refusals.all(said => said.contains("can't recall setup.json"))
  })
}

test "a latency is saved and recalled, and none can go missing" with scenarios {
  scenarios.run(micplot.main, autostart: false, () => {
    first = start()
    press(first, "pdmmpvm\x1b[Z\x1b[Z" + latency("30") + "s", "Saved in band")
    quit(first)

    second = start()
    press(second, "\t\t", "Latency 30 samples")
    expect screen(second).contains("Delay 12 samples for ch 2")
    quit(second)

    expect read_file("band/floor-plot.svg") is some(plot)
      and plot.contains("latency 30 samples · delay 12 samples")
      and plot.count("latency") == 1
    expect column("Latency (samples)") == ["30", "0", "0"]
    expect column("Delay (samples)") == ["12", "0", "0"] and column("Delay (ms)")[0] == "0.25"

    refusals = refusals_without_each(["latency"])
    expect refusals.size == 3 and refusals.all(said => said.contains("latency"))
  })
}

test "a room microphone's latency is saved, with no delay" with scenarios {
  scenarios.run(micplot.main, autostart: false, () => {
    press(start(), "m" + latency("9999") + "s", "Saved in band")
    expect column("Latency (samples)") == ["9999"] and column("Delay (samples)") == [""]
  })
}

test "a microphone that has lost its player from the file opens as a room microphone"
    with scenarios {
  scenarios.run(micplot.main, autostart: false, () => {
    quit(make_band())
    whole = read_file("band/setup.json") else panic("it's saved")
    (before, some(after)) = whole.cut_text(`"channel": 2`) else panic("it has a channel 2")
    write_file("band/setup.json", "{before}\"channel\": 2{after.replace(`"wanted": "Drums",`, "")}")

    run = start()
    expect screen(run).contains("don't match") and not screen(run).contains("unsaved")
    press(run, "3", "Delays are for")
    expect screen(run).lines()[2..4].map(line => line.words().list().join(" "))
      == ["1 Drums Drums cardioid 0.30 0 0.00", "2 Drums 2 cardioid"]
  })
}
