// Folders that earlier versions saved.
import server/scenarios { read_file, write_file }
import /src/main as micplot
import ./machine {
  column, disk_contents, files, last_lines, make_band, press, quit, saved_in, screen, start,
}

// What the program saved before heights, after the keys p d m m p v m g s, without its spaces.
const setup_before_heights: Text = `{"title":"Untitled","notes":"",`
  + `"room":{"width":800,"depth":600,"temperature":24},"sample_rate":48000,"players":[`
  + `{"name":"Drums","at":{"x":400,"y":300},"loudness":105},`
  + `{"name":"Voice","at":{"x":200,"y":150},"loudness":82}],"mics":[`
  + `{"channel":1,"name":"Drums","at":{"x":400,"y":330},"aim":0,"pattern":"cardioid",`
  + `"wanted":"Drums","notes":""},`
  + `{"channel":2,"name":"Drums 2","at":{"x":400,"y":360},"aim":0,"pattern":"cardioid",`
  + `"wanted":"Drums","notes":""},`
  + `{"channel":3,"name":"Voice","at":{"x":200,"y":180},"aim":0,"pattern":"cardioid",`
  + `"wanted":"Voice","notes":""}],`
  + `"screens":[{"at":{"x":300,"y":240},"facing":121,"width":120,"loss":10}]}`

const channels_before_heights: Text = "\u{feff}Channel,Microphone,Player,Pattern,"
  + "From left wall (m),From top wall (m),Aim (degrees),Distance (m),Delay (samples),Delay (ms),"
  + "Waits for channel,Polarity,Sample rate (Hz),Temperature (C),Notes\r\n"
  + "1,Drums,Drums,cardioid,4.00,3.30,0,0.30,42,0.88,2,,48000,24,\r\n"
  + "2,Drums 2,Drums,cardioid,4.00,3.60,0,0.60,0,0.00,,,48000,24,\r\n"
  + "3,Voice,Voice,cardioid,2.00,1.80,0,0.30,0,0.00,,,48000,24,\r\n"

// One line stands for the whole plot.
const plot_before_heights: Text = "The room is 8.00 × 6.00 m. Delays are for 48000 Hz and 24 °C."

// What the program saved before latencies, after the keys p d m m p v m s, without its spaces.
const setup_before_latencies: Text = `{"title":"Untitled","notes":"",`
  + `"room":{"width":800,"depth":600,"ceiling":300,"temperature":24},"sample_rate":48000,`
  + `"players":[{"name":"Drums","at":{"x":400,"y":300},"height":100,"loudness":105},`
  + `{"name":"Voice","at":{"x":200,"y":150},"height":100,"loudness":82}],"mics":[`
  + `{"channel":1,"name":"Drums","at":{"x":400,"y":330},"height":100,"aim":0,"tilt":0,`
  + `"pattern":"cardioid","wanted":"Drums","notes":""},`
  + `{"channel":2,"name":"Drums 2","at":{"x":400,"y":360},"height":100,"aim":0,"tilt":0,`
  + `"pattern":"cardioid","wanted":"Drums","notes":""},`
  + `{"channel":3,"name":"Voice","at":{"x":200,"y":180},"height":100,"aim":0,"tilt":0,`
  + `"pattern":"cardioid","wanted":"Voice","notes":""}],"screens":[]}`

const channels_before_latencies: Text = "\u{feff}Channel,Microphone,Player,Pattern,"
  + "From left wall (m),From top wall (m),Height (m),Aim (degrees),Tilt (degrees),Distance (m),"
  + "Delay (samples),Delay (ms),Waits for channel,Polarity,Sample rate (Hz),Temperature (C),"
  + "Notes\r\n"
  + "1,Drums,Drums,cardioid,4.00,3.30,1.00,0,0,0.30,42,0.88,2,,48000,24,\r\n"
  + "2,Drums 2,Drums,cardioid,4.00,3.60,1.00,0,0,0.60,0,0.00,,,48000,24,\r\n"
  + "3,Voice,Voice,cardioid,2.00,1.80,1.00,0,0,0.30,0,0.00,,,48000,24,\r\n"

// What the program printed before labels could move, after the keys p d m m p v m s.
const clear_plot: [u8] = embed "golden/drums-and-voice.svg"

fn latencies_in(folder: Str) -> List<Int> { saved_in(folder).mics.map(mic => Int(mic.latency)) }

test "a setup from before heights says that they're assumed, until it's saved" with scenarios {
  scenarios.run(micplot.main, autostart: false, () => {
    write_file("band/setup.json", setup_before_heights)
    first = start()
    expect screen(first).contains("heights are assumed") and not screen(first).contains("unsaved")
    quit(first)
    expect read_file("band/setup.json") == setup_before_heights

    second = start()
    expect screen(second).contains("heights are assumed")
    press(second, "s", "Saved in band")
    quit(second)
    expect not screen(start()).contains("assumed")
  })
}

test "no heights are said to be assumed in a new folder, or in a saved empty room" with scenarios {
  scenarios.run(micplot.main, autostart: false, () => {
    run = start()
    expect not screen(run).contains("assumed")
    press(run, "s", "Saved in band")
    expect not screen(start()).contains("assumed")
  })
}

test "a folder from before heights has the same figures, and its sheets are kept" with scenarios {
  scenarios.run(micplot.main, autostart: false, () => {
    write_file("band/setup.json", setup_before_heights)
    write_file("band/channels.csv", channels_before_heights)
    write_file("band/floor-plot.svg", plot_before_heights)
    write_file("band/copy-1/setup.json", setup_before_heights)
    before = disk_contents()
    of_copy: Text = "Work was saved in a copy. Open the subfolder copy-1 to see it."

    first = start()
    expect last_lines(first, 3) == [
      "This setup was saved before heights, so its heights are assumed.",
      of_copy,
      "The saved sheets don't match this setup. Saving (s) will keep the old ones.",
    ]
    press(first, "\x1b[Z", "3.00 m tall")
    press(first, "\x1b[Z", "■ Drums           -17.1")
    press(first, "\x1b[Z\x1b[Z", "Delay 42 samples")
    quit(first)
    expect disk_contents() == before

    second = start()
    press(second, "s", "Saved in band")
    expect read_file("band/channels-kept-1.csv") == channels_before_heights
    expect read_file("band/floor-plot-kept-1.svg") == plot_before_heights
    quit(second)

    third = start()
    expect last_lines(third, 1) == [of_copy] and not screen(third).contains("assumed")
  })
}

test "a setup from before latencies opens with each at 0, and isn't changed" with scenarios {
  scenarios.run(micplot.main, autostart: false, () => {
    (text, is_assumed) = each((setup_before_latencies, false), (setup_before_heights, true))
    write_file("band/setup.json", text)
    write_file("band/channels.csv", channels_before_latencies)
    before = disk_contents()
    expect latencies_in("band") == [0, 0, 0]

    run = start()
    expect screen(run).contains("heights are assumed") == is_assumed
    expect not screen(run).contains("unsaved") and not screen(run).contains("atenc")
    press(run, "\t\t", "Delay 42 samples for ch 2")
    quit(run)
    expect disk_contents() == before

    // The old list has no column for latencies, so it's kept like any older version's.
    press(start(), "s", "Saved in band")
    expect read_file("band/channels-kept-1.csv") == channels_before_latencies
    expect column("Latency (samples)") == ["0", "0", "0"]
  })
}

test "an older plot whose labels are clear still matches, and is saved as it was" with scenarios {
  scenarios.run(micplot.main, autostart: false, () => {
    quit(make_band())
    write_file("band/floor-plot.svg", clear_plot)
    run = start()
    expect not screen(run).contains("don't match")
    press(run, "s", "Saved in band")
    expect read_file("band/floor-plot.svg") is some(plot) and plot.bytes == clear_plot
    expect files() == ["channels.csv", "floor-plot.svg", "setup.json"]
  })
}
