// Sheets that are out of date, missing or edited by hand.
import server/scenarios { read_file, write_file }
import /src/main as micplot
import ./machine {
  edit_by_hand, files, has_left_full_screen, make_band, press, quit, screen, start, store_trio,
}

test "a channel list that's out of date is pointed out, and a save mends it" with scenarios {
  scenarios.run(micplot.main, autostart: false, () => {
    store_trio()
    write_file("band/channels.csv", "from an earlier save")
    run = start()
    press(run, "", "don't match this setup")
    press(run, "s", "Saved in band")
    expect read_file("band/channels.csv") is some(list) and list.contains(",168,3.50,2,")
    expect not screen(start()).contains("don't match")
  })
}

test "a sheet that can't be read is pointed out, and the setup still opens" with scenarios {
  scenarios.run(micplot.main, autostart: false, () => {
    store_trio()
    write_file("band/channels.csv/in-the-way", "")
    run = start()
    press(run, "", "Can't read the saved sheets")
    press(run, "3", "Mic 1")
  })
}

test "a missing sheet is just written" with scenarios {
  scenarios.run(micplot.main, autostart: false, () => {
    quit(make_band())
    scenarios.remove_file("band/floor-plot.svg")
    press(start(), "s", "Saved in band")
    expect files() == ["channels.csv", "floor-plot.svg", "setup.json"]
  })
}

test "a sheet that's edited while the program is open is kept, once" with scenarios {
  scenarios.run(micplot.main, autostart: false, () => {
    run = make_band()
    edited = edit_by_hand("channels.csv")
    press(run, "t", "unsaved")
    press(run, "s", "channels-kept-1.csv")
    expect read_file("band/channels-kept-1.csv") == edited
      and edited.contains(",1.00,0,0,0.30,0,0,")
    expect read_file("band/channels.csv") is some(list)
      and list.contains(",1.00,328,0,0.30,0,0,")
      and not list.contains("Gains")

    four: List<Text> = ["channels-kept-1.csv", "channels.csv", "floor-plot.svg", "setup.json"]
    expect files() == four
    for key in ["g", "u"] {
      press(run, key, "unsaved")
      press(run, "s", "Saved in band")
      expect files() == four and not screen(run).contains("kept")
    }
  })
}

test "sheets that were edited before opening are kept under the lowest free names" with scenarios {
  scenarios.run(micplot.main, autostart: false, () => {
    quit(make_band())
    (list, plot) = (edit_by_hand("channels.csv"), edit_by_hand("floor-plot.svg"))
    write_file("band/channels-kept-1.csv", "one")
    write_file("band/channels-kept-3.csv", "three")
    run = start()
    expect screen(run).contains("don't match this setup. Saving (s) will keep the old ones.")

    press(run, "s", "Saved in band")
    for (name, text) in [("channels-kept-2.csv", list), ("floor-plot-kept-1.svg", plot)] {
      expect screen(run).contains(name) and read_file("band/{name}") == text
    }

    expect read_file("band/channels-kept-1.csv") == "one"
    expect read_file("band/channels-kept-3.csv") == "three"
    quit(run)
    expect not screen(start()).contains("don't match")
  })
}

test "after saving and quitting, the kept sheet's name is left on the terminal" with scenarios {
  scenarios.run(micplot.main, autostart: false, () => {
    run = make_band()
    edited = edit_by_hand("channels.csv")
    press(run, "tq", "Save before quitting?")
    run.type_text(each("s", "ss"))
    expect run.wait_for_exit(1s) == 0 and has_left_full_screen(run)
    expect read_file("band/channels-kept-1.csv") == edited
    expect screen(run).contains("micplot: the old sheet is kept as channels-kept-1.csv")
  })
}

test "a kill, a power cut or a bad disk leaves an edit whole" with scenarios {
  scenarios.run(micplot.main, autostart: false, () => {
    run = make_band()
    edited = edit_by_hand("channels.csv")
    press(run, "t", "unsaved")
    simulate(() => {
      run.type_text("s")
      scenarios.wait(10s)
    })

    expect read_file("band/channels.csv") == edited
      or read_file("band/channels-kept-1.csv") == edited
  })
}
