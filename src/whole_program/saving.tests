// Saving the setup, and the question about it on quitting.
import server/scenarios { set_disk_fault }
import /src/main as micplot
import /src/samples { trio }
import ./machine { press, saved_in, screen, start, store_trio }

test "quitting with changes asks whether to save them" with scenarios {
  scenarios.run(micplot.main, autostart: false, () => {
    store_trio()
    run = start()
    press(run, "+q", "Save before quitting?")
    (key, loudness) = each(("s", 111), ("d", 110))
    run.type_text(key)
    expect run.wait_for_exit(1s) == 0
    expect saved_in("band").players[0].loudness == loudness
  })
}

test "two engineers on one folder both keep their work" with scenarios {
  scenarios.run(micplot.main, autostart: false, () => {
    store_trio()
    (first, second) = (start(), start())
    press(first, "+s", "Saved in band")
    press(second, "-qs", "band/copy-1")
    expect second.exit_code() is none
    expect saved_in("band").players[0].loudness == 111
    expect saved_in("band/copy-1").players[0].loudness == 109
  })
}

test "after a failed save, the program stays open to try again" with scenarios {
  scenarios.run(micplot.main, autostart: false, () => {
    store_trio()
    run = start()
    set_disk_fault(:full)
    press(run, "+qs", "Not saved")
    set_disk_fault(:ok)
    press(run, "s", "Saved in band")
    expect saved_in("band").players[0].loudness == 111
  })
}

test "a kill, a power cut or a bad disk leaves the old setup or the new one" with scenarios {
  scenarios.run(micplot.main, autostart: false, () => {
    store_trio()
    run = start()
    press(run, "+", "111 dB")
    simulate(() => {
      run.type_text("s")
      scenarios.wait(10s)
    })

    var changed = trio()
    changed.players[0].loudness = 111
    expect saved_in("band") == changed
      or (saved_in("band") == trio() and not screen(run).contains("Saved in"))
  })
}
