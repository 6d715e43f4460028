// What becomes of unsaved changes when the program is interrupted.
import server/scenarios { read_file, set_disk_fault }
import /src/main as micplot
import /src/samples { trio }
import ./machine { has_left_full_screen, press, saved_in, start, store_trio }

test "Ctrl-C or a signal keeps the changes beside the saved setup" with scenarios {
  scenarios.run(micplot.main, autostart: false, () => {
    store_trio()
    run = start()
    press(run, "+", "111 dB")
    code = each(130, 143, 129)
    match code {
      130 => run.type_text("\x03")
      143 => run.signal(:term)
      else => run.signal(:hup)
    }

    expect run.wait_for_exit(10s) == code and has_left_full_screen(run)
    expect saved_in("band") == trio() and saved_in("band/copy-1").players[0].loudness == 111
  })
}

test "changes that can't be rescued are printed" with scenarios {
  scenarios.run(micplot.main, autostart: false, () => {
    store_trio()
    run = start()
    press(run, "+", "111 dB")
    set_disk_fault(:full)
    run.type_text("\x03")
    expect run.wait_for_exit(10s) == 130
    output = run.terminal_output()
    (above, some(_)) =
      output.cut_text("can't save the setup, so it's printed above") else panic("it doesn't say so")
    expect above.contains(`"loudness": 111`)
  })
}

test "an interruption with nothing to save writes nothing" with scenarios {
  scenarios.run(micplot.main, autostart: false, () => {
    store_trio()
    run = start()
    run.type_text("\x03")
    expect run.wait_for_exit(10s) == 130 and read_file("band/copy-1/setup.json") is none
  })
}
