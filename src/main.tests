// These tests run the real main on a simulated machine. So do those in whole_program/, by subject.
import server/scenarios { run_command }
import ./whole_program/machine { files, has_left_full_screen, press, quit, screen, start }

test "a setup is made, saved and recalled" with scenarios {
  scenarios.run(main, autostart: false, () => {
    first = start()
    press(first, "pdmms", "Saved in band")
    first.type_text("q")
    expect first.wait_for_exit(1s) == 0 and has_left_full_screen(first)

    press(start(), "3", "Drums 2")
  })
}

test "the example in README.md runs as it's shown" with scenarios {
  scenarios.run(main, autostart: false, () => {
    run = start()
    press(run, "pdmmpvm", "Drums              -7.1")
    press(run, "t", "Drums             -19.1")
    press(run, "g", "Drums in 3 Voice")
    press(run, "3", "0.30      42    0.88     2")
    press(run, "s", "Saved in band")
    quit(run)
    expect files() == ["channels.csv", "floor-plot.svg", "setup.json"]
  })
}

test "Alt and a letter act as that letter" with scenarios {
  scenarios.run(main, autostart: false, () => {
    run = start()
    press(run, "pd=m\x1b[3~u", "116.5")
    press(run, "\x1bx", "Removed. Press u to bring it back.")
    expect screen(run).contains("No microphone yet.")
  })
}

test "with no terminal, the program says that it can't use one" with scenarios {
  scenarios.run(main, autostart: false, () => {
    result = run_command("band")
    expect result.exit_code == 1 and result.stderr.contains("can't use the terminal")
  })
}
