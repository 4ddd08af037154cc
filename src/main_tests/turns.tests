// A turn from one head count to the next, with its bell and its minutes.
import server/scenarios
import ../main {
  bells, dated, first_week, press, quit, run_scene, saved_rows, screen, start, start_turn,
  write_class_of_ten,
}
import ../screens

const readme_panel = """
  ╭ 2 groups ────────────────────────────────────────────────────────────────────╮
  │ ┏━╸ ╻ ┏━┓ ┏━┓                                                                │
  │ ┗━┓   ┃ ┃ ┃ ┃                                                                │
  │ ╺━┛ ╹ ┗━┛ ┗━┛                                                                │
  │ Back float, with Maria                 Kicking, with Tom                     │
  │  1 Ada  called                          4 Chidi  called                      │
  │  2 Ben  called                                                               │
  │  3 Elif  called                                                              │
  │ Call these names. As each goes in, press their number and then i.            │
  ╰──────────────────────────────────────────────────────────────────────────────╯
  """

test "README.md's example runs as shown" with scenarios {
  run_scene(() => {
    write_class_of_ten()
    pond = start("HEAD COUNT", "--minutes 5 --groups 2")
    press(pond, "10\r ", readme_panel)
    press(pond, "1i2i3i4i", "4 Chidi  in the water")
    scenarios.wait(30s)
    press(pond, "e1o2o3o4o10\r", "All 10 are counted")
    quit(pond)
    expect saved_rows() == dated(["Ada,0.5", "Ben,0.5", "Chidi,0.5", "Elif,0.5"])
  })
}

test "a turn is timed, and each child's minutes are saved" with scenarios {
  run_scene(() => {
    pond = start_turn(:two_in)
    scenarios.wait(30s)
    press(pond, "1o", "1 Ada  out")
    scenarios.wait(30s)
    press(pond, "2o3\r", "All 3 are counted")
    quit(pond)
    expect saved_rows() == dated(["Ada,0.5", "Ben,1.0"])
  })
}

test "a child who never goes in earns nothing, and is called again" with scenarios {
  run_scene(() => {
    write_class_of_ten()
    pond = start("HEAD COUNT", "--groups 2")
    press(pond, "10\r 1i2i3i", "3 Elif  in the water")
    scenarios.move_clock(5m)
    press(pond, "", "TIME!")
    press(pond, "1o2o3o4o10\r ", "Call these names")
    expect screens.column(screen(pond), 0)
      == "Kicking, with Maria / 1 Chidi  called / 2 Femi  called"
    expect screens.column(screen(pond), 1)
      == "Blowing bubbles, with Tom / 3 Dara  called / 4 Greta  called"
    expect saved_rows() == first_week
  })
}

test "the bell rings from the end of the turn until the last check-out" with scenarios {
  run_scene(() => {
    pond = start_turn(:two_in, "--minutes 1")
    scenarios.wait(58s)
    expect bells(pond) == 0
    scenarios.wait(3s)
    expect bells(pond) == 1

    // Ctrl-Z doesn't stop it.
    press(pond, "\x1a1o", "1 Ada  out")
    scenarios.wait(6s)
    expect bells(pond) == 3

    press(pond, "2o", "HEAD COUNT")
    scenarios.wait(10s)
    expect bells(pond) == 3
  })
}

test "the bell rings until the last group is out, and each child has their own minutes"
    with scenarios {
  run_scene(() => {
    pond = start_turn(:four_in)
    scenarios.move_clock(2m)
    press(pond, "1o2o3o", "3 Elif  out")
    expect bells(pond) == 0

    scenarios.move_clock(3m)
    press(pond, "", "TIME!")
    press(pond, "4o", "HEAD COUNT")
    scenarios.wait(10s)
    expect bells(pond) == 1

    press(pond, "10\r", "All 10 are counted")
    expect saved_rows() == dated(["Ada,2.0", "Ben,2.0", "Chidi,5.0", "Elif,2.0"])
  })
}

test "neither a half-typed head count nor a finished one outlasts a sleep" with scenarios {
  run_scene(() => {
    write_class_of_ten()
    pond = start("HEAD COUNT", "--groups 2")
    press(pond, "10", "then Enter: 10_")

    // Without this wait, the key is the first that the program knows of the sleep.
    pause = each(0s, 1s)
    scenarios.move_clock(70s)
    if pause > 0s { scenarios.wait(pause) }
    press(pond, "\r", "Type the number of children")
    expect screen(pond).contains("then Enter: _") and not screen(pond).contains("should be here")
    press(pond, " ", "The next group waits")

    press(pond, "10\r", "All 10 are counted")
    scenarios.move_clock(70s)
    if pause > 0s { scenarios.wait(pause) }
    press(pond, " ", "The next group waits")
    expect screen(pond).contains("No group is called")
  })
}
