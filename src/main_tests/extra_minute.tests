// What + does to the clock and the bell.
import server/scenarios { HostProcess, write_file }
import ../main { bells, dated, first_week, press, run_scene, saved_rows, screen, start, start_turn }
import ../screens

// Types the keys, and reads the clock before it has run down any further.
fn press_for_clock(pond: HostProcess, keys: Str, time: Str) {
  pond.type_text(keys)
  scenarios.wait(50ms)
  expect screens.shows_clock(screen(pond), time)
}

// Expects silence for nearly this long, and then one bell.
fn expect_bell_after(pond: HostProcess, time: Duration) {
  before = bells(pond)
  scenarios.wait(time - 1s)
  expect bells(pond) == before and not screen(pond).contains("TIME!")
  scenarios.wait(1500ms)
  expect bells(pond) == before + 1 and screen(pond).contains("TIME!")
}

// Expects + to give this reason, and the bell to go on.
fn expect_no_minute(pond: HostProcess, reason: Str) {
  press(pond, "+", "No extra minute: {reason}.")
  before = bells(pond)
  scenarios.wait(4s)
  expect bells(pond) > before and screen(pond).contains("TIME!")
}

test "each + adds a minute, for this turn alone" with scenarios {
  run_scene(() => {
    pond = start_turn(:four_in)
    scenarios.move_clock(3m)
    press_for_clock(pond, "1", "2:00")
    press_for_clock(pond, "+", "3:00")
    press_for_clock(pond, "+", "4:00")
    expect_bell_after(pond, 4m)
    expect bells(pond) == 1

    press(pond, "1o2o3o4o10\r", "All 10 are counted")
    expect saved_rows() == dated(["Ada,7.0", "Ben,7.0", "Chidi,7.0", "Elif,7.0"])
    press(pond, " ", "1 Dara  called")
    expect screens.shows_clock(screen(pond), "5:00")
  })
}

test "+ stops the bell for a minute, and whoever is out stays out" with scenarios {
  run_scene(() => {
    pond = start_turn(:four_in)
    scenarios.move_clock(5m)
    scenarios.wait(30s)
    expect bells(pond) >= 10
    press_for_clock(pond, "1o+", "1:00")
    expect screen(pond).contains("If someone comes out early")
      and screen(pond).contains("1 Ada  out")
    expect_bell_after(pond, 1m)

    press(pond, "2o3o4o10\r", "All 10 are counted")
    expect saved_rows() == dated(["Ada,5.5", "Ben,6.5", "Chidi,6.5", "Elif,6.5"])
  })
}

test "+ after e gives one minute, and e rings the bell again at once" with scenarios {
  run_scene(() => {
    pond = start_turn(:four_in)
    scenarios.move_clock(1m)
    press_for_clock(pond, "e", "0:00")
    expect bells(pond) == 1

    press_for_clock(pond, "+", "1:00")
    scenarios.wait(each(0s, 10s))
    expect bells(pond) == 1

    press_for_clock(pond, "e", "0:00")
    expect bells(pond) == 2
  })
}

test "the extra minute is still there after a kill or a power cut" with scenarios {
  run_scene(() => {
    first = start_turn(:four_in)
    scenarios.move_clock(3m)
    press_for_clock(first, "+", "3:00")
    if each(true, false) { first.signal(:kill) } else { scenarios.power_loss() }
    scenarios.move_clock(30s)

    shown = screen(start("4 Chidi  in the water", "--groups 2"))
    expect screens.shows_clock(shown, "2:30") and shown.count("3:30 in the water") == 4
  })
}

test "+ doesn't stop the bell of a turn that's over a limit" with scenarios {
  run_scene(() => {
    (instructors, places, warning) = each(
      ("Maria,3\nTom,1", 5, "Tom's group is over its limit."),
      ("Maria,3", 5, "Tom is no longer on the list."),
      ("Maria,3\nTom,2", 4, "The fenced area is over its limit."),
    )

    start_turn(:five_in).signal(:kill)
    scenarios.move_clock(1m)
    write_file("class/instructors.csv", "name,limit\n{instructors}\n")
    pond = start("TIME!", places: places)
    expect_no_minute(pond, "this turn is over a limit, or without an instructor")
    expect screen(pond).contains(warning)
  })
}

test "+ doesn't stop the bell of last week's turn" with scenarios {
  run_scene(() => {
    var pond = start_turn(:three_in)
    is_stopped = each(true, false)
    if is_stopped { pond.signal(:kill) }
    scenarios.move_clock(24h * 7)
    if is_stopped { pond = start("TIME!") }

    expect_no_minute(pond, "this turn ended when the date changed")
    press(pond, "1o2o3o10\r", "No group is called")
    expect saved_rows() == first_week
  })
}
