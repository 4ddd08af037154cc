// Saves that fail or are cut off, and the check of minutes.csv against the logbook.
import server/scenarios { becomes_true, read_file, start_command, write_file }
import ../main {
  arguments, dated, first_week, press, quit, run_scene, saved_file, saved_rows, screen, start,
  start_turn, write_class_of_ten, write_class_of_three,
}

// Writing a file takes two syncs.
const after_one_file = scenarios.DiskFault.error_after(2)

// Expects the program to refuse this row of minutes.csv, and to change neither file.
fn expect_refusal(row: Str) {
  before = (saved_file("logbook.json"), saved_file("minutes.csv"))
  pond = start_command(arguments, has_terminal: true)
  scenarios.wait(1s)
  expect (saved_file("logbook.json"), saved_file("minutes.csv")) == before
  expect pond.wait_for_exit(5s) == 1

  message = pond.terminal_output()
  expect message.contains(row)
  expect message.contains("Put back a newer logbook.json, or move minutes.csv away")
}

// Runs the program for one turn of five minutes, and returns the logbook that it leaves.
fn run_one_turn(check_ins: Str) -> List<u8> {
  pond = start("HEAD COUNT")
  press(pond, "10\r {check_ins}", "If someone comes out early")
  scenarios.move_clock(5m)
  press(pond, "", "TIME!")
  press(pond, "{check_ins.replace("i", "o")}10\r", "All 10 are counted")
  quit(pond)
  saved_file("logbook.json")
}

// The logbook has 297 seconds for Ada today, which minutes.csv would show as 5.0.
fn write_adas_minutes(sheet: Str) {
  write_class_of_ten()
  write_file(
    "class/logbook.json",
    `{"saved_at":"2027-03-01T09:00:00Z","logbook":{"date":"2027-03-01"},`
      + `"lesson":{"settings":{"places":4,"turn_length":300},"instructors":[],`
      + `"children":[{"name":"Ada","skill":"Back float","today":297}]}}`,
  )

  write_file("class/minutes.csv", sheet)
}

test "overtime is saved as it passes, with no key pressed" with scenarios {
  run_scene(() => {
    first = start_turn(:two_in, "--minutes 1")
    scenarios.wait(91s)
    first.signal(:kill)

    // None of this gap counts, so the time can only have come from a save.
    scenarios.wait(5m)
    _ = start("TIME!", "--minutes 1")
    expect saved_rows() == dated(["Ada,1.5", "Ben,1.5"])
  })
}

test "the lesson goes on while the disk is full, and is saved once there's room" with scenarios {
  run_scene(() => {
    pond = start_turn(:two_in)
    scenarios.set_disk_fault(:full)
    scenarios.wait(30s)
    press(pond, "1o2o3\r", "All 3 are counted")
    expect screen(pond).contains("NOT SAVED")

    scenarios.set_disk_fault(:ok)
    expect becomes_true(15s, () => not screen(pond).contains("NOT SAVED"))
    expect saved_rows() == dated(["Ada,0.5", "Ben,0.5"])
  })
}

test "minutes that can't be saved are printed at the end" with scenarios {
  run_scene(() => {
    pond = start_turn(:two_in)
    scenarios.set_disk_fault(:full)
    scenarios.wait(30s)
    pond.type_text("1o2o3\rq")
    expect pond.wait_for_exit(5s) == 1 and pond.terminal_output().contains(",Ben,0.5")
  })
}

test "whatever fails during a save, what the screen has shown isn't lost" with scenarios {
  set_time_limit(120s)
  run_scene(() => {
    first = start_turn(:two_in)
    scenarios.wait(30s)
    press(first, "1o2o3\r", "All 3 are counted")

    simulate(() => {
      first.type_text(" ")
      scenarios.wait(1s)
    })

    shown = screen(first)
    first.signal(:kill)
    second = start("Class")
    expect saved_rows() == dated(["Ada,0.5", "Ben,0.5"])
    if shown.contains("1 Cy  called") and not shown.contains("NOT SAVED") {
      expect screen(second).contains("1 Cy  called")
    } else {
      expect screen(second).contains("1 Cy  called") or screen(second).contains("HEAD COUNT")
    }
  })
}

test "a new class starts after its first save is cut off between the two files" with scenarios {
  run_scene(() => {
    write_class_of_ten()
    scenarios.set_disk_fault(after_one_file)
    start("NOT SAVED").signal(:kill)
    expect (read_file("class/logbook.json") is none) != (read_file("class/minutes.csv") is none)

    scenarios.set_disk_fault(:ok)
    quit(start("HEAD COUNT"))
  })
}

test "the group is still in the water after a save is cut off between the two files"
    with scenarios {
  run_scene(() => {
    first = start_turn(:three_in)
    scenarios.move_clock(5m)
    press(first, "i", "TIME!")
    before = (saved_file("logbook.json"), saved_file("minutes.csv"))
    scenarios.set_disk_fault(after_one_file)
    scenarios.move_clock(30s)
    press(first, "i", "NOT SAVED")
    first.signal(:kill)
    expect (saved_file("logbook.json") == before.0) != (saved_file("minutes.csv") == before.1)

    scenarios.set_disk_fault(:ok)
    scenarios.move_clock(2m)
    shown = screen(start("TIME!"))
    expect ["1 Ada", "2 Ben", "3 Elif"].all(child => shown.contains("{child}  in the water"))
    expect saved_rows() == dated(["Ada,5.5", "Ben,5.5", "Elif,5.5"])
  })
}

test "minutes.csv isn't overwritten once its logbook has gone" with scenarios {
  run_scene(() => {
    write_class_of_three()
    write_file("class/minutes.csv", "date,name,minutes\n2026-12-31,Ada,5.0\n")
    pond = start_command(arguments, has_terminal: true)
    scenarios.wait(5s)
    expect saved_rows() == ["2026-12-31,Ada,5.0"]
    expect pond.wait_for_exit(5s) == 1
    expect pond.terminal_output().contains("logbook.json is missing")
  })
}

test "an older logbook is refused until minutes.csv is moved or the newer one is back"
    with scenarios {
  run_scene(() => {
    write_class_of_ten()
    older = run_one_turn("1i2i3i")
    scenarios.move_clock(24h * 7)
    newer = run_one_turn("1i2i")
    write_file("class/logbook.json", older)
    expect_refusal("2027-03-08,Chidi,5.0")

    if each(true, false) {
      scenarios.remove_file("class/minutes.csv")
      quit(start("HEAD COUNT"))
      expect saved_rows() == first_week
    } else {
      write_file("class/logbook.json", newer)
      quit(start("HEAD COUNT"))
      expect saved_rows() == first_week + ["2027-03-08,Chidi,5.0", "2027-03-08,Femi,5.0"]
    }
  })
}

test "a minutes.csv that's empty, or not ahead of the logbook, is written again" with scenarios {
  run_scene(() => {
    write_adas_minutes(
      each(
        "date,name,minutes\n2027-03-01,Ada,5.0\n",
        "date,name,minutes\n2027-03-01,Ada,2.0\n",
        "date,name,minutes\n2027-03-01,ADA,5.0\n",
        "date,name,minutes\n",
        "",
      )
    )

    quit(start("HEAD COUNT"))
    expect saved_rows() == ["2027-03-01,Ada,5.0"]
  })
}

test "a row that's ahead of the logbook, or can't be read, is refused" with scenarios {
  run_scene(() => {
    row = each("2027-03-01,Ada,5.1", "2027-03-01,Ada,five", "7/1/2027,Ada,5.0")
    write_adas_minutes("date,name,minutes\n{row}\n")
    expect_refusal(row)
  })
}
