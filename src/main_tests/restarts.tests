// A turn carries on through a restart, however the lists and the options have been changed.
import server/scenarios { HostProcess, becomes_true, write_file }
import ../main {
  bells, dated, edit_list, press, quit, run_scene, saved_file, saved_rows, screen, start,
  start_turn, write_class_of_ten, write_class_of_three,
}
import ../screens

pub table ListEdit | from: Str          | to: Str {
  remove_ada       | "Ada,Back float\n" | ""
  rename_ada       | "Ada,"             | "Adah,"
}

pub fn edit_class(change: ListEdit) { edit_list("children.csv", change.from, change.to) }

pub fn sort_class_backward() {
  rows = saved_file("children.csv").utf8_lossy().lines()[1..].map(line => "{line}\n")
  write_file("class/children.csv", "name,skill\n{rows.sorted().reversed().join("")}")
}

// Starts the program, and expects Ada, Ben, Elif and Chidi to be in the water, as numbers 1 to 4.
pub fn restart_with_four_in() -> HostProcess {
  pond = start("If someone comes out early", "--groups 2")
  expect screens.column(screen(pond), 0).replace("  in the water", "")
    == "Back float, with Maria / 1 Ada / 2 Ben / 3 Elif"
  expect screens.column(screen(pond), 1) == "Kicking, with Tom / 4 Chidi  in the water"
  pond
}

pub fn check_ada_out_by_number(pond: HostProcess) {
  press(pond, "1o", "1 Ada  out")
  for child in ["2 Ben", "3 Elif", "4 Chidi"] {
    expect screen(pond).contains("{child}  in the water")
  }
}

// Returns once the five are out and counted, having checked that each of them holds up the count.
fn check_five_out(pond: HostProcess) {
  expect screens.column(screen(pond), 0).replace("  in the water", "")
    == "Back float, with Maria / 1 Ada / 2 Ben / 3 Elif"
  expect screens.column(screen(pond), 1).replace("  in the water", "")
    == "Kicking, with Tom / 4 Chidi / 5 Femi"
  press(pond, "1o2o3o4o ", "The next group waits")
  expect not screen(pond).contains("HEAD COUNT")
  press(pond, "5o10\r", "All 10 are counted")
}

test "after a kill, a signal or a power cut, the group is still in the water" with scenarios {
  run_scene(() => {
    first = start_turn(:two_in)
    scenarios.wait(15s)
    match each(0..3) {
      0 => first.signal(:kill)
      1 => first.signal(:term)
      else => scenarios.power_loss()
    }

    scenarios.wait(15s)
    second = start("2 Ben  in the water")
    press(second, " ", "The next group waits")
    press(second, "1o2o3\r ", "Kick, with Maria ─")
    expect saved_rows() == dated(["Ada,0.5", "Ben,0.5"])
  })
}

test "after a restart, a letter with no number goes to the first child" with scenarios {
  run_scene(() => {
    first = start_turn(:four_in)
    first.type_text("3")
    scenarios.wait(1s)
    first.signal(:kill)

    second = restart_with_four_in()
    press(second, "o", "1 Ada  out")
    expect screen(second).count("  in the water") == 3
  })
}

test "a short count's alarm is still there after a kill" with scenarios {
  run_scene(() => {
    write_class_of_three()
    first = start("HEAD COUNT")
    press(first, "2\r", "CHECK THE WATER NOW")
    first.signal(:kill)

    second = start("HEAD COUNT")
    expect screen(second).contains("You counted 2, but 3 should be here. CHECK THE WATER NOW.")
    press(second, "q", "The last head count was wrong.")
    press(second, "n3\r", "All 3 are counted")
    expect not screen(second).contains("CHECK THE WATER")
  })
}

test "after the lists are edited, the turn keeps its group, and the next has the new limit"
    with scenarios {
  run_scene(() => {
    first = start_turn(:two_in)
    scenarios.wait(30s)
    press(first, "2o", "2 Ben  out")
    scenarios.wait(30s)
    first.signal(:kill)
    write_file("class/children.csv", "name,skill\nADA,Float\nBen,Float\n")
    write_file("class/instructors.csv", "name,limit\nTom,1\n")

    second = start("╭ Float, with Maria")
    press(second, "1o2\r ", "╭ Float, with Tom")
    expect screen(second).contains("1 Ben  called") and not screen(second).contains("ADA  called")
    expect saved_rows() == dated(["ADA,1.0", "Ben,0.5"])
  })
}

test "a restart keeps each child in their group, though their skill and --groups have changed"
    with scenarios {
  run_scene(() => {
    start_turn(:five_in).signal(:kill)
    scenarios.move_clock(1m)
    edit_list("children.csv", "Chidi,Kicking", "Chidi,Back float")

    pond = start("If someone comes out early", places: 5)
    scenarios.move_clock(4m - 5s)
    scenarios.wait(1s)
    expect bells(pond) == 0
    press(pond, "", "TIME!")

    check_five_out(pond)
    press(pond, " ", "╭ Blowing bubbles, with Maria")
    expect screen(pond).contains("2 Greta  called") and not screen(pond).contains("Hugo  called")
  })
}

test "a group isn't sent in once its limit is lowered, or its instructor has gone" with scenarios {
  run_scene(() => {
    (instructor, places, warning) = each(
      ("Maria,1", 4, "Maria's group is over its limit."),
      ("Maria,2", 1, "The fenced area is over its limit."),
      ("Tom,2", 4, "Maria is no longer on the list."),
    )
    start_turn(:two_called).signal(:kill)
    write_file("class/instructors.csv", "name,limit\n{instructor}\n")

    second = start("2 Ben  called", places: places)
    expect not screen(second).contains("Call these names") and screen(second).contains("TIME!")
    expect screen(second).contains(warning)
    press(second, " ", "The next group waits")
    press(second, "1o2o3\r ", "Call these names")
  })
}

test "a restart ends the whole turn if any part is over a limit, and says which" with scenarios {
  run_scene(() => {
    (instructors, places, warning) = each(
      ("Maria,3\nTom,1", 5, "Tom's group is over its limit."),
      ("Maria,3", 5, "Tom is no longer on the list."),
      ("Maria,3\nTom,2", 4, "The fenced area is over its limit."),
      ("Maria,2", 5, "Maria's group is over its limit. Tom is no longer on the list."),
    )

    start_turn(:five_in).signal(:kill)
    scenarios.move_clock(1m)
    write_file("class/instructors.csv", "name,limit\n{instructors}\n")
    pond = start("TIME!", places: places)
    expect becomes_true(1s, () => bells(pond) == 1)
    expect screen(pond).contains("│ {warning}  ")
    check_five_out(pond)
  })
}

test "a child who's renamed or taken off the list keeps their number" with scenarios {
  run_scene(() => {
    quit(start_turn(:four_in), "qy")
    edit_class(each(ListEdit.all))
    quit(restart_with_four_in(), "qy")
    check_ada_out_by_number(restart_with_four_in())
  })
}

test "sorting the list leaves this turn's numbers, and sets the next one's" with scenarios {
  run_scene(() => {
    quit(start_turn(:four_in), "qy")
    sort_class_backward()
    pond = restart_with_four_in()
    scenarios.move_clock(5m)
    press(pond, "", "TIME!")
    press(pond, "1o2o3o4o10\r ", "Call these names")
    expect screens.column(screen(pond), 0)
      == "Kicking, with Maria / 1 Jun  called / 2 Hugo  called / 3 Femi  called"
    expect screens.column(screen(pond), 1) == "Back float, with Tom / 4 Ines  called"
  })
}

test "a name that's corrected in mid-turn is counted until the old one is marked away"
    with scenarios {
  run_scene(() => {
    quit(start_turn(:four_in), "qy")
    edit_class(:rename_ada)
    pond = restart_with_four_in()
    press(pond, "1o2o3o4o10\r", "You counted 10, but 11 should be here. CHECK THE WATER NOW.")
    press(pond, "1a10\r", "All 10 are counted")
    expect screen(pond).contains("Adah       Back float        0:00 ready")
  })
}

test "if the last to be given a group has gone, the rota goes on from the next" with scenarios {
  run_scene(() => {
    write_class_of_ten()
    write_file("class/instructors.csv", "name,limit\nMaria,3\nTom,2\nUma,4\n")
    first = start("HEAD COUNT", "--groups 2")
    press(first, "10\r 1o2o3o4o10\r", "All 10 are counted")
    quit(first)

    write_file("class/instructors.csv", "name,limit\nAnna,3\nMaria,3\nUma,4\n")
    second = start("HEAD COUNT", "--groups 2")
    press(second, "10\r ", "Call these names")
    expect screens.column(screen(second), 0)
      == "Back float, with Uma / 1 Ada  called / 2 Ben  called / 3 Elif  called"
    expect screens.column(screen(second), 1) == "Kicking, with Anna / 4 Chidi  called"
  })
}
