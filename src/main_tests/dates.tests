// What becomes of a turn, its minutes and its head count when the date changes.
import server/scenarios { HostProcess, becomes_true }
import ../main {
  bells, dated, first_week, press, run_scene, saved_rows, screen, start, start_turn,
  skip_last_count, wake_with, write_class_of_ten,
}

fn expect_three_to_show(pond: HostProcess, today: Str) {
  for name in ["Ada", "Ben", "Elif"] {
    press(pond, "", "{name.pad_end(10)} Back float        {today} ready")
  }
}

test "last week's group isn't sent in, whether the program was stopped or asleep" with scenarios {
  run_scene(() => {
    var pond = start_turn(:two_called)
    is_stopped = each(true, false)
    if is_stopped { pond.signal(:kill) }
    scenarios.move_clock(24h * 7)
    if is_stopped { pond = start("2 Ben  called") }

    scenarios.wait(1s)
    expect not screen(pond).contains("Call these names") and screen(pond).contains("TIME!")
    press(pond, " ", "The next group waits")
  })
}

test "last week's group earns no time after a restart, even if checked in again" with scenarios {
  run_scene(() => {
    start_turn(:three_in).signal(:kill)
    scenarios.move_clock(24h * 7)
    pond = start("TIME!")
    press(pond, " ", "The next group waits")
    scenarios.wait(20s)
    expect bells(pond) > 0

    press(pond, "1o2o3o1i", "1 Ada  in the water")
    scenarios.wait(10s)
    press(pond, "1o10\r", "All 10 are counted")
    expect saved_rows() == first_week
    expect_three_to_show(pond, "0:00")
  })
}

test "last week's group earns no time after the computer wakes" with scenarios {
  run_scene(() => {
    pond = start_turn(:three_in)
    scenarios.move_clock(24h * 7)
    press(pond, "", "TIME!")
    scenarios.wait(20s)
    press(pond, "1o2o3o10\r", "No group is called")
    expect saved_rows() == first_week
    expect_three_to_show(pond, "0:00")
  })
}

test "overtime on the turn's own date counts" with scenarios {
  run_scene(() => {
    pond = start_turn(:three_in)
    scenarios.move_clock(5m)
    press(pond, "", "TIME!")
    scenarios.wait(30s)
    press(pond, "1o2o3o10\r", "All 10 are counted")
    expect saved_rows() == dated(["Ada,5.5", "Ben,5.5", "Elif,5.5"])
    expect_three_to_show(pond, "5:30")
  })
}

test "if it's left running, a new lesson begins once the last one's heads are counted"
    with scenarios {
  run_scene(() => {
    pond = start_turn(:two_in)
    scenarios.move_clock(24h * 7)
    press(pond, "", "TIME!")
    pond.type_text("1o2o3\r")
    expect becomes_true(5s, () => screen(pond).contains("Ada        Float             0:00 ready"))

    press(pond, "3\r 1i", "1 Cy  in the water")
    scenarios.wait(30s)
    press(pond, "o", "HEAD COUNT")
    expect saved_rows() == dated(["Ada,5.0", "Ben,5.0"]) + ["2027-03-08,Cy,0.5"]
  })
}

test "while saves fail, turns still run on a new date, under the last one's" with scenarios {
  run_scene(() => {
    pond = start_turn(:two_in)
    scenarios.set_disk_fault(:full)
    scenarios.move_clock(24h * 7)
    press(pond, "1o2o3\r 1i", "1 Cy  in the water")
    scenarios.wait(30s)
    expect not screen(pond).contains("TIME!")

    scenarios.set_disk_fault(:ok)
    press(pond, "o3\r", "Ada        Float             0:00 ready")
    expect saved_rows() == dated(["Ada,5.0", "Ben,5.0", "Cy,0.5"])
  })
}

test "Space just after midnight calls nobody on the old date's head count" with scenarios {
  run_scene(() => {
    write_class_of_ten()
    scenarios.move_clock(15h - 30s)
    pond = start("HEAD COUNT")
    press(pond, "10\r", "All 10 are counted")

    // This keeps the old date's lesson going.
    if each(false, true) {
      scenarios.set_disk_fault(:full)
      press(pond, "tt", "NOT SAVED")
    }

    scenarios.move_clock(40s)
    pond.type_text(" ")
    scenarios.wait(1s)
    expect screen(pond).contains("No group is called") and screen(pond).contains("HEAD COUNT")
  })
}

test "a Space that's typed ahead calls no turn under the old date" with scenarios {
  run_scene(() => {
    pond = skip_last_count()
    if each(false, true) { press(pond, "10\r", "All 10 are counted") }
    wake_with(pond, "10\r ", 24h)
    expect screen(pond).contains("No group is called") and screen(pond).contains("HEAD COUNT")
  })
}

// The ways for the clock to leave a turn's date, 12 seconds into the turn and 18 before midnight.
// `minutes` is what the group has earned by then.
table Crossing | gap: Duration | minutes: Str {
  short_gap    | 24s           | "0.6"
  long_gap     | 2m            | "2.2"
  next_week    | 24h * 7       | "5.0"
  set_back     | -24h          | "0.2"
}

type Afterward = wait | sleep | all_in | all_out | restart | next_date | back_to_turns_date
type Afterwards = List<Afterward> where it.size <= 8

fn check_nothing_earned(crossing: Crossing, is_stopped: Bool, steps: [Afterward]) {
  scenarios.move_clock(15h - 31s)
  var pond = start_turn(:two_in)
  scenarios.move_clock(12s)
  press(pond, "i", "0:12")
  if is_stopped { pond.signal(:kill) }
  scenarios.move_clock(crossing.gap)
  if is_stopped { pond = start("TIME!") }
  press(pond, "", "TIME!")

  var since_turn = crossing.gap
  for step in steps {
    jump = match step {
      :wait => 20s
      :sleep => 2m
      :next_date => 24h
      :back_to_turns_date => -since_turn - 1m
      :all_in | :all_out | :restart => 0s
    }

    scenarios.move_clock(jump)
    since_turn += jump
    if step is :all_in { press(pond, "1i2i", "2 Ben  in the water") }
    if step is :all_out { press(pond, "1o2o", "2 Ben  out") }
    if step is :restart {
      pond.signal(:kill)
      pond = start("2 Ben  ")
    }

    scenarios.wait(400ms)
  }

  press(pond, "1o2o3\r", "No group is called")
  expect saved_rows() == dated(["Ada,{crossing.minutes}", "Ben,{crossing.minutes}"])
}

test "whatever follows the end of its date, a group keeps just what it had earned" (
  crossing: Crossing,
  is_stopped: Bool,
  steps: Afterwards,
) with scenarios {
  set_time_limit(120s)
  run_scene(() => check_nothing_earned(crossing, is_stopped, steps))
}

// Generated lists are mostly short, so this has time pass after each kind of step.
test "however its date ends, a group keeps just what it had earned" with scenarios {
  set_time_limit(120s)
  run_scene(() => {
    steps = Afterward.all.flat_map(step => [step, :wait]) + [:restart, :all_in, :wait]
    check_nothing_earned(each(Crossing.all), each(true, false), steps)
  })
}
