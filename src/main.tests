// These tests run the real main on a simulated machine, where waiting takes no time.
import extra/tui
import server/scenarios {
  CommandResult, HostProcess, becomes_true, read_file, read_file_bytes, run_command, start_command,
  write_file,
}
import ./samples

pub const arguments = "class --places 4"

pub fn run_scene(scene: fn()) { scenarios.run(main, autostart: false, scene) }

pub fn write_class_of_three() {
  write_file("class/children.csv", "name,skill\nAda,Float\nBen,Float\nCy,Kick\n")
  write_file("class/instructors.csv", "name,limit\nMaria,2\n")
}

// The class in sample/.
pub fn write_class_of_ten() {
  sample = samples.class_of_ten()
  children = sample.children.map(child => "{child.name},{child.skill}\n")
  write_file("class/children.csv", "name,skill\n{children.join("")}")
  write_file("class/instructors.csv", "name,limit\nMaria,3\nTom,2\n")
}

pub fn screen(pond: HostProcess) -> Text {
  var pane = tui.Pane.new(80, 24, 0)
  _ = pane.push(pond.terminal_output().bytes)
  pane.frame(0).text()
}

// Types the keys, and waits for the screen to show the text.
pub fn press(pond: HostProcess, keys: Str, expected: Str) {
  pond.type_text(keys)
  expect becomes_true(5s, () => screen(pond).contains(expected))
}

pub fn bells(pond: HostProcess) -> Int { pond.terminal_output().count("\x07") }

// Starts the program, and waits for the screen to show the text.
pub fn start(expected: Str, options: Str = "", places: Int = 4) -> HostProcess {
  pond = start_command("class --places {places} {options}", has_terminal: true)
  press(pond, "", expected)
  pond
}

// How far a new class's first turn has got. Maria has Ada and Ben in the class of three. In the
// class of ten she has Elif too, and with two groups Tom has Chidi, and then Femi.
pub table FirstTurn | heads: Int | places: Int | options: Str | keys: Str    | shown: Str {
  two_called        | 3          | 4           | ""           | ""           | "2 Ben  called"
  two_in            | 3          | 4           | ""           | "1i2i"       | "2 Ben  in the water"
  three_in          | 10         | 4           | ""           | "1i2i3i"     | "3 Elif  in the water"
  four_in           | 10         | 4           | "--groups 2" | "1i2i3i4i"   | "4 Chidi  in the water"
  five_in           | 10         | 5           | "--groups 2" | "1i2i3i4i5i" | "5 Femi  in the water"
}

pub fn start_turn(turn: FirstTurn, options: Str = "") -> HostProcess {
  if turn.heads == 3 { write_class_of_three() } else { write_class_of_ten() }
  pond = start("HEAD COUNT", "{turn.options} {options}", turn.places)
  press(pond, "{turn.heads}\r {turn.keys}", turn.shown)
  pond
}

// In the middle of a turn, the keys have to answer the question too.
pub fn quit(pond: HostProcess, keys: Str = "q") {
  pond.type_text(keys)
  expect pond.wait_for_exit(5s) == 0
}

pub fn saved_file(name: Str) -> List<u8> {
  read_file_bytes("class/{name}") else panic("the program has saved")
}

// Returns the rows of minutes.csv, below its headings.
pub fn saved_rows() -> List<Text> {
  saved_file("minutes.csv").utf8_lossy().lines()[1..].map(line => "{line}")
}

// Puts a date in front of each row. A scene begins on 2027-03-01, just after 09:00.
pub fn dated(rows: [Str], date: Str = "2027-03-01") -> List<Text> {
  rows.map(row => "{date},{row}")
}

test "after a kill, a signal or a power cut, the group is still in the water" with scenarios {
  run_scene(() => {
    first = start_turn(:two_in)
    scenarios.wait(15s)
    match each(0..3) {
      0 => first.signal(:kill)
      1 => first.signal(:term)
      else => scenarios.power_loss()
    }

    scenarios.wait(15s)
    second = start("2 Ben  in the water")
    press(second, " ", "The next group waits")
    press(second, "1o2o3\r ", "Kick, with Maria ─")
    expect saved_rows() == dated(["Ada,0.5", "Ben,0.5"])
  })
}

test "a short count's alarm is still there after a kill" with scenarios {
  run_scene(() => {
    write_class_of_three()
    first = start("HEAD COUNT")
    press(first, "2\r", "CHECK THE WATER NOW")
    first.signal(:kill)

    second = start("HEAD COUNT")
    expect screen(second).contains("You counted 2, but 3 should be here. CHECK THE WATER NOW.")
    press(second, "q", "The last head count was wrong.")
    press(second, "n3\r", "All 3 are counted")
    expect not screen(second).contains("CHECK THE WATER")
  })
}

test "after the lists are edited, the turn keeps its group, and the next has the new limit"
    with scenarios {
  run_scene(() => {
    first = start_turn(:two_in)
    scenarios.wait(30s)
    press(first, "2o", "2 Ben  out")
    scenarios.wait(30s)
    first.signal(:kill)
    write_file("class/children.csv", "name,skill\nADA,Float\nBen,Float\n")
    write_file("class/instructors.csv", "name,limit\nTom,1\n")

    second = start("╭ Float, with Maria")
    press(second, "1o2\r ", "╭ Float, with Tom")
    expect screen(second).contains("1 Ben  called") and not screen(second).contains("ADA  called")
    expect saved_rows() == dated(["ADA,1.0", "Ben,0.5"])
  })
}

test "a group isn't sent in once its limit is lowered, or its instructor has gone" with scenarios {
  run_scene(() => {
    (instructor, places, warning) = each(
      ("Maria,1", 4, "Maria's group is over its limit."),
      ("Maria,2", 1, "The fenced area is over its limit."),
      ("Tom,2", 4, "Maria is no longer on the list."),
    )
    start_turn(:two_called).signal(:kill)
    write_file("class/instructors.csv", "name,limit\n{instructor}\n")

    second = start("2 Ben  called", places: places)
    expect not screen(second).contains("Call these names") and screen(second).contains("TIME!")
    expect screen(second).contains(warning)
    press(second, " ", "The next group waits")
    press(second, "1o2o3\r ", "Call these names")
  })
}

pub const first_week: List<Text> = [
  "2027-03-01,Ada,5.0", "2027-03-01,Ben,5.0", "2027-03-01,Elif,5.0",
]

// Returns once the five are out and counted, having checked that each of them holds up the count.
fn check_five_out(pond: HostProcess) {
  expect samples.column(screen(pond), 0).replace("  in the water", "")
    == "Back float, with Maria / 1 Ada / 2 Ben / 3 Elif"
  expect samples.column(screen(pond), 1).replace("  in the water", "")
    == "Kicking, with Tom / 4 Chidi / 5 Femi"
  press(pond, "1o2o3o4o ", "The next group waits")
  expect not screen(pond).contains("HEAD COUNT")
  press(pond, "5o10\r", "All 10 are counted")
}

test "a restart keeps each child in their group, though their skill and --groups have changed"
    with scenarios {
  run_scene(() => {
    start_turn(:five_in).signal(:kill)
    scenarios.move_clock(1m)
    listed = saved_file("children.csv").utf8_lossy()
    write_file("class/children.csv", listed.replace("Chidi,Kicking", "Chidi,Back float"))

    pond = start("If someone comes out early", places: 5)
    scenarios.move_clock(4m - 5s)
    scenarios.wait(1s)
    expect bells(pond) == 0
    press(pond, "", "TIME!")

    check_five_out(pond)
    press(pond, " ", "╭ Blowing bubbles, with Maria")
    expect screen(pond).contains("2 Greta  called") and not screen(pond).contains("Hugo  called")
  })
}

test "a restart ends the whole turn if any part is over a limit, and says which" with scenarios {
  run_scene(() => {
    (instructors, places, warning) = each(
      ("Maria,3\nTom,1", 5, "Tom's group is over its limit."),
      ("Maria,3", 5, "Tom is no longer on the list."),
      ("Maria,3\nTom,2", 4, "The fenced area is over its limit."),
      ("Maria,2", 5, "Maria's group is over its limit. Tom is no longer on the list."),
    )

    start_turn(:five_in).signal(:kill)
    scenarios.move_clock(1m)
    write_file("class/instructors.csv", "name,limit\n{instructors}\n")
    pond = start("TIME!", places: places)
    expect becomes_true(1s, () => bells(pond) == 1)
    expect screen(pond).contains("│ {warning}  ")
    check_five_out(pond)
  })
}

// The program wrote this when a turn had one group. Only its times have been changed.
const one_group_logbook = `{"saved_at":"2027-03-01T08:59:00Z",`
  + `"logbook":{"date":"2027-03-01","other_practice":[]},`
  + `"lesson":{"settings":{"places":4,"turn_length":300},"children":[`
  + `{"name":"Ada","skill":"Back float","readiness":"ready","place":"water","today":0,"earlier":0},`
  + `{"name":"Ben","skill":"Back float","readiness":"ready","place":"water","today":0,"earlier":0},`
  + `{"name":"Chidi","skill":"Kicking","readiness":"ready","place":"bank","today":0,"earlier":0},`
  + `{"name":"Dara","skill":"Blowing bubbles","readiness":"ready","place":"bank","today":0,"earlier":0},`
  + `{"name":"Elif","skill":"Back float","readiness":"ready","place":"water","today":0,"earlier":0},`
  + `{"name":"Femi","skill":"Kicking","readiness":"ready","place":"bank","today":0,"earlier":0},`
  + `{"name":"Greta","skill":"Blowing bubbles","readiness":"ready","place":"bank","today":0,"earlier":0},`
  + `{"name":"Hugo","skill":"Kicking","readiness":"ready","place":"bank","today":0,"earlier":0},`
  + `{"name":"Ines","skill":"Back float","readiness":"ready","place":"bank","today":0,"earlier":0},`
  + `{"name":"Jun","skill":"Kicking","readiness":"ready","place":"bank","today":0,"earlier":0}],`
  + `"instructors":[{"name":"Maria","limit":3,"is_here":true},{"name":"Tom","limit":2,"is_here":true}],`
  + `"stage":{"turn":{"instructor":{"name":"Maria","limit":3,"is_here":true},`
  + `"skill":"Back float","time_left":300,"has_started":true,"has_expired":false}},"rota":1}}`

test "a turn that was saved before --groups carries on, and nobody joins it" with scenarios {
  run_scene(() => {
    write_class_of_ten()
    write_file("class/logbook.json", one_group_logbook)
    pond = start("If someone comes out early", "--groups 2")
    expect screen(pond).contains("╭ Back float, with Maria")
    press(pond, "4i", "Nobody has the number 4.")

    press(pond, "1o2o3o10\r ", "Call these names")
    expect samples.column(screen(pond), 0) == "Kicking, with Tom / 1 Chidi  called / 2 Femi  called"
    expect samples.column(screen(pond), 1)
      == "Blowing bubbles, with Maria / 3 Dara  called / 4 Greta  called"
    expect saved_rows() == dated(["Ada,1.0", "Ben,1.0", "Elif,1.0"])
  })
}

// Ada, Ben and Elif swim for five minutes and are checked out, but heads aren't counted.
pub fn skip_last_count() -> HostProcess {
  pond = start_turn(:three_in)
  scenarios.move_clock(5m)
  press(pond, "1o2o3o", "HEAD COUNT")
  pond
}

// When the program wakes, the keys are waiting and the screen's timer is due.
pub fn wake_with(pond: HostProcess, keys: Str, gap: Duration) {
  pond.signal(:stop)
  scenarios.wait(1s)
  scenarios.move_clock(gap)
  pond.type_text(keys)
  pond.signal(:cont)
  scenarios.wait(1s)
}

table ListEdit | from: Str          | to: Str {
  remove_ada   | "Ada,Back float\n" | ""
  rename_ada   | "Ada,"             | "Adah,"
}

fn edit_class(change: ListEdit) {
  listed = saved_file("children.csv").utf8_lossy()
  write_file("class/children.csv", listed.replace(change.from, change.to))
}

fn sort_class_backward() {
  rows = saved_file("children.csv").utf8_lossy().lines()[1..].map(line => "{line}\n")
  write_file("class/children.csv", "name,skill\n{rows.sorted().reversed().join("")}")
}

// Starts the program, and expects Ada, Ben, Elif and Chidi to be in the water, as numbers 1 to 4.
fn restart_with_four_in() -> HostProcess {
  pond = start("If someone comes out early", "--groups 2")
  expect samples.column(screen(pond), 0).replace("  in the water", "")
    == "Back float, with Maria / 1 Ada / 2 Ben / 3 Elif"
  expect samples.column(screen(pond), 1) == "Kicking, with Tom / 4 Chidi  in the water"
  pond
}

fn check_ada_out_by_number(pond: HostProcess) {
  press(pond, "1o", "1 Ada  out")
  for child in ["2 Ben", "3 Elif", "4 Chidi"] {
    expect screen(pond).contains("{child}  in the water")
  }
}

test "a child who's renamed or taken off the list keeps their number" with scenarios {
  run_scene(() => {
    quit(start_turn(:four_in), "qy")
    edit_class(each(ListEdit.all))
    quit(restart_with_four_in(), "qy")
    check_ada_out_by_number(restart_with_four_in())
  })
}

test "sorting the list leaves this turn's numbers, and sets the next one's" with scenarios {
  run_scene(() => {
    quit(start_turn(:four_in), "qy")
    sort_class_backward()
    pond = restart_with_four_in()
    scenarios.move_clock(5m)
    press(pond, "", "TIME!")
    press(pond, "1o2o3o4o10\r ", "Call these names")
    expect samples.column(screen(pond), 0)
      == "Kicking, with Maria / 1 Jun  called / 2 Hugo  called / 3 Femi  called"
    expect samples.column(screen(pond), 1) == "Back float, with Tom / 4 Ines  called"
  })
}

// The program wrote this before it saved numbers. Its times have been changed, and five children on
// the bank have been left out.
const unnumbered_logbook = `{"saved_at":"2027-03-01T08:59:00Z",`
  + `"logbook":{"date":"2027-03-01","other_practice":[]},`
  + `"lesson":{"settings":{"places":4,"turn_length":300,"most_groups":2},"children":[`
  + `{"name":"Ada","skill":"Back float","readiness":"ready","place":"water","today":0,"earlier":0,"group":0},`
  + `{"name":"Ben","skill":"Back float","readiness":"ready","place":"water","today":0,"earlier":0,"group":0},`
  + `{"name":"Chidi","skill":"Kicking","readiness":"ready","place":"water","today":0,"earlier":0,"group":1},`
  + `{"name":"Dara","skill":"Blowing bubbles","readiness":"ready","place":"bank","today":0,"earlier":0,"group":0},`
  + `{"name":"Elif","skill":"Back float","readiness":"ready","place":"water","today":0,"earlier":0,"group":0}],`
  + `"instructors":[{"name":"Maria","limit":3,"is_here":true},{"name":"Tom","limit":2,"is_here":true}],`
  + `"stage":{"turn":{"stet_version":2,"groups":[`
  + `{"instructor":{"name":"Maria","limit":3,"is_here":true},"skill":"Back float"},`
  + `{"instructor":{"name":"Tom","limit":2,"is_here":true},"skill":"Kicking"}],`
  + `"time_left":300,"has_started":true,"has_expired":false}},"rota":2}}`

test "a turn that was saved without its numbers has those that it showed" with scenarios {
  run_scene(() => {
    write_class_of_ten()
    write_file("class/logbook.json", unnumbered_logbook)
    edit_class(each(ListEdit.all))
    if each(false, true) { sort_class_backward() }
    quit(restart_with_four_in(), "qy")
    check_ada_out_by_number(restart_with_four_in())
  })
}
