// Helpers for the tests in main_tests/, which run the real main on a simulated machine, where
// waiting takes no time.
import extra/tui
import server/scenarios { HostProcess, becomes_true, read_file_bytes, start_command, write_file }
import ./samples

pub const arguments = "class --places 4"

pub fn run_scene(scene: fn()) { scenarios.run(main, autostart: false, scene) }

pub fn write_class_of_three() {
  write_file("class/children.csv", "name,skill\nAda,Float\nBen,Float\nCy,Kick\n")
  write_file("class/instructors.csv", "name,limit\nMaria,2\n")
}

// The class in sample/.
pub fn write_class_of_ten() {
  sample = samples.class_of_ten()
  children = sample.children.map(child => "{child.name},{child.skill}\n")
  write_file("class/children.csv", "name,skill\n{children.join("")}")
  write_file("class/instructors.csv", "name,limit\nMaria,3\nTom,2\n")
}

pub fn screen(pond: HostProcess) -> Text {
  var pane = tui.Pane.new(80, 24, 0)
  _ = pane.push(pond.terminal_output().bytes)
  pane.frame(0).text()
}

// Types the keys, and waits for the screen to show the text.
pub fn press(pond: HostProcess, keys: Str, expected: Str) {
  pond.type_text(keys)
  expect becomes_true(5s, () => screen(pond).contains(expected))
}

pub fn bells(pond: HostProcess) -> Int { pond.terminal_output().count("\x07") }

// Starts the program, and waits for the screen to show the text.
pub fn start(expected: Str, options: Str = "", places: Int = 4) -> HostProcess {
  pond = start_command("class --places {places} {options}", has_terminal: true)
  press(pond, "", expected)
  pond
}

// How far a new class's first turn has got. Maria has Ada and Ben in the class of three. In the
// class of ten she has Elif too, and with two groups Tom has Chidi, and then Femi.
pub table FirstTurn | heads: Int | places: Int | options: Str | keys: Str    | shown: Str {
  two_called        | 3          | 4           | ""           | ""           | "2 Ben  called"
  two_in            | 3          | 4           | ""           | "1i2i"       | "2 Ben  in the water"
  three_in          | 10         | 4           | ""           | "1i2i3i"     | "3 Elif  in the water"
  four_in           | 10         | 4           | "--groups 2" | "1i2i3i4i"   | "4 Chidi  in the water"
  five_in           | 10         | 5           | "--groups 2" | "1i2i3i4i5i" | "5 Femi  in the water"
}

pub fn start_turn(turn: FirstTurn, options: Str = "") -> HostProcess {
  if turn.heads == 3 { write_class_of_three() } else { write_class_of_ten() }
  pond = start("HEAD COUNT", "{turn.options} {options}", turn.places)
  press(pond, "{turn.heads}\r {turn.keys}", turn.shown)
  pond
}

// In the middle of a turn, the keys have to answer the question too.
pub fn quit(pond: HostProcess, keys: Str = "q") {
  pond.type_text(keys)
  expect pond.wait_for_exit(5s) == 0
}

pub fn saved_file(name: Str) -> List<u8> {
  read_file_bytes("class/{name}") else panic("the program has saved")
}

pub fn edit_list(name: Str, from: Str, to: Str) {
  write_file("class/{name}", saved_file(name).utf8_lossy().replace(from, to))
}

// Returns the rows of minutes.csv, below its headings.
pub fn saved_rows() -> List<Text> {
  saved_file("minutes.csv").utf8_lossy().lines()[1..].map(line => "{line}")
}

// Puts the scene's first date in front of each row. A scene begins just after 09:00.
pub fn dated(rows: [Str]) -> List<Text> { rows.map(row => "2027-03-01,{row}") }

// The rows for the first turn of the class of ten, if it has one group and lasts five minutes.
pub const first_week: List<Text> = [
  "2027-03-01,Ada,5.0", "2027-03-01,Ben,5.0", "2027-03-01,Elif,5.0",
]

// Ada, Ben and Elif swim for five minutes and are checked out, but heads aren't counted.
pub fn skip_last_count() -> HostProcess {
  pond = start_turn(:three_in)
  scenarios.move_clock(5m)
  press(pond, "1o2o3o", "HEAD COUNT")
  pond
}

// When the program wakes, the keys are waiting and the screen's timer is due.
pub fn wake_with(pond: HostProcess, keys: Str, gap: Duration) {
  pond.signal(:stop)
  scenarios.wait(1s)
  scenarios.move_clock(gap)
  pond.type_text(keys)
  pond.signal(:cont)
  scenarios.wait(1s)
}
