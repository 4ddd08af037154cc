// Logbooks that earlier versions wrote, oldest first.
import time
import server/scenarios { write_file }
import ../logbook { lists, open, saved_at }
import ../main { dated, press, quit, run_scene, saved_rows, screen, start, write_class_of_ten }
import ../main_tests/restarts {
  ListEdit, check_ada_out_by_number, edit_class, restart_with_four_in, sort_class_backward,
}
import ../people { Child }
import ../samples { first_turn }
import ../screens

// The program wrote this before it saved a wrong head count.
const first_layout = `{"saved_at":"2027-01-07T13:38:34.872100Z",`
  + `"logbook":{"date":"2027-01-07","other_practice":[]},`
  + `"lesson":{"settings":{"places":4,"turn_length":300},"children":[`
  + `{"name":"Ada","skill":"Float","readiness":"ready","place":"water","today":0.399761,"earlier":0},`
  + `{"name":"Ben","skill":"Float","readiness":"ready","place":"called","today":0,"earlier":0},`
  + `{"name":"Cy","skill":"Kick","readiness":"ready","place":"bank","today":0,"earlier":0}],`
  + `"instructors":[{"name":"Maria","limit":2,"is_here":true}],`
  + `"stage":{"turn":{"instructor":{"name":"Maria","limit":2,"is_here":true},`
  + `"skill":"Float","time_left":299.600239,"has_started":true}},"rota":1}}`

test "a logbook in the first layout is still read" {
  (_, resumed) = open(first_layout.bytes, lists(), samples.settings, time.date(saved_at), saved_at)
  var expected = first_turn()
  expected.check_in(0)
  expected.pass_time(399761us)
  expect resumed == expected
}

test "a turn that was saved with one instructor stays expired" {
  text = first_layout.replace(`"has_started":true`, `"has_started":true,"has_expired":true`)
  (_, resumed) = open(text.bytes, lists(), samples.settings, time.date(saved_at), saved_at)
  expect resumed.turn()?.has_expired == true
}

test "a child who was saved with one mark still has it" {
  mark = each("tired", "away")
  text = first_layout.replace(`"ready","place":"bank"`, "\"{mark}\",\"place\":\"bank\"")
  (_, resumed) = open(text.bytes, lists(), samples.settings, time.date(saved_at), saved_at)
  expect resumed.children[2]
    == Child { name: "Cy", skill: "Kick", is_tired: mark == "tired", is_away: mark == "away" }
}

test "an instructor who's away is read and saved as they always were" {
  away = `{"name":"Maria","limit":2,"is_here":false}`
  text = first_layout.replace(`[{"name":"Maria","limit":2,"is_here":true}]`, "[{away}]")
  (book, resumed) = open(text.bytes, lists(), samples.settings, time.date(saved_at), saved_at)
  expect resumed.instructors.map(one => one.is_away) == [true, false]
  expect book.to_json(resumed, saved_at)
    .contains("[{away}," + `{"name":"Tom","limit":3,"is_here":true}]`)
}

test "a mark that an earlier version left in the logbook doesn't outrank the lesson's" {
  marks = `"marks":{"tired":["cy","di"],"away":["cy"],"away_instructors":["maria","tom"]}`
  text = first_layout.replace(`"other_practice":[]`, marks)
  (_, resumed) = open(text.bytes, lists(), samples.settings, time.date(saved_at), saved_at)
  expect resumed.children.filter(child => not child.is_ready()).map(child => child.name) == ["Di"]
  expect resumed.instructors.map(one => one.is_away) == [false, true]
}

// The program wrote this when a turn had one group. Only its times have been changed.
const one_group_logbook = `{"saved_at":"2027-03-01T08:59:00Z",`
  + `"logbook":{"date":"2027-03-01","other_practice":[]},`
  + `"lesson":{"settings":{"places":4,"turn_length":300},"children":[`
  + `{"name":"Ada","skill":"Back float","readiness":"ready","place":"water","today":0,"earlier":0},`
  + `{"name":"Ben","skill":"Back float","readiness":"ready","place":"water","today":0,"earlier":0},`
  + `{"name":"Chidi","skill":"Kicking","readiness":"ready","place":"bank","today":0,"earlier":0},`
  + `{"name":"Dara","skill":"Blowing bubbles","readiness":"ready","place":"bank","today":0,"earlier":0},`
  + `{"name":"Elif","skill":"Back float","readiness":"ready","place":"water","today":0,"earlier":0},`
  + `{"name":"Femi","skill":"Kicking","readiness":"ready","place":"bank","today":0,"earlier":0},`
  + `{"name":"Greta","skill":"Blowing bubbles","readiness":"ready","place":"bank","today":0,"earlier":0},`
  + `{"name":"Hugo","skill":"Kicking","readiness":"ready","place":"bank","today":0,"earlier":0},`
  + `{"name":"Ines","skill":"Back float","readiness":"ready","place":"bank","today":0,"earlier":0},`
  + `{"name":"Jun","skill":"Kicking","readiness":"ready","place":"bank","today":0,"earlier":0}],`
  + `"instructors":[{"name":"Maria","limit":3,"is_here":true},{"name":"Tom","limit":2,"is_here":true}],`
  + `"stage":{"turn":{"instructor":{"name":"Maria","limit":3,"is_here":true},`
  + `"skill":"Back float","time_left":300,"has_started":true,"has_expired":false}},"rota":1}}`

test "a turn that was saved before --groups carries on, and nobody joins it" with scenarios {
  run_scene(() => {
    write_class_of_ten()
    write_file("class/logbook.json", one_group_logbook)
    pond = start("If someone comes out early", "--groups 2")
    expect screen(pond).contains("╭ Back float, with Maria")
    press(pond, "4i", "Nobody has the number 4.")

    press(pond, "1o2o3o10\r ", "Call these names")
    expect screens.column(screen(pond), 0) == "Kicking, with Tom / 1 Chidi  called / 2 Femi  called"
    expect screens.column(screen(pond), 1)
      == "Blowing bubbles, with Maria / 3 Dara  called / 4 Greta  called"
    expect saved_rows() == dated(["Ada,1.0", "Ben,1.0", "Elif,1.0"])
  })
}

// The program wrote this before it saved numbers. Its times have been changed, and five children on
// the bank have been left out.
const unnumbered_logbook = `{"saved_at":"2027-03-01T08:59:00Z",`
  + `"logbook":{"date":"2027-03-01","other_practice":[]},`
  + `"lesson":{"settings":{"places":4,"turn_length":300,"most_groups":2},"children":[`
  + `{"name":"Ada","skill":"Back float","readiness":"ready","place":"water","today":0,"earlier":0,"group":0},`
  + `{"name":"Ben","skill":"Back float","readiness":"ready","place":"water","today":0,"earlier":0,"group":0},`
  + `{"name":"Chidi","skill":"Kicking","readiness":"ready","place":"water","today":0,"earlier":0,"group":1},`
  + `{"name":"Dara","skill":"Blowing bubbles","readiness":"ready","place":"bank","today":0,"earlier":0,"group":0},`
  + `{"name":"Elif","skill":"Back float","readiness":"ready","place":"water","today":0,"earlier":0,"group":0}],`
  + `"instructors":[{"name":"Maria","limit":3,"is_here":true},{"name":"Tom","limit":2,"is_here":true}],`
  + `"stage":{"turn":{"stet_version":2,"groups":[`
  + `{"instructor":{"name":"Maria","limit":3,"is_here":true},"skill":"Back float"},`
  + `{"instructor":{"name":"Tom","limit":2,"is_here":true},"skill":"Kicking"}],`
  + `"time_left":300,"has_started":true,"has_expired":false}},"rota":2}}`

test "a turn that was saved without its numbers has those that it showed" with scenarios {
  run_scene(() => {
    write_class_of_ten()
    write_file("class/logbook.json", unnumbered_logbook)
    edit_class(each(ListEdit.all))
    if each(false, true) { sort_class_backward() }
    quit(restart_with_four_in(), "qy")
    check_ada_out_by_number(restart_with_four_in())
  })
}
