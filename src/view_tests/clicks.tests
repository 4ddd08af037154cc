// Choosing a child with the mouse.
import ../lesson { Lesson, Settings }
import ../people { Child, Instructor }
import ../samples
import ../view {
  Helper, all_out, down, four_groups_called, four_in_for, helper_with, three_in_the_water,
  two_groups_called, up,
}

fn click(column: Int, row: Int) -> Text { "\x1b[<0;{column};{row}M\x1b[<0;{column};{row}m" }

// Returns the keys for a click on the first place where the screen has this text.
fn click_on(edit helper: Helper, text: Str) -> Text {
  lines = helper.press("").lines()
  row = lines.find_where(line => line.contains(text)) else panic("it's on the screen")
  click(lines[row].cut_text(text).0.char_count() + 1, row + 1)
}

test "after a number that nobody has, a click chooses a child, even the selected one" {
  (screen_row, name) = each((10, "Ben"), (13, "Elif"))
  column = each(2, 13, 48)
  var helper = three_in_the_water()
  _ = helper.press("4{each("", "\t")}{click(column, screen_row)}o")
  expect helper.names_in(:out) == [name]
}

test "no child is chosen among the instructors, in the question about quitting or below the list" {
  var helper = three_in_the_water()
  keys = each("\t{down}\t", "q{down}n", click(2, 21))
  expect helper.press("4{keys}o").contains("Nobody has the number 4.")
  expect helper.names_in(:out).is_empty()
}

test "in a head count, a click between the selected row's cells chooses that child" {
  var helper = all_out()
  _ = helper.press("1{click(12, 13)}t")
  expect helper.names_marked(:tired) == ["Elif"]
}

test "a click anywhere along a child's row chooses them, whatever was typed before" {
  (screen_row, name) = each((10, "Ben"), (13, "Elif"))
  typed = each("", "1", "4", "4t", "1\t")
  for column in 2..=49 {
    var helper = all_out()
    _ = helper.press("{typed}{click(column, screen_row)}t")
    expect helper.names_marked(:tired) == [name]
  }
}

test "a click on a child in the turn chooses them, even after a number that nobody has" {
  var helper = four_in_for(0s)
  _ = helper.press("{click_on(edit helper, "Ben  in")}o")
  expect helper.names_in(:out) == ["Ben"]
  _ = helper.press("9{click_on(edit helper, "Chidi  in")}o")
  expect helper.names_in(:out) == ["Ben", "Chidi"]
}

test "a click on a child in a lone group chooses them" {
  var helper = three_in_the_water()
  _ = helper.press("{click_on(edit helper, "Ben  in")}o")
  expect helper.names_in(:out) == ["Ben"]
}

test "a click on either row of a long name chooses that child" {
  var helper = helper_with(["Ada", "{"y".repeat(40)} {"z".repeat(40)}"], "Maria")
  _ = helper.press("t2\r {up}")
  _ = helper.press("{click_on(edit helper, each("y".repeat(40), "z".repeat(40)))}i")
  expect helper.state.lesson.children[1].place is :water
}

test "a click on the turn chooses nobody in the question about quitting" {
  var helper = four_in_for(0s)
  _ = helper.press("q{click_on(edit helper, "Ben  in")}no")
  expect helper.names_in(:out) == ["Chidi"]
}

test "a click on a name in a later turn chooses nobody" {
  var helper = four_in_for(0s)
  _ = helper.press("{click_on(edit helper, "Femi, Hugo")}t")
  expect helper.names_marked(:tired) == ["Chidi"]
}

// Returns the name in the turn's list at this cell of an 80-column screen, counting from 0.
fn listed_at(current: Lesson, line: Str, column: Int) -> Text? {
  is_lone = current.turn()?.groups.size == 1
  (from, to) = if is_lone { (18, 78) } else if column < 40 { (2, 39) } else { (41, 78) }
  if not (from <= column < to) { return none }

  var cell = ""
  for char in line.char_list()[from..to] { cell.push_char(char) }
  current.children.first_where(child => cell.starts_with(" {child.number} {child.name}  "))?.name
}

// A click comes after a number that nobody has, with the focus among the instructors.
fn click_all_over_the_turn(take helper: Helper) {
  lines = helper.press("0\t").lines().map(line => "{line}")
  before = helper.state
  foot = lines.find_where(line => line.starts_with("╰")) else panic("the panel has a border")
  for row in 0..=foot {
    for column in 0..80 {
      _ = helper.press(click(column + 1, row + 1))
      name = listed_at(before.lesson, lines[row], column) else {
        expect helper.state == before and helper.session.focused_name() == "instructors"
        continue
      }

      _ = helper.press("t")
      expect helper.names_marked(:tired) == [name]
      helper.state = before
      _ = helper.press("\t")
    }
  }
}

// Sixty children in two groups, which are too long for the screen.
fn crowd_called() -> Helper {
  current = Lesson.new(
    Settings { ..samples.two_groups, places: 60 },
    List.filled_by(60, at => Child { name: "Child {at + 1}", skill: "Float" }),
    ["Maria", "Tom"].map(name => Instructor { name, limit: 30 }),
  )

  var helper = Helper(current)
  _ = helper.press("60\r ")
  helper
}

test "a click anywhere in the turn's panel chooses the child who's there, or changes nothing" {
  set_time_limit(120s)
  click_all_over_the_turn(match each(0..5) {
    0 => three_in_the_water()
    1 => all_out()
    2 => two_groups_called()
    3 => four_groups_called()
    else => crowd_called()
  })
}
