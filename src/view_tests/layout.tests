// What fits on the screen: long names, many groups and the later turns.
import extra/term_ui as ui
import ../clock_face
import ../lesson { Lesson, Miscount, Settings }
import ../people { Child, Instructor }
import ../samples
import ../screens
import ../view {
  Helper, both_in, down, four_groups_called, helper_with, screen_after, two_groups_called, up,
}

fn expect_four_groups(screen: Str, status: Str) {
  expect screens.column(screen, 0).replace("  {status}", "")
    == "Skill 1, with Maria / 1 Child 1 / 2 Child 5 / 3 Child 9 / "
      + "Skill 2, with Tom / 4 Child 2 / 5 Child 6 / 6 Child 10"
  expect screens.column(screen, 1).replace("  {status}", "")
    == "Skill 3, with Uma / 7 Child 3 / 8 Child 7 / 9 Child 11 / "
      + "Skill 4, with Vic / 10 Child 4 / 11 Child 8 / 12 Child 12"
}

// Returns the rows of the panel of later turns that aren't blank, with "-" for a line across it.
fn later_rows(screen: Str) -> List<Text> {
  var rows = List<Text>()
  for line in screen.cut_text("Later turns").1?.lines()[1..] else [] {
    [.., cell, _] = line.split_text("│").list() else break
    if line.ends_with("╯") { break }
    if not cell.is_blank() {
      rows.push(if cell.starts_with("─") { "-" } else { cell.trim() })
    }
  }

  rows
}

test "a screen of any size can be drawn" (columns: u8, rows: u8) {
  current = samples.new_lesson(each(samples.settings, samples.two_groups))
  var helper = Helper(current, (Int(columns), Int(rows)))
  for keys in ["4\r", both_in, "e"] { _ = helper.press(keys) }
}

test "the line of keys lists +, and fits in 80 columns" {
  (keys, listed) = each(
    ("", "i in  o out  t tired/rested  a away/here  + minute  q quit"),
    (both_in, "i in  o out  t tired/rested  a away/here  e end turn  + minute  q quit"),
    ("{both_in}\t", "a away/here  e end turn  + minute  q quit"),
  )
  expect screen_after(keys).lines()[23].trim() == listed
}

test "the class list shows the initial that tells two children apart" {
  var helper = helper_with(["Charlotte B", "Charlotte M"], "Maria")
  expect helper.highlighted(down).contains("Charlotte M")
}

test "an instructor's long name doesn't hide that they're away" {
  var helper = helper_with(["Ada"], "Margaret Featherstonehaugh")
  expect helper.highlighted("\ta").contains("away")
}

type WordLength = Int where 1 <= it <= 30

// Nothing else on the screen has a z.
test "a name of any length is shown whole, with its status" (first: WordLength, last: WordLength) {
  name = "{"z".repeat(first)} {"z".repeat(last)}"
  size = each((80, 24), (132, 40))
  var helper = helper_with([name], "Maria", size)
  row = helper.highlighted("")
  expect row.count("z") == first + last and row.contains("ready")

  // Now it's in the group's list too, above the class.
  group_list = helper.press("1\r ").cut_text("Class").0
  expect group_list.count("z") == first + last and group_list.contains("called")

  helper = helper_with(["Ada"], name, size)
  instructor = helper.highlighted("\ta")
  expect instructor.count("z") == first + last and instructor.contains("away")
}

test "four groups and twelve children show whole, even with a wrong count" {
  var helper = four_groups_called()
  expect_four_groups(helper.press(""), "called")
  _ = helper.press("4i")
  expect helper.names_in(:water) == ["Child 2"]
  _ = helper.press("12i")
  expect helper.names_in(:water) == ["Child 2", "Child 12"]

  // Space adds a line that says why nobody is called.
  screen = helper.press("1o2o3o4o5o6o7o8o9o10o11o12o11\r{each("", " ")}")
  expect_four_groups(screen, "out")
  expect screen.contains("You counted 11, but 12 should be here.") and screen.contains("HEAD COUNT")

  // The class is still in sight, since someone may have to be marked away.
  expect helper.highlighted(up).contains("Child 11   Skill 3")
}

test "four groups show whole however twelve children are shared among them" {
  limits = [each(1..=9), each(1..=9), each(1..=9)]
  if limits.sum() >= 12 { return }

  // These are the longest names and headings that README.md allows.
  skill = "s".repeat(20)
  var current = Lesson.new(
    samples.four_groups().settings,
    List.filled_by(12, at => Child { name: "{at + 1}".pad_end(17, 'z'), skill }),
    List.filled_by(4, at => Instructor {
      name: "{at}".pad_end(10, 'z'),
      limit: limits.get(at) else (12 - limits.sum()),
    }),
  )

  _ = samples.call_next(edit current)
  for who in 0..12 { current.check_out(who) }
  expect current.count_heads(11) fails Miscount { .. }
  for who in 0..12 {
    current.check_in(who)
    current.set_tired(who, true)
  }

  var helper = Helper(current)
  screen = helper.press(" ")
  for number in 1..=12 {
    expect screen.contains(" {number} {"{number}".pad_end(17, 'z')}  TIRED: get out")
  }

  for at in 0..4 { expect screen.contains("{skill}, with {at}zzzzzzzzz") }
  expect screen.contains("You counted 11") and screen.contains("If someone comes out early")
}

test "of three groups, the first two share a column" {
  var helper = Helper(samples.kickers(9))
  screen = helper.press("7\r ")
  expect screens.column(screen, 0)
    .ends_with("3 Chidi  called / Kicking, with Tom / 4 Dara  called / 5 Elif  called")
  expect screens.column(screen, 1) == "Kicking, with Uma / 6 Femi  called"
}

test "a turn that's too large for the screen leaves the clock, the warning and the prompt" {
  limit = each(1, 3, 10, 30)
  var current = Lesson.new(
    Settings { ..samples.settings, places: 60, most_groups: 60 },
    List.filled_by(60, at => Child { name: "Child {at + 1}", skill: "Float" }),
    List.filled_by(60 / limit, at => Instructor { name: "{at}", limit }),
  )

  _ = samples.call_next(edit current)
  for who in 0..60 { current.check_out(who) }
  var helper = Helper(current)
  screen = helper.press("59\r")
  expect clock_face.large("5:00").all(row => screen.contains(row))
  expect screen.contains("You counted 59") and screen.contains("HEAD COUNT")
  expect screen.contains(" 1 Child 1  out") and screen.contains("…")

  _ = helper.press("60i")
  expect helper.names_in(:water) == ["Child 60"]
}

test "later turns show each of their groups, with a line between one turn and the next" {
  first: List<Text> = [
    "Blowing bubbles, with Maria",
    "Dara, Greta",
    "Kicking, with Tom",
    "Femi, Hugo",
  ]
  second: List<Text> = ["Back float, with Maria", "Ada, Ben, Ines", "Kicking, with Tom", "Jun"]
  var helper = two_groups_called()
  expect later_rows(helper.press("")) == first

  // The second is shown only once all of it fits.
  helper.session = ui.Session.new((80, 25))
  expect later_rows(helper.press("")) == first
  helper.session = ui.Session.new((80, 26))
  expect later_rows(helper.press("")) == first + ["-"] + second
}

test "a later turn that's cut short says so" {
  var helper = four_groups_called()
  helper.session = ui.Session.new((80, 27))
  expect later_rows(helper.press(""))
    == ["Skill 1, with Maria", "Child 1, Child 5, Child 9", "+ 3 groups in this turn"]

  // Between turns there's room for all four.
  helper = Helper(samples.four_groups())
  expect later_rows(helper.press("")).count(row => row.contains(", with ")) == 4
}
