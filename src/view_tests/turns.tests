// A turn from one head count to the next, and quitting in the middle of one.
import ../screens
import ../view { Helper, both_in, down, four_in_for, screen_after, two_groups_called }

test "a whole turn, from one head count to the next" {
  var helper = Helper()
  expect helper.press("").contains("HEAD COUNT")
  expect helper.press("5\r").contains("All 5 are counted")
  expect helper.press(" ").contains("Float, with Maria")
  expect helper.press("1i").contains("1 Ada  in the water")
    and helper.press("").contains("2 Ben  called")
  _ = helper.press("2i")
  expect not helper.wait(299s).contains("TIME!")
  expect helper.wait(1s).contains("TIME!")
  expect helper.press("1o ").contains("The next group waits")
  expect helper.press("2o").contains("HEAD COUNT")
  expect helper.press(" ").contains("The next group waits")
  expect helper.press("5\r ").contains("Kick, with Tom")
  expect helper.state.lesson.children.map(child => child.today) == [5m, 5m, 0s, 0s, 0s]
}

test "a group that comes out early waits for the other, and then both are replaced" {
  var helper = two_groups_called()
  _ = helper.press("1i2i3i4i")
  _ = helper.wait(2m)
  expect not helper.press("1o2o3o").contains("HEAD COUNT")
  expect helper.press(" ").contains("The next group waits") and helper.names_in(:called).is_empty()
  for keys in ["\ta", "{down}a"] { expect helper.press(keys).contains("The instructor stays") }

  expect helper.wait(3m).contains("TIME!")
  expect helper.press("4o").contains("HEAD COUNT")
  expect helper.press("9\r\ta").contains("The instructor stays")
  expect helper.press("10\r").contains("All 10 are counted")
  expect helper.state.lesson.children[..5].map(child => child.today) == [2m, 2m, 5m, 0s, 2m]

  screen = helper.press(" 2i")
  expect screens.column(screen, 0)
    == "Blowing bubbles, with Maria / 1 Dara  called / 2 Greta  in the water"
  expect screens.column(screen, 1) == "Kicking, with Tom / 3 Femi  called / 4 Hugo  called"

  before = helper.state.lesson
  expect helper.press("5i").contains("Nobody has the number 5.") and helper.state.lesson == before
}

test "e ends the turn early" { expect screen_after("{both_in}e").contains("TIME!") }

test "setting the computer's clock back doesn't lengthen the turn" {
  var helper = Helper()
  _ = helper.press(both_in)
  _ = helper.wait(4m)
  helper.now -= 1h
  _ = helper.press("")
  expect helper.wait(1m).contains("TIME!")
}

test "a short count raises an alarm, which stays until a count is right" {
  var helper = Helper()
  expect helper.press("4\r").contains("You counted 4, but 5 should be here. CHECK THE WATER NOW.")
  expect helper.press(" \r5").contains("CHECK THE WATER")
  expect not helper.press("\r").contains("CHECK THE WATER")
  expect screen_after("6\r").contains("Has someone arrived?")
}

test "a count can be corrected, and Enter alone doesn't pass for one" {
  expect screen_after("56\x7f\r").contains("All 5 are counted")
  expect screen_after(each("\r", "99999999999999999999\r")).contains("Type the number of children")
}

test "heads can be counted again during a break" {
  expect screen_after("5\r4\r ").contains("CHECK THE WATER")
  expect screen_after("5\r5\r ").contains("1 Ada  called")
}

test "quitting asks first, unless everyone is accounted for" {
  (keys, warning) = each(
    (both_in, "Not checked out: Ada, Ben."),
    ("{both_in}1o2o", "Heads haven't been counted"),
    ("4\r", "The last head count was wrong."),
  )
  var helper = Helper()
  expect helper.press(keys + each("q", "\x03")).contains(warning)
  expect not helper.press("qn").contains(warning) and not helper.session.has_quit()
  _ = helper.press("qy")
  expect helper.session.has_quit()
}

test "q quits at once after a head count" {
  var helper = Helper()
  _ = helper.press("{both_in}1o2o5\rq")
  expect helper.session.has_quit()
}

test "Escape closes the question about quitting, and keys under it change nobody" {
  var helper = four_in_for(0s)
  expect helper.press("q").contains("Not checked out: Ada, Ben, Chidi, Elif.")
  expect not helper.press("1o\x1b").contains("Not checked out") and not helper.session.has_quit()
  expect helper.names_in(:water) == ["Ada", "Ben", "Chidi", "Elif"]
  _ = helper.press("o")
  expect helper.names_in(:out) == ["Chidi"]
}
