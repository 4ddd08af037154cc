// When + gives a minute, and what it leaves alone.
import ../samples
import ../screens { shows_clock }
import ../view { Helper, all_out, four_in_for, twelve_called, two_groups_called }

test "+ before the first check-in adds a minute, and doesn't start the clock" {
  var helper = two_groups_called()
  expect shows_clock(helper.press("+"), "6:00")
  expect shows_clock(helper.wait(20s), "6:00")
  _ = helper.press("1i")
  expect shows_clock(helper.wait(1s), "5:59")
}

test "+ works in the class and among the instructors, and doesn't move the choice" {
  var helper = four_in_for(3m)
  expect shows_clock(helper.press("2+o"), "3:00") and helper.names_in(:out) == ["Ben"]
  expect shows_clock(helper.press("\t+"), "4:00")
  expect helper.state.lesson.instructors.all(one => not one.is_away)

  expect helper.press("\t9+o").contains("Nobody has the number 9.")
  expect helper.names_in(:out) == ["Ben"]
}

test "+ says why there's no minute before a call, or once everyone is out" {
  var helper = Helper(samples.class_of_ten(samples.two_groups))
  for keys in ["+", "10\r+"] {
    expect helper.press(keys).contains("No extra minute: no group is called.")
  }

  screen = helper.press(" 1i2i3i4i")
  expect shows_clock(screen, "5:00") and not screen.contains("No extra minute")

  _ = helper.wait(5m)
  refusal = helper.press("1o2o3o4o+")
  expect refusal.contains("No extra minute: everyone is checked out.")
  expect shows_clock(refusal, "0:00") and refusal.contains("HEAD COUNT")
  for keys in [" ", "9\r "] { expect helper.press(keys).contains("The next group waits") }
  expect helper.press("10\r ").contains("1 Dara  called")
}

test "+ ends a child's number, and leaves a head count's digits" {
  var twelve = twelve_called()
  _ = twelve.press("1+2o")
  expect twelve.names_in(:out) == ["Child 2"]

  var helper = all_out()
  expect helper.press(each("1+0\r", "10+\r")).contains("All 10 are counted.")
  _ = helper.press("t")
  expect helper.names_marked(:tired) == ["Elif"]
}

test "+ does nothing in the question about quitting" {
  var helper = four_in_for(3m)
  expect shows_clock(helper.press("q+n"), "2:00")
}
