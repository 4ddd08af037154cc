// Marking a child tired or away, and an instructor away.
import ../forecast
import ../samples
import ../view { Helper, both_in, call_first, down, screen_after }

test "a child who tires is flagged until they're out, and leaves the later turns" {
  var helper = Helper()
  expect helper.press(both_in).contains("Ada, Di")
  screen = helper.press("1t")
  expect screen.contains("1 Ada  TIRED: get out")
    and screen.contains("Ben, Di")
    and not screen.contains("Ada, ")
  expect helper.press("o").contains("1 Ada  out, resting")

  // Once she's rested, she has the least water time, so her skill is next.
  _ = helper.press("t")
  expect forecast.later_turns(helper.state.lesson, 1)[0].groups.map(group => group.names)
    == [["Ada", "Ben", "Di"]]
}

test "a child who's away isn't counted or called" {
  expect screen_after("a4\r ").contains("1 Ben  called")
  expect screen_after("aa5\r ").contains("1 Ada  called")
  expect screen_after("at").contains("Ada is marked away.")
  expect screen_after("{both_in}1a").contains("Check Ada out first.")
}

test "a tired child who steps away comes back tired, until they're marked rested" {
  var helper = Helper(samples.class_of_ten(samples.two_groups))
  expect helper.press("tat").contains("Ada is marked away.")
  if each(false, true) { helper.restart(samples.class_of_ten()) }
  expect helper.press("a").contains("Ada        Back float        0:00 resting")

  _ = helper.press("10\r ")
  expect samples.outline(helper.state.lesson)
    == ["Back float, Maria: Ben Elif", "Kicking, Tom: Chidi Femi"]
  expect helper.press("t").contains("Ada        Back float        0:00 ready")
}

test "an instructor who's away leads no turn" {
  expect screen_after("\ta{call_first}").contains("╭ Float, with Tom")
  expect screen_after("\ta{down}a{call_first}").contains("No instructor is here.")
  expect screen_after("{call_first}\ta").contains("The instructor stays")
}

test "it says so if everyone is tired" {
  expect screen_after("t{down}".repeat(5) + call_first).contains("No child is ready.")
}
