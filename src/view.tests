// A Session runs the view with no terminal.
import time
import ./logbook
import ./people
import ./roster { Roster }
import ./samples
import ./screens { shows_clock }

pub const up = "\x1b[A"
pub const down = "\x1b[B"

// The keys for the first head count and call, and for checking Ada and Ben in.
pub const call_first = "5\r "
pub const both_in = "5\r 1i2i"

// The person at the keyboard.
pub data Helper { state: App, session: ui.Session, now: Moment = Moment.epoch() }

pub fn Helper.new(
  take current: Lesson = samples.new_lesson(),
  size: (Int, Int) = (80, 24),
) -> Helper {
  Helper { state: App { lesson: current, now: Moment.epoch() }, session: ui.Session.new(size) }
}

fn Helper.render(edit self, keys: Str) -> tui.Frame {
  @session.send_keys(keys)
  @session.render((edit provider) => with ui.View = edit provider { show(edit @state, @now) })
}

// Types the keys, and returns the text on the screen.
pub fn Helper.press(edit self, keys: Str) -> Text { @render(keys).text() }

// Types the keys, and returns the text of the rows that are selected.
pub fn Helper.highlighted(edit self, keys: Str) -> Text { ui.highlighted_text(@render(keys)) }

// Lets time pass a second at a time, as it does in front of the helper.
pub fn Helper.wait(edit self, time: Duration) -> Text {
  for _ in 0..time / 1s {
    @now += 1s
    @state.advance_to(@now)
  }

  @press("")
}

pub fn screen_after(keys: Str) -> Text {
  var helper = Helper()
  helper.press(keys)
}

test "a whole turn, from one head count to the next" {
  var helper = Helper()
  expect helper.press("").contains("HEAD COUNT")
  expect helper.press("5\r").contains("All 5 are counted")
  expect helper.press(" ").contains("Float, with Maria")
  expect helper.press("1i").contains("1 Ada  in the water")
    and helper.press("").contains("2 Ben  called")
  _ = helper.press("2i")
  expect not helper.wait(299s).contains("TIME!")
  expect helper.wait(1s).contains("TIME!")
  expect helper.press("1o ").contains("The next group waits")
  expect helper.press("2o").contains("HEAD COUNT")
  expect helper.press(" ").contains("The next group waits")
  expect helper.press("5\r ").contains("Kick, with Tom")
  expect helper.state.lesson.children.map(child => child.today) == [5m, 5m, 0s, 0s, 0s]
}

test "a short count raises an alarm, which stays until a count is right" {
  var helper = Helper()
  expect helper.press("4\r").contains("You counted 4, but 5 should be here. CHECK THE WATER NOW.")
  expect helper.press(" \r5").contains("CHECK THE WATER")
  expect not helper.press("\r").contains("CHECK THE WATER")
  expect screen_after("6\r").contains("Has someone arrived?")
}

test "a count can be corrected, and Enter alone doesn't pass for one" {
  expect screen_after("56\x7f\r").contains("All 5 are counted")
  expect screen_after(each("\r", "99999999999999999999\r")).contains("Type the number of children")
}

test "e ends the turn early" { expect screen_after("{both_in}e").contains("TIME!") }

test "setting the computer's clock back doesn't lengthen the turn" {
  var helper = Helper()
  _ = helper.press(both_in)
  _ = helper.wait(4m)
  helper.now -= 1h
  _ = helper.press("")
  expect helper.wait(1m).contains("TIME!")
}

test "a child who tires is flagged until they're out, and leaves the later turns" {
  var helper = Helper()
  expect helper.press(both_in).contains("Ada, Di")
  screen = helper.press("1t")
  expect screen.contains("1 Ada  TIRED: get out")
    and screen.contains("Ben, Di")
    and not screen.contains("Ada, ")
  expect helper.press("o").contains("1 Ada  out, resting")

  // Once she's rested, she has the least water time, so her skill is next.
  _ = helper.press("t")
  expect forecast.later_turns(helper.state.lesson, 1)[0].groups.map(group => group.names)
    == [["Ada", "Ben", "Di"]]
}

test "a child who's away isn't counted or called" {
  expect screen_after("a4\r ").contains("1 Ben  called")
  expect screen_after("aa5\r ").contains("1 Ada  called")
  expect screen_after("at").contains("Ada is marked away.")
  expect screen_after("{both_in}1a").contains("Check Ada out first.")
}

test "an instructor who's away leads no turn" {
  expect screen_after("\ta{call_first}").contains("╭ Float, with Tom")
  expect screen_after("\ta{down}a{call_first}").contains("No instructor is here.")
  expect screen_after("{call_first}\ta").contains("The instructor stays")
}

test "it says so if everyone is tired" {
  expect screen_after("t{down}".repeat(5) + call_first).contains("No child is ready.")
}

test "heads can be counted again during a break" {
  expect screen_after("5\r4\r ").contains("CHECK THE WATER")
  expect screen_after("5\r5\r ").contains("1 Ada  called")
}

test "quitting asks first, unless everyone is accounted for" {
  (keys, warning) = each(
    (both_in, "Not checked out: Ada, Ben."),
    ("{both_in}1o2o", "Heads haven't been counted"),
    ("4\r", "The last head count was wrong."),
  )
  var helper = Helper()
  expect helper.press(keys + each("q", "\x03")).contains(warning)
  expect not helper.press("qn").contains(warning) and not helper.session.has_quit()
  _ = helper.press("qy")
  expect helper.session.has_quit()
}

test "q quits at once after a head count" {
  var helper = Helper()
  _ = helper.press("{both_in}1o2o5\rq")
  expect helper.session.has_quit()
}

// Ada, Ben and Elif are in the water, as numbers 1 to 3, and Elif was the last to be chosen.
pub fn three_in_the_water() -> Helper {
  var helper = Helper(samples.class_of_ten())
  _ = helper.press("10\r 1i2i3i")
  _ = helper.wait(10s)
  helper
}

pub fn Helper.names_in(self, place: Place) -> List<Text> {
  @state.lesson.children.filter(child => child.place == place).map(child => child.name)
}

pub type Mark = tired | away

pub fn Helper.names_marked(self, mark: Mark) -> List<Text> {
  @state.lesson.children
    .filter(child => if mark is :tired { child.is_tired } else { child.is_away })
    .map(child => child.name)
}

pub fn all_out() -> Helper {
  var helper = three_in_the_water()
  _ = helper.press("1o2o3o")
  helper
}

pub fn twelve_called() -> Helper { Helper(samples.large_group(), (80, 30)) }

// The lists are those of `fresh`, which is a lesson that hasn't begun.
pub fn Helper.restart(edit self, fresh: Lesson) {
  today = time.date(@now)
  lists = Roster { children: fresh.children, instructors: fresh.instructors }
  settings = @state.lesson.settings
  (book, _) = logbook.open(none, lists, settings, today, @now)
  saved = book.to_json(@state.lesson, @now)
  @state = App { lesson: logbook.open(saved.bytes, lists, settings, today, @now).1, now: @now }

  @session = ui.Session.new((80, 24))
}

pub fn helper_with(names: [Text], instructor: Str, size: (Int, Int) = (80, 24)) -> Helper {
  current = Lesson.new(samples.settings, names.map(name => Child { name, skill: "Back float" }), [
    people.Instructor { name: instructor, limit: 1 },
  ])

  Helper(current, size)
}

// Maria has Ada, Ben and Elif, and Tom has Chidi.
pub fn two_groups_called() -> Helper {
  var helper = Helper(samples.class_of_ten(samples.two_groups))
  _ = helper.press("10\r ")
  helper
}

test "a group that comes out early waits for the other, and then both are replaced" {
  var helper = two_groups_called()
  _ = helper.press("1i2i3i4i")
  _ = helper.wait(2m)
  expect not helper.press("1o2o3o").contains("HEAD COUNT")
  expect helper.press(" ").contains("The next group waits") and helper.names_in(:called).is_empty()
  for keys in ["\ta", "{down}a"] { expect helper.press(keys).contains("The instructor stays") }

  expect helper.wait(3m).contains("TIME!")
  expect helper.press("4o").contains("HEAD COUNT")
  expect helper.press("9\r\ta").contains("The instructor stays")
  expect helper.press("10\r").contains("All 10 are counted")
  expect helper.state.lesson.children[..5].map(child => child.today) == [2m, 2m, 5m, 0s, 2m]

  screen = helper.press(" 2i")
  expect screens.column(screen, 0)
    == "Blowing bubbles, with Maria / 1 Dara  called / 2 Greta  in the water"
  expect screens.column(screen, 1) == "Kicking, with Tom / 3 Femi  called / 4 Hugo  called"

  before = helper.state.lesson
  expect helper.press("5i").contains("Nobody has the number 5.") and helper.state.lesson == before
}

pub fn four_groups_called() -> Helper {
  var helper = Helper(samples.four_groups())
  _ = helper.press("12\r ")
  helper
}

// Ada, Ben, Elif and Chidi went in together, this long ago.
pub fn four_in_for(time: Duration) -> Helper {
  var helper = two_groups_called()
  _ = helper.press("1i2i3i4i")
  _ = helper.wait(time)
  helper
}

test "+ before the first check-in adds a minute, and doesn't start the clock" {
  var helper = two_groups_called()
  expect shows_clock(helper.press("+"), "6:00")
  expect shows_clock(helper.wait(20s), "6:00")
  _ = helper.press("1i")
  expect shows_clock(helper.wait(1s), "5:59")
}

test "+ works in the class and among the instructors, and doesn't move the choice" {
  var helper = four_in_for(3m)
  expect shows_clock(helper.press("2+o"), "3:00") and helper.names_in(:out) == ["Ben"]
  expect shows_clock(helper.press("\t+"), "4:00")
  expect helper.state.lesson.instructors.all(one => one.is_here)

  expect helper.press("\t9+o").contains("Nobody has the number 9.")
  expect helper.names_in(:out) == ["Ben"]
}

test "+ says why there's no minute before a call, or once everyone is out" {
  var helper = Helper(samples.class_of_ten(samples.two_groups))
  for keys in ["+", "10\r+"] {
    expect helper.press(keys).contains("No extra minute: no group is called.")
  }

  screen = helper.press(" 1i2i3i4i")
  expect shows_clock(screen, "5:00") and not screen.contains("No extra minute")

  _ = helper.wait(5m)
  refusal = helper.press("1o2o3o4o+")
  expect refusal.contains("No extra minute: everyone is checked out.")
  expect shows_clock(refusal, "0:00") and refusal.contains("HEAD COUNT")
  for keys in [" ", "9\r "] { expect helper.press(keys).contains("The next group waits") }
  expect helper.press("10\r ").contains("1 Dara  called")
}

test "+ ends a child's number, and leaves a head count's digits" {
  var twelve = twelve_called()
  _ = twelve.press("1+2o")
  expect twelve.names_in(:out) == ["Child 2"]

  var helper = all_out()
  expect helper.press(each("1+0\r", "10+\r")).contains("All 10 are counted.")
  _ = helper.press("t")
  expect helper.names_marked(:tired) == ["Elif"]
}

test "+ does nothing in the question about quitting" {
  var helper = four_in_for(3m)
  expect shows_clock(helper.press("q+n"), "2:00")
}

test "a tired child who steps away comes back tired, until they're marked rested" {
  var helper = Helper(samples.class_of_ten(samples.two_groups))
  expect helper.press("tat").contains("Ada is marked away.")
  if each(false, true) { helper.restart(samples.class_of_ten()) }
  expect helper.press("a").contains("Ada        Back float        0:00 resting")

  _ = helper.press("10\r ")
  expect samples.outline(helper.state.lesson)
    == ["Back float, Maria: Ben Elif", "Kicking, Tom: Chidi Femi"]
  expect helper.press("t").contains("Ada        Back float        0:00 ready")
}
