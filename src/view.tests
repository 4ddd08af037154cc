// Helpers for the tests in view_tests/, which run the view in a Session, with no terminal.
import time
import ./logbook
import ./people
import ./roster { Roster }
import ./samples

pub const up = "\x1b[A"
pub const down = "\x1b[B"

// The keys for the first head count and call, and for checking Ada and Ben in.
pub const call_first = "5\r "
pub const both_in = "5\r 1i2i"

// The person at the keyboard.
pub data Helper { state: App, session: ui.Session, now: Moment = Moment.epoch() }

pub fn Helper.new(
  take current: Lesson = samples.new_lesson(),
  size: (Int, Int) = (80, 24),
) -> Helper {
  Helper { state: App { lesson: current, now: Moment.epoch() }, session: ui.Session.new(size) }
}

fn Helper.render(edit self, keys: Str) -> tui.Frame {
  @session.send_keys(keys)
  @session.render((edit provider) => with ui.View = edit provider { show(edit @state, @now) })
}

// Types the keys, and returns the text on the screen.
pub fn Helper.press(edit self, keys: Str) -> Text { @render(keys).text() }

// Types the keys, and returns the text of the rows that are selected.
pub fn Helper.highlighted(edit self, keys: Str) -> Text { ui.highlighted_text(@render(keys)) }

// Lets time pass a second at a time, as it does in front of the helper.
pub fn Helper.wait(edit self, time: Duration) -> Text {
  for _ in 0..time / 1s {
    @now += 1s
    @state.advance_to(@now)
  }

  @press("")
}

// The lists are those of `fresh`, which is a lesson that hasn't begun.
pub fn Helper.restart(edit self, fresh: Lesson) {
  today = time.date(@now)
  lists = Roster { children: fresh.children, instructors: fresh.instructors }
  settings = @state.lesson.settings
  (book, _) = logbook.open(none, lists, settings, today, @now)
  saved = book.to_json(@state.lesson, @now)
  @state = App { lesson: logbook.open(saved.bytes, lists, settings, today, @now).1, now: @now }

  @session = ui.Session.new((80, 24))
}

pub fn Helper.names_in(self, place: Place) -> List<Text> {
  @state.lesson.children.filter(child => child.place == place).map(child => child.name)
}

pub type Mark = tired | away

pub fn Helper.names_marked(self, mark: Mark) -> List<Text> {
  @state.lesson.children
    .filter(child => if mark is :tired { child.is_tired } else { child.is_away })
    .map(child => child.name)
}

pub fn screen_after(keys: Str) -> Text {
  var helper = Helper()
  helper.press(keys)
}

pub fn helper_with(names: [Text], instructor: Str, size: (Int, Int) = (80, 24)) -> Helper {
  current = Lesson.new(samples.settings, names.map(name => Child { name, skill: "Back float" }), [
    people.Instructor { name: instructor, limit: 1 },
  ])

  Helper(current, size)
}

// Ada, Ben and Elif are in the water, as numbers 1 to 3, and Elif was the last to be chosen.
pub fn three_in_the_water() -> Helper {
  var helper = Helper(samples.class_of_ten())
  _ = helper.press("10\r 1i2i3i")
  _ = helper.wait(10s)
  helper
}

pub fn all_out() -> Helper {
  var helper = three_in_the_water()
  _ = helper.press("1o2o3o")
  helper
}

// Maria has Ada, Ben and Elif, and Tom has Chidi.
pub fn two_groups_called() -> Helper {
  var helper = Helper(samples.class_of_ten(samples.two_groups))
  _ = helper.press("10\r ")
  helper
}

// Ada, Ben, Elif and Chidi went in together, this long ago.
pub fn four_in_for(time: Duration) -> Helper {
  var helper = two_groups_called()
  _ = helper.press("1i2i3i4i")
  _ = helper.wait(time)
  helper
}

pub fn twelve_called() -> Helper { Helper(samples.large_group(), (80, 30)) }

pub fn four_groups_called() -> Helper {
  var helper = Helper(samples.four_groups())
  _ = helper.press("12\r ")
  helper
}
