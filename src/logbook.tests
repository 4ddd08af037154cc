import random
import ./lesson { NoMinute, Refusal }
import ./samples { first_turn }

pub const saved_at = Moment.from_seconds(1_799_316_000)  // 2027-01-07, at 10:00

pub fn lists() -> Roster {
  Roster { children: samples.children(), instructors: samples.instructors() }
}

fn reopen(logbook: Logbook, current: Lesson, gap: Duration, edited: Roster) -> (Logbook, Lesson) {
  now = saved_at + gap
  open(logbook.to_json(current, saved_at).bytes, edited, samples.settings, time.date(now), now)
}

fn first_logbook() -> Logbook { Logbook { date: time.date(saved_at) } }

// Ada has been in for 90 seconds, and Ben is called.
fn mid_turn() -> Lesson {
  var current = first_turn()
  current.check_in(0)
  current.pass_time(90s)
  current
}

fn after_turn() -> Lesson {
  var current = mid_turn()
  for who in [0, 1] { current.check_out(who) }
  current.count_heads(5)
  current
}

fn rows(logbook: Logbook, current: Lesson) -> List<Text> {
  logbook.to_csv(current).lines()[1..].map(line => "{line}")
}

test "a turn carries on after a restart, with the time that has passed" {
  (_, resumed) = reopen(first_logbook(), mid_turn(), 30s, lists())
  var expected = mid_turn()
  expected.pass_time(30s)
  expect resumed == expected
}

test "a long stop counts up to the end of the extra minute" {
  var current = mid_turn()
  current.add_minute()
  (_, resumed) = reopen(first_logbook(), current, 1h, lists())
  expect resumed.children[0].today == 6m and resumed.turn()?.time_left == 0s
}

test "a turn that breaks a limit gets no extra minute until the list is put right" {
  instructor = each(Instructor { name: "Maria", limit: 1 }, Instructor { name: "Tom", limit: 3 })
  var resumed =
    reopen(first_logbook(), mid_turn(), 0s, Roster { ..lists(), instructors: [instructor] }).1

  // Ben still counts, since he could be checked in again.
  resumed.check_out(1)
  expect resumed.add_minute() fails NoMinute.breaks_limit

  resumed = reopen(first_logbook(), resumed, 0s, lists()).1
  expect resumed.turn()?.time_left == 0s
  resumed.add_minute()
  expect resumed.turn()?.time_left == 1m
}

test "a restart needs a new head count, and keeps the rota and who is away" {
  var current = after_turn()
  current.set_tired(2, true)
  current.set_away(4, true)
  current.set_instructor_away(0, true)
  current.count_heads(4)

  var resumed = reopen(first_logbook(), current, 1s, lists()).1
  expect resumed.call() fails Refusal.not_counted
  resumed.count_heads(4)
  expect resumed == current
}

test "on a new date everyone is here again, and the last lesson's time is kept apart" {
  var current = after_turn()
  current.set_away(0, true)
  current.set_instructor_away(0, true)
  (logbook, next_week) = reopen(first_logbook(), current, 24h * 7, lists())
  expect next_week.children[0] == Child { name: "Ada", skill: "Float", earlier: 90s }
  expect next_week.instructors == samples.instructors()
  expect rows(logbook, next_week) == ["2027-01-07,Ada,1.5"]
}

test "a group that was never checked out still has to be, a week later" {
  (logbook, next_week) = reopen(first_logbook(), mid_turn(), 24h * 7, lists())
  expect next_week.lineup() == [0, 1] and not next_week.is_everyone_out()
  expect rows(logbook, next_week) == ["2027-01-07,Ada,5.0"]
}

test "editing the lists doesn't get anyone out of the water" {
  edited = Roster {
    children: [Child { name: "Zed", skill: "Dive" }, Child { name: "BEN", skill: "Dive" }],
    instructors: [Instructor { name: "Maria", limit: 1 }],
  }

  (_, resumed) = reopen(first_logbook(), mid_turn(), 0s, edited)
  expect resumed.children.map(child => (child.name, child.place, child.today))
    == [("Zed", :bank, 0s), ("BEN", :called, 0s), ("Ada", :water, 90s)]
}

test "a child keeps their minutes while they're off the list" {
  without_ada = Roster { ..lists(), children: copy samples.children()[1..] }
  (logbook, current) = reopen(first_logbook(), after_turn(), 0s, without_ada)
  expect rows(logbook, current) == ["2027-01-07,Ada,1.5"]

  (later_logbook, later) = reopen(logbook, current, 0s, lists())
  expect later.children[0].today == 90s and rows(later_logbook, later) == ["2027-01-07,Ada,1.5"]
}

test "the rota starts again if the list of instructors gets shorter" {
  var current = after_turn()
  current.call()
  for who in current.lineup() { current.check_out(who) }

  var resumed = reopen(first_logbook(), current, 0s, Roster {
    ..lists(),
    instructors: [samples.instructors()[0]],
  }).1

  resumed.count_heads(5)
  resumed.call()
  expect resumed.turn()?.groups[0].instructor.name == "Maria"
}

test "minutes are rounded, and a name can't run as a formula" {
  children = [
    Child { name: "=Al", skill: "", today: 2999ms },
    Child { name: "Ng, Bo", skill: "", today: 597s },
  ]
  expect first_logbook().to_csv(Lesson.new(samples.settings, children, []))
    == "\u{feff}date,name,minutes\r\n\"2027-01-07\",\"'=Al\",\"0.0\"\r\n2027-01-07,\"Ng, Bo\",10.0\r\n"
}

test "a saved lesson that breaks a rule is refused" {
  text = first_logbook().to_json(mid_turn(), saved_at)
  (from, to) = each(
    (`"limit":2`, `"limit":1`),
    (`"is_away":false`, `"is_away":true`),
    (`"today":90`, `"today":-90`),
    (`"group":0`, `"group":1`),
  )
  expect open(
    text.replace(from, to).bytes,
    lists(),
    samples.settings,
    time.date(saved_at),
    saved_at,
  ) fails json.Error { .. }
}

test "an instructor can't leave their turn because their name's capitals were edited" {
  edited = Roster { ..lists(), instructors: [Instructor { name: "MARIA", limit: 2 }] }
  var resumed = reopen(first_logbook(), mid_turn(), 0s, edited).1
  expect resumed.set_instructor_away(0, true) fails Refusal.is_teaching
}

test "a child who's off the list keeps their place in the queue when the skill's capitals change" {
  // Ben is in the group, so he stays for this run, and he has had less time than Ada.
  edited = Roster { ..lists(), children: [Child { name: "Ada", skill: "FLOAT" }] }
  var resumed = reopen(first_logbook(), mid_turn(), 0s, edited).1
  for who in [0, 1] { resumed.check_out(who) }
  resumed.count_heads(2)
  resumed.call()
  expect resumed.lineup() == [0, 1] and resumed.turn()?.groups[0].skill == "FLOAT"
}

test "each group keeps its children and its instructor when the lists are reordered or cut" {
  var current = samples.new_lesson(samples.two_groups)
  expect samples.call_next(edit current) == ["Float, Maria: Ada Ben", "Kick, Tom: Cy Eli"]

  // Cy is off the list, and so comes last.
  edited = Roster {
    children: samples.children().reversed().filter(child => child.name != "Cy"),
    instructors: samples.instructors().reversed(),
  }

  var resumed = reopen(first_logbook(), current, 0s, edited).1
  expect samples.outline(resumed) == ["Float, Maria: Ada Ben", "Kick, Tom: Cy Eli"]
  expect resumed.turn() == current.turn()
  expect resumed.set_instructor_away(each(0, 1), true) fails Refusal.is_teaching
}

// Ada is tired and still in the water. Ben was checked out, and has gone home.
fn unfinished_turn() -> Lesson {
  var current = mid_turn()
  current.set_tired(0, true)
  current.check_out(1)
  current.set_away(1, true)
  current
}

test "an unfinished group is still tired or away on the same date, even off the list" {
  edited = Roster { ..lists(), children: copy samples.children()[each(0, 2)..] }
  (_, resumed) = reopen(first_logbook(), unfinished_turn(), 0s, edited)
  expect resumed.lineup().map(who => resumed.children[who]) == unfinished_turn().children[..2]
}

test "an unfinished group is here and rested on a new date" {
  (_, next_week) = reopen(first_logbook(), unfinished_turn(), 24h * 7, lists())
  expect next_week.children[..2].map(child => (child.place, child.is_ready()))
    == [(:water, true), (:out, true)]
  expect next_week.children_here() == 5
}

test "a saved lesson in which two children share a name is refused" {
  text = first_logbook().to_json(mid_turn(), saved_at).replace(each("Ben", "Cy"), "ADA")
  expect open(
    text.bytes,
    lists(),
    samples.settings,
    time.date(saved_at),
    saved_at,
  ) fails NameTwice {}
}

type Pupil = Int where 0 <= it < 5
type DateIndex = Int where 0 <= it < 3

// A restart may be on any date, since the computer's clock can be wrong, and with any of the pupils
// left off the list.
data Restart {
  date: DateIndex,
  unlisted: List<Pupil>,
  is_reversed: Bool,
  is_in_capitals: Bool,
  has_two_groups: Bool,
}

type Event = turn(tenths: u8) | start_turn(tenths: u8) | restart(Restart)

// Keeps a tally of each pupil's tenths of a minute on each date, by watching the water.
type Clerk {
  logbook: Logbook,
  current: Lesson,
  date: DateIndex = 0,
  tenths: Map<(DateIndex, Pupil), Int> = Map(),
}

fn nth_date(date: DateIndex) -> Date { time.date(saved_at + 24h * date) }

fn pupil_named(name: Str) -> Pupil {
  samples.children().find_where(child => child.name.equals_no_case_ascii(name))
    else panic("only the sample's names are listed")
}

fn Clerk.finish_turn(edit self) {
  for who in @current.lineup() { @current.check_out(who) }
  @current.count_heads(@current.children.size)
}

fn Clerk.start_turn(edit self, tenths: Int) {
  @finish_turn()
  @current.call()
  for who in @current.lineup() {
    @current.check_in(who)
    @tenths.get_or_insert((@date, pupil_named(@current.children[who].name)), 0) += tenths
  }

  @current.pass_time(6s * tenths)
}

fn Clerk.restart(edit self, restart: Restart) {
  var children =
    samples.children().filter(child => not restart.unlisted.has(pupil_named(child.name)))
  if children.is_empty() { children = samples.children() }
  if restart.is_reversed { children.reverse() }
  if restart.is_in_capitals {
    for edit child in children {
      (child.name, child.skill) = (child.name.upper_ascii(), child.skill.upper_ascii())
    }
  }

  text = @logbook.to_json(@current, saved_at)
  called = numbered_pupils(@current)
  @date = restart.date
  settings = if restart.has_two_groups { samples.two_groups } else { samples.settings }
  (@logbook, @current) =
    open(text.bytes, Roster { ..lists(), children }, settings, nth_date(@date), saved_at)
  expect numbered_pupils(@current) == called
}

// Returns the turn's pupils, from number 1 on.
fn numbered_pupils(current: Lesson) -> List<Pupil> {
  current.lineup().map(who => pupil_named(current.children[who].name))
}

fn Clerk.check(self) {
  for child in @current.children {
    times = [0, 1, 2].map(date => 6s * (@tenths.get((date, pupil_named(child.name))) else 0))
    expect child.today == times[@date]
    expect child.today + child.earlier == times[0] + times[1] + times[2]
  }

  expect Set.of(@current.children.map(child => child.skill)).size <= 2

  var expected = List<Text>()
  for (date, pupil), tenths in @tenths {
    name = samples.children()[pupil].name.lower_ascii()
    if tenths > 0 {
      expected.push("{nth_date(date)},{name},{tenths / 10}.{tenths % 10}")
    }
  }

  expect rows(@logbook, @current).map(row => row.lower_ascii()).sorted() == expected.sorted()
}

fn keep_tally(events: [Event]) {
  var clerk = Clerk { logbook: first_logbook(), current: samples.new_lesson() }
  for event in events {
    match event {
      :start_turn(tenths) => clerk.start_turn(tenths)
      :turn(tenths) => {
        clerk.start_turn(tenths)
        clerk.finish_turn()
      }
      :restart(restart) => clerk.restart(restart)
    }

    clerk.check()
  }
}

test "through any restarts, minutes.csv and the class agree with a clerk" (events: List<Event>) {
  keep_tally(events.first_items(40))
}

// Generated lists are mostly short.
test "through a long run of restarts, minutes.csv and the class agree with a clerk" {
  var rng = random.new(1)
  keep_tally(List.filled_by(300, _ => match rng.below(4) {
    0 => Event.turn(u8(rng.below(60)))
    1 => Event.start_turn(u8(rng.below(60)))
    else => Event.restart(Restart {
      date: rng.below(3),
      unlisted: List.filled_by(rng.below(5), _ => rng.below(5)),
      is_reversed: rng.below(2) == 0,
      is_in_capitals: rng.below(2) == 0,
      has_two_groups: rng.below(2) == 0,
    })
  }))
}

test "the rota goes on from the same instructor when their list is edited" {
  (names, next) = each(
    ("Anna Maria Tom Uma", "Tom"),
    ("Tom Uma", "Tom"),
    ("Uma Tom Maria", "Uma"),
    ("Marie Tom Uma", "Tom"),
    ("Maria Thom Uma", "Thom"),
    ("Anna Uma", "Uma"),
    ("Anna Bo", "Anna"),
  )

  // Maria has the first turn, and Tom and Uma follow her on the list.
  var current = samples.kickers(1)
  _ = samples.call_next(edit current)
  instructors = names.words().map(name => Instructor { name, limit: 3 })
  var resumed = reopen(first_logbook(), current, 0s, Roster { ..lists(), instructors }).1
  _ = samples.call_next(edit resumed)
  expect resumed.turn()?.groups[0].instructor.name == next
}

test "marks last while their owners are off the lists, until the date is over" {
  var current = samples.new_lesson()
  current.set_tired(0, true)
  current.set_away(1, true)
  current.set_instructor_away(0, true)
  shorter = Roster {
    children: copy samples.children()[2..],
    instructors: copy samples.instructors()[1..],
  }

  (logbook, without) = reopen(first_logbook(), current, 0s, shorter)
  expect reopen(logbook, without, 0s, lists()) == (first_logbook(), current)
  expect reopen(logbook, without, 24h, lists()).1 == samples.new_lesson()

  // Setting the clock back to their date doesn't bring them back.
  var moved = without
  for gap in [24h, 0s] { moved.change_date(time.date(saved_at + gap)) }
  expect reopen(logbook, moved, 0s, lists()).1.children == samples.children()
  expect reopen(logbook, moved, 0s, lists()).1.instructors == samples.instructors()
}
