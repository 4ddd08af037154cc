// What's kept from one run to the next: the lesson as it stood, and everyone's practice by date.
import csv
import json { Json }
import time { Date }
import unicode { name_key }
import ./lesson { Lesson, Settings }
import ./people { Child, Instructor, WaterTime, has_distinct_names, is_same_name }
import ./roster { Roster }

data Practice { date: Date, name: Text, seconds: WaterTime }

// `other_practice` is all that today's lesson doesn't hold itself: earlier dates, and today's time
// for a child who has been taken off the list.
pub type Logbook { pub readonly date: Date, other_practice: List<Practice> = [] }

data Saved { saved_at: Moment, logbook: Logbook, lesson: Lesson }

// A lesson is matched to the lists by name, so it can't be resumed if two children share one.
pub data NameTwice {}

NameTwice is Shown {
  fn text(self) -> LogLine { "two children have the same name" }
}

Logbook is Json
Saved is Json { is_saved = true }

// Returns the logbook and the lesson for `today`, given what `to_json` last wrote, if anything.
pub fn open(
  contents: [u8]?,
  lists: Roster,
  settings: Settings,
  today: Date,
  now: Moment,
) -> (Logbook, Lesson) {
  text = contents
    else return (Logbook { date: today }, Lesson.new(settings, lists.children, lists.instructors))
  var saved = json.decode_saved<Saved>(text)
  if not has_distinct_names(saved.lesson.children) { fail NameTwice {} }
  saved.lesson.catch_up(now - saved.saved_at)

  var children = lists.children + unlisted_group(saved.lesson, lists.children)
  var instructors = copy lists.instructors
  if saved.logbook.date == today {
    restore_attendance(saved.lesson, edit children, edit instructors)
  }

  var logbook = Logbook { date: today, other_practice: saved.logbook.practice(saved.lesson) }
  logbook.hand_out(edit children)
  (logbook, lesson.resume(saved.lesson, settings, children, instructors))
}

// Taking a child off the list doesn't get them out of the water.
fn unlisted_group(previous: Lesson, listed: [Child]) -> List<Child> {
  names = Set.of(listed.map(child => name_key(child.name)))
  previous.children
    .filter(child => child.is_in_group() and not names.has(name_key(child.name)))
    .map(child => Child { name: child.name, skill: spelling(child.skill, listed) })
}

// Groups compare skills exactly, so a skill has to be spelled as the list now spells it.
fn spelling(skill: Text, listed: [Child]) -> Text {
  listed.first_where(child => is_same_name(child.skill, skill))?.skill else skill
}

fn restore_attendance(
  previous: Lesson,
  edit children: List<Child>,
  edit instructors: List<Instructor>,
) {
  readiness = Map.of(previous.children, child => (name_key(child.name), child.readiness))
  for edit child in children {
    if readiness.get(name_key(child.name)) is some(before) { child.readiness = before }
  }

  presence = Map.of(previous.instructors, one => (name_key(one.name), one.is_here))
  for edit one in instructors {
    if presence.get(name_key(one.name)) is some(before) { one.is_here = before }
  }
}

// Tells each child how much practice they've had. Today's moves from the logbook to the child.
fn Logbook.hand_out(edit self, edit children: List<Child>) {
  var positions = Map<Text, Size>(), kept = List<Practice>()
  for at, child in children { positions[name_key(child.name)] = at }
  for entry in @other_practice {
    match positions.get(name_key(entry.name)) {
      some(at) if entry.date == @date => children[at].today += entry.seconds
      some(at) => {
        children[at].earlier += entry.seconds
        kept.push(entry)
      }
      none => kept.push(entry)
    }
  }

  @other_practice = kept
}

fn Logbook.practice(self, current: Lesson) -> List<Practice> {
  swimmers = current.children.filter(child => child.today > 0s)
  @other_practice
    + swimmers.map(child => Practice { date: @date, name: child.name, seconds: child.today })
}

pub fn Logbook.to_json(self, current: Lesson, now: Moment) -> Text {
  json.encode(Saved { saved_at: now, logbook: self, lesson: current })
}

// A row for each child and date, to the nearest tenth of a minute.
pub fn Logbook.to_csv(self, current: Lesson) -> Text {
  var sheet = csv.Writer.for_people(',')
  sheet.write_row(["date", "name", "minutes"])
  for entry in @practice(current) {
    tenths = (entry.seconds + 3s) / 6s
    sheet.write_row(["{entry.date}", entry.name, "{tenths / 10}.{tenths % 10}"])
  }

  // Without this mark, Excel garbles a name that has an accent.
  "\u{feff}{sheet.take_text()}"
}
