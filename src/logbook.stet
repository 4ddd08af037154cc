// What's kept from one run to the next: the lesson as it stood, and everyone's practice by date.
import csv
import json { Json }
import time { Date }
import unicode { name_key }
import ./lesson { Lesson, Settings }
import ./people { Child, Instructor, WaterTime, has_distinct_names, is_fresh_class, is_same_name }
import ./roster { Roster }

data Practice { date: Date, name: Text, seconds: WaterTime }

// `other_practice` is all that today's lesson doesn't hold itself: earlier dates, and today's time
// for a child who has been taken off the list.
pub type Logbook { pub readonly date: Date, other_practice: List<Practice> = [] }

data Saved { saved_at: Moment, logbook: Logbook, lesson: Lesson }

// A lesson is matched to the lists by name, so it can't be resumed if two children share one.
pub data NameTwice {}

NameTwice is Shown {
  fn text(self) -> LogLine { "two children have the same name" }
}

Logbook is Json
Saved is Json { is_saved = true }

// Returns the logbook and the lesson for `today`, given what `to_json` last wrote, if anything.
pub fn open(
  contents: [u8]?,
  lists: Roster,
  settings: Settings,
  today: Date,
  now: Moment,
) -> (Logbook, Lesson) {
  proved require is_fresh_class(lists.children)

  // Whatever `to_json` wrote is accepted, and `restore` says what becomes of it.
  claim if contents is some(text) and json.decode_saved<Saved>(text) returns saved {
    if saved.lesson.children.all_distinct(child => name_key(child.name)) {
      succeeds and result == restore(saved, lists, settings, today, now)
    } else {
      fails
    }
  }

  // A logbook that can't be read is never taken for a first lesson.
  claim if contents is some(text) and succeeds { json.decode_saved<Saved>(text) succeeds }
  claim if contents is none {
    succeeds
      and result.0.date == today
      and result.1 == Lesson.new(settings, lists.children, lists.instructors)
  }

  text = contents
    else return (Logbook { date: today }, Lesson.new(settings, lists.children, lists.instructors))
  saved = json.decode_saved<Saved>(text)
  if not has_distinct_names(saved.lesson.children) { fail NameTwice {} }
  restore(saved, lists, settings, today, now)
}

fn restore(
  take saved: Saved,
  lists: Roster,
  settings: Settings,
  today: Date,
  now: Moment,
) -> (Logbook, Lesson) {
  proved require is_fresh_class(lists.children)
  proved require saved.lesson.children.all_distinct(child => name_key(child.name))

  // No child is in the class twice, so nobody's time is split or doubled.
  claim result.1.children.all_distinct(child => name_key(child.name))

  // A turn carries on under the instructor and the limit that it was called with, and with the same
  // group. No head count is carried over.
  claim lesson.keeps_turn((old saved).lesson.stage, result.1.stage)
    and result.1.stage is not :counted
  claim result.1.children.count(child => child.place is not :bank)
    == (old saved).lesson.children.count(child => child.place is not :bank)
  claim every member in (old saved).lesson.children {
    if member.place is not :bank {
      any child in result.1.children {
        name_key(child.name) == name_key(member.name) and child.place == member.place
      }
    }
  }

  // Later turns go by the lists and the settings as they are now.
  claim result.0.date == today and result.1.settings == settings
  claim lesson.keeps_limits(lists.instructors, result.1.instructors)
  claim every at, listed in lists.children {
    result.1.children.get(at) is some(child)
      and child.name == listed.name
      and child.skill == listed.skill
  }

  saved.lesson.catch_up(now - saved.saved_at)

  var children = lists.children + unlisted_group(saved.lesson, lists.children)
  var instructors = copy lists.instructors
  if saved.logbook.date == today {
    restore_attendance(saved.lesson, edit children, edit instructors)
  }

  var logbook = Logbook { date: today, other_practice: saved.logbook.practice(saved.lesson) }
  logbook.hand_out(edit children)
  (logbook, lesson.resume(saved.lesson, settings, children, instructors))
}

// Taking a child off the list doesn't get them out of the water.
fn unlisted_group(previous: Lesson, listed: [Child]) -> List<Child> {
  proved require is_fresh_class(listed)
  proved require previous.children.all_distinct(child => name_key(child.name))
  claim is_fresh_class(listed + result)

  names = Set.of(listed.map(child => name_key(child.name)))
  previous.children
    .filter(child => child.is_in_group() and not names.has(name_key(child.name)))
    .map(child => Child { name: child.name, skill: spelling(child.skill, listed) })
}

// Groups compare skills exactly, so a skill has to be spelled as the list now spells it.
fn spelling(skill: Text, listed: [Child]) -> Text {
  listed.first_where(child => is_same_name(child.skill, skill))?.skill else skill
}

fn restore_attendance(
  previous: Lesson,
  edit children: List<Child>,
  edit instructors: List<Instructor>,
) {
  claim lesson.keeps_limits(old instructors, instructors) and children.size == (old children).size
  claim every at, child in children {
    child == Child { ..(old children)[at], readiness: child.readiness }
  }

  readiness = Map.of(previous.children, child => (name_key(child.name), child.readiness))
  for edit child in children {
    if readiness.get(name_key(child.name)) is some(before) { child.readiness = before }
  }

  presence = Map.of(previous.instructors, one => (name_key(one.name), one.is_here))
  for edit one in instructors {
    if presence.get(name_key(one.name)) is some(before) { one.is_here = before }
  }
}

// Tells each child how much practice they've had. Today's moves from the logbook to the child.
fn Logbook.hand_out(edit self, edit children: List<Child>) {
  claim @date == old @date and children.size == (old children).size
  claim every at, child in children {
    child == Child { ..(old children)[at], today: child.today, earlier: child.earlier }
  }

  var positions = Map<Text, Size>(), kept = List<Practice>()
  for at, child in children { positions[name_key(child.name)] = at }
  for entry in @other_practice {
    match positions.get(name_key(entry.name)) {
      some(at) if entry.date == @date => children[at].today += entry.seconds
      some(at) => {
        children[at].earlier += entry.seconds
        kept.push(entry)
      }
      none => kept.push(entry)
    }
  }

  @other_practice = kept
}

fn Logbook.practice(self, current: Lesson) -> List<Practice> {
  swimmers = current.children.filter(child => child.today > 0s)
  @other_practice
    + swimmers.map(child => Practice { date: @date, name: child.name, seconds: child.today })
}

pub fn Logbook.to_json(self, current: Lesson, now: Moment) -> Text {
  claim json.decode_saved<Saved>(result) == Saved { saved_at: now, logbook: self, lesson: current }

  json.encode(Saved { saved_at: now, logbook: self, lesson: current })
}

// A row for each child and date, to the nearest tenth of a minute.
pub fn Logbook.to_csv(self, current: Lesson) -> Text {
  var sheet = csv.Writer.for_people(',')
  sheet.write_row(["date", "name", "minutes"])
  for entry in @practice(current) {
    tenths = (entry.seconds + 3s) / 6s
    sheet.write_row(["{entry.date}", entry.name, "{tenths / 10}.{tenths % 10}"])
  }

  // Without this mark, Excel garbles a name that has an accent.
  "\u{feff}{sheet.take_text()}"
}
