// What's kept from one run to the next: the lesson as it stood, and everyone's practice by date.
part restart, old_layouts/logbook

import json { Json }
import time { Date }
import ./lesson { Lesson, Settings }
import ./marks { Marks }
import ./minutes { Row, Tenths }
import ./people { Child, Instructor, has_distinct_names, is_fresh_class, is_same_name, name_key }
import ./practice { Practice, capped, has_child, logged, logged_on_other_dates, swum }
import ./roster { Roster }

// All that the lesson doesn't hold itself. `other_practice` is that of earlier dates, and today's
// for a child who has been taken off the list. `other_marks` are those of anyone who's off the
// lists.
pub type Logbook {
  pub readonly date: Date,
  other_practice: List<Practice> = [],
  other_marks: Marks = Marks {},
}

// All of logbook.json. Its version, and those before it, are in old_layouts/logbook.stet.
data Saved { saved_at: Moment, logbook: Logbook, lesson: Lesson }

// A lesson is matched to the lists by name, so it can't be resumed if two children share one.
pub data NameTwice {}

NameTwice is Shown {
  fn text(self) -> LogLine { "two children have the same name" }
}

Logbook is Json { other_marks as "marks" }

// Returns the logbook and the lesson for `today`, given what `to_json` last wrote, if anything.
pub fn open(
  contents: [u8]?,
  lists: Roster,
  settings: Settings,
  today: Date,
  now: Moment,
) -> (Logbook, Lesson) {
  proved require is_fresh_class(lists.children)

  // What `to_json` wrote is accepted unless two children share a name, and `restore` says what
  // becomes of it.
  claim if contents is some(text) and json.decode_saved<Saved>(text) returns saved {
    if saved.lesson.children.all_distinct(child => name_key(child.name)) {
      succeeds and result == restore(saved, lists, settings, today, now)
    } else {
      fails
    }
  }

  // A logbook that can't be read is never taken for a first lesson.
  claim if contents is some(text) and succeeds { json.decode_saved<Saved>(text) succeeds }
  claim if contents is none {
    succeeds
      and result.0.date == today
      and result.1 == Lesson.new(settings, lists.children, lists.instructors)
  }

  text = contents
    else return (Logbook { date: today }, Lesson.new(settings, lists.children, lists.instructors))
  saved = json.decode_saved<Saved>(text)
  if not has_distinct_names(saved.lesson.children) { fail NameTwice {} }
  restore(saved, lists, settings, today, now)
}

fn Logbook.all_practice(self, current: Lesson) -> List<Practice> {
  practice.collect(@other_practice, @date, current.children)
}

pub fn Logbook.to_json(self, current: Lesson, now: Moment) -> Text {
  claim json.decode_saved<Saved>(result) == Saved { saved_at: now, logbook: self, lesson: current }

  json.encode(Saved { saved_at: now, logbook: self, lesson: current })
}

// A row for each child and date, to the nearest tenth of a minute.
pub fn Logbook.rows(self, current: Lesson) -> List<Row> {
  @all_practice(current).map(entry => {
    tenths = (entry.seconds + 3s) / 6s
    Row { date: entry.date, name: entry.name, minutes: Tenths.units(tenths) }
  })
}

pub fn Logbook.to_csv(self, current: Lesson) -> Text { minutes.to_csv(@rows(current)) }
