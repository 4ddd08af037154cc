// Rebuilds the lesson from what was saved, for lists and a date that may have changed since. This
// happens at each start, and at the end of a change of date (dates.stet).
part of logbook

fn restore(
  take saved: Saved,
  lists: Roster,
  settings: Settings,
  today: Date,
  now: Moment,
) -> (Logbook, Lesson) {
  proved require is_fresh_class(lists.children)
  proved require saved.lesson.children.all_distinct(child => name_key(child.name))

  // No child is in the class twice, so nobody's time is split or doubled.
  claim result.1.children.all_distinct(child => name_key(child.name))

  // Each child's water time is all that was saved under their name for today, and the other dates
  // make up their earlier practice.
  claim every child in result.1.children {
    child.today.micros() == capped(time_due(old saved, now, name_key(child.name), today))
      and child.earlier.micros()
        == capped(time_due_on_other_dates(old saved, now, name_key(child.name), today))
  }

  // The logbook keeps all the rest, for every name and date, and nothing is in both.
  claim every key: Text {
    every date: Date {
      logged(result.0.other_practice, key, date)
        == if date == today and has_child(result.1.children, key) {
          0
        } else {
          time_due(old saved, now, key, date)
        }
    }
  }

  // So a restart on the same date never moves a child up the queue by forgetting their time.
  claim if (old saved).logbook.date == today {
    every before in (old saved).lesson.children {
      every child in result.1.children {
        if name_key(child.name) == name_key(before.name) { child.today >= before.today }
      }
    }
  }

  // A turn carries on under the instructors and the limits that it was called with, and with the
  // same groups and numbers. No head count is carried over.
  claim lesson.keeps_turn((old saved).lesson.stage, result.1.stage)
    and result.1.stage is not :counted
  claim result.1.children.count(child => child.place is not :bank)
    == (old saved).lesson.children.count(child => child.place is not :bank)
  claim every member in (old saved).lesson.children {
    if member.place is not :bank {
      any child in result.1.children {
        name_key(child.name) == name_key(member.name)
          and child.place == member.place
          and child.group == member.group
          and child.number == member.number
      }
    }
  }

  // Children have time left in the water only on the date of their call, and within the limits as
  // they're now listed. Such a turn loses just the time that has passed.
  claim if (old saved).lesson.stage is :turn(was) and result.1.stage is :turn(turn) {
    if (old saved).logbook.date == today and lesson.fits_listed_limits(result.1, turn) {
      turn == lesson.run_down(was, now - (old saved).saved_at)
    } else {
      turn.time_left <= 0s
    }
  }

  // A turn expires on any date but its own, and no later restart brings it back.
  claim if (old saved).lesson.stage is :turn(was) {
    lesson.is_expired(result.1.stage) == (was.has_expired or (old saved).logbook.date != today)
  }

  // A restart never silences the warning of a wrong head count.
  claim result.1.miscount == (old saved).lesson.miscount

  // Whoever was tired or away still is on the date of that mark. On any other, everyone is here and
  // rested.
  claim if ((old saved).lesson.new_date else (old saved).logbook.date) == today {
    keeps_marks((old saved).lesson.children, result.1.children)
      and keeps_presence((old saved).lesson.instructors, result.1.instructors)
  } else {
    result.1.children.all(child => child.is_ready()) and result.1.instructors == lists.instructors
  }

  // Later turns go by the lists and the settings as they are now.
  claim result.0.date == today and result.1.new_date is none and result.1.settings == settings
  claim lesson.keeps_limits(lists.instructors, result.1.instructors)
  claim every at, listed in lists.children {
    result.1.children.get(at) is some(child)
      and child.name == listed.name
      and child.skill == listed.skill
  }

  saved.lesson.catch_up(now - saved.saved_at)

  var children = lists.children + unlisted_in_turn(saved.lesson, lists.children)
  var instructors = copy lists.instructors
  var logbook = Logbook { date: today }
  if saved.marks_for(today) is some(all) {
    logbook.other_marks = all.hand_out(edit children, edit instructors)
  }

  entries = saved.logbook.all_practice(saved.lesson)
  logbook.other_practice = practice.hand_out(entries, today, edit children)

  var resumed = lesson.resume(saved.lesson, settings, children, instructors)
  if saved.logbook.date != today { resumed.expire_turn() }
  if not resumed.breaches().is_empty() { resumed.end_turn() }
  (logbook, resumed)
}

// Taking a child off the list doesn't get them out of the water.
fn unlisted_in_turn(previous: Lesson, listed: [Child]) -> List<Child> {
  proved require is_fresh_class(listed)
  proved require previous.children.all_distinct(child => name_key(child.name))
  claim is_fresh_class(listed + result)

  names = Set.of(listed.map(child => name_key(child.name)))
  previous.children
    .filter(child => child.is_in_turn() and not names.has(name_key(child.name)))
    .map(child => Child { name: child.name, skill: spelling(child.skill, listed) })
}

// Groups compare skills exactly, so a skill has to be spelled as the list now spells it.
fn spelling(skill: Text, listed: [Child]) -> Text {
  listed.first_where(child => is_same_name(child.skill, skill))?.skill else skill
}

// Returns everyone's marks, or none if they were made on another date.
fn Saved.marks_for(self, today: Date) -> Marks? {
  proved require @lesson.children.all_distinct(child => name_key(child.name))

  match @lesson.new_date {
    none if @logbook.date == today => @logbook.other_marks.collect(@lesson)
    // The change of date ended the logbook's marks, even if the clock has gone back since.
    some(new_date) if new_date == today => Marks {}.collect(@lesson)
    else => none
  }
}

spec fn keeps_marks(before: [Child], after: [Child]) -> Bool {
  every was in before {
    every child in after {
      if name_key(child.name) == name_key(was.name) {
        child.is_tired == was.is_tired and child.is_away == was.is_away
      }
    }
  }
}

// Only a logbook that was edited by hand could have an instructor twice.
spec fn keeps_presence(before: [Instructor], after: [Instructor]) -> Bool {
  not before.all_distinct(one => name_key(one.name)) or every was in before {
    every one in after {
      if name_key(one.name) == name_key(was.name) { one.is_away == was.is_away }
    }
  }
}

// The times below are in microseconds, and `key` is a name's `name_key`. This one is the saved
// lesson's own time, with what a child who was in the water has had since.
spec fn swum_by(saved: Saved, now: Moment, key: Text) -> Int {
  swum(
    saved.lesson.children.map(
      child => lesson.caught_up(child, saved.lesson.stage, now - saved.saved_at)
    ),
    key,
  )
}

spec fn time_due(saved: Saved, now: Moment, key: Text, date: Date) -> Int {
  logged(saved.logbook.other_practice, key, date)
    + if date == saved.logbook.date { swum_by(saved, now, key) } else { 0 }
}

spec fn time_due_on_other_dates(saved: Saved, now: Moment, key: Text, date: Date) -> Int {
  logged_on_other_dates(saved.logbook.other_practice, key, date)
    + if date != saved.logbook.date { swum_by(saved, now, key) } else { 0 }
}
