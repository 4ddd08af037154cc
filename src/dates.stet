// What happens when the local date changes. A lesson is for one date, `Logbook.date`, and its
// minutes go under that. But it may outlast that date, since its turn still has to be finished.
//
// 1. Before any key is read, `follow` finds the change and calls `Lesson.change_date`. The turn
//    expires, any head count lapses, and everyone is here and rested. Marks made from then on are
//    for `Lesson.new_date`.
// 2. The old lesson goes on until everyone is out and counted, and the last save has worked.
// 3. `end_old_lesson` then closes the screen. Main saves, and loads the folder as it does at a
//    start.
// 4. `restore`, in restart.stet, begins the new date's lesson. Water time starts from zero, and the
//    marks are kept if they're for this date.
//
// If the date changes while the program isn't running, there's only step 4. That then expires any
// turn itself, and the turn is finished in the new lesson.
import time { Date }
import zone { Zone }
import extra/term_ui as ui
import ./app { App }
import ./lesson

// Last week's turn mustn't be sent in, or earn time, when the laptop is opened again. Nor do last
// week's marks and head count stand.
pub fn follow(local: Zone, now: Moment, edit state: App) {
  claim before App.act(_, action) { action is :change_date(_) }

  // A turn expires just when the date changes.
  spec is_new_date = local.to_local(now).date != local.to_local(old state.now).date
  spec before = (old state).lesson
  claim if before.stage is :turn(was) {
    lesson.is_expired(state.lesson.stage) == (was.has_expired or is_new_date)
  }

  // Each child keeps what they had earned by then, but no mark and no head count outlasts its date.
  // On the same date this changes nothing.
  claim if is_new_date {
    state.lesson.children.size == before.children.size
      and every at, child in before.children {
        state.lesson.children[at]
          == lesson.unmarked(lesson.caught_up(child, before.stage, now - old state.now))
      }
      and state.lesson.instructors.all(one => not one.is_away)
      and state.lesson.stage is not :counted
      and state.choice.typed_count.is_empty()
      and state.choice.begun_number.is_empty()
      and state.lesson.new_date == local.to_local(now).date
  } else {
    state == old state
  }

  today = local.to_local(now).date
  if today == local.to_local(state.now).date { return }

  state.advance_to(now)
  state.act(:change_date(today))
}

// Call this after the keys and the save, so that it sees what they've done.
pub fn end_old_lesson(local: Zone, lesson_date: Date, edit state: App) {
  if local.to_local(state.now).date == lesson_date { return }
  if state.unfinished_business() is not none or state.save_problem is not none { return }

  // Closing drops any keys that are waiting, so a mark that woke the computer gets a moment to
  // arrive. After a head count it can't wait, or Space would call a turn under the old date.
  if state.lesson.stage is :counted or ui.after("end lesson", 50ms) {
    state.needs_new_lesson = true
    ui.quit()
  }
}
