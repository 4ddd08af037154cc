// How earlier versions saved the whole of logbook.json.
part of logbook

Saved is Json {
  is_saved = true
  version = 2

  fn upgrade(take old: SavedV1) -> Saved {
    Saved { saved_at: old.saved_at, logbook: old.logbook, lesson: lesson.with_numbers(old.lesson) }
  }
}

// As it was saved before the children had their numbers.
data SavedV1 { saved_at: Moment, logbook: Logbook, lesson: Lesson }

SavedV1 is Json
