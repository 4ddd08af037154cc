// How earlier versions saved a turn.
part of lesson

pub Turn is Json {
  version = 2

  // A child who was saved without a group is read as being in the first.
  fn upgrade(take old: TurnV1) -> Turn {
    Turn {
      groups: [Group { instructor: old.instructor, skill: old.skill }],
      time_left: old.time_left,
      has_started: old.has_started,
      has_expired: old.has_expired,
    }
  }
}

// A turn as it was saved when it could have only one group.
data TurnV1 {
  instructor: Instructor,
  skill: Text,
  time_left: time.Seconds,
  has_started: Bool = false,
  has_expired: Bool = false,
}

pub TurnV1 is Json

// Gives numbers to a turn that was saved without them, as its list's order then did.
pub fn with_numbers(take saved: Lesson) -> Lesson {
  claim groups.is_numbered(result.children)
  claim groups.only_numbers((old saved).children, result.children)
  claim result == Lesson { ..old saved, children: result.children }

  groups.give_numbers(edit saved.children)
  saved
}
