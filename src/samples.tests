// The classes that the tests share, and a way to play their turns.
import ./lesson { GroupCount, Lesson, Settings }
import ./people { Child, Instructor }

pub const settings = Settings { places: 4, turn_length: 5m }
pub const two_groups = Settings { ..settings, most_groups: 2 }

// Five children with two skills. This class is the usual one in a test.
pub fn children() -> List<Child> {
  [("Ada", "Float"), ("Ben", "Float"), ("Cy", "Kick"), ("Di", "Float"), ("Eli", "Kick")].map(
    ((name, skill)) => Child { name, skill }
  )
}

pub fn instructors() -> List<Instructor> {
  [Instructor { name: "Maria", limit: 2 }, Instructor { name: "Tom", limit: 3 }]
}

pub fn new_lesson(chosen: Settings = settings) -> Lesson {
  Lesson.new(chosen, children(), instructors())
}

// Ada and Ben have been called, to float with Maria.
pub fn first_turn() -> Lesson {
  var current = new_lesson()
  current.count_heads(5)
  current.call()
  current
}

// The class in sample/. Its first group is Ada, Ben and Elif, with Maria.
pub fn class_of_ten(chosen: Settings = settings) -> Lesson {
  listed = [
    ("Ada", "Back float"),
    ("Ben", "Back float"),
    ("Chidi", "Kicking"),
    ("Dara", "Blowing bubbles"),
    ("Elif", "Back float"),
    ("Femi", "Kicking"),
    ("Greta", "Blowing bubbles"),
    ("Hugo", "Kicking"),
    ("Ines", "Back float"),
    ("Jun", "Kicking"),
  ].map(((name, skill)) => Child { name, skill })

  Lesson.new(chosen, listed, [
    Instructor { name: "Maria", limit: 3 },
    Instructor { name: "Tom", limit: 2 },
  ])
}

// Thirteen children, of whom all but the first are called together. So "Child 7" has the number 7.
pub fn large_group() -> Lesson {
  var current = Lesson.new(
    Settings { ..settings, places: 12 },
    List.filled_by(13, at => Child { name: "Child {at}", skill: "Float" }),
    [Instructor { name: "Maria", limit: 12 }],
  )

  current.set_tired(0, true)
  current.count_heads(13)
  current.call()
  current
}

// Seven children who all need Kicking, with six places and three instructors.
pub fn kickers(most_groups: GroupCount) -> Lesson {
  names = ["Ada", "Ben", "Chidi", "Dara", "Elif", "Femi", "Greta"]
  Lesson.new(
    Settings { ..settings, places: 6, most_groups },
    names.map(name => Child { name, skill: "Kicking" }),
    [("Maria", 3), ("Tom", 2), ("Uma", 4)].map(((name, limit)) => Instructor { name, limit }),
  )
}

// Twelve children with four skills in rotation, and four instructors who can take them all at once.
pub fn four_groups() -> Lesson {
  Lesson.new(
    Settings { ..settings, places: 12, most_groups: 4 },
    List.filled_by(12, at => Child { name: "Child {at + 1}", skill: "Skill {at % 4 + 1}" }),
    ["Maria", "Tom", "Uma", "Vic"].map(name => Instructor { name, limit: 3 }),
  )
}

// Checks everyone out, counts heads and calls a turn. Returns its groups, as `outline` does.
pub fn call_next(edit current: Lesson) -> List<Text> {
  for who in current.lineup() { current.check_out(who) }
  current.count_heads(current.children_here())
  current.call()
  outline(current)
}

// Returns a line for each of the turn's groups, such as "Float, Maria: Ada Ben".
pub fn outline(current: Lesson) -> List<Text> {
  turn = current.turn() else return []
  List.filled_by(turn.groups.size, at => {
    names = current.members()[at].map(who => current.children[who].name)
    "{turn.groups[at].skill}, {turn.groups[at].instructor.name}: {names.join(" ")}"
  })
}
