// A small class for the tests.
import ./lesson { Lesson, Settings }
import ./people { Child, Instructor }

pub const settings = Settings { places: 4, turn_length: 5m }

pub fn children() -> List<Child> {
  [("Ada", "Float"), ("Ben", "Float"), ("Cy", "Kick"), ("Di", "Float"), ("Eli", "Kick")].map(
    ((name, skill)) => Child { name, skill }
  )
}

pub fn instructors() -> List<Instructor> {
  [Instructor { name: "Maria", limit: 2 }, Instructor { name: "Tom", limit: 3 }]
}

pub fn new_lesson() -> Lesson { Lesson.new(settings, children(), instructors()) }

// Ada and Ben have been called, to float with Maria.
pub fn first_turn() -> Lesson {
  var current = new_lesson()
  current.count_heads(5)
  current.call()
  current
}

// The class in sample/. Its first group is Ada, Ben and Elif, with Maria.
pub fn class_of_ten() -> Lesson {
  listed = [
    ("Ada", "Back float"),
    ("Ben", "Back float"),
    ("Chidi", "Kicking"),
    ("Dara", "Blowing bubbles"),
    ("Elif", "Back float"),
    ("Femi", "Kicking"),
    ("Greta", "Blowing bubbles"),
    ("Hugo", "Kicking"),
    ("Ines", "Back float"),
    ("Jun", "Kicking"),
  ].map(((name, skill)) => Child { name, skill })

  Lesson.new(settings, listed, [
    Instructor { name: "Maria", limit: 3 },
    Instructor { name: "Tom", limit: 2 },
  ])
}

// Thirteen children, of whom all but the first are called together. So "Child 7" has the number 7.
pub fn large_group() -> Lesson {
  var current = Lesson.new(
    Settings { ..settings, places: 12 },
    List.filled_by(13, at => Child { name: "Child {at}", skill: "Float" }),
    [Instructor { name: "Maria", limit: 12 }],
  )

  current.set_readiness(0, :tired)
  current.count_heads(13)
  current.call()
  current
}
