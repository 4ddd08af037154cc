// A small class for the tests.
import ./clock_face
import ./lesson { GroupLimit, Lesson, Settings }
import ./people { Child, Instructor }

pub const settings = Settings { places: 4, turn_length: 5m }
pub const two_groups = Settings { ..settings, most_groups: 2 }

pub fn children() -> List<Child> {
  [("Ada", "Float"), ("Ben", "Float"), ("Cy", "Kick"), ("Di", "Float"), ("Eli", "Kick")].map(
    ((name, skill)) => Child { name, skill }
  )
}

pub fn instructors() -> List<Instructor> {
  [Instructor { name: "Maria", limit: 2 }, Instructor { name: "Tom", limit: 3 }]
}

pub fn new_lesson(chosen: Settings = settings) -> Lesson {
  Lesson.new(chosen, children(), instructors())
}

// Ada and Ben have been called, to float with Maria.
pub fn first_turn() -> Lesson {
  var current = new_lesson()
  current.count_heads(5)
  current.call()
  current
}

// The class in sample/. Its first group is Ada, Ben and Elif, with Maria.
pub fn class_of_ten(chosen: Settings = settings) -> Lesson {
  listed = [
    ("Ada", "Back float"),
    ("Ben", "Back float"),
    ("Chidi", "Kicking"),
    ("Dara", "Blowing bubbles"),
    ("Elif", "Back float"),
    ("Femi", "Kicking"),
    ("Greta", "Blowing bubbles"),
    ("Hugo", "Kicking"),
    ("Ines", "Back float"),
    ("Jun", "Kicking"),
  ].map(((name, skill)) => Child { name, skill })

  Lesson.new(chosen, listed, [
    Instructor { name: "Maria", limit: 3 },
    Instructor { name: "Tom", limit: 2 },
  ])
}

// Thirteen children, of whom all but the first are called together. So "Child 7" has the number 7.
pub fn large_group() -> Lesson {
  var current = Lesson.new(
    Settings { ..settings, places: 12 },
    List.filled_by(13, at => Child { name: "Child {at}", skill: "Float" }),
    [Instructor { name: "Maria", limit: 12 }],
  )

  current.set_tired(0, true)
  current.count_heads(13)
  current.call()
  current
}

// Seven children who all need Kicking, with six places and three instructors.
pub fn kickers(most_groups: GroupLimit) -> Lesson {
  names = ["Ada", "Ben", "Chidi", "Dara", "Elif", "Femi", "Greta"]
  Lesson.new(
    Settings { ..settings, places: 6, most_groups },
    names.map(name => Child { name, skill: "Kicking" }),
    [("Maria", 3), ("Tom", 2), ("Uma", 4)].map(((name, limit)) => Instructor { name, limit }),
  )
}

// Checks everyone out, counts heads and calls a turn. Returns its groups, as `outline` does.
pub fn call_next(edit current: Lesson) -> List<Text> {
  for who in current.lineup() { current.check_out(who) }
  current.count_heads(current.children_here())
  current.call()
  outline(current)
}

// Returns a line for each of the turn's groups, such as "Float, Maria: Ada Ben".
pub fn outline(current: Lesson) -> List<Text> {
  turn = current.turn() else return []
  List.filled_by(turn.groups.size, at => {
    names = current.members(at).map(who => current.children[who].name)
    "{turn.groups[at].skill}, {turn.groups[at].instructor.name}: {names.join(" ")}"
  })
}

// Twelve children with four skills in rotation, and four instructors who can take them all at once.
pub fn four_groups() -> Lesson {
  Lesson.new(
    Settings { ..settings, places: 12, most_groups: 4 },
    List.filled_by(12, at => Child { name: "Child {at + 1}", skill: "Skill {at % 4 + 1}" }),
    ["Maria", "Tom", "Uma", "Vic"].map(name => Instructor { name, limit: 3 }),
  )
}

// Reads the left (0) or right (1) column of groups on an 80-column screen, down to the first gap.
pub fn column(screen: Str, side: Int) -> Text {
  var cells = List<Text>()
  for line in screen.lines()[4..] {
    var cell = ""
    for char in line.char_list()[2 + 39 * side..39 + 39 * side] { cell.push_char(char) }
    is_child = cell.starts_with(" ") and cell.trim().get(0) is some('1'..='9')
    if not is_child and not cell.contains(", with ") { break }
    cells.push(cell.trim())
  }

  cells.join(" / ")
}

// Whether the large clock, at the top left of the screen, shows just this time.
pub fn shows_clock(screen: Str, time: Str) -> Bool {
  rows = clock_face.large(time)
  [0, 1, 2].all(at => screen.lines()[at + 1].starts_with("│ {rows[at]}   "))
}
