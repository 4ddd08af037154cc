import ./people { Child, Instructor }
import ./samples { first_turn, new_lesson }

fn outline(current: Lesson, count: Size) -> List<Text> {
  later_turns(current, count).map(turn => {
    turn.groups
      .map(group => "{group.skill}, {group.instructor}: {group.names.join(" ")}")
      .join("; ")
  })
}

test "later turns go round the skills and the instructors" {
  expect outline(new_lesson(), 3)
    == ["Float, Maria: Ada Ben", "Kick, Tom: Cy Eli", "Float, Maria: Ada Di"]
}

test "the rest of the present turn is allowed for" {
  expect outline(first_turn(), 2) == ["Kick, Tom: Cy Eli", "Float, Maria: Ada Di"]
}

test "later turns allow for an extra minute, and have the usual length themselves" {
  var current = first_turn()
  current.add_minute()

  // With six minutes each, Ada and Ben now wait behind those who will have had five.
  expect outline(first_turn(), 4)[2..] == ["Float, Tom: Ada Ben Di", "Kick, Maria: Cy Eli"]
  expect outline(current, 4)[2..] == ["Kick, Tom: Cy Eli", "Float, Maria: Ben Di"]
}

test "later turns are reshuffled when someone tires, and again when they've rested" {
  var current = first_turn()
  current.set_tired(2, true)
  expect outline(current, 2) == ["Float, Tom: Ada Ben Di", "Kick, Maria: Eli"]

  current.set_tired(2, false)
  expect outline(current, 2) == outline(first_turn(), 2)
}

test "a later turn has all the groups that will be called" {
  var current = samples.class_of_ten(samples.two_groups)
  _ = samples.call_next(edit current)
  expect outline(current, 2) == [
    "Blowing bubbles, Maria: Dara Greta; Kicking, Tom: Femi Hugo",
    "Back float, Maria: Ada Ben Ines; Kicking, Tom: Jun",
  ]
}

test "there are no later turns without an instructor" {
  var current = new_lesson()
  for who in [0, 1] { current.set_instructor_away(who, true) }
  expect outline(current, 3) == []
}

test "children with one skill stay within a turn of each other" (size: u8, first: u8, second: u8) {
  children = List.filled_by(Int(size) % 20 + 1, at => Child { name: "{at}", skill: "Float" })
  instructors = [first, second].map(limit => Instructor { name: "", limit: Int(limit) % 6 + 1 })
  var turns_had = Map.of(children, child => (child.name, 0))
  settings = each(samples.settings, samples.two_groups)
  for turn in later_turns(Lesson.new(settings, children, instructors), 15) {
    for name in turn.groups.flat_map(group => group.names) { turns_had.increment(name) }
    expect turns_had.all((_, most) => turns_had.all((_, fewest) => most - fewest <= 1))
  }
}
