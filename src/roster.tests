fn children_problem(text: Str) -> Text {
  _ = children(text) catch e { return e.reason }
  "none"
}

fn instructors_problem(text: Str) -> Text {
  _ = instructors(text) catch e { return e.reason }
  "none"
}

test "both lists are read" {
  expect children("name,skill\nAda,Float\n\"Ng, Bo\",Kick\n")
    == [Child { name: "Ada", skill: "Float" }, Child { name: "Ng, Bo", skill: "Kick" }]
  expect instructors("name,limit\nMaria, 3") == [Instructor { name: "Maria", limit: 3 }]
}

test "a spreadsheet's habits are allowed for" {
  expect children("\u{feff}Skill ; Age; Name\r\nFloat;6; Zoë \r\n;;\r\n")
    == [Child { name: "Zoë", skill: "Float" }]
}

test "a skill is the same in capitals" {
  expect children("name,skill\nAda,Float\nBen,FLOAT").map(child => child.skill)
    == ["Float", "Float"]
}

test "a skill is the same with a doubled, unbreakable or invisible space" {
  pasted = each("Back  float", "Back\u{a0}float", "Back float\u{200b}")
  expect children("name,skill\nAda,Back float\nBen,{pasted}").map(child => child.skill)
    == ["Back float", "Back float"]
}

test "names that look the same are refused, and so is one that can't be seen" {
  expect children_problem("name,skill\nAnn B,Float\nAnn\u{a0}B,Kick").contains("is listed twice")
  expect instructors_problem("name,limit\nTom,2\nTom\u{200b},9").contains("is listed twice")
  expect children_problem("name,skill\n\u{200b},Float") == "line 2: the name is blank"
}

table Gap     | text: Str {
  space       | " "
  unbreakable | "\u{a0}"
  narrow      | "\u{202f}"
  wide        | "\u{3000}"
}

table Unseen  | text: Str {
  nothing     | ""
  zero_width  | "\u{200b}"
  soft_hyphen | "\u{ad}"
  joiner      | "\u{2060}"
  order_mark  | "\u{feff}"
}

// One of the ways in which two words can be typed or pasted, and still read the same.
data Typing { gap: Gap, more_gaps: List<Gap>, unseen: [Unseen; 4], is_in_capitals: Bool }

fn Typing.of(self, first: Str, second: Str) -> Text {
  gaps = @more_gaps.map(gap => gap.text).join(@unseen[0].text)
  typed = "{@unseen[1].text}{first}{@gap.text}{gaps}{second[..1]}{@unseen[2].text}{second[1..]}"
  (if @is_in_capitals { typed.upper_ascii() } else { typed }) + @unseen[3].text
}

test "however they're typed, skills match just if their words do" (first: Typing, second: Typing) {
  word = each("float", "kick")
  listed = children("name,skill\nAda,{first.of("Back", "float")}\nBen,{second.of("Back", word)}")
  expect (listed[0].skill == listed[1].skill) == (word == "float")
}

test "however they're typed, names match just if their words do" (first: Typing, second: Typing) {
  surname = each("Bell", "Ball")
  (one, other) = (first.of("Ann", "Bell"), second.of("Ann", surname))
  problems = [
    children_problem("name,skill\n{one},Float\n{other},Kick"),
    instructors_problem("name,limit\n{one},2\n{other},3"),
  ]

  for problem in problems {
    expect if surname == "Bell" { problem.contains("is listed twice") } else { problem == "none" }
  }

  // A restart goes by this, so that retyping a name doesn't lose the child's minutes.
  expect people.is_same_name(one, other) == (surname == "Bell")
}

test "a mistake in the class list is reported with its line" {
  expect children_problem("name,skill\nAda,Float\nada,Kick")
    .starts_with("line 3: ada is listed twice")
  expect children_problem("name,skill\nAda,\u{a0}") == "line 2: the skill is blank"
  expect children_problem("name,skill\n,Float") == "line 2: the name is blank"
  expect children_problem("name,skill\nA\x1bda,Float")
    == "line 2: the name has a character that can't be shown"
  expect children_problem("name,skill\n") == "nobody is listed below the headings"
  expect children_problem("name,skill\nAda")
    == "a row has a different number of cells than the header, on line 2"
  expect children_problem("Ada,Float\nBen,Float")
    .starts_with("name: there's no column with this name")
}

test "an instructor's limit has to be a whole number from 1 up" {
  expect instructors_problem("name,limit\nMaria,{each("0", "-1")}")
    == "limit: must be at least 1, on line 2"
  expect instructors_problem("name,limit\nMaria,{each("2.5", "", "two")}")
    .ends_with("must be a whole number, on line 2")
}

test "any text is read or refused" (text: Text) {
  _ = children_problem("name,skill\n{text}")
  _ = instructors_problem(text)
}
