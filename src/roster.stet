// Reads the class list and the list of instructors, which people write by hand or in a spreadsheet.
import csv
import unicode
import ./people { Child, Instructor, Limit, is_fresh_class, name_key }

pub data Roster { children: List<Child>, instructors: List<Instructor> }

pub data BadList { reason: Text }

data ChildRow is csv.Csv { name: Text, skill: Text }
data InstructorRow is csv.Csv { name: Text, limit: Limit }

pub fn children(text: Str) -> List<Child> {
  claim if succeeds { is_fresh_class(result) }

  var found = List<Child>(), names = Set<Text>(), skills = Map<Text, Text>()
  for (line, row) in rows<ChildRow>(text) {
    invariant is_fresh_class(found)
    invariant every child in found { names.has(name_key(child.name)) }

    name = new_name(row.name, line, edit names)

    // "Kicking" and "kicking" are one skill, which is spelled as it first was.
    spelling = cell(row.skill, "skill", line)
    found.push(Child { name, skill: skills.get_or_insert(name_key(spelling), spelling) })
  }

  found
}

pub fn instructors(text: Str) -> List<Instructor> {
  claim if succeeds { result.all_distinct(one => name_key(one.name)) }

  var found = List<Instructor>(), names = Set<Text>()
  for (line, row) in rows<InstructorRow>(text) {
    invariant found.all_distinct(one => name_key(one.name))
    invariant every one in found { names.has(name_key(one.name)) }

    found.push(Instructor { name: new_name(row.name, line, edit names), limit: row.limit })
  }

  found
}

// Returns each row with its line number, apart from the empty rows that a spreadsheet leaves.
fn rows<T: csv.Csv + Owned>(text: Str) -> List<(Size, T)> {
  var found = List<(Size, T)>()
  {
    var reader = csv.named_reader(text, csv.guess_separator(text))
    reader.rename_columns(name => name.trim().lower_ascii())
    while reader.next() {
      if reader.row.all(value => value.is_blank()) { continue }
      found.push((reader.line, reader.decode<T>(csv.RecordOptions { trim_cells: true })))
    }
  } catch e {
    fail BadList { reason: "{e}" }
  }

  if found.is_empty() {
    fail BadList { reason: "nobody is listed below the headings" }
  }

  found
}

// Children are checked out by name, so two with one name could be taken for each other.
fn new_name(typed: Str, line: Size, edit seen: Set<Text>) -> Text {
  name = cell(typed, "name", line)
  if not seen.add(name_key(name)) {
    fail BadList {
      reason: "line {line}: {name} is listed twice. Add an initial to tell them apart",
    }
  }

  name
}

fn cell(typed: Str, column: Str, line: Size) -> Text {
  value = unicode.trim(typed)
  if name_key(value).is_empty() {
    fail BadList { reason: "line {line}: the {column} is blank" }
  }

  if value.char_list().any(char => char.is_unsafe_to_print()) {
    fail BadList { reason: "line {line}: the {column} has a character that can't be shown" }
  }

  value
}
