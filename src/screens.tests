// Reads the parts of a screen that the tests look at most.
import ./clock_face

// Reads the left (0) or right (1) column of groups on an 80-column screen, down to the first gap.
pub fn column(screen: Str, side: Int) -> Text {
  var cells = List<Text>()
  for line in screen.lines()[4..] {
    var cell = ""
    for char in line.char_list()[2 + 39 * side..39 + 39 * side] { cell.push_char(char) }
    is_child = cell.starts_with(" ") and cell.trim().get(0) is some('1'..='9')
    if not is_child and not cell.contains(", with ") { break }
    cells.push(cell.trim())
  }

  cells.join(" / ")
}

// Whether the large clock, at the top left of the screen, shows just this time.
pub fn shows_clock(screen: Str, time: Str) -> Bool {
  rows = clock_face.large(time)
  [0, 1, 2].all(at => screen.lines()[at + 1].starts_with("│ {rows[at]}   "))
}
