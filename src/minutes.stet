// minutes.csv, which has the minutes that parents are told.
import csv
import time { Date }
import ./people { name_key }

pub type Tenths = Decimal(1)
pub type PracticeMinutes = Tenths where it >= 0

pub data Row { date: Date, name: Text, minutes: PracticeMinutes }

// A row as it's found in the file. `row` is none if it can't be read.
pub data Line { number: Size, text: Text, row: Row? }

const headings: List<Text> = ["date", "name", "minutes"]

// Without this mark, Excel garbles a name that has an accent.
const byte_order_mark = "\u{feff}"

pub fn to_csv(rows: [Row]) -> Text {
  var sheet = csv.Writer.for_people(',')
  sheet.write_row(headings)
  for row in rows { sheet.write_row(["{row.date}", row.name, "{row.minutes}"]) }

  "{byte_order_mark}{sheet.take_text()}"
}

// Leaves out the headings and blank rows. A misplaced quote makes its row the last.
pub fn from_csv(contents: [u8]) -> List<Line> {
  text = contents.utf8_lossy()
  lines = text.lines()
  var found = List<Line>(), reader = csv.reader(text, ',')
  {
    while reader.next() {
      cells = reader.row.map(cell => csv.unescape_formula(cell.trim()))
      if cells.all(cell => cell.is_empty()) or cells.map(cell => cell.lower_ascii()) == headings {
        continue
      }

      found.push(Line { number: reader.line, text: lines[reader.line - 1], row: to_row(cells) })
    }
  } catch csv.ParseError(_) {
    found.push(Line { number: reader.line, text: lines[reader.line - 1], row: none })
  }

  found
}

fn to_row(cells: [Text]) -> Row? {
  [date, name, minutes] = cells else return none
  Row {
    date: try Date.parse(date),
    name,
    minutes: try PracticeMinutes.of(try Tenths.read(minutes)),
  }
}

// Returns the position of the first line that can't be read, or that would be removed or lowered if
// the file were written again with `kept`.
pub fn first_lost(lines: [Line], kept: [Row]) -> Size? {
  claim (result is none) == keeps_all(lines, kept)
  claim if result is some(at) {
    at < lines.size and keeps_all(lines[..at], kept) and not keeps_all(lines[..at + 1], kept)
  }

  // Rows are added up, since an old logbook may have one child's date under two spellings.
  var unclaimed = Map<(Date, Text), Int>()
  for done, row in kept {
    invariant is_balance(unclaimed, kept[..done], [])

    unclaimed.get_or_insert((row.date, name_key(row.name)), 0) += row.minutes.units
  }

  for at, line in lines {
    invariant is_balance(unclaimed, kept, lines[..at]) and keeps_all(lines[..at], kept)

    row = line.row else return at
    edit left = unclaimed.get((row.date, name_key(row.name))) else return at
    if left < row.minutes.units { return at }
    left -= row.minutes.units
  }

  none
}

// Every line can be read, and its child still has a row for that date, with no fewer minutes.
pub spec fn keeps_all(lines: [Line], kept: [Row]) -> Bool {
  every line in lines {
    line.row is some(row)
      and has_row(kept, row.date, name_key(row.name))
      and tenths_shown(lines, row.date, name_key(row.name))
        <= tenths_kept(kept, row.date, name_key(row.name))
  }
}

spec fn is_balance(unclaimed: Map<(Date, Text), Int>, kept: [Row], lines: [Line]) -> Bool {
  every date: Date {
    every key: Text {
      unclaimed.has((date, key)) == has_row(kept, date, key)
        and (unclaimed.get((date, key)) else 0)
          == tenths_kept(kept, date, key) - tenths_shown(lines, date, key)
    }
  }
}

spec fn has_row(rows: [Row], date: Date, key: Text) -> Bool {
  any row in rows { is_for(row, date, key) }
}

spec fn is_for(row: Row, date: Date, key: Text) -> Bool {
  row.date == date and name_key(row.name) == key
}

spec fn tenths_shown(lines: [Line], date: Date, key: Text) -> Int {
  claim result >= 0

  lines.sum(line => if line.row is some(row) and is_for(row, date, key) {
    row.minutes.units
  } else {
    0
  })
}

spec fn tenths_kept(rows: [Row], date: Date, key: Text) -> Int {
  rows.sum(row => if is_for(row, date, key) { row.minutes.units } else { 0 })
}
