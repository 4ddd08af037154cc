fn kept(name: Str, minutes: PracticeMinutes) -> Row {
  Row { date: Date.of(2027, 1, 7) else panic("that's a date"), name, minutes }
}

// The logbook has 5.0 for Ada and 0.0 for Ben.
fn lost(sheet: [u8]) -> (Int, Text)? {
  lines = from_csv(sheet)
  first_lost(lines, [kept("Ada", 5.0), kept("Ben", 0.0)])
    .map(at => (lines[at].number, lines[at].text))
}

test "a spreadsheet's habits lose nothing" {
  expect lost(
    each(
      "\u{feff}",
      " \n\n",
      "Date, Name, Minutes\r\n,,\r\n2027-01-07, ada\u{200b} , 5\r\n",
      "\"2027-01-07\",\"Ben\",\"0.00\"",
    )
  ) is none
}

test "a row that would be removed or lowered, or can't be read, is given with its line" {
  row = each(
    "2027-01-07,Ada,5.1",
    "2027-01-07,Ben,0.1",
    "2027-01-07,Cy,0.0",
    "2027-01-08,Ada,0.0",
    "2027-01-07,Ada,922337203685477580.7",
    "2027-01-07,Ada,5.04",
    "2027-01-07,Ada,-1.0",
    "2027-01-07,Ada,",
    "2027-01-07,Ada",
    "2027-01-07,Ada,5.0,paid",
    "2027-01-07,\"Ada,5.0",
    "2027-02-30,Ada,5.0",
  )

  later = each("", "2027-01-07,Di,1.0", "\"")
  expect lost("date,name,minutes\r\n\r\n{row}\r\n{later}") == (3, row)

  // A first row isn't taken for the headings.
  expect lost("\u{feff}{row}") == (1, row)
}

test "a row that isn't UTF-8 is given too" {
  expect lost(concat(["2027-01-07,Zo", [0xeb], ",1.0"])) == (1, "2027-01-07,Zo\u{fffd},1.0")
}

test "two rows for one child and date are added up" {
  expect lost("2027-01-07,Ada,5.0\n2027-01-07,ADA,5.0") == (2, "2027-01-07,ADA,5.0")

  spelled_twice = [kept("Ann B", 2.0), kept("Ann  B", 3.0)]
  lines = from_csv(to_csv(spelled_twice))
  expect first_lost(lines, spelled_twice) is none
    and first_lost(lines, [kept("Ann B", 5.0)]) is none
}

test "any file is read or refused" (contents: List<u8>) { _ = lost(contents) }

test "whatever its quotes and line endings, each row has its own line's text" {
  pieces = ["", "\u{feff}", "\r", "\n", "\"", ",", "x"]
  text = "{each(pieces)}{each(pieces)}{each(pieces)}{each(pieces)}"
  lines = from_csv(text.bytes)
  if text.contains("x") { expect not lines.is_empty() }
  for line in lines { expect not line.text.is_empty() and text.contains(line.text) }
}
