// Times as text, and as digits that can be read at arm's length in the sun.

// Writes whole seconds, rounded down, as in 4:05.
pub fn minutes_and_seconds(time: Duration) -> Text {
  require time >= 0s

  "{time / 1m}:{(time / 1s % 60).zero_pad(2)}"
}

// Shows 0:00 only once the time is up, and then counts the overtime.
pub fn countdown(time_left: Duration) -> Text {
  if time_left <= -1s { return "+{minutes_and_seconds(-time_left)}" }
  minutes_and_seconds(max(time_left, 0s).round_up(1s))
}

// Returns the three rows of a time that's written large.
pub fn large(time: Str) -> List<Text> {
  List.filled_by(3, row => time.char_list().map(char => glyph(char)[row]).join(" "))
}

table glyph(char: Char) -> [Str; 3] {
  '0'  => ["┏━┓", "┃ ┃", "┗━┛"]
  '1'  => ["╺┓ ", " ┃ ", "╺┻╸"]
  '2'  => ["╺━┓", "┏━┛", "┗━╸"]
  '3'  => ["╺━┓", " ━┫", "╺━┛"]
  '4'  => ["╻ ╻", "┗━┫", "  ╹"]
  '5'  => ["┏━╸", "┗━┓", "╺━┛"]
  '6'  => ["┏━╸", "┣━┓", "┗━┛"]
  '7'  => ["╺━┓", "  ┃", "  ╹"]
  '8'  => ["┏━┓", "┣━┫", "┗━┛"]
  '9'  => ["┏━┓", "┗━┫", "╺━┛"]
  '+'  => [" ╻ ", "╺╋╸", " ╹ "]
  else => ["╻", " ", "╹"]
}

expect [5m, 299001ms, 1ms, 0s, -999ms, -61s].map(left => countdown(left))
  == ["5:00", "5:00", "0:01", "0:00", "0:00", "+1:01"]

expect minutes_and_seconds(2h + 5900ms) == "120:05"
expect large("1:0") == ["╺┓  ╻ ┏━┓", " ┃    ┃ ┃", "╺┻╸ ╹ ┗━┛"]
