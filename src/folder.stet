// The files in a class's folder.
import io
import time { Date }
import ./lesson { Lesson, Settings }
import ./logbook { Logbook }
import ./minutes { Row }
import ./roster { BadList, Roster }

// Why the program can't start, in words for the helper.
pub data Unusable { message: Text }

// Two copies of the program would each call groups, and overwrite each other's minutes.
pub fn lock(folder: Path) -> io.Lock {
  // Locking would create a folder whose name was mistyped.
  _ = io.list_names(folder) catch e { fail Unusable { message: "{e.unquoted()}" } }
  io.lock("{folder}/", 0s) catch e {
    if e.reason is :busy {
      fail Unusable { message: "this class is already open in another window" }
    }

    fail Unusable { message: "{e.unquoted()}" }
  }
}

pub fn load(folder: Path, settings: Settings, today: Date, now: Moment) -> (Logbook, Lesson) {
  // A start never removes or lowers what minutes.csv shows.
  claim if succeeds {
    any read_saved(_, name) returned sheet {
      name == "minutes.csv"
        and if sheet is some(contents) {
          minutes.keeps_all(minutes.from_csv(contents), result.0.rows(result.1))
        }
    }
  }

  lists = Roster {
    children: read_list(folder, "children.csv", text => roster.children(text)),
    instructors: read_list(folder, "instructors.csv", text => roster.instructors(text)),
  }

  saved = read_saved(folder, "logbook.json")
  sheet = read_saved(folder, "minutes.csv")
  if saved is none and sheet is not none {
    fail Unusable {
      message: "logbook.json is missing. Put it back, or move minutes.csv away to start afresh",
    }
  }

  (book, current) = logbook.open(saved, lists, settings, today, now) catch e {
    fail Unusable { message: "logbook.json is damaged, and has been left as it is: {e}" }
  }

  if sheet is some(contents) { check_minutes(contents, book.rows(current)) }
  (book, current)
}

fn read_list<T: Owned>(folder: Path, name: Str, parse: fn(Str) -> T fails BadList) -> T {
  text = io.read_text("{folder}/{name}") catch e { fail Unusable { message: "{e.unquoted()}" } }
  parse(text) catch e { fail Unusable { message: "{name}: {e.reason}" } }
}

fn read_saved(folder: Path, name: Str) -> List<u8>? {
  // A file that's there but can't be read isn't taken for a missing one.
  claim if succeeds and result is none {
    any io.read(_, _) failed e { e.reason is :missing }
  }

  claim if succeeds and result is some(contents) {
    any io.read(_, _) returned bytes { bytes == contents }
  }

  io.read("{folder}/{name}") catch e {
    if e.reason is :missing { return none }
    fail Unusable { message: "{e.unquoted()}" }
  }
}

// The first save replaces minutes.csv with `kept`, and it may be the only record of some minutes.
fn check_minutes(contents: [u8], kept: [Row]) {
  lines = minutes.from_csv(contents)
  at = minutes.first_lost(lines, kept) else return
  line = lines[at]
  problem = if line.row is none { "can't be read" } else { "has more than the logbook" }
  fail Unusable {
    message: "minutes.csv: line {line.number} {problem}: {line.text}. "
      + "Put back a newer logbook.json, or move minutes.csv away",
  }
}

// If a crash leaves minutes.csv behind the logbook, the next save mends it. If it were ever ahead,
// the program wouldn't start.
pub fn save(folder: Path, book: Logbook, current: Lesson, now: Moment) {
  // A save that reports no failure has written this lesson, and not some other.
  claim if succeeds {
    any io.save(_, contents, is_durable) returned _ {
      is_durable and contents == book.to_json(current, now).bytes
    }
  }

  claim if succeeds { io.save never failed }

  // Nothing else is written until the logbook is safely on the disk.
  claim before io.save(path, _, _) {
    path == logbook_path(folder) or any io.save(first, contents, is_durable) returned _ {
      first == logbook_path(folder) and is_durable and contents == book.to_json(current, now).bytes
    }
  }

  io.save(logbook_path(folder), book.to_json(current, now))
  io.save("{folder}/minutes.csv", book.to_csv(current))
}

fn logbook_path(folder: Path) -> Path { "{folder}/logbook.json" }
