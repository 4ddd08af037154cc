// The files in a class's folder.
import io
import time { Date }
import ./lesson { Lesson, Settings }
import ./logbook { Logbook }
import ./roster { BadList, Roster }

// Why the program can't start, in words for the helper.
pub data Unusable { message: Text }

// Two copies of the program would each call groups, and overwrite each other's minutes.
pub fn lock(folder: Path) -> io.Lock {
  // Locking would create a folder whose name was mistyped.
  _ = io.list_names(folder) catch e { fail Unusable { message: "{e.unquoted()}" } }
  io.lock("{folder}/", 0s) catch e {
    if e.reason is :busy {
      fail Unusable { message: "this class is already open in another window" }
    }

    fail Unusable { message: "{e.unquoted()}" }
  }
}

pub fn load(folder: Path, settings: Settings, today: Date, now: Moment) -> (Logbook, Lesson) {
  lists = Roster {
    children: read_list(folder, "children.csv", text => roster.children(text)),
    instructors: read_list(folder, "instructors.csv", text => roster.instructors(text)),
  }

  saved = read_logbook(folder)
  if saved is none and has_minutes(folder) {
    fail Unusable {
      message: "logbook.json is missing. Put it back, or move minutes.csv away to start afresh",
    }
  }

  logbook.open(saved, lists, settings, today, now) catch e {
    fail Unusable { message: "logbook.json is damaged, and has been left as it is: {e}" }
  }
}

fn read_list<T: Owned>(folder: Path, name: Str, parse: fn(Str) -> T fails BadList) -> T {
  text = io.read_text("{folder}/{name}") catch e { fail Unusable { message: "{e.unquoted()}" } }
  parse(text) catch e { fail Unusable { message: "{name}: {e.reason}" } }
}

fn read_logbook(folder: Path) -> List<u8>? {
  // A logbook that's there but can't be read isn't taken for a missing one.
  claim if succeeds and result is none {
    any io.read(_, _) failed e { e.reason is :missing }
  }

  claim if succeeds and result is some(contents) {
    any io.read(_, _) returned bytes { bytes == contents }
  }

  io.read("{folder}/logbook.json") catch e {
    if e.reason is :missing { return none }
    fail Unusable { message: "{e.unquoted()}" }
  }
}

// Without a logbook, this is the only record of the minutes, and the first save would empty it.
fn has_minutes(folder: Path) -> Bool {
  io.exists("{folder}/minutes.csv") catch e { fail Unusable { message: "{e.unquoted()}" } }
}

// minutes.csv is never read, so if a crash leaves it behind the logbook, the next save mends it.
pub fn save(folder: Path, book: Logbook, current: Lesson, now: Moment) {
  // A save that reports no failure has written this lesson, and not some other.
  claim if succeeds {
    any io.save(_, contents, is_durable) returned _ {
      is_durable and contents == book.to_json(current, now).bytes
    }
  }

  claim if succeeds { io.save never failed }

  io.save("{folder}/logbook.json", book.to_json(current, now))
  io.save("{folder}/minutes.csv", book.to_csv(current))
}
