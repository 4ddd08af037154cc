// The files in a class's folder.
import io
import ./roster { BadList, Roster }

// Why the program can't start, in words for the helper.
pub data Unusable { message: Text }

pub fn read_roster(folder: Path) -> Roster {
  Roster {
    children: read_list(folder, "children.csv", text => roster.children(text)),
    instructors: read_list(folder, "instructors.csv", text => roster.instructors(text)),
  }
}

fn read_list<T: Owned>(folder: Path, name: Str, parse: fn(Str) -> T fails BadList) -> T {
  text = io.read_text("{folder}/{name}") catch e { fail Unusable { message: "{e.unquoted()}" } }
  parse(text) catch e { fail Unusable { message: "{name}: {e.reason}" } }
}
