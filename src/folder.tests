import csv
import random
import system { FakeDisk }
import time
import ./samples

with Fs, Disk, FileInfo, FileControl = FakeDisk.new()

const first_morning = Moment.from_seconds(1_799_316_000)  // 2027-01-07, at 10:00

fn write_class(names: [Text]) {
  var list = csv.Writer.for_programs(',')
  list.write_row(["name", "skill"])
  for name in names { list.write_row([name, "Float"]) }
  Fs.files["class/children.csv"] = list.take_text().into_bytes()
  Fs.files["class/instructors.csv"] = copy "name,limit\nMaria,2\n".bytes
}

fn load_at(now: Moment) -> (Logbook, Lesson) {
  load("class", samples.settings, time.date(now), now)
}

fn call_group_in(edit current: Lesson) {
  current.count_heads(current.children.size)
  current.call()
  for who in current.lineup() { current.check_in(who) }
}

type DateIndex = Int where 0 <= it < 3
type Event = lesson(DateIndex, seconds: u8) | copy_logbook | put_copy_back | move_minutes_away

// Each child's seconds on each date, by their place in the class list.
type Tally = Map<(DateIndex, Int), Int>

// Keeps a tally of what went into each file.
type Archivist {
  in_logbook: Tally = Map(),
  in_minutes: Tally = Map(),
  backup: (List<u8>, Tally)? = none,
}

fn tenths(seconds: Int) -> Int { seconds.mul_div(10, 60, :half_up) else panic("it's small") }

fn Archivist.would_lose_minutes(self) -> Bool {
  @in_minutes.any((row, shown) => match @in_logbook.get(row) {
    some(kept) => tenths(kept) < tenths(shown)
    none => true
  })
}

fn Archivist.give_lesson(edit self, date: DateIndex, seconds: Int) {
  now = first_morning + 24h * date
  (book, opened) = load_at(now) catch Unusable(_) {
    expect @would_lose_minutes()
    return
  }

  expect not @would_lose_minutes()
  var current = opened
  call_group_in(edit current)
  current.pass_time(1s * seconds)
  for who in current.lineup() {
    current.check_out(who)
    if seconds > 0 { @in_logbook.get_or_insert((date, who), 0) += seconds }
  }

  current.count_heads(current.children.size)
  save("class", book, current, now)
  @in_minutes = @in_logbook
}

fn keep_archive(names: [Text], events: [Event]) {
  write_class(names)
  var archivist = Archivist {}
  for event in events {
    match event {
      :lesson(date, seconds) => archivist.give_lesson(date, seconds)
      :copy_logbook => if Fs.files.get("class/logbook.json") is some(contents) {
        archivist.backup = (contents, archivist.in_logbook)
      }
      :put_copy_back => if archivist.backup is some((contents, tally)) {
        Fs.files["class/logbook.json"] = contents
        archivist.in_logbook = tally
      }
      :move_minutes_away => {
        io.remove("class/minutes.csv")
        archivist.in_minutes = Map()
      }
    }
  }
}

// A spreadsheet has its own meaning for most of these.
const awkward_names: List<Text> = ["=Al", "'=Al", "Ng, \"Bo\"", "-Zoë; +1", "name"]

test "whichever logbook is put back, a start is refused just if it would lose minutes" (
  events: List<Event>,
) {
  keep_archive(awkward_names, events.first_items(40))
}

// Generated lists are mostly short. So are these turns, so that the rounding often decides.
test "through many swaps of the logbook, a start is refused just if it would lose minutes" {
  swaps: List<Event> = [:copy_logbook, :put_copy_back, :move_minutes_away]
  var rng = random.new(1)
  keep_archive(awkward_names, List.filled_by(400, _ => match rng.below(2) {
    0 => Event.lesson(rng.below(3), u8(rng.below(8)))
    else => swaps[rng.below(swaps.size)]
  }))
}

table Piece | text: Str {
  mark      | "'"
  quote     | "\""
  comma     | ","
  semicolon | ";"
  equals    | "="
  minus     | "-"
  space     | " "
  digit     | "7"
  unseen    | "\u{feff}"
}

test "the program's own files start, whatever a name is" (pieces: List<Piece>, rest: Text) {
  name = pieces.map(piece => piece.text).join("") + rest
  write_class([name])
  _ = load_at(first_morning) catch e {
    expect e.message.starts_with("children.csv")
    return
  }

  keep_archive([name], [:lesson(0, 60), :lesson(0, 1), :lesson(1, 2), :lesson(1, 0)])
}

type Cut = failed_write | power_loss(seed: Int)

// Stops a save after this many changes to the disk. Returns whether it had finished by then.
fn save_until(changes: Int, cut: Cut, book: Logbook, current: Lesson, now: Moment) -> Bool {
  match cut {
    :failed_write => Fs.failing_changes = [changes]
    :power_loss(_) => Disk.power_loss_after = changes
  }

  var has_finished = true
  save("class", book, current, now) catch io.Error(_) { has_finished = false }
  Fs.failing_changes = []
  if cut is :power_loss(seed) { Disk.restart(seed) }
  has_finished
}

// A save makes fewer changes to the disk than this.
const most_changes = 20

fn any_cut() -> Cut { each(Cut.failed_write, :power_loss(each(0..4))) }

test "a new class starts wherever its first save is cut off" {
  write_class(["Ada", "Ben"])
  (book, current) = load_at(first_morning)
  changes = each(0..=most_changes)
  has_finished = save_until(changes, any_cut(), book, current, first_morning)
  expect has_finished or changes < most_changes
  expect load_at(first_morning + 1s).1 == current
}

test "a group is still in the water wherever a save in mid-turn is cut off" {
  write_class(["Ada", "Ben"])
  (book, opened) = load_at(first_morning)
  var current = opened
  call_group_in(edit current)
  current.pass_time(5m)
  save("class", book, current, first_morning + 5m)

  // A long gap adds nothing in overtime, so it can't hide a minutes.csv that's ahead.
  current.pass_time(30s)
  changes = each(0..=most_changes)
  has_finished = save_until(changes, any_cut(), book, current, first_morning + 330s)
  expect has_finished or changes < most_changes

  for child in load_at(first_morning + 1h).1.children {
    expect child.place is :water
    expect child.today == 330s or (child.today == 5m and not has_finished)
  }
}
