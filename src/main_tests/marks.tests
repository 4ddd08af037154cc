// How long a child stays tired or away, and an instructor away.
import random
import server/scenarios { HostProcess, becomes_true, write_file }
import ../main {
  edit_list, first_week, press, quit, run_scene, saved_rows, screen, skip_last_count, start,
  wake_with, write_class_of_ten, write_class_of_three,
}

const down = "\x1b[B"

// The keys that choose a child by their row in the class list.
fn arrows_to(position: Int) -> Text { "\x1b[H{down.repeat(position)}" }

fn is_listed_as(shown: Str, name: Str, status: Str) -> Bool {
  shown.lines().any(line => line.starts_with("│{name} ") and line.contains(status))
}

// The first count ends the old turn, and the new date's lesson then asks for its own.
fn count_twice(pond: HostProcess, heads: Int) {
  press(pond, "{heads}\r", "No group is called")
  scenarios.wait(1s)
  press(pond, "{heads}\r", "All {heads} are counted")
}

test "marks made on a new date outlast the old turn's head count, and a restart" with scenarios {
  run_scene(() => {
    var pond = skip_last_count()
    scenarios.move_clock(24h * 7)
    press(pond, "{arrows_to(2)}t\t{down}a", "Tom, away")
    if each(false, true) {
      pond.signal(:kill)
      pond = start("HEAD COUNT")
    }

    count_twice(pond, 10)
    press(pond, " ", "Call these names")
    shown = screen(pond)
    expect shown.contains("╭ Blowing bubbles, with Maria") and shown.contains("Tom, away")
    expect shown.contains("1 Dara  called") and shown.contains("2 Greta  called")
    expect shown.contains("Chidi      Kicking           0:00 resting")
    expect saved_rows() == first_week
  })
}

test "the old date's marks go at once, and an absence on the new one raises no alarm"
    with scenarios {
  run_scene(() => {
    pond = skip_last_count()
    press(pond, "{arrows_to(7)}t{arrows_to(8)}a", "Ines       Back float        0:00 away")
    scenarios.move_clock(24h * 7)
    press(pond, "", "Hugo       Kicking           0:00 ready")
    expect screen(pond).contains("Ines       Back float        0:00 ready")

    press(pond, "{arrows_to(9)}a", "Jun        Kicking           0:00 away")
    count_twice(pond, 9)
    press(pond, " ", "╭ Kicking, with Tom")
    shown = screen(pond)
    expect shown.contains("1 Chidi  called") and shown.contains("2 Femi  called")
    expect shown.contains("Jun        Kicking           0:00 away")
    expect not shown.contains("should be here")
  })
}

test "between turns, a mark lasts even if its key is the first of a new date" with scenarios {
  run_scene(() => {
    write_class_of_ten()
    pond = start("HEAD COUNT")
    press(pond, "{arrows_to(7)}t{arrows_to(2)}", "Hugo       Kicking           0:00 resting")
    wake_with(pond, "t", 24h)
    expect is_listed_as(screen(pond), "Chidi", "resting")
    expect is_listed_as(screen(pond), "Hugo", "ready")
  })
}

test "a mark stays with the old name when a name is corrected" with scenarios {
  run_scene(() => {
    write_class_of_ten()
    var pond = start("HEAD COUNT", "--groups 2")
    press(pond, "t\t{down}a", "Tom, away")
    quit(pond)

    edit_list("children.csv", "Ada,", "Adah,")
    edit_list("instructors.csv", "Tom,", "Thom,")
    pond = start("Thom, up to 2", "--groups 2")
    expect is_listed_as(screen(pond), "Adah", "ready")
    quit(pond)

    write_class_of_ten()
    expect is_listed_as(screen(start("Tom, away", "--groups 2")), "Ada", "resting")
  })
}

type Doing =
  | tire_ada
  | toggle_ada
  | toggle_ben
  | toggle_maria
  | count
  | turn
  | next_date
  | previous_date
  | wake_to_mark
  | restart
  | edit_lists
  | fill_disk
  | free_disk

type Doings = List<Doing> where it.size <= 12

// What the helper has said since the date last changed.
type Diary {
  pond: HostProcess,
  is_ada_tired: Bool = false,
  is_ada_away: Bool = false,
  is_ben_away: Bool = false,
  is_maria_away: Bool = false,
  has_counted: Bool = false,
}

// Returns the screen once the keys, and any new lesson that they begin, have been dealt with.
fn Diary.press(self, keys: Str) -> Text {
  @pond.type_text(keys)
  scenarios.wait(500ms)
  screen(@pond)
}

fn Diary.restart(edit self) {
  @pond.signal(:kill)
  @pond = start("HEAD COUNT")
}

fn Diary.follow(edit self, doing: Doing) {
  match doing {
    :tire_ada => {
      _ = @press("{arrows_to(0)}t")
      if not @is_ada_away { @is_ada_tired = not @is_ada_tired }
    }
    :toggle_ada => {
      _ = @press("{arrows_to(0)}a")
      @is_ada_away = not @is_ada_away
    }
    :toggle_ben => {
      _ = @press("{arrows_to(1)}a")
      @is_ben_away = not @is_ben_away
    }
    :toggle_maria => if not @press("\ta\t").contains("The instructor stays") {
      @is_maria_away = not @is_maria_away
    }
    :count => {
      expect not @press("{3 - Int(@is_ada_away) - Int(@is_ben_away)}\r").contains("should be here")
      @has_counted = true
    }
    :turn => if @press(" ").contains("Call these names") {
      expect @has_counted and not @is_maria_away
      @check_marks()
      _ = @press("1o2o")
    }
    :next_date | :previous_date => {
      scenarios.move_clock(if doing is :next_date { 24h } else { -24h })
      self = Diary { pond: @pond }
      _ = @press("")
    }
    :wake_to_mark => {
      _ = @press(arrows_to(1))
      wake_with(@pond, "a", 24h)
      self = Diary { pond: @pond, is_ben_away: true }
    }
    :restart => {
      @follow(:free_disk)
      @restart()
    }
    :edit_lists => {
      // For one start, the lists have nobody who can be marked.
      @follow(:free_disk)
      @follow(:count)
      write_file("class/children.csv", "name,skill\nCy,Kick\n")
      write_file("class/instructors.csv", "name,limit\nTom,2\n")
      @restart()
      write_class_of_three()
      @restart()
    }
    :fill_disk => scenarios.set_disk_fault(:full, optional: true)
    :free_disk => {
      scenarios.set_disk_fault(:ok)
      expect becomes_true(15s, () => not @press("").contains("NOT SAVED"))
    }
  }

  @check_marks()
}

fn Diary.check_marks(self) {
  shown = screen(@pond)
  expect is_listed_as(shown, "Ada", "resting") == (@is_ada_tired and not @is_ada_away)
  expect is_listed_as(shown, "Ada", "away") == @is_ada_away
  expect is_listed_as(shown, "Ben", "away") == @is_ben_away
  expect shown.contains("Maria, away") == @is_maria_away
}

fn keep_diary(doings: [Doing]) {
  write_class_of_three()
  var diary = Diary { pond: start("HEAD COUNT") }
  for doing in [Doing.count, :turn] { diary.follow(doing) }
  for doing in doings { diary.follow(doing) }
}

test "whatever happens, a mark lasts until it's taken back or its date is over" (doings: Doings)
    with scenarios {
  set_time_limit(120s)
  run_scene(() => keep_diary(doings))
}

// Generated lists are mostly short.
test "through many dates, a mark lasts until it's taken back or its date is over" with scenarios {
  set_time_limit(120s)
  run_scene(() => {
    var rng = random.new(each(1..=4))
    likely =
      Doing.all[..] + [Doing.count, :count, :turn, :turn, :tire_ada, :toggle_ada, :toggle_ada]
    keep_diary(List.filled_by(100, _ => likely[rng.below(likely.size)]))
  })
}
