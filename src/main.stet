// pond FOLDER --places N
//
// Times the turns of a swimming lesson, for the class whose lists are in FOLDER.
import cli
import io
import screen_io { ScreenIo }
import system
import terminal
import zone { Zone }
import extra/term_ui as ui
import ./app { App }
import ./dates
import ./folder { Unusable }
import ./lesson { GroupCount, Lesson, Settings }
import ./logbook { Logbook }
import ./people { Limit }
import ./view

type TurnMinutes = Int where it >= 1, "must be at least 1"

// Shares out a swimming lesson's water time. FOLDER has children.csv, with the columns name and
// skill, and instructors.csv, with name and limit. Practice is saved there in minutes.csv.
data Options {
  folder: cli.File,
  places: Limit,             // how many children the fenced area holds
  minutes: TurnMinutes = 5,  // the length of a turn
  groups: GroupCount = 1,    // the most groups that may share the area in one turn
}

Options is cli.Cli { folder as "FOLDER" }

// Nothing is saved without the folder's lock, or over a logbook that couldn't be read.
claim before folder.save(_, _, _, _) { folder.lock returned _ }
claim before folder.save(_, _, _, _) inside run_lesson { folder.load returned _ }
claim never uses files except [files.read, folder.lock, folder.save]

// The screen's claims say which keys count, call, check out and give a minute, so nothing here may
// go round it.
claim never uses App.act except [view.show, dates.follow]
claim never uses Lesson.count_heads except [view.show, App.act]
claim never uses Lesson.call except [view.show, App.act]
claim never uses Lesson.check_out except [view.show, App.act]
claim never uses Lesson.add_minute except [App.act]

// How long the program has to finish after a signal such as SIGTERM.
const time_to_stop = 5s

const save_interval = 10s
const bell_interval = 3s

// The helper is watching the water and not the screen, so this rings until the group is out.
fn ring_at_time(state: App) {
  if state.step() is not :check_out { return }

  is_first = ui.after("first bell", 0s)
  if ui.every("bell", bell_interval) or is_first { ScreenIo.write("\x07") }
}

// A change is saved before it's drawn, so that a crash can't forget a group that has been called.
// The lesson goes on after a failure, since children may be in the water, and the save is retried.
fn autosave(path: Path, book: Logbook, edit state: App) {
  is_due = ui.every("save", save_interval)
    and (state.save_problem is not none or not state.lesson.is_everyone_out())
  if not (is_due or state.needs_saving) { return }

  state.needs_saving = false
  state.save_problem = none
  folder.save(path, book, state.lesson, state.now) catch e { state.save_problem = "{e.unquoted()}" }
}

type Outcome = ended(ui.Ending) | new_lesson

// Takes over the terminal, runs the view until it ends, and then puts the terminal back.
fn run_on_screen(path: Path, book: Logbook, local: Zone, edit state: App) -> Outcome {
  (ending, received) = terminal.full_screen(time_to_stop, screen => with ScreenIo = screen.io() {
    ui.run(edit state, (edit draft, edit provider) => with ui.View = edit provider {
      now = Clock.now()
      dates.follow(local, now, edit draft)
      view.show(edit draft, now)
      autosave(path, book, edit draft)
      ring_at_time(draft)
      dates.end_old_lesson(local, book.date, edit draft)
    })
  }) catch e {
    fail Unusable { message: "can't use the terminal: {e}" }
  }

  // If a signal stopped the program, it exits by that signal once main has returned.
  if received is some(signal) { Signals.exit_with_signal(signal) }
  if state.needs_new_lesson and received is none { :new_lesson } else { :ended(ending) }
}

fn run_lesson(path: Path, settings: Settings, local: Zone) -> Outcome {
  now = Clock.now()
  (book, current) = folder.load(path, settings, local.to_local(now).date, now)
  var state = App { lesson: current, now }
  outcome = run_on_screen(path, book, local, edit state)
  if state.unfinished_business() is some(warning) { io.print_error("CHECK THE WATER. {warning}") }

  folder.save(path, book, state.lesson, state.now) catch e {
    Console.print(book.to_csv(state.lesson))
    fail Unusable { message: "can't save the minutes, so they're printed above: {e.unquoted()}" }
  }

  outcome
}

fn run(path: Path, settings: Settings) -> ui.Ending {
  _lock = folder.lock(path)
  local = zone.local(system.time_zone()) catch e { fail Unusable { message: "{e}" } }
  loop {
    if run_lesson(path, settings, local) is :ended(ending) { return ending }
  }
}

fn main() -> u8 {
  options = cli.read<Options>("pond") catch e { return cli.report(e) }
  settings = Settings {
    places: options.places,
    turn_length: 1m * options.minutes,
    most_groups: options.groups,
  }

  ending = run(options.folder.path(), settings) catch e {
    return io.report(1, "pond: {system.unquoted_line(e.message)}")
  }

  match ending {
    :quit => 0
    :interrupted => 130  // as a shell reports Ctrl-C
  }
}
