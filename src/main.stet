// pond FOLDER --places N
//
// Times the turns of a swimming lesson, for the class whose lists are in FOLDER.
import cli
import io
import screen_io { ScreenIo }
import system
import terminal
import extra/term_ui as ui
import ./app { App }
import ./folder
import ./lesson { Lesson, Settings }
import ./people { Limit }
import ./view

type Minutes = Int where it >= 1, "must be at least 1"

// Shares out a swimming lesson's water time. FOLDER has children.csv, with the columns name and
// skill, and instructors.csv, with name and limit.
data Options {
  folder: cli.File,
  places: Limit,         // how many children the fenced area holds
  minutes: Minutes = 5,  // the length of a turn
}

Options is cli.Cli { folder as "FOLDER" }

// How long the program has to finish after a signal such as SIGTERM.
const time_to_stop = 5s

// Takes over the terminal, runs the view until it ends, and then puts the terminal back.
fn run_on_screen(edit app: App) -> ui.Ending {
  (ending, received) = terminal.full_screen(time_to_stop, screen => with ScreenIo = screen.io() {
    ui.run(edit app, (edit draft, edit provider) => with ui.View = edit provider {
      view.show(edit draft, Clock.now())
    })
  })

  // If a signal stopped the program, it exits by that signal once main has returned.
  if received is some(signal) { Signals.exit_with_signal(signal) }
  ending
}

fn main() -> u8 {
  options = cli.read<Options>("pond") catch e { return cli.report(e) }
  lists = folder.read_roster(options.folder.path()) catch e {
    return io.report(1, "pond: {system.unquoted_line(e.message)}")
  }

  settings = Settings { places: options.places, turn_length: 1m * options.minutes }
  var app = App {
    lesson: Lesson.new(settings, lists.children, lists.instructors),
    now: Clock.now(),
  }

  ending = run_on_screen(edit app) catch e {
    return io.report(1, "pond: can't use the terminal: {e}")
  }

  match ending {
    :quit => 0
    :interrupted => 130  // as a shell reports Ctrl-C
  }
}
