// The options, the reasons for not starting, and how the program ends.
import server/scenarios { CommandResult, read_file, run_command, write_file }
import ../main {
  arguments, press, quit, run_scene, screen, start, start_turn, write_class_of_ten,
  write_class_of_three,
}
import ../screens

const leave_full_screen = "\x1b[?1049l"

test "it says why it can't start" with scenarios {
  run_scene(() => {
    expect run_command(arguments)
      == CommandResult { exit_code: 1, stderr: "pond: class: no such file or folder\n" }

    write_class_of_three()
    expect run_command(each("class", "class --places 0", "{arguments} --minutes 0")).exit_code == 2
    for groups in ["0", "two", "-1", "1.5"] {
      refusal = run_command("{arguments} --groups {groups}")
      expect refusal.exit_code == 2 and refusal.stderr.contains("--groups")
    }

    result = run_command(arguments)
    expect result.exit_code == 1 and result.stderr.contains("can't use the terminal")

    write_file("class/instructors.csv", "name,limit\nMaria,0\n")
    expect run_command(arguments) == CommandResult {
      exit_code: 1,
      stderr: "pond: instructors.csv: limit: must be at least 1, on line 2\n",
    }
  })
}

test "--places limits a group, though the instructor could take more" with scenarios {
  run_scene(() => {
    write_class_of_three()
    pond = start("HEAD COUNT", places: 1)
    press(pond, "3\r ", "1 Ada  called")
    expect not screen(pond).contains("Ben  called")
  })
}

test "--groups calls several groups at once, and without it there's one" with scenarios {
  run_scene(() => {
    write_class_of_ten()
    options = each("--groups 2", "")
    pond = start("HEAD COUNT", options)
    press(pond, "10\r ", "3 Elif  called")
    shown = screen(pond)
    if options.is_empty() {
      expect shown.contains("╭ Back float, with Maria") and not shown.contains("Chidi  called")
    } else {
      expect screens.column(shown, 0)
        == "Back float, with Maria / 1 Ada  called / 2 Ben  called / 3 Elif  called"
      expect screens.column(shown, 1) == "Kicking, with Tom / 4 Chidi  called"
    }
  })
}

test "a second copy can't open the same class" with scenarios {
  run_scene(() => {
    first = start_turn(:two_in)
    expect run_command(arguments) == CommandResult {
      exit_code: 1,
      stderr: "pond: this class is already open in another window\n",
    }

    press(first, "1o", "1 Ada  out")
  })
}

test "a damaged logbook is left alone" with scenarios {
  run_scene(() => {
    write_class_of_three()
    write_file("class/logbook.json", "shopping list")
    result = run_command(arguments)
    expect result.exit_code == 1 and result.stderr.contains("logbook.json is damaged")
    expect read_file("class/logbook.json") == "shopping list"
  })
}

test "a logbook or a list that can't be read stops the program" with scenarios {
  run_scene(() => {
    write_class_of_three()
    write_file("class/logbook.json", "unread")
    path = each("class/logbook.json", "class/children.csv", "class/instructors.csv")
    scenarios.main_host().edit_disk(disk => disk.denied = [path])
    result = run_command(arguments)
    expect result == CommandResult { exit_code: 1, stderr: "pond: {path}: access is denied\n" }
    expect read_file("class/minutes.csv") is none
  })
}

test "the terminal is put back after q, Ctrl-C or SIGTERM" with scenarios {
  run_scene(() => {
    write_class_of_three()
    pond = start("HEAD COUNT")
    exit_code = each(0, 130, 143)
    match exit_code {
      0 => pond.type_text("q")
      130 => pond.type_text("\x03")
      else => pond.signal(:term)
    }

    expect pond.wait_for_exit(5s) == exit_code
      and pond.terminal_output().contains(leave_full_screen)
  })
}

test "leaving in the middle of a turn prints who is still in" with scenarios {
  run_scene(() => {
    pond = start_turn(:two_in)
    quit(pond, "1oqy")
    expect pond.terminal_output().contains("CHECK THE WATER. Not checked out: Ben.")
  })
}
