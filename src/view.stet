// What the screen shows, and what each key does.
import unicode
import extra/term_ui as ui
import extra/tui { Run, Style }
import ./app { App, Step }
import ./clock_face
import ./forecast
import ./lesson { Breach, Lesson, Miscount }
import ./people { Child, Group, Place }

const tick = 200ms

const dim = Style { dim: true }
const alarm = Style { color: :red, bold: true, reverse: true }

// This runs again after every key or timer. Apart from the time, change the state only inside a
// handler.
pub fn show(edit state: App, now: Moment) {
  // Only Enter gives a head count, only Space calls a group, only `o` checks a child out, and only
  // `+` gives a minute.
  claim before App.act(_, action) {
    match action {
      :count_heads(_) => last ui.is_pressed(key, _, _) returned true and key is :enter
      :call => last ui.is_pressed(key, _, _) returned true and key is :char(' ')
      :check_out => last ui.is_pressed(key, _, _) returned true and key is :char('o')
      :add_minute => last ui.is_pressed(key, _, _) returned true and key is :char('+')
      :change_date(_) => false
      else => true
    }
  }

  // The lesson is told the time before any key counts, so a key that wakes the computer comes after
  // the sleep.
  claim before App.enter_count(_) { App.advance_to(now: now) called }
  claim before App.act(_, _) { App.advance_to(now: now) called }

  // The screen takes these steps only through `act`. A forecast plays on a copy.
  claim never uses Lesson.count_heads except [App.act, forecast.later_turns]
  claim never uses Lesson.call except [App.act, forecast.later_turns]
  claim never uses Lesson.check_in except [App.act, forecast.later_turns]
  claim never uses Lesson.check_out except [App.act, forecast.later_turns]
  claim never uses Lesson.set_tired except [App.act]
  claim never uses Lesson.set_away except [App.act]
  claim never uses Lesson.add_minute except [App.act]
  claim never uses Lesson.change_date except [App.act]

  _ = ui.every("clock", tick)
  state.advance_to(now)

  if turn_panel(state) is some(who) {
    state.choice.pick(who)
    ui.focus("class")
  }

  ui.row(() => {
    class_panel(edit state)
    ui.column(width: :percent(37), () => {
      later_panel(state.lesson)
      instructor_panel(edit state)
    })
  })

  if state.save_problem is some(problem) { ui.label("NOT SAVED: {problem}", style: alarm) }
  if not state.notice.is_empty() {
    ui.label(state.notice, style: Style { color: :red, bold: true })
  }

  lesson_keys(edit state)
  quit_keys(edit state)
  ui.key_help()
}

fn lesson_keys(edit state: App) {
  step = state.step()
  for digit, char in "0123456789".char_list() {
    if ui.is_pressed(:char(char)) {
      state.press_digit(digit)
      ui.focus("class")
    }
  }

  if step is :count_heads {
    if ui.is_pressed(:backspace) { state.choice.erase_count_digit() }
    if ui.is_pressed(:enter) { state.enter_count() }
  }

  if ui.is_pressed(:char(' ')) { state.act(:call) }
  if step is :check_in | :watch and ui.is_pressed(:char('e'), help: "end turn") {
    state.act(:end_turn)
  }

  if ui.is_pressed(:char('+'), help: "minute") { state.act(:add_minute) }
}

fn quit_keys(edit state: App) {
  warning = state.unfinished_business() else {
    if ui.is_pressed(:char('q'), help: "quit") { ui.quit() }
    return
  }

  if ui.is_pressed(:char('q'), help: "quit") or ui.is_pressed(:char('c'), mods: :ctrl) {
    state.is_confirming_quit = true
  }

  // Ctrl-Z would suspend the program, and silence its bell.
  ui.intercept_keys(event => event is :key(:char('z'), :ctrl))

  if state.is_confirming_quit {
    ui.dialog("quit", "Quit before everyone is counted?", () => {
      ui.text(warning, style: Style { color: :red, bold: true })
      if ui.is_pressed(:char('y'), help: "quit anyway") { ui.quit() }
      if ui.is_pressed(:char('n'), help: "stay") or ui.is_pressed(:escape) {
        state.is_confirming_quit = false
      }

      ui.key_help()
    })
  }
}

// Returns the child whom the helper has just clicked, if any.
fn turn_panel(state: App) -> Size? {
  var clicked: Size? = none
  current = state.lesson
  groups = current.turn()?.groups else []
  title = match groups {
    [] => "Pond Lesson Turn Clock"
    [only] => heading(only)
    else => "{groups.size} groups"
  }

  color: tui.Color = if current.miscount is none { step_color(state.step()) } else { :red }
  ui.panel(title, height: :fit, padding: (1, 0), border_style: Style { color }, () => {
    // Only a fixed height stops groups that don't fit from squeezing the clock above them.
    ui.row(height: if groups.size > 1 { :fixed(3) } else { :auto }, gap: 3, () => {
      ui.column(width: :fit, style: Style { color, bold: true }, () => {
        time_left = current.turn()?.time_left else current.settings.turn_length
        for row in clock_face.large(clock_face.countdown(time_left)) { ui.label(row) }
      })

      ui.column(width: :fill, () => {
        if groups.size == 1 { group_list(state, current.members()[0], edit clicked) }
        if groups.is_empty() {
          ui.label("No group is called.")
          ui.label("The fenced area holds {current.settings.places}.", style: dim)
        }
      })
    })

    if groups.size > 1 { group_columns(state, groups, edit clicked) }

    if state.step() is :check_out {
      warnings = current.breaches().map(breach => breach_warning(breach))
      if not warnings.is_empty() { ui.text(warnings.join(" "), style: alarm) }
    }

    if current.miscount is some(miscount) { ui.text(miscount_warning(miscount), style: alarm) }
    ui.text(prompt(state), style: Style { color, bold: true, reverse: state.step() is :check_out })
  })

  clicked
}

table step_color(step: Step) -> tui.Color {
  :count_heads or :check_in => :yellow
  :call                     => :green
  :watch                    => :cyan
  :check_out                => :red
}

fn heading(group: Group) -> Text { "{group.skill}, with {group.instructor.name}" }

// In two columns, four groups leave room on 24 rows for the class and the instructors.
fn group_columns(state: App, groups: [Group], edit clicked: Size?) {
  members = state.lesson.members()
  half = groups.size.ceil_div(2)
  ui.row(gap: 2, () => {
    for (first, end) in [(0, half), (half, groups.size)] {
      ui.column(width: :fill, () => {
        for at in first..end {
          ui.text(heading(groups[at]), style: Style { bold: true, underline: true })
          group_list(state, members[at], edit clicked)
        }
      })
    }
  })
}

fn group_list(state: App, members: [Size], edit clicked: Size?) {
  for who in members {
    child = state.lesson.children[who]
    (words, style) = status(child.place, child.is_tired, child.is_away)
    name_style = Style { bold: true, reverse: state.choice.is_child(who) }
    ui.column(() => {
      ui.styled_text([
        Run { text: " {child.number} {child.name} ", style: name_style },
        Run { text: " {words}", style },
      ])

      if ui.is_clicked() { clicked = who }
    })
  }
}

// The head count's prompt doesn't give the answer away, so that the helper really counts.
fn prompt(state: App) -> Text {
  match state.step() {
    :count_heads =>
      "HEAD COUNT. Type how many children are on the bank, then Enter: {state.choice.typed_count}_"
    :call => "All {state.lesson.children_here()} are counted. Press Space to call the next group."
    :check_in => "Call these names. As each goes in, press their number and then i."
    :watch => "If someone comes out early, press their number and then o."
    :check_out => "TIME! As you see each child out, press their number and then o."
  }
}

fn breach_warning(breach: Breach) -> Text {
  match breach {
    :area => "The fenced area is over its limit."
    :over_limit(name) => "{name}'s group is over its limit."
    :unlisted(name) => "{name} is no longer on the list."
  }
}

fn miscount_warning(miscount: Miscount) -> Text {
  advice = if miscount.counted < miscount.expected {
    "CHECK THE WATER NOW."
  } else {
    "Has someone arrived?"
  }

  "You counted {miscount.counted}, but {miscount.expected} should be here. {advice}"
}

table status(place: Place, is_tired: Bool, is_away: Bool) -> (Str, Style) {
  _       | _     | true => ("away", dim)
  :bank   | false | _    => ("ready", Style {})
  :bank   | true  | _    => ("resting", Style { color: :magenta })
  :called | false | _    => ("called", Style { color: :yellow })
  :water  | false | _    => ("in the water", Style { color: :cyan, bold: true })
  :out    | false | _    => ("out", Style { color: :green })
  :out    | true  | _    => ("out, resting", Style { color: :green })
  _       | true  | _    => ("TIRED: get out", alarm)
}

fn class_panel(edit state: App) {
  ui.panel("Class (↑ ↓)", () => {
    if class_list(state.lesson.children, state.choice.row) is some(who) { state.choice.pick(who) }

    if ui.is_pressed(:char('i'), help: "in") { state.act(:check_in) }
    if ui.is_pressed(:char('o'), help: "out") { state.act(:check_out) }
    if ui.is_pressed(:char('t'), help: "tired/rested") { state.act(:toggle_tired) }
    if ui.is_pressed(:char('a'), help: "away/here") { state.act(:toggle_away) }
  })
}

// Returns the child whom the helper has just chosen, if any. An arrow at the end of the list, or a
// click on the selected child, chooses without moving the selection.
fn class_list(children: [Child], selected: Size) -> Size? {
  var is_choosing = false
  ui.intercept_keys(event => {
    if is_arrow(event) and ui.has_focus("class") { is_choosing = true }
    false
  })

  // At 80 columns, each share is one column.
  widest_name = children.map(child => unicode.display_width(child.name)).max() else 0
  name_share = u16(widest_name.clamp(10, 14))

  // This isn't a `table_list`, which would keep a click between two cells to itself.
  ui.row(style: Style { bold: true }, () => {
    ui.column(width: :fill, () => class_row(name_share, ["Name", "Next skill", "Today", "Now"]))
    ui.label(" ")  // above the list's scroll bar
  })

  moved_to = ui.list("class", children.size, selected, row => {
    child = children[row]
    (words, style) = status(child.place, child.is_tired, child.is_away)
    today = clock_face.minutes_and_seconds(child.today)
    class_row(name_share, [child.name, child.skill, today, words], style)
    if row == selected and ui.is_clicked() {
      is_choosing = true
      ui.focus("class")
    }
  })

  if is_choosing or moved_to != selected { moved_to } else { none }
}

fn is_arrow(event: tui.Event) -> Bool {
  event is :key(:up | :down | :home | :end | :page_up | :page_down, :plain)
}

// `name_share` is how much of the room for names and skills goes to the names, out of 25.
fn class_row(name_share: u16, cells: [Str; 4], status_style: Style = Style {}) {
  ui.row(gap: 1, () => {
    // A name wraps, since its last letter may be all that tells two children apart.
    ui.text(cells[0], width: :weighted(name_share))
    ui.label(cells[1], width: :weighted(25 - name_share))
    ui.label(cells[2], align: :right, width: :fixed(6))
    ui.label(cells[3], style: status_style, width: :fixed(14))
  })
}

fn later_panel(current: Lesson) {
  ui.panel("Later turns", () => ui.with_size((_, rows) => {
    turns = forecast.later_turns(current, max(rows / 2, 1))
    if turns.is_empty() {
      ui.text("None, until a child and an instructor are ready.", style: dim)
    }

    // After the first, a turn is shown only if all of it fits.
    var rows_left = Int(rows)
    for position, turn in turns {
      has_line = position > 0 and current.settings.most_groups > 1
      rows_left -= 2 * turn.groups.size + Int(has_line)
      if position > 0 and rows_left < 0 { break }
      if has_line { ui.separator() }

      // Part of a turn mustn't be taken for all of it, so the last row says what's left out.
      shown = if rows_left < 0 and turn.groups.size > 1 { (rows - 1) / 2 } else { turn.groups.size }
      for group in turn.groups[..shown] { later_group(group, position == 0) }
      if shown < turn.groups.size {
        ui.label("+ {(turn.groups.size - shown).with_noun("group", "groups")} in this turn")
      }
    }
  }))
}

fn later_group(group: forecast.LaterGroup, is_next: Bool) {
  style = Style { bold: is_next, dim: not is_next }
  ui.label("{group.skill}, with {group.instructor}", style: style)
  ui.label("  {group.names.join(", ")}", style: Style { bold: is_next })
}

fn instructor_panel(edit state: App) {
  instructors = state.lesson.instructors
  ui.panel("Instructors (Tab)", height: :fit, () => {
    state.selected_instructor = ui.list(
      "instructors",
      instructors.size,
      state.selected_instructor,
      height: :at_most(4),
      row => {
        instructor = instructors[row]
        detail = if instructor.is_away { "away" } else { "up to {instructor.limit}" }
        ui.text("{instructor.name}, {detail}", style: Style { dim: instructor.is_away })
      },
    )

    if ui.is_pressed(:char('a'), help: "away/here") { state.act(:toggle_instructor) }
  })
}
