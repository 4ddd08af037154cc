// Whatever the helper does, someone who watches from the bank sees the rules kept.
import ../forecast
import ../lesson { Lesson }
import ../samples
import ../view { Helper, down }

// Someone on the bank who keeps their own notes, from the spec's words, of what the helper says.
type Observer {
  unconfirmed: Set<Size> = Set(),
  swimming: Set<Size> = Set(),
  has_counted: Bool = false,
  was_count_wrong: Bool = false,
  water_time: List<Duration> = List.filled(5, 0s),
  time_left: Duration = 5m,
  is_clock_running: Bool = false,
}

type Pupil = Int where 0 <= it < 5

type Move =
  | call
  | count(Pupil)
  | go_in(Pupil)
  | come_out(Pupil)
  | all_out
  | tire(Pupil)
  | leave(Pupil)
  | end
  | extra_minute
  | wait(u8)
  | restart

fn press_on(edit helper: Helper, who: Size, key: Str) {
  _ = helper.press("\x1b[H{down.repeat(who)}{key}")
}

fn Observer.check_call(edit self, current: Lesson) {
  expect @unconfirmed.is_empty() and @has_counted
  groups = current.turn()?.groups else panic("a group has been called")
  lineup = current.lineup()
  expect 1 <= groups.size <= current.settings.most_groups and lineup.size <= 4
  expect Set.of(groups.map(group => group.instructor.name)).size == groups.size
  for at, group in groups {
    members = current.members()[at]
    expect 1 <= members.size <= (if group.instructor.name == "Maria" { 2 } else { 3 })
    for who in members {
      expect current.children[who].is_ready() and current.children[who].skill == group.skill
      for other, child in current.children {
        if child.is_ready() and child.skill == group.skill and not lineup.has(other) {
          expect @water_time[who] <= @water_time[other]
        }
      }
    }
  }

  @unconfirmed = Set.of(lineup)
  @has_counted = false
  (@time_left, @is_clock_running) = (5m, false)
}

fn Observer.see_out(edit self, edit helper: Helper, who: Size) {
  press_on(edit helper, who, "o")
  _ = @unconfirmed.swap_remove(who)
  _ = @swimming.swap_remove(who)
}

fn Observer.follow(edit self, edit helper: Helper, move: Move) {
  before = helper.state.lesson
  match move {
    :call => {
      _ = helper.press(" ")
      if helper.state.lesson != before {
        @check_call(helper.state.lesson)
        promised = forecast.later_turns(before, 1)[0].groups.flat_map(group => group.names)
        expect helper.state.lesson.lineup().map(who => before.children[who].name) == promised
      }
    }
    :count(error) => {
      // Most counts are right, so that the lesson gets somewhere.
      missed = if error == 4 { 1 } else { 0 }
      here = before.children.count(child => not child.is_away)
      _ = helper.press("{here + missed}\r")
      if @unconfirmed.is_empty() {
        (@has_counted, @was_count_wrong) = (missed == 0, missed != 0)
      }
    }
    :go_in(who) => {
      press_on(edit helper, who, "i")
      if helper.state.notice.is_empty() {
        _ = @unconfirmed.add(who)
        _ = @swimming.add(who)
        @is_clock_running = true
      }
    }
    :come_out(who) => @see_out(edit helper, who)
    :all_out => for who in before.lineup() { @see_out(edit helper, who) }
    :tire(who) => press_on(edit helper, who, "t")
    :leave(who) => {
      press_on(edit helper, who, "a")
      if helper.state.notice.is_empty() { @has_counted = false }
    }
    :end => {
      _ = helper.press("e")
      if not @unconfirmed.is_empty() {
        (@time_left, @is_clock_running) = (min(@time_left, 0s), true)
      }
    }
    :extra_minute => {
      expect helper.press("+").contains("No extra minute") == @unconfirmed.is_empty()
      expect helper.state.lesson.children == before.children
      if not @unconfirmed.is_empty() {
        @time_left = if @time_left > 0s { @time_left + 1m } else { 1m }
      }
    }
    :wait(seconds) => {
      _ = helper.wait(1s * Int(seconds))
      for who in @swimming { @water_time[who] += 1s * Int(seconds) }
      if @is_clock_running { @time_left -= 1s * Int(seconds) }
    }
    :restart => {
      helper.restart(samples.new_lesson())
      @has_counted = false
    }
  }

  expect helper.state.lesson.children.map(child => child.today) == @water_time
  if helper.state.lesson.turn() is some(turn) { expect turn.time_left == @time_left }
  if before.turn() is not none and helper.state.lesson.turn() is not none {
    expect samples.outline(helper.state.lesson) == samples.outline(before)
  }

  // Whatever has happened since, the last count decides the warning, and whether it's safe to
  // leave.
  expect helper.press("").contains("should be here") == @was_count_wrong
  if @was_count_wrong { expect helper.state.unfinished_business() is not none }
}

// Random moves alone would seldom finish a turn, so they're put between the moves of ordinary ones.
fn observe(interruptions: [Move?]) {
  routine: List<Move> = [:count(0), :call, :go_in(0), :go_in(2), :go_in(3), :wait(200), :all_out]
  var helper = Helper(samples.new_lesson(each(samples.settings, samples.two_groups)))
  var observer = Observer {}
  for position, interruption in interruptions {
    observer.follow(edit helper, routine[position % routine.size])
    if interruption is some(move) { observer.follow(edit helper, move) }
  }
}

test "whatever the helper does, an observer sees the rules kept" (interruptions: List<Move?>) {
  set_time_limit(120s)
  observe(interruptions.first_items(40))
}

// Generated lists are mostly short, so this has each kind of move at each point of a turn.
test "an observer sees the rules kept through a long lesson" {
  set_time_limit(120s)
  moves: List<Move?> = [
    :restart,
    :tire(0),
    :call,
    :go_in(1),
    :leave(4),
    :count(4),
    :wait(7),
    :end,
    :come_out(2),
    none,
  ]

  observe(List.filled_by(70, position => moves[position % moves.size]))
}

test "an observer sees the rules kept with an extra minute at each point of a turn" {
  set_time_limit(120s)
  moves: List<Move?> = [each(Move.end, Move.wait(255), Move.restart), :extra_minute]
  observe(List.filled_by(14, position => moves[position % moves.size]))
}
