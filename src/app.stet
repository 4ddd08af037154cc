// The state of the interface, and what the helper can do to it. There are no ports here, so the
// caller says what time it is.
import time { Date }
import ./choice { Choice, UnknownNumber }
import ./groups { NoGroup }
import ./lesson { Lesson, Miscount, NoMinute, Refusal }
import ./people { Child }

pub data App {
  lesson: Lesson,
  // The time that the lesson has been brought up to.
  now: Moment,
  choice: Choice = Choice.new(),
  selected_instructor: Size = 0,
  // Why the last key did nothing.
  notice: Text = "",
  is_confirming_quit: Bool = false,
  // Whether the screen was closed for a new date, as dates.stet describes, and not by the helper.
  needs_new_lesson: Bool = false,
  // It's true at the start, so that a folder that can't be written to is noticed at once.
  needs_saving: Bool = true,
  save_problem: Text? = none,
}

// What the helper has to do next.
pub type Step = count_heads | call | check_in | watch | check_out

pub type Action =
  | count_heads(Int)
  | call
  | check_in
  | check_out
  | end_turn
  | add_minute
  | change_date(Date)
  | toggle_tired
  | toggle_away
  | toggle_instructor

// Whether an action abandons a head count that's being typed.
table interrupts_count(action: Action) -> Bool {
  :add_minute => false  // A keypad has + next to Enter, and that slip mustn't spoil a count.
  else        => true
}

pub fn App.step(self) -> Step {
  // While anyone may be in the water with no time left, the only step is to get them out.
  claim (result is :check_out)
    == (@lesson.stage is :turn(turn)
      and turn.time_left <= 0s
      and @lesson.children.any(child => child.place is :called | :water))

  if @lesson.stage is :counted and @choice.typed_count.is_empty() { return :call }
  turn = @lesson.turn() else return :count_heads
  if @lesson.is_everyone_out() { return :count_heads }
  if turn.time_left <= 0s { return :check_out }
  if @lesson.children.any(child => child.place is :called) { :check_in } else { :watch }
}

// Says what's unfinished, if it isn't safe to walk away.
pub fn App.unfinished_business(self) -> Text? {
  names = @lesson.children.filter(child => child.needs_check_out()).map(child => child.name)
  if not names.is_empty() { return "Not checked out: {names.join(", ")}." }
  if @lesson.miscount is not none { return "The last head count was wrong." }
  if @lesson.turn() is not none { return "Heads haven't been counted since the last turn." }
  none
}

pub fn App.advance_to(edit self, now: Moment) {
  claim @now == now and chosen(self) == chosen(old self)
  claim every at, before in (old @lesson).children {
    @lesson.children[at] == lesson.caught_up(before, (old @lesson).stage, now - old @now)
  }

  // No head count, finished or half typed, outlasts a gap of over a minute. Any other digits stay.
  claim if now - old @now > 1m { @lesson.stage is not :counted }
  claim @choice.typed_count == (if now - old @now > 1m { "" } else { (old @choice).typed_count })
    and @choice.begun_number == (old @choice).begun_number

  gap = now - @now
  if gap > lesson.longest_watched_gap { @choice.abandon_count(@lesson) }
  @lesson.catch_up(gap)
  @now = now
}

// Applies the action to the lesson, or says why it can't be.
pub fn App.act(edit self, action: Action) {
  spec before = old @lesson

  // No action changes anyone's water time. Nor does one move the choice, so a second letter can't
  // fall on another child.
  claim lesson.keeps_water_time(before.children, @lesson.children)
    and chosen(self) == chosen(old self)

  // Only a call begins a turn, and only a head count ends it. Nothing else passes for a head count,
  // whatever digits are waiting.
  claim if action is not :call | :count_heads(_) { lesson.keeps_turn(before.stage, @lesson.stage) }
  claim if action is not :count_heads(_) and @lesson.stage is :counted { before.stage is :counted }

  // Only an extra minute gives a turn more time, and it leaves at most one more minute to run.
  claim if before.stage is :turn(was) and @lesson.stage is :turn(turn) {
    turn.time_left
      <= if action is :add_minute { max(was.time_left, 0s) + 1m } else { was.time_left }
  }

  // Only a change of date makes a turn expire, and it stays so until its head count.
  claim if @lesson.stage is :turn(turn) {
    turn.has_expired == (action is :change_date(_) or lesson.is_expired(before.stage))
  }

  // The rest is what each action does, and what it leaves alone.
  claim match action {
    :check_in | :check_out | :toggle_tired | :toggle_away => obeys_letter(old self, self, action)
    :count_heads(counted) => obeys_count(before, @lesson, counted)
    :call => obeys_call(before, @lesson)
    :add_minute => obeys_extra_minute(before, self)
    :change_date(today) => obeys_new_date(before, self, today)
    :end_turn | :toggle_instructor => @lesson.children == before.children
  }

  @notice.clear()
  @choice.end_number()
  if interrupts_count(action) { @choice.abandon_count(@lesson) }

  @needs_saving = true
  prove chosen(self) == chosen(old self)
  @apply(action) catch e {
    match e {
      Miscount(_) => {}  // The lesson keeps this, and it's shown until a count is right.
      Refusal(refusal) => @notice = explain(refusal, @lesson.children[@choice.row].name)
      NoMinute(reason) => @notice = "No extra minute: {why_no_minute(reason)}."
      UnknownNumber(unknown) => @notice = nobody_has(unknown.number)
      NoGroup(:no_instructor) => @notice = "No instructor is here."
      NoGroup(:nobody_ready) => @notice = "No child is ready."
    }
  }
}

fn App.apply(edit self, action: Action) {
  claim identical(self, App { ..old self, lesson: @lesson })

  match action {
    :count_heads(counted) => @lesson.count_heads(counted)
    :call => @lesson.call()
    :check_in => @lesson.check_in(@choice.child())
    :check_out => @lesson.check_out(@choice.child())
    :end_turn => @lesson.end_turn()
    :add_minute => @lesson.add_minute()
    :change_date(today) => @lesson.change_date(today)
    :toggle_tired => {
      who = @choice.child()
      @lesson.set_tired(who, not @lesson.children[who].is_tired)
    }
    :toggle_away => {
      who = @choice.child()
      @lesson.set_away(who, not @lesson.children[who].is_away)
    }
    :toggle_instructor => {
      is_away = @lesson.instructors[@selected_instructor].is_away
      @lesson.set_instructor_away(@selected_instructor, not is_away)
    }
  }
}

fn explain(refusal: Refusal, name: Str) -> Text {
  match refusal {
    :not_counted => "The next group waits until everyone is out and heads are counted."
    :not_all_out => "Check everyone out before you count heads."
    :not_in_turn => "{name} hasn't been called."
    :is_away => "{name} is marked away."
    :not_out => "Check {name} out first."
    :is_teaching => "The instructor stays until the head count after their turn."
  }
}

table why_no_minute(reason: NoMinute) -> Str {
  :no_turn      => "no group is called"
  :all_out      => "everyone is checked out"
  :expired      => "this turn ended when the date changed"
  :breaks_limit => "this turn is over a limit, or without an instructor"
}

fn nobody_has(number: Str) -> Text { "Nobody has the number {number}." }

// Until everyone is out, a digit chooses a child at once, so a number that nobody has is reported
// at once too.
pub fn App.press_digit(edit self, digit: Int) {
  claim @lesson == old @lesson

  @notice.clear()
  @choice.add_digit(digit, @lesson)
  if not @lesson.is_everyone_out() and @choice.unknown_number is some(number) {
    @notice = nobody_has(number)
  }
}

pub fn App.enter_count(edit self) {
  claim if @lesson.stage is :counted and (old @lesson).stage is not :counted {
    parsed_int((old @choice).typed_count)
      == (old @lesson).children.count(child => not child.is_away)
  }

  if @choice.take_count() is some(counted) { return @act(:count_heads(counted)) }
  @notice = "Type the number of children that you see on the bank."
}

// The rest of this file spells out the claims on `App.act`, one action at a time.
// The child whom the helper has chosen, or none after a number that nobody has.
spec fn chosen(state: App) -> Int? { state.choice.meant(state.lesson) }

// A letter does what it says to the chosen child, and changes no other. After a number that nobody
// has, it changes nothing.
spec fn obeys_letter(before: App, after: App, action: Action) -> Bool {
  who = chosen(before) else return after.lesson == before.lesson
  child = before.lesson.children.get(who) else return false
  after.lesson.children.get(who) == after_letter(child, action)
    and lesson.keeps_others(before.lesson.children, after.lesson.children, who)
}

// The last row is for a letter that the lesson's rules forbid.
spec fn after_letter(child: Child, action: Action) -> Child {
  match (action, child.place, child.is_away) {
    (:check_in, :called | :out, false) => Child { ..child, place: :water }
    (:check_out, :called | :water, _) => Child { ..child, place: :out }
    (:toggle_tired, _, false) => Child { ..child, is_tired: not child.is_tired }
    (:toggle_away, _, true) => Child { ..child, is_away: false }
    (:toggle_away, :bank | :out, false) => Child { ..child, is_away: true }
    else => child
  }
}

// A head count passes only with everyone out, and with the number that the helper gave. One that
// doesn't pass leaves the turn and its children as they were.
spec fn obeys_count(before: Lesson, after: Lesson, counted: Int) -> Bool {
  checks_and_marks_nobody(before.children, after.children)
    and if after.stage is :counted {
      before.children.all(child => child.place is :bank | :out)
        and counted == before.children.count(child => not child.is_away)
    } else {
      lesson.keeps_turn(before.stage, after.stage) and after.children == before.children
    }
}

// Without a head count, a call does nothing.
spec fn obeys_call(before: Lesson, after: Lesson) -> Bool {
  checks_and_marks_nobody(before.children, after.children)
    and (before.stage is :counted or after == before)
}

spec fn checks_and_marks_nobody(before: [Child], after: [Child]) -> Bool {
  lesson.keeps_unconfirmed(before, after)
    and lesson.keeps_swimmers(before, after)
    and lesson.keeps_tiredness(before, after)
    and lesson.keeps_attendance(before, after)
}

// The minute is given whenever the lesson's rules allow. Otherwise a notice says why not.
spec fn obeys_extra_minute(before: Lesson, after: App) -> Bool {
  if lesson.can_have_minute(before) and before.stage is :turn(was) {
    after.lesson.stage == :turn(lesson.with_minute(was))
      and after.lesson.children == before.children
      and after.needs_saving
  } else {
    after.lesson == before and not after.notice.is_empty()
  }
}

// Everyone is here and rested, and is where they were. No head count stands, and nothing is typed.
spec fn obeys_new_date(before: Lesson, after: App, today: Date) -> Bool {
  after.lesson.new_date == today
    and after.lesson.stage is not :counted
    and after.choice.typed_count.is_empty()
    and after.choice.begun_number.is_empty()
    and after.lesson.instructors.all(one => not one.is_away)
    and after.lesson.children.size == before.children.size
    and every at, child in after.lesson.children { child == lesson.unmarked(before.children[at]) }
}
