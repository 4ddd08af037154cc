// The state of the interface, and what the helper can do to it. There are no ports here, so the
// caller says what time it is.
import time { Date }
import ./choice { Choice, UnknownNumber }
import ./groups { NoGroup }
import ./lesson { Lesson, Miscount, NoMinute, Refusal }
import ./people { Child }

pub data App {
  lesson: Lesson,
  // The time that the lesson has been brought up to.
  now: Moment,
  choice: Choice = Choice.new(),
  selected_instructor: Size = 0,
  // Why the last key did nothing.
  notice: Text = "",
  is_confirming_quit: Bool = false,
  // Whether the screen was closed for a new date, as dates.stet describes, and not by the helper.
  needs_new_lesson: Bool = false,
  // It's true at the start, so that a folder that can't be written to is noticed at once.
  needs_saving: Bool = true,
  save_problem: Text? = none,
}

// What the helper has to do next.
pub type Step = count_heads | call | check_in | watch | check_out

pub type Action =
  | count_heads(Int)
  | call
  | check_in
  | check_out
  | end_turn
  | add_minute
  | change_date(Date)
  | toggle_tired
  | toggle_away
  | toggle_instructor

// Whether an action abandons a head count that's being typed.
table interrupts_count(action: Action) -> Bool {
  :add_minute => false  // A keypad has + next to Enter, and that slip mustn't spoil a count.
  else        => true
}

pub fn App.step(self) -> Step {
  // While anyone may be in the water with no time left, the only step is to get them out.
  claim (result is :check_out)
    == (@lesson.stage is :turn(turn)
      and turn.time_left <= 0s
      and @lesson.children.any(child => child.place is :called | :water))

  if @lesson.stage is :counted and @choice.typed_count.is_empty() { return :call }
  turn = @lesson.turn() else return :count_heads
  if @lesson.is_everyone_out() { return :count_heads }
  if turn.time_left <= 0s { return :check_out }
  if @lesson.children.any(child => child.place is :called) { :check_in } else { :watch }
}

// Says what's unfinished, if it isn't safe to walk away.
pub fn App.unfinished_business(self) -> Text? {
  names = @lesson.children.filter(child => child.needs_check_out()).map(child => child.name)
  if not names.is_empty() { return "Not checked out: {names.join(", ")}." }
  if @lesson.miscount is not none { return "The last head count was wrong." }
  if @lesson.turn() is not none { return "Heads haven't been counted since the last turn." }
  none
}

pub fn App.advance_to(edit self, now: Moment) {
  claim @now == now and chosen(self) == chosen(old self)
  claim every at, before in (old @lesson).children {
    @lesson.children[at] == lesson.caught_up(before, (old @lesson).stage, now - old @now)
  }

  // No head count, finished or half typed, outlasts a gap of over a minute. Any other digits stay.
  claim if now - old @now > 1m { @lesson.stage is not :counted }
  claim @choice.typed_count == (if now - old @now > 1m { "" } else { (old @choice).typed_count })
    and @choice.begun_number == (old @choice).begun_number

  gap = now - @now
  if gap > lesson.longest_watched_gap { @choice.abandon_count(@lesson) }
  @lesson.catch_up(gap)
  @now = now
}

// Applies the action to the lesson, or says why it can't be.
pub fn App.act(edit self, action: Action) {
  // A letter changes no child but the one who was chosen before it, and nobody after a number that
  // nobody has.
  claim if action is :check_in | :check_out | :toggle_tired | :toggle_away {
    if chosen(old self) is some(who) {
      lesson.keeps_others((old @lesson).children, @lesson.children, who)
    } else {
      @lesson == old @lesson
    }
  }

  // It does to that child what it says, unless the lesson's rules forbid that.
  claim if action is :check_in | :check_out | :toggle_tired | :toggle_away
      and chosen(old self) is some(who) {
    @lesson.children.get(who) == after_letter((old @lesson).children[who], action)
  }

  // No action moves the choice, so a second letter can't fall on another child.
  claim chosen(self) == chosen(old self)

  // No other action checks a child in or out, or marks them.
  claim if action is :call | :count_heads(_) {
    lesson.keeps_unconfirmed((old @lesson).children, @lesson.children)
      and lesson.keeps_swimmers((old @lesson).children, @lesson.children)
      and lesson.keeps_tiredness((old @lesson).children, @lesson.children)
      and lesson.keeps_attendance((old @lesson).children, @lesson.children)
  }

  claim if action is :end_turn | :add_minute | :toggle_instructor {
    @lesson.children == (old @lesson).children
  }

  // On a new date everyone is here and rested, and is where they were.
  claim if action is :change_date(today) {
    @lesson.new_date == today
      and @lesson.stage is not :counted
      and @choice.typed_count.is_empty()
      and @choice.begun_number.is_empty()
      and @lesson.instructors.all(one => not one.is_away)
      and every at, child in @lesson.children {
        child == lesson.unmarked((old @lesson).children[at])
      }
  }

  // One action gives a turn more time, and it leaves at most one more minute to run.
  claim if action is not :add_minute { lesson.gains_no_time((old @lesson).stage, @lesson.stage) }
  claim if (old @lesson).stage is :turn(was) and @lesson.stage is :turn(turn) {
    turn.time_left <= max(was.time_left, 0s) + 1m
  }

  // It gives that minute whenever the lesson's rules allow, and otherwise says why not.
  claim if action is :add_minute {
    if lesson.can_have_minute(old @lesson) and (old @lesson).stage is :turn(was) {
      @lesson.stage == :turn(lesson.with_minute(was)) and @needs_saving
    } else {
      @lesson == old @lesson and not @notice.is_empty()
    }
  }

  // One action makes a turn expire, and it stays so until its head count.
  claim if @lesson.stage is :turn(turn) {
    turn.has_expired == (action is :change_date(_) or lesson.is_expired((old @lesson).stage))
  }

  // No action changes anyone's water time, or a turn's instructor, or calls a group uncounted.
  claim lesson.keeps_water_time((old @lesson).children, @lesson.children)
  claim if action is not :call | :count_heads(_) {
    lesson.keeps_turn((old @lesson).stage, @lesson.stage)
  }

  claim if action is :count_heads(_) and @lesson.stage is not :counted {
    lesson.keeps_turn((old @lesson).stage, @lesson.stage)
      and @lesson.children == (old @lesson).children
  }

  claim if action is :call and (old @lesson).stage is not :counted { @lesson == old @lesson }

  // A head count passes only with everyone out, and with the number that the helper gave.
  claim if action is :count_heads(counted) and @lesson.stage is :counted {
    (old @lesson).children.all(child => child.place is :bank | :out)
      and counted == (old @lesson).children.count(child => not child.is_away)
  }

  // Whatever digits are waiting, no other action passes for a head count.
  claim if action is not :count_heads(_) and @lesson.stage is :counted {
    (old @lesson).stage is :counted
  }

  @notice.clear()
  @choice.end_number()
  if interrupts_count(action) { @choice.abandon_count(@lesson) }

  @needs_saving = true
  prove chosen(self) == chosen(old self)
  @apply(action) catch e {
    match e {
      Miscount(_) => {}  // The lesson keeps this, and it's shown until a count is right.
      Refusal(refusal) => @notice = explain(refusal, @lesson.children[@choice.row].name)
      NoMinute(reason) => @notice = "No extra minute: {why_no_minute(reason)}."
      UnknownNumber(unknown) => @notice = nobody_has(unknown.number)
      NoGroup(:no_instructor) => @notice = "No instructor is here."
      NoGroup(:nobody_ready) => @notice = "No child is ready."
    }
  }
}

// The child whom the helper has chosen, or none after a number that nobody has.
spec fn chosen(state: App) -> Int? { state.choice.meant(state.lesson) }

spec fn after_letter(child: Child, action: Action) -> Child {
  match (action, child.place, child.is_away) {
    (:check_in, :called | :out, false) => Child { ..child, place: :water }
    (:check_out, :called | :water, _) => Child { ..child, place: :out }
    (:toggle_tired, _, false) => Child { ..child, is_tired: not child.is_tired }
    (:toggle_away, _, true) => Child { ..child, is_away: false }
    (:toggle_away, :bank | :out, false) => Child { ..child, is_away: true }
    else => child
  }
}

fn App.apply(edit self, action: Action) {
  claim identical(self, App { ..old self, lesson: @lesson })

  match action {
    :count_heads(counted) => @lesson.count_heads(counted)
    :call => @lesson.call()
    :check_in => @lesson.check_in(@choice.child())
    :check_out => @lesson.check_out(@choice.child())
    :end_turn => @lesson.end_turn()
    :add_minute => @lesson.add_minute()
    :change_date(today) => @lesson.change_date(today)
    :toggle_tired => {
      who = @choice.child()
      @lesson.set_tired(who, not @lesson.children[who].is_tired)
    }
    :toggle_away => {
      who = @choice.child()
      @lesson.set_away(who, not @lesson.children[who].is_away)
    }
    :toggle_instructor => {
      is_away = @lesson.instructors[@selected_instructor].is_away
      @lesson.set_instructor_away(@selected_instructor, not is_away)
    }
  }
}

fn explain(refusal: Refusal, name: Str) -> Text {
  match refusal {
    :not_counted => "The next group waits until everyone is out and heads are counted."
    :not_all_out => "Check everyone out before you count heads."
    :not_in_turn => "{name} hasn't been called."
    :is_away => "{name} is marked away."
    :not_out => "Check {name} out first."
    :is_teaching => "The instructor stays until the head count after their turn."
  }
}

table why_no_minute(reason: NoMinute) -> Str {
  :no_turn      => "no group is called"
  :all_out      => "everyone is checked out"
  :expired      => "this turn ended when the date changed"
  :breaks_limit => "this turn is over a limit, or without an instructor"
}

fn nobody_has(number: Str) -> Text { "Nobody has the number {number}." }

// Until everyone is out, a digit chooses a child at once, so a number that nobody has is reported
// at once too.
pub fn App.press_digit(edit self, digit: Int) {
  claim @lesson == old @lesson

  @notice.clear()
  @choice.add_digit(digit, @lesson)
  if not @lesson.is_everyone_out() and @choice.unknown_number is some(number) {
    @notice = nobody_has(number)
  }
}

pub fn App.enter_count(edit self) {
  claim if @lesson.stage is :counted and (old @lesson).stage is not :counted {
    parsed_int((old @choice).typed_count)
      == (old @lesson).children.count(child => not child.is_away)
  }

  if @choice.take_count() is some(counted) { return @act(:count_heads(counted)) }
  @notice = "Type the number of children that you see on the bank."
}
