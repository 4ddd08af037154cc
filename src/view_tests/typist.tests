// A slow model of whom the helper has chosen, which follows any keys that they type.
import random
import ../lesson { Lesson }
import ../view { Helper, four_groups_called, three_in_the_water, twelve_called }

// Few digits, so that they're often somebody's number.
type Digit = Int where 0 <= it <= 4
type Letter = i | o | t | a

table Arrow | keys: Str | rows: Int {
  up        | "\x1b[A"  | -1
  down      | "\x1b[B"  | 1
  home      | "\x1b[H"  | -100
  end       | "\x1b[F"  | 100
}

type Keystroke =
  | digit(Digit)
  | letter(Letter)
  | arrow(Arrow)
  | tab
  | space
  | enter
  | backspace
  | plus
  | sleep

// Keeps track of whom the helper has chosen, from just their keys and the numbers on the screen.
type Typist {
  helper: Helper,
  screen: Text,
  row: Int,
  unknown_number: Text? = none,
  is_on_class: Bool = true,
  count: Text = "",
  // The same digits as `count`, unless an arrow has come after the last of them.
  number: Text = "",
  // In a turn, the digits so far of a longer number that's listed.
  begun: Text = "",
}

fn Typist.give_number(edit self, number: Str) {
  listed = @helper.state.lesson.children.find_where(
    child => number.to_int() is some(value) and @screen.contains(" {value} {child.name}  ")
  )

  @unknown_number = if listed is none { number } else { none }
  if listed is some(row) { @row = row }
}

fn Typist.finish_number(edit self) {
  if not @number.is_empty() { @give_number(@number) }
  (@count, @number, @begun) = ("", "", "")
}

// What the lesson should be after the letter. It stays as it was if it refuses the change.
fn after_letter(take current: Lesson, letter: Letter, who: Size) -> Lesson {
  {
    match letter {
      :i => current.check_in(who)
      :o => current.check_out(who)
      :t => current.set_tired(who, not current.children[who].is_tired)
      :a => current.set_away(who, not current.children[who].is_away)
    }
  } catch _ {}

  current
}

fn Typist.press_letter(edit self, letter: Letter) {
  if @is_on_class or letter is :a { @finish_number() }
  before = @helper.state.lesson
  @screen = @helper.press(letter.name)
  after = @helper.state.lesson
  if not @is_on_class {
    expect after.children == before.children and after.stage == before.stage
  } else if @unknown_number is some(number) {
    expect after == before and @screen.contains("Nobody has the number {number}.")
  } else {
    expect after == after_letter(before, letter, @row) and not @screen.contains("Nobody has")
  }
}

fn Typist.press_digit(edit self, digit: Int) {
  @screen = @helper.press("{digit}")
  @is_on_class = true
  if @helper.state.lesson.is_everyone_out() {
    @count.add_int(digit)
    @number = @count
  } else {
    typed = "{@begun}{digit}"
    @give_number(typed)
    can_go_on =
      @helper.state.lesson.children.any(child => @screen.contains(" {typed}0 {child.name}  "))
    @begun = if can_go_on { typed } else { "" }
  }
}

fn Typist.press_arrow(edit self, arrow: Arrow) {
  @screen = @helper.press(arrow.keys)
  if not @is_on_class { return }

  @row = (@row + arrow.rows).clamp(0, @helper.state.lesson.children.size - 1)
  (@unknown_number, @number, @begun) = (none, "", "")
}

fn Typist.press(edit self, key: Keystroke) {
  before = @helper.state
  var expected = copy before.lesson
  match key {
    :letter(letter) => @press_letter(letter)
    :digit(digit) => @press_digit(digit)
    :arrow(arrow) => @press_arrow(arrow)
    :tab => {
      @screen = @helper.press("\t")
      @is_on_class = not @is_on_class
    }
    :space => {
      @finish_number()
      @screen = @helper.press(" ")
      expected.call() catch _ {}
    }
    :enter => {
      @screen = @helper.press("\r")
      if @count.to_int() is some(counted) {
        expected.count_heads(counted) catch _ {}
      }

      (@count, @number) = ("", "")
    }
    :backspace => {
      @screen = @helper.press("\x7f")
      _ = (@count.pop(), @number.pop())
    }
    :plus => {
      @screen = @helper.press("+")
      @begun = ""
      expected.add_minute() catch _ {}
    }
    :sleep => {
      if before.lesson.is_everyone_out() { @finish_number() }
      @helper.now += 61s
      @screen = @helper.press("")
      expected.catch_up(61s)
    }
  }

  after = @helper.state
  if key is not :letter(_) { expect after.lesson == expected }
  if key is not :enter {
    expect after.lesson.miscount == before.lesson.miscount
    expect after.lesson.stage is not :counted or before.lesson.stage is :counted
  }

  if after.step() is :count_heads or not @count.is_empty() { expect @screen.contains(" {@count}_") }
}

// Types the keys in a turn, in the head count after it, once that count has been taken, and in
// turns of one group and of four whose numbers run to two digits.
fn check_typing(keys: [Keystroke]) {
  for start in ["", "1o2o3o", "1o2o3o10\r"] {
    check_typing_after(three_in_the_water(), start, keys)
  }

  check_typing_after(twelve_called(), "4i", keys)
  check_typing_after(four_groups_called(), "2i", keys)
}

// The keys in `start` have to leave the class's fifth child chosen.
fn check_typing_after(take helper: Helper, start: Str, keys: [Keystroke]) {
  screen = helper.press(start)
  var typist = Typist { helper, screen, row: 4 }
  for key in keys { typist.press(key) }
}

test "whatever is typed, a letter changes just the child last chosen" (keys: List<Keystroke>) {
  set_time_limit(120s)
  check_typing(keys.first_items(40))
}

// Generated lists are mostly short.
test "through long runs of typing, a letter changes just the child last chosen" {
  set_time_limit(120s)
  others: List<Keystroke> = [:tab, :space, :enter, :backspace, :plus, :sleep]
  var rng = random.new(1)
  for _ in 0..20 {
    check_typing(List.filled_by(50, _ => match rng.below(6) {
      0 | 1 => Keystroke.digit(rng.below(5))
      2 | 3 => Keystroke.letter(Letter.all[rng.below(Letter.all.size)])
      4 => Keystroke.arrow(Arrow.all[rng.below(Arrow.all.size)])
      else => others[rng.below(others.size)]
    }))
  }
}
