// The child whom the helper has chosen, and the digits that they're typing. These go together
// because in a head count, only the next key says whether the digits are the count or a number.
import ./lesson { Lesson }

pub type Choice {
  // The last child chosen. The class list selects this row, and the arrows move from it.
  pub readonly row: Size = 0,
  // The last number that the helper gave, if nobody had it and no child has been chosen since.
  pub readonly unknown_number: Text? = none,
  // Until everyone is out, the digits so far of a number that may go on.
  pub readonly begun_number: Text = "",
  // Once everyone is out, the digits so far of the head count.
  pub readonly typed_count: Text = "",
  // Whether the count's last digit came after the last arrow or click. If not, that choice stands.
  is_count_newer: Bool = false,
}

pub data UnknownNumber { number: Text }

// The first child is chosen, and nothing is typed.
pub fn Choice.new() -> Choice { Choice {} }

// The child whom a letter would go to, or none after a number that nobody has.
pub spec fn Choice.meant(self, current: Lesson) -> Int? {
  if @is_count_newer and @typed_count.size > 0 { return numbered(current, @typed_count) }

  if @unknown_number is none { @row } else { none }
}

pub spec fn numbered(current: Lesson, digits: Str) -> Int? {
  number = try parsed_int(digits)
  current.children.find_where(child => child.place is not :bank and child.number == number)
}

// A count that's still being typed chooses nobody until `abandon_count`.
pub fn Choice.child(self) -> Size {
  if @unknown_number is some(number) { fail UnknownNumber { number } }
  @row
}

pub fn Choice.is_child(self, who: Size) -> Bool { @unknown_number is none and @row == who }

// For an arrow or a click. It leaves a head count's digits for Enter.
pub fn Choice.pick(edit self, who: Size) {
  claim every current: Lesson { @meant(current) == who }

  self = Choice { row: who, typed_count: @typed_count }
}

pub fn Choice.add_digit(edit self, digit: Int, current: Lesson) {
  claim if current.is_everyone_out() {
    @typed_count == old @typed_count + signed_decimal(digit)
      and @meant(current) == numbered(current, @typed_count)
  } else {
    number = old @begun_number + signed_decimal(digit)
    @meant(current) == numbered(current, number)
      and (@begun_number.is_empty() or @begun_number == number)
  }

  if current.is_everyone_out() {
    @typed_count.add_int(digit)
    @is_count_newer = true
    return
  }

  @begun_number.add_int(digit)
  @choose_number(@begun_number, current)
  if not can_go_on(@begun_number, current) { @end_number() }
}

// In a turn of twelve, 1 may be the start of 10, 11 or 12. But 2 is whole, since there's no 20.
fn can_go_on(number: Str, current: Lesson) -> Bool {
  "{number}0".to_int() is some(longer) and 1 <= longer <= current.lineup().size
}

// The next digit starts a new number.
pub fn Choice.end_number(edit self) { @begun_number.clear() }

pub fn Choice.erase_count_digit(edit self) { _ = @typed_count.pop() }

// Returns the count, which is then not a child's number: counting 3 doesn't choose child 3.
pub fn Choice.take_count(edit self) -> Int? { replace(edit @typed_count, "").to_int() }

// Empties a count that wasn't entered. Its digits were a child's number after all.
pub fn Choice.abandon_count(edit self, current: Lesson) {
  claim @typed_count.is_empty() and @meant(current) == (old self).meant(current)

  if @is_count_newer and not @typed_count.is_empty() { @choose_number(@typed_count, current) }
  @typed_count.clear()
}

// A turn's children are numbered from 1, until the head count after it.
fn Choice.choose_number(edit self, number: Str, current: Lesson) {
  claim @begun_number == old @begun_number and @typed_count == old @typed_count
  claim not @is_count_newer
  claim match numbered(current, number) {
    some(who) => @row == who and @unknown_number is none
    none => @unknown_number is not none
  }

  @is_count_newer = false
  if number.to_int() is some(value)
      and current.children.find_where(child => child.is_in_turn() and child.number == value)
        is some(who) {
    (@row, @unknown_number) = (who, none)
  } else {
    @unknown_number = number
  }
}
