// Choosing a child by number or by arrow, and typing a head count with the same digits.
import ../view {
  all_out, both_in, call_first, down, four_in_for, screen_after, three_in_the_water, twelve_called,
  up,
}

test "a key that's pressed twice or held affects only one child" {
  expect screen_after("{both_in}11ooo").contains("2 Ben  in the water")
  expect screen_after("{call_first}11ii").contains("1 Ada  in the water")
}

test "the arrows choose a child too, but only the group can go in" {
  expect screen_after("{call_first}{down}i").contains("2 Ben  in the water")
  expect screen_after("{call_first}2{down}i").contains("Cy hasn't been called.")
  expect screen_after("{call_first}3").contains("Nobody has the number 3.")
}

test "a child's number works from the instructors' list too" {
  expect screen_after("{call_first}\t2i").contains("2 Ben  in the water")
}

test "after a number that nobody has, letters change nobody until the next number" {
  var helper = three_in_the_water()
  for keys in ["4o", "o"] {
    expect helper.press(keys).contains("Nobody has the number 4.")
    expect helper.names_in(:water) == ["Ada", "Ben", "Elif"]
  }

  expect helper.wait(30s).contains("Nobody has the number 4.")
  expect not helper.press("2o").contains("Nobody has")
  expect helper.names_in(:out) == ["Ben"] and helper.names_in(:water) == ["Ada", "Elif"]
}

test "after a number that nobody has, an arrow goes on from the last child" {
  var helper = three_in_the_water()
  expect helper.press("0t").contains("Nobody has the number 0.")
  expect helper.names_marked(:tired).is_empty()
  _ = helper.press("{up}t")
  expect helper.names_marked(:tired) == ["Dara"]
}

test "after a number that nobody has, an arrow chooses a child even at the end of the list" {
  var helper = three_in_the_water()
  _ = helper.press("14{each(up, "\x1b[H", "\x1b[5~")}o")
  expect helper.names_in(:out) == ["Ada"]
}

test "after a number that nobody has, the group's list highlights nobody" {
  (keys, is_highlighted) = each(("3", true), ("4", false))
  var helper = three_in_the_water()
  expect helper.highlighted(keys).contains("3 Elif") == is_highlighted
}

test "in a group of twelve, each child's number acts on that child" {
  number = each(1..=12)
  var helper = twelve_called()
  expect helper.press("{number}i").contains(" {number} Child {number}  in the water")
  expect helper.names_in(:water) == ["Child {number}"]
}

test "in a group of twelve, 13 isn't taken for 3" {
  var helper = twelve_called()
  expect helper.press("13o").contains("Nobody has the number 13.")
  expect helper.names_in(:out).is_empty()
}

test "in a turn, a digit starts a new number unless the last could begin a child's" {
  (keys, number) = each(("22", 2), ("03", 3), ("132", 2), ("1t2", 2), ("1{down}2", 2), ("1212", 12))
  var helper = twelve_called()
  _ = helper.press("{keys}o")
  expect helper.names_in(:out) == ["Child {number}"]
}

test "once everyone is out, a number and t marks that child, and leaves the head count empty" {
  var helper = all_out()
  screen = helper.press("1t")
  expect screen.contains("1 Ada  out, resting") and screen.contains("then Enter: _")
  expect helper.names_marked(:tired) == ["Ada"] and helper.names_in(:out) == ["Ada", "Ben", "Elif"]
  expect helper.press("10\r").contains("All 10 are counted.")
}

test "once everyone is out, a number and i puts that child back in" {
  var helper = all_out()
  _ = helper.press("1i")
  expect helper.names_in(:water) == ["Ada"] and helper.names_in(:out) == ["Ben", "Elif"]
  expect helper.press(" ").contains("The next group waits") and helper.names_in(:called).is_empty()
}

test "once everyone is out, a number and a marks that child away" {
  var helper = all_out()
  _ = helper.press("2a")
  expect helper.names_marked(:away) == ["Ben"]
  expect helper.press("9\r").contains("All 9 are counted.")
}

test "a head count's digits are one number, which a letter doesn't take as the count" {
  number = each("10", "04", "99999999999999999999")
  var helper = all_out()
  screen = helper.press("{number}t")
  expect screen.contains("Nobody has the number {number}.") and screen.contains("then Enter: _")
  expect helper.names_marked(:tired).is_empty() and helper.state.lesson.stage is :turn(_)
  expect helper.press("10\r").contains("All 10 are counted.")
}

test "with no group listed, nobody has a number, and the count stands" {
  var helper = all_out()
  expect helper.press("10\r1t").contains("Nobody has the number 1.")
  expect helper.names_marked(:tired).is_empty()
  expect helper.press(" ").contains("╭ Kicking, with Tom")
  expect helper.names_in(:called) == ["Chidi", "Femi"]
}

test "in a head count, a letter goes to whichever came last, the number or the arrow" {
  (keys, name) = each(
    ("1{up}", "Dara"),
    ("{up}1", "Ada"),
    ("02", "Ben"),
    ("12\x7f", "Ada"),
    ("1\x7f", "Elif"),
    ("1 ", "Ada"),
    ("10\r", "Elif"),
  )
  var helper = all_out()
  _ = helper.press("{keys}t")
  expect helper.names_marked(:tired) == [name]
}

test "an arrow leaves a head count's digits for Enter" {
  var helper = all_out()
  expect helper.press("1{up}0{up}\r").contains("All 10 are counted.")
}

test "Tab and then a acts on the instructor, even after a number" {
  var helper = all_out()
  expect helper.press("{each("1", "4", "4t")}\t{down}a").contains("Tom, away")
  expect helper.names_marked(:away).is_empty()
}

test "a number that a sleep takes out of the head count still stands as a child's" {
  var helper = four_in_for(0s)
  _ = helper.press("1o2o3o4o2")
  helper.now += 70s
  expect helper.press("").contains("then Enter: _")
  _ = helper.press("i")
  expect helper.names_in(:water) == ["Ben"]
}

test "a gap of just a minute leaves a head count's digits" {
  var helper = all_out()
  _ = helper.press("10")
  helper.now += 1m
  expect helper.press("\r").contains("All 10 are counted")
}
