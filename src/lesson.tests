import ./samples { first_turn, new_lesson }

test "even the first group waits for a head count" {
  var current = new_lesson()
  expect current.call() fails Refusal.not_counted
  expect current.count_heads(4) fails Miscount { counted: 4, expected: 5 }
  expect current.call() fails Refusal.not_counted
  expect first_turn().lineup() == [0, 1]
}

test "the next group waits for every check-out, and then for a head count" {
  var current = first_turn()
  current.check_in(0)
  current.pass_time(2h)
  current.check_out(0)

  // Ben was never checked in, but he was called.
  expect current.count_heads(5) fails Refusal.not_all_out
  expect current.call() fails Refusal.not_counted

  current.check_out(1)
  expect current.call() fails Refusal.not_counted
  expect current.count_heads(each(4, 6)) fails Miscount { expected: 5, .. }
  current.count_heads(5)
  current.call()
  expect current.lineup() == [0, 1, 3] and current.turn()?.groups[0].instructor.name == "Tom"
}

test "a wrong count cancels a right one" {
  var current = new_lesson()
  current.count_heads(5)
  expect current.count_heads(4) fails Miscount { .. }
  expect current.call() fails Refusal.not_counted
}

test "the clock starts at the first check-in, and each child is timed by their own" {
  var current = first_turn()
  current.pass_time(1m)
  expect current.turn()?.time_left == 5m

  current.check_in(0)
  current.pass_time(10s)
  current.check_in(1)
  current.pass_time(5m)
  current.check_out(1)
  current.pass_time(20s)
  expect current.children.map(child => child.today) == [330s, 300s, 0s, 0s, 0s]
  expect current.turn()?.time_left == -30s
}

test "only a child who was called can be checked in or out" {
  var current = first_turn()
  expect current.check_in(2) fails Refusal.not_in_group
  expect current.check_out(2) fails Refusal.not_in_group
}

test "a check-out can be taken back until the head count" {
  var current = first_turn()
  for who in [0, 1] { current.check_out(who) }
  current.check_in(1)
  expect current.count_heads(5) fails Refusal.not_all_out

  current.check_out(1)
  current.count_heads(5)
  expect current.check_in(1) fails Refusal.not_in_group
}

test "ending a turn early checks nobody out" {
  var current = first_turn()
  current.check_in(0)
  current.end_turn()
  expect current.turn()?.time_left == 0s and not current.is_everyone_out()

  current.pass_time(10s)
  current.end_turn()
  expect current.turn()?.time_left == -10s
}

test "a tired child is still in the water, and is still counted" {
  var current = first_turn()
  current.check_in(0)
  current.set_readiness(0, :tired)
  expect current.children[0].place is :water and current.children_here() == 5
}

test "a child can't be marked away in place of a check-out" {
  var current = first_turn()
  current.check_in(0)
  expect current.set_readiness(each(0, 1), :away) fails Refusal.not_out

  current.check_out(0)
  current.set_readiness(0, :away)
  expect current.check_in(0) fails Refusal.is_away
  expect current.children_here() == 4
}

test "heads are counted again when a child leaves or arrives" {
  var current = new_lesson()
  current.count_heads(5)
  current.set_readiness(0, :tired)
  expect current.stage is :counted

  current.set_readiness(0, :away)
  expect current.call() fails Refusal.not_counted
  current.count_heads(4)
  current.set_readiness(0, :ready)
  expect current.call() fails Refusal.not_counted
}

test "an instructor can't leave during their own turn" {
  var current = first_turn()
  expect current.set_instructor_here(0, false) fails Refusal.is_teaching
  current.set_instructor_here(1, false)
  expect not current.instructors[1].is_here
}

test "time that nobody watched counts only to the end of the turn" {
  var current = first_turn()
  current.check_in(0)
  current.catch_up(2m)
  expect current.children[0].today == 2m

  current.catch_up(24h * 7)
  current.catch_up(24h)
  expect current.children[0].today == 5m and current.children[0].place is :water

  current.catch_up(1s)
  expect current.children[0].today == 301s
}

test "a head count doesn't outlast the computer's sleep" {
  var current = new_lesson()
  current.count_heads(5)
  current.catch_up(1m)
  expect current.stage is :counted
  current.catch_up(61s)
  expect current.call() fails Refusal.not_counted
}
