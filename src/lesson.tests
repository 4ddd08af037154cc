import random
import ./samples { call_next, class_of_ten, first_turn, kickers, new_lesson, two_groups }

test "even the first group waits for a head count" {
  var current = new_lesson()
  expect current.call() fails Refusal.not_counted
  expect current.count_heads(4) fails Miscount { counted: 4, expected: 5 }
  expect current.call() fails Refusal.not_counted
  expect first_turn().lineup() == [0, 1]
}

test "the next group waits for every check-out, and then for a head count" {
  var current = first_turn()
  current.check_in(0)
  current.pass_time(2h)
  current.check_out(0)

  // Ben was never checked in, but he was called.
  expect current.count_heads(5) fails Refusal.not_all_out
  expect current.call() fails Refusal.not_counted

  current.check_out(1)
  expect current.call() fails Refusal.not_counted
  expect current.count_heads(each(4, 6)) fails Miscount { expected: 5, .. }
  current.count_heads(5)
  current.call()
  expect current.lineup() == [0, 1, 3] and current.turn()?.groups[0].instructor.name == "Tom"
}

test "a wrong count cancels a right one" {
  var current = new_lesson()
  current.count_heads(5)
  expect current.count_heads(4) fails Miscount { .. }
  expect current.call() fails Refusal.not_counted
}

test "the clock starts at the first check-in, and each child is timed by their own" {
  var current = first_turn()
  current.pass_time(1m)
  expect current.turn()?.time_left == 5m

  current.check_in(0)
  current.pass_time(10s)
  current.check_in(1)
  current.pass_time(5m)
  current.check_out(1)
  current.pass_time(20s)
  expect current.children.map(child => child.today) == [330s, 300s, 0s, 0s, 0s]
  expect current.turn()?.time_left == -30s
}

test "only a child who was called can be checked in or out" {
  var current = first_turn()
  expect current.check_in(2) fails Refusal.not_in_turn
  expect current.check_out(2) fails Refusal.not_in_turn
}

test "a check-out can be taken back until the head count" {
  var current = first_turn()
  for who in [0, 1] { current.check_out(who) }
  current.check_in(1)
  expect current.count_heads(5) fails Refusal.not_all_out

  current.check_out(1)
  current.count_heads(5)
  expect current.check_in(1) fails Refusal.not_in_turn
}

test "ending a turn early checks nobody out" {
  var current = first_turn()
  current.check_in(0)
  current.end_turn()
  expect current.turn()?.time_left == 0s and not current.is_everyone_out()

  current.pass_time(10s)
  current.end_turn()
  expect current.turn()?.time_left == -10s
}

test "an extra minute is added to the time left, and not to overtime" {
  (elapsed, time_left) = each((3m, 3m), (5m - 1us, 1m + 1us), (5m, 1m), (330s, 1m), (2h, 1m))
  var current = first_turn()
  current.check_in(0)
  current.pass_time(elapsed)
  current.add_minute()
  expect current.turn()?.time_left == time_left and current.children[0].today == elapsed
}

test "an extra minute neither starts the clock nor stops it" {
  is_ended = each(false, true)
  var current = first_turn()
  if is_ended { current.end_turn() }
  current.add_minute()
  current.pass_time(20s)
  expect current.turn()?.time_left == if is_ended { 40s } else { 6m }
}

test "an extra minute needs a turn of today's, with someone who isn't out" {
  var current = new_lesson()
  expect current.add_minute() fails NoMinute.no_turn
  current.count_heads(5)
  expect current.add_minute() fails NoMinute.no_turn

  current.call()
  for who in [0, 1] { current.check_out(who) }
  expect current.add_minute() fails NoMinute.all_out

  current.check_in(1)
  current.add_minute()
  current.expire_turn()
  expect current.add_minute() fails NoMinute.expired
}

test "a tired child is still in the water, and is still counted" {
  var current = first_turn()
  current.check_in(0)
  current.set_tired(0, true)
  expect current.children[0].place is :water and current.children_here() == 5
}

test "a child can't be marked away in place of a check-out" {
  var current = first_turn()
  current.check_in(0)
  expect current.set_away(each(0, 1), true) fails Refusal.not_out

  current.check_out(0)
  current.set_away(0, true)
  expect current.check_in(0) fails Refusal.is_away
  expect current.children_here() == 4
}

test "heads are counted again when a child leaves or arrives" {
  var current = new_lesson()
  current.count_heads(5)
  current.set_tired(0, true)
  expect current.stage is :counted

  current.set_away(0, true)
  expect current.call() fails Refusal.not_counted
  current.count_heads(4)
  current.set_away(0, false)
  expect current.call() fails Refusal.not_counted
}

test "an instructor can't leave during their own turn" {
  var current = first_turn()
  expect current.set_instructor_away(0, true) fails Refusal.is_teaching
  current.set_instructor_away(1, true)
  expect current.instructors[1].is_away
}

test "time that nobody watched counts only to the end of the turn" {
  var current = first_turn()
  current.check_in(0)
  current.catch_up(2m)
  expect current.children[0].today == 2m

  current.catch_up(24h * 7)
  current.catch_up(24h)
  expect current.children[0].today == 5m and current.children[0].place is :water

  current.catch_up(1s)
  expect current.children[0].today == 301s
}

test "a head count doesn't outlast the computer's sleep" {
  var current = new_lesson()
  current.count_heads(5)
  current.catch_up(1m)
  expect current.stage is :counted
  current.catch_up(61s)
  expect current.call() fails Refusal.not_counted
}

test "a turn's groups share the area, and a tired child's place goes to the next in the queue" {
  var current = class_of_ten(two_groups)
  expect call_next(edit current) == ["Back float, Maria: Ada Ben Elif", "Kicking, Tom: Chidi"]
  expect current.lineup() == [0, 1, 4, 2]

  current = class_of_ten(two_groups)
  current.set_tired(1, true)
  expect call_next(edit current) == ["Back float, Maria: Ada Elif", "Kicking, Tom: Chidi Femi"]
}

test "with one instructor here, a turn has one group, and a place stays empty" {
  var current = class_of_ten(two_groups)
  current.set_instructor_away(1, true)
  expect call_next(edit current) == ["Back float, Maria: Ada Ben Elif"]
}

test "two groups may have one skill, and the rota goes on from the last who was given a group" {
  var current = kickers(2)
  expect call_next(edit current) == ["Kicking, Maria: Ada Ben Chidi", "Kicking, Tom: Dara Elif"]
  expect current.set_instructor_away(each(0, 1), true) fails Refusal.is_teaching
  for is_away in [true, false] { current.set_instructor_away(2, is_away) }

  for who in current.lineup() { current.check_in(who) }
  current.pass_time(5m)
  expect call_next(edit current)
    == ["Kicking, Uma: Ada Ben Femi Greta", "Kicking, Maria: Chidi Dara"]
  expect current.lineup() == [0, 1, 5, 6, 2, 3]
}

test "a turn may be allowed more groups than there are instructors" {
  var current = kickers(each(9, Int.max_value()))
  expect call_next(edit current)
    == ["Kicking, Maria: Ada Ben Chidi", "Kicking, Tom: Dara Elif", "Kicking, Uma: Femi"]
}

test "the groups share one clock, and end or expire together" {
  var current = class_of_ten(two_groups)
  _ = call_next(edit current)
  current.check_in(2)
  current.pass_time(1m)
  current.check_in(0)
  current.pass_time(1m)
  expect current.turn()?.time_left == 3m

  is_expired = each(true, false)
  if is_expired { current.expire_turn() } else { current.end_turn() }
  expect current.turn()?.time_left == 0s
  current.pass_time(1m)
  expect [0, 2].map(who => current.children[who].today)
    == if is_expired { [1m, 2m] } else { [2m, 3m] }
}

// Few values, so that there are many ties and full groups.
type Few = Int where 0 <= it < 4

data Pupil { skill: Few, today: Few, earlier: Few, is_tired: Bool }
data Teacher { spare: Few, is_away: Bool }
data ModelGroup { leader: Int, skill: Text, members: List<Int> }

// A slow model of a call, from the rule in NOTES.md. Returns the groups and the new rota.
fn model_call(current: Lesson) -> (List<ModelGroup>, Int) {
  children = current.children
  instructors = current.instructors
  var turn = List<ModelGroup>(), rota = Int(current.rota)
  var untried = List.filled_by(children.size, at => Int(at))
  untried.retain(at => children[at].is_ready())
  while turn.sum(group => group.members.size) < current.settings.places {
    who = untried.min_by(at => (children[at].today, children[at].earlier, at)) else break
    untried.retain(at => at != who)
    if turn.find_where(
      group => group.skill == children[who].skill
        and group.members.size < instructors[group.leader].limit
    ) is some(open) {
      turn[open].members.push(who)
    } else if turn.size < current.settings.most_groups {
      from = if rota < instructors.size { rota } else { 0 }
      round = List.filled_by(instructors.size, step => (from + step) % instructors.size)
      leader = round.first_where(
        at => not instructors[at].is_away and not turn.any(group => group.leader == at)
      ) else continue
      turn.push(ModelGroup { leader, skill: children[who].skill, members: [who] })
      rota = leader + 1
    }
  }

  (turn, rota)
}

// Plays a few turns of one minute.
fn compare_with_model(pupils: [Pupil], teachers: [Teacher], settings: Settings, rota: Few) {
  children = List.filled_by(pupils.size, at => Child {
    name: "{at}",
    skill: "{pupils[at].skill}",
    is_tired: pupils[at].is_tired,
    today: 1m * pupils[at].today,
    earlier: 1m * pupils[at].earlier,
  })

  instructors = List.filled_by(teachers.size, at => Instructor {
    name: "{at}",
    limit: teachers[at].spare + 1,
    is_away: teachers[at].is_away,
  })

  var current = Lesson { settings, children, instructors, rota }
  for _ in 0..4 {
    (expected, next_rota) = model_call(current)
    if expected.is_empty() {
      expect call_next(edit current) fails groups.NoGroup
      return
    }

    expect call_next(edit current) == expected.map(group => {
      names = group.members.sorted().map(who => "{who}")
      "{group.skill}, {group.leader}: {names.join(" ")}"
    })

    expect current.lineup().map(who => Int(who))
      == expected.flat_map(group => group.members.sorted())
    expect current.rota == next_rota

    for who in current.lineup() { current.check_in(who) }
    current.pass_time(1m)
  }
}

test "calls agree with a slow model" (
  pupils: List<Pupil>,
  teachers: List<Teacher>,
  places: Limit,
  most_groups: GroupCount,
  rota: Few,
) {
  settings = Settings { places, turn_length: 1m, most_groups }
  compare_with_model(pupils.first_items(40), teachers, settings, rota)
}

// Generated lists are mostly short.
test "calls agree with a slow model in full classes" {
  var rng = random.new(1)
  for _ in 0..500 {
    pupils = List.filled_by(rng.below(20), _ => Pupil {
      skill: rng.below(4),
      today: rng.below(4),
      earlier: rng.below(2),
      is_tired: rng.below(8) == 0,
    })

    teachers =
      List.filled_by(rng.below(6), _ => Teacher { spare: rng.below(4), is_away: rng.below(5) == 0 })
    settings = Settings {
      places: rng.below(12) + 1,
      turn_length: 1m,
      most_groups: rng.below(5) + 1,
    }

    compare_with_model(pupils, teachers, settings, rng.below(4))
  }
}
