// The later turns. They're worked out afresh by playing a copy of the lesson forward, so they
// reshuffle whenever someone tires, and follow the same rules as the real calls.
import ./groups { NoGroup }
import ./lesson { Lesson }

pub data LaterTurn { skill: Text, instructor: Text, names: List<Text> }

// Returns the next `count` turns, or none at all if no group can be formed.
pub fn later_turns(current: Lesson, count: Size) -> List<LaterTurn> {
  var future = copy current, turns = List<LaterTurn>()
  for _ in 0..count {
    {
      finish_turn(edit future)
      future.call()
    } catch e {
      if e is NoGroup(_) { break }
      panic("a forecast takes each step in order")
    }

    group = future.turn()?.groups.first() else panic("a group was just called")
    names = future.members(0).map(who => future.children[who].name)
    turns.push(LaterTurn { skill: group.skill, instructor: group.instructor.name, names })
  }

  turns
}

// Supposes that the group stays in until its time is up, apart from those who are tired.
fn finish_turn(edit future: Lesson) {
  group = future.lineup()
  for who in group {
    if future.children[who].readiness is not :ready {
      future.check_out(who)
    } else if future.children[who].place is :called {
      future.check_in(who)
    }
  }

  if future.turn() is some(turn) and turn.time_left > 0s { future.pass_time(turn.time_left) }
  for who in group { future.check_out(who) }
  future.count_heads(future.children_here())
}
