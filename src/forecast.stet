// The later turns. They're worked out afresh by playing a copy of the lesson forward, so they
// reshuffle whenever someone tires, and follow the same rules as the real calls.
import ./groups { NoGroup }
import ./lesson { Lesson }

pub data LaterGroup { skill: Text, instructor: Text, names: List<Text> }
pub data LaterTurn { groups: List<LaterGroup> }

// Returns the next `count` turns, or none at all if no group can be formed.
pub fn later_turns(current: Lesson, count: Size) -> List<LaterTurn> {
  var future = copy current, turns = List<LaterTurn>()
  for _ in 0..count {
    {
      finish_turn(edit future)
      future.call()
    } catch e {
      if e is NoGroup(_) { break }
      panic("a forecast takes each step in order")
    }

    called = future.turn()?.groups else panic("a turn was just called")
    members = future.members()
    groups = List.filled_by(called.size, at => LaterGroup {
      skill: called[at].skill,
      instructor: called[at].instructor.name,
      names: members[at].map(who => future.children[who].name),
    })

    turns.push(LaterTurn { groups })
  }

  turns
}

// Supposes that the groups stay in until their time is up, apart from those who are tired.
fn finish_turn(edit future: Lesson) {
  lineup = future.lineup()
  for who in lineup {
    if not future.children[who].is_ready() {
      future.check_out(who)
    } else if future.children[who].place is :called {
      future.check_in(who)
    }
  }

  if future.turn() is some(turn) and turn.time_left > 0s { future.pass_time(turn.time_left) }
  for who in lineup { future.check_out(who) }
  future.count_heads(future.children_here())
}
