// Chooses who goes into the water next, and with whom.
import ./people { Child, Instructor, Limit }

// `instructor` and `members` are positions in the lists of instructors and children.
pub data Group { instructor: Size, skill: Text, members: List<Size> }

pub type NoGroup = no_instructor | nobody_ready

// The ready child with the least water time decides the skill, and the group is filled from the
// others who need it. `rota` is the position of the instructor whose turn it is.
pub fn next(children: [Child], instructors: [Instructor], rota: Size, places: Limit) -> Group {
  claim succeeds
    == (instructors.any(one => one.is_here) and children.any(child => child.readiness is :ready))
  claim if succeeds {
    result.instructor < instructors.size
      and instructors[result.instructor].is_here
      and 1 <= result.members.size <= min(instructors[result.instructor].limit, places)
  }

  claim if succeeds { is_next_in_rota(instructors, rota, result.instructor) }
  claim if succeeds { result.members.all_distinct(member => member) }
  claim if succeeds {
    every member in result.members {
      member < children.size and is_ready_for(children[member], result.skill)
    }
  }

  // A child is left on the bank only if the group is full, and never for one who has had more time.
  claim if succeeds {
    every left in 0..children.size {
      if is_ready_for(children[left], result.skill) and not result.members.has(left) {
        result.members.size == min(instructors[result.instructor].limit, places)
          and every member in result.members { goes_before(children, member, left) }
      }
    }
  }

  // No skill is passed over: the group has a child who has had no more time than anyone ready.
  claim if succeeds {
    every at, child in children {
      if child.readiness is :ready and at != result.members[0] {
        goes_before(children, result.members[0], at)
      }
    }
  }

  instructor = next_instructor(instructors, rota) else fail NoGroup.no_instructor
  first = queue(children, none).first() else fail NoGroup.nobody_ready
  skill = children[first].skill
  var members = queue(children, skill)
  members.truncate(min(instructors[instructor].limit, places))
  Group { instructor, skill, members }
}

pub spec fn is_ready_for(child: Child, skill: Text) -> Bool {
  child.readiness is :ready and child.skill == skill
}

// Less water time today goes first, then less in earlier lessons, and then the class list's order.
pub spec fn goes_before(children: [Child], first: Int, second: Int) -> Bool {
  a = children.get(first) else return false
  b = children.get(second) else return false
  if a.today != b.today { return a.today < b.today }
  if a.earlier != b.earlier { a.earlier < b.earlier } else { first < second }
}

// Going round the list from `rota`, nobody who is here comes before `leader`.
pub spec fn is_next_in_rota(instructors: [Instructor], rota: Int, leader: Int) -> Bool {
  every at, one in instructors {
    is_passed_over = if rota <= leader { rota <= at < leader } else { at >= rota or at < leader }
    not (is_passed_over and one.is_here)
  }
}

// Returns the positions of the children who are ready for this skill, or for any if it's none, with
// the least water time first. The sort is stable, so the class list's order breaks the last ties.
fn queue(children: [Child], skill: Text?) -> List<Size> {
  claim every at in result { at < children.size and is_waiting(children[at], skill) }
  claim every at in 0..children.size {
    if is_waiting(children[at], skill) { result.has(at) }
  }

  claim every ahead in 0..result.size {
    every behind in ahead + 1..result.size { goes_before(children, result[ahead], result[behind]) }
  }

  var waiting = List<Size>()
  for at, child in children {
    invariant every later in 0..waiting.size {
      waiting[later] < at and every sooner in 0..later { waiting[sooner] < waiting[later] }
    }

    if is_waiting(child, skill) { waiting.push(at) }
  }

  waiting.sorted_by(at => (children[at].today, children[at].earlier))
}

fn is_waiting(child: Child, skill: Text?) -> Bool {
  child.readiness is :ready and (skill is none or skill == child.skill)
}

fn next_instructor(instructors: [Instructor], rota: Size) -> Size? {
  for at in rota..instructors.size {
    if instructors[at].is_here { return at }
  }

  instructors.find_where(one => one.is_here)
}
