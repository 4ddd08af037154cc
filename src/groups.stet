// Chooses who goes into the water next, and with whom.
import ./people { Child, Group, Instructor, Limit, group_size }

pub type NoGroup = no_instructor | nobody_ready

// Calls the children of one turn, and returns its groups in the order that they were started.
// `leaders` are the instructors who may be given one, in the order that they're due.
pub fn form(edit children: List<Child>, leaders: [Instructor], places: Limit) -> List<Group> {
  proved require children.all(child => child.place is :bank)
  claim succeeds == (leaders.size > 0 and (old children).any(child => child.is_ready()))
  claim if fails { identical(children, old children) }
  claim only_calls(old children, children)
  claim if succeeds {
    1 <= result.size <= leaders.size
      and every at, group in result { group.instructor == leaders[at] }
  }

  claim if succeeds { has_right_sizes(children, result, places) }
  claim if succeeds { has_right_skills(children, result) }
  claim if succeeds { wastes_no_place(children, result, leaders.size, places) }
  claim if succeeds { is_fair_within_skills(children) }
  claim if succeeds { is_fair_among_skills(children, result) }

  if leaders.is_empty() { fail NoGroup.no_instructor }
  waiting = queue(children)
  if waiting.is_empty() { fail NoGroup.nobody_ready }

  var started = List<Group>(), sizes = List<Size>(), called = 0
  spec var firsts = List<Size>()
  for tried, who in waiting {
    invariant only_calls(old children, children)
    invariant sizes.size == started.size <= leaders.size and firsts.size == started.size
    invariant called == children.count(child => child.place is not :bank) and called <= places
    invariant (tried == 0) == (called == 0) and (tried == 0) == (started.size == 0)
    invariant every at, group in started {
      group.instructor == leaders[at] and 1 <= sizes[at] <= group.instructor.limit
    }

    invariant every at in 0..sizes.size { sizes[at] == group_size(children, at) }
    invariant has_right_skills(children, started)
    invariant every later in tried..waiting.size { children[waiting[later]].place is :bank }

    // Once a child has had to wait, there's no room for their skill for the rest of the call.
    invariant every sooner in 0..tried {
      if children[waiting[sooner]].place is :bank {
        started.size == leaders.size and every at, group in started {
          if group.skill == children[waiting[sooner]].skill { sizes[at] == group.instructor.limit }
        }
      }
    }

    invariant is_fair_within_skills(children)
    invariant every group, first in firsts { is_first_of(children, group, first) }

    if called == places { break }

    skill = children[who].skill
    group = find_room(started, sizes, skill) else started.size
    if group == leaders.size { continue }
    if group == started.size {
      started.push(Group { instructor: leaders[group], skill })
      sizes.push(0)
      spec firsts = firsts + [who]
    }

    children[who] = Child { ..children[who], place: :called, group }
    sizes[group] += 1
    called += 1
  }

  started
}

// Returns the position of a group for this skill that's below its instructor's limit.
fn find_room(started: [Group], sizes: [Size], skill: Text) -> Size? {
  proved require sizes.size == started.size
  claim if result is some(at) {
    at < started.size and started[at].skill == skill and sizes[at] < started[at].instructor.limit
  } else {
    every at, group in started { group.skill != skill or sizes[at] >= group.instructor.limit }
  }

  for at, group in started {
    if sizes[at] < group.instructor.limit and group.skill == skill { return at }
  }

  none
}

pub fn give_numbers(edit children: List<Child>) {
  claim is_numbered(children) and only_numbers(old children, children)

  order = positions_in_turn(children).sorted_by(at => children[at].group)
  for given, who in order {
    invariant only_numbers(old children, children)
    invariant every done in 0..given { children[order[done]].number == done + 1 }

    children[who].number = given + 1
  }
}

// Returns the positions of the turn's children, in the class list's order.
pub fn positions_in_turn(children: [Child]) -> List<Size> {
  claim result.size == children.count(child => child.place is not :bank)
  claim every at in result { at < children.size and children[at].place is not :bank }
  claim every at, child in children {
    if child.place is not :bank { result.has(at) }
  }

  claim every group: Int {
    result.count(at => children[at].group == group) == group_size(children, group)
  }

  claim every behind in 0..result.size {
    every ahead in 0..behind { result[ahead] < result[behind] }
  }

  var found = List<Size>()
  for at, child in children {
    if child.is_in_turn() { found.push(at) }
  }

  found
}

// Numbers run on from 1, group by group, and in the class list's order within each.
pub spec fn is_numbered(children: [Child]) -> Bool {
  every first, one in children {
    if one.place is not :bank {
      1 <= one.number <= children.count(child => child.place is not :bank)
        and every second, other in children {
          if other.place is not :bank
              and (one.group < other.group or (one.group == other.group and first < second)) {
            one.number < other.number
          }
        }
    }
  }
}

pub spec fn only_numbers(before: [Child], after: [Child]) -> Bool {
  after.size == before.size and every at, child in after {
    child
      == if child.place is :bank {
        before[at]
      } else {
        Child { ..before[at], number: child.number }
      }
  }
}

// Each child is as they were, or has been called to a group.
pub spec fn only_calls(before: [Child], after: [Child]) -> Bool {
  after.size == before.size and every at, child in after {
    child == before[at]
      or child == Child { ..before[at], place: :called, group: child.group, number: child.number }
  }
}

// No group is empty or over its instructor's limit, and together they fit the area.
pub spec fn has_right_sizes(children: [Child], groups: [Group], places: Int) -> Bool {
  1 <= children.count(child => child.place is not :bank) <= places
    and every at, group in groups { 1 <= group_size(children, at) <= group.instructor.limit }
}

// Everyone who's called is ready for their group's skill.
pub spec fn has_right_skills(children: [Child], groups: [Group]) -> Bool {
  every child in children {
    if child.place is not :bank {
      not (child.is_tired or child.is_away)
        and child.group < groups.size
        and child.skill == groups[child.group].skill
    }
  }
}

// A ready child is left on the bank only if the area is full, or if no more groups can be started
// and those for their skill are all full.
pub spec fn wastes_no_place(
  children: [Child],
  groups: [Group],
  most_groups: Int,
  places: Int,
) -> Bool {
  children.count(child => child.place is not :bank) == places or every child in children {
    if is_left(child) {
      groups.size == most_groups and every at, group in groups {
        if group.skill == child.skill { group_size(children, at) == group.instructor.limit }
      }
    }
  }
}

// Everyone who's called goes before anyone who's ready for the same skill and left on the bank.
pub spec fn is_fair_within_skills(children: [Child]) -> Bool {
  every chosen, one in children {
    every left, other in children {
      if one.place is not :bank and is_left(other) and other.skill == one.skill {
        goes_before(children, chosen, left)
      }
    }
  }
}

// No skill is passed over: each group has a child who goes before everyone who's left on the bank
// or in a later group.
pub spec fn is_fair_among_skills(children: [Child], groups: [Group]) -> Bool {
  every group in 0..groups.size {
    any first in 0..children.size { is_first_of(children, group, first) }
  }
}

pub spec fn is_first_of(children: [Child], group: Int, first: Int) -> Bool {
  children.get(first) is some(one)
    and one.place is not :bank
    and one.group == group
    and every at, other in children {
      if at != first and (is_left(other) or (other.place is not :bank and other.group >= group)) {
        goes_before(children, first, at)
      }
    }
}

spec fn is_left(child: Child) -> Bool {
  not (child.is_tired or child.is_away) and child.place is :bank
}

// Less water time today goes first, then less in earlier lessons, and then the class list's order.
pub spec fn goes_before(children: [Child], first: Int, second: Int) -> Bool {
  a = children.get(first) else return false
  b = children.get(second) else return false
  if a.today != b.today { return a.today < b.today }
  if a.earlier != b.earlier { a.earlier < b.earlier } else { first < second }
}

// Returns the positions of the children who are ready, with the least water time first. The sort is
// stable, so the class list's order breaks the last ties.
fn queue(children: [Child]) -> List<Size> {
  claim every at in result { at < children.size and children[at].is_ready() }
  claim every at in 0..children.size {
    if children[at].is_ready() { result.has(at) }
  }

  claim every ahead in 0..result.size {
    every behind in ahead + 1..result.size { goes_before(children, result[ahead], result[behind]) }
  }

  var waiting = List<Size>()
  for at, child in children {
    invariant every later in 0..waiting.size {
      waiting[later] < at and every sooner in 0..later { waiting[sooner] < waiting[later] }
    }

    if child.is_ready() { waiting.push(at) }
  }

  waiting.sorted_by(at => (children[at].today, children[at].earlier))
}

// Returns the positions of the instructors who are here, going once round the list from `rota`.
pub fn on_duty(instructors: [Instructor], rota: Size) -> List<Size> {
  claim result.size == instructors.count(one => not one.is_away)
  claim every at in result { at < instructors.size and not instructors[at].is_away }
  claim every at, one in instructors {
    if not one.is_away { result.has(at) }
  }

  claim every behind in 0..result.size {
    every ahead in 0..behind { is_due_sooner(rota, result[ahead], result[behind]) }
  }

  var due = List<Size>(), passed = List<Size>()
  for at, one in instructors {
    if one.is_away { continue }
    if at >= rota { due.push(at) } else { passed.push(at) }
  }

  due + passed
}

// Going round the list from `rota`, `first` is reached before `second`.
spec fn is_due_sooner(rota: Int, first: Int, second: Int) -> Bool {
  if (first >= rota) == (second >= rota) { first < second } else { first >= rota }
}
