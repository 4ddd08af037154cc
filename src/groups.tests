import ./people { Readiness, WaterTime }

fn child(skill: Str, today: WaterTime = 0s, earlier: WaterTime = 0s) -> Child {
  Child { name: "", skill, today, earlier }
}

fn instructor(limit: Limit, is_here: Bool = true) -> Instructor {
  Instructor { name: "", limit, is_here }
}

test "the child with the least time decides the skill, and the next least join them" {
  children = [child("kick", 9m), child("float", 2m), child("kick", 1m), child("kick", 5m)]
  expect next(children, [instructor(2)], 0, 4)
    == Group { instructor: 0, skill: "kick", members: [2, 3] }
}

test "earlier lessons break a tie, and then the class list's order" {
  children = [child("kick", 0s, 20m), child("kick"), child("kick", 1s), child("kick")]
  expect next(children, [instructor(4)], 0, 4).members == [1, 3, 0, 2]
}

test "the area limits a group too" {
  expect next([child("a"), child("a"), child("a")], [instructor(3)], 0, 2).members == [0, 1]
}

test "a child who is tired or away is passed over" {
  missing = Child { ..child("kick"), readiness: each(Readiness.tired, Readiness.away) }
  expect next([missing, child("kick", 5m)], [instructor(2)], 0, 2).members == [1]
  expect next([missing], [instructor(2)], 0, 2) fails NoGroup.nobody_ready
}

test "the rota goes round the instructors who are here" {
  instructors = [instructor(1), instructor(1, false), instructor(1)]
  expect [0, 1, 2, 3].map(rota => next_instructor(instructors, rota) else panic("two are here"))
    == [0, 2, 2, 0]
  expect next([child("kick")], [instructor(1, false)], 0, 2) fails NoGroup.no_instructor
}

test "empty lists make no group" {
  expect next([], [instructor(1)], 0, 1) fails NoGroup.nobody_ready
  expect next([child("kick")], [], 0, 1) fails NoGroup.no_instructor
}
