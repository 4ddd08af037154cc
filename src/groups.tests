import ./people { WaterTime }

fn child(skill: Str, today: WaterTime = 0s, earlier: WaterTime = 0s) -> Child {
  Child { name: "", skill, today, earlier }
}

fn instructor(limit: Limit, is_away: Bool = false) -> Instructor {
  Instructor { name: "", limit, is_away }
}

// Returns the skill and the children's positions of each group, given its instructor's limit.
fn formed(take children: List<Child>, limits: [Limit], places: Limit) -> List<Text> {
  started = form(edit children, limits.map(limit => instructor(limit)), places)
  List.filled_by(started.size, group => {
    var line = copy started[group].skill
    for at, one in children {
      if one.is_member_of(group) { line.add(" {at}") }
    }

    line
  })
}

test "the child with the least time decides the skill, and the next least join them" {
  children = [child("kick", 9m), child("float", 2m), child("kick", 1m), child("kick", 5m)]
  expect formed(children, [2], 4) == ["kick 2 3"]
}

test "earlier lessons break a tie, and then the class list's order" {
  children = [child("kick", 0s, 20m), child("kick"), child("kick", 1s), child("kick")]
  expect formed(children, [1, 1, 1, 1], 4) == ["kick 1", "kick 3", "kick 0", "kick 2"]
}

test "the area limits a group too" {
  expect formed([child("a"), child("a"), child("a")], [3], 2) == ["a 0 1"]
}

test "a child who has to wait doesn't hold up those behind them" {
  children = [child("a"), child("b"), child("c"), child("a"), child("b")]
  expect formed(children, [1, 2], 9) == ["a 0", "b 1 4"]
}

test "a child who is tired or away is passed over" {
  (is_tired, is_away) = each((true, false), (false, true), (true, true))
  missing = Child { ..child("kick"), is_tired, is_away }
  expect formed([missing, child("kick", 5m)], [2], 2) == ["kick 1"]
  expect formed([missing], [2], 2) fails NoGroup.nobody_ready
}

test "the rota goes round the instructors who are here" {
  instructors = [instructor(1), instructor(1, true), instructor(1)]
  expect [0, 1, 2, 3].map(rota => on_duty(instructors, rota)) == [[0, 2], [2, 0], [2, 0], [0, 2]]
  expect on_duty([instructor(1, true)], 0).is_empty()
}

test "empty lists make no group" {
  expect formed([], [1], 1) fails NoGroup.nobody_ready
  expect formed([child("kick")], [], 1) fails NoGroup.no_instructor
}
