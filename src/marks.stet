// Marks by name. A lesson keeps the marks of its own children and instructors on them, so this
// shape is just for those who are off the lists, and for moving marks to a list that was edited.
import json { Json }
import ./lesson { Lesson }
import ./people { Child, Instructor, name_key }

// Each list has the `name_key` of those who have that mark.
pub data Marks { tired: List<Text> = [], away: List<Text> = [], away_instructors: List<Text> = [] }

pub Marks is Json

// Returns these marks together with the lesson's. The lesson decides for anyone who's in it, since
// an older logbook may have a mark of theirs that has been taken back.
pub fn Marks.collect(self, current: Lesson) -> Marks {
  proved require current.children.all_distinct(child => name_key(child.name))
  claim every child in current.children {
    result.tired.has(name_key(child.name)) == child.is_tired
      and result.away.has(name_key(child.name)) == child.is_away
  }

  claim if current.instructors.all_distinct(one => name_key(one.name)) {
    every one in current.instructors {
      result.away_instructors.has(name_key(one.name)) == one.is_away
    }
  }

  var all = copy self
  for child in current.children {
    key = name_key(child.name)
    set_mark(edit all.tired, key, child.is_tired)
    set_mark(edit all.away, key, child.is_away)
  }

  for one in current.instructors {
    set_mark(edit all.away_instructors, name_key(one.name), one.is_away)
  }

  all
}

// Gives each child and instructor their marks, and returns those of everyone else.
pub fn Marks.hand_out(
  self,
  edit children: List<Child>,
  edit instructors: List<Instructor>,
) -> Marks {
  claim children.size == (old children).size and lesson.keeps_limits(old instructors, instructors)
  claim every at, child in children {
    child == Child {
      ..(old children)[at],
      is_tired: @tired.has(name_key(child.name)),
      is_away: @away.has(name_key(child.name)),
    }
  }

  claim every one in instructors { one.is_away == @away_instructors.has(name_key(one.name)) }

  var others = copy self
  for edit child in children {
    key = name_key(child.name)
    (child.is_tired, child.is_away) = (@tired.has(key), @away.has(key))
    if child.is_tired { set_mark(edit others.tired, key, false) }
    if child.is_away { set_mark(edit others.away, key, false) }
  }

  for edit one in instructors {
    key = name_key(one.name)
    one.is_away = @away_instructors.has(key)
    if one.is_away { set_mark(edit others.away_instructors, key, false) }
  }

  others
}

fn set_mark(edit marked: List<Text>, key: Text, is_marked: Bool) {
  marked.retain(other => other != key)
  if is_marked { marked.push(key) }
}
