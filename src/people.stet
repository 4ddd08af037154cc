// The children, the instructors and the groups that they form.
part old_layouts/people

import json { Json }
import time
import unicode

// A number of children that may be in the water together.
pub type Limit = Int where it >= 1, "must be at least 1"

pub type WaterTime = time.Seconds where it >= 0s

// A child who's in the turn goes from `called` to `water` to `out`. At its head count they leave
// it, and go back to `bank`.
pub type Place = bank | called | water | out

// This is saved. Its version, and those before it, are in old_layouts/people.stet.
pub data Child {
  name: Text,
  skill: Text,
  is_tired: Bool = false,  // They aren't called, but are still counted.
  is_away: Bool = false,   // They're neither called nor counted.
  place: Place = :bank,
  today: WaterTime = 0s,
  earlier: WaterTime = 0s,  // in all the lessons before today's
  group: Size = 0,          // a position among the turn's groups, unless they're on the bank
  number: Size = 0,         // what they were called as, from 1, unless they're on the bank
}

pub fn Child.is_ready(self) -> Bool { not @is_tired and not @is_away }

pub fn Child.is_in_turn(self) -> Bool { @place is not :bank }

pub fn Child.is_member_of(self, group: Int) -> Bool { @place is not :bank and @group == group }

// A child who was called may have gone in unseen, so they have to be checked out too.
pub fn Child.needs_check_out(self) -> Bool { @place is :called | :water }

// This is saved in its old layout, by old_layouts/people.stet.
pub data Instructor { name: Text, limit: Limit, is_away: Bool = false }

// This is as it was at the call, however the lists have been edited since. Each child records which
// group they're in, so nobody can be in two.
pub data Group { instructor: Instructor, skill: Text }

pub spec fn group_size(children: [Child], group: Int) -> Int {
  children.count(child => child.place is not :bank and child.group == group)
}

// Names, or skills, are the same if they differ only in capitals, spacing, invisible characters or
// how an accent was typed.
pub fn name_key(name: Str) -> Text {
  var visible = ""
  for char in name.chars {
    if not unicode.is_default_ignorable(char) { visible.push_char(char) }
  }

  unicode.name_key(unicode.words(visible).join(" "))
}

pub fn is_same_name(first: Str, second: Str) -> Bool { name_key(first) == name_key(second) }

pub fn has_distinct_names(children: [Child]) -> Bool {
  claim result == children.all_distinct(child => name_key(child.name))

  Set.of(children.map(child => name_key(child.name))).size == children.size
}

// A class as it's read from its list: nobody is there twice, and nobody has a history yet.
pub spec fn is_fresh_class(children: [Child]) -> Bool {
  children.all_distinct(child => name_key(child.name))
    and every child in children { child == Child { name: child.name, skill: child.skill } }
}
