// The children and the instructors.

// A number of children that may be in the water together.
pub type Limit = Int where it >= 1, "must be at least 1"

pub type WaterTime = Duration where it >= 0s

// A tired child is still at the pond, and is counted. One who is away isn't.
pub type Readiness = ready | tired | away

pub data Child {
  name: Text,
  skill: Text,
  readiness: Readiness = :ready,
  today: WaterTime = 0s,
  earlier: WaterTime = 0s,  // in all the lessons before today's
}

pub data Instructor { name: Text, limit: Limit, is_here: Bool = true }
