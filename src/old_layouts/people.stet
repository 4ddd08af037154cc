// How earlier versions saved a child and an instructor.
part of people

pub Child is Json {
  version = 2

  fn upgrade(take old: ChildV1) -> Child {
    Child {
      name: old.name,
      skill: old.skill,
      is_tired: old.readiness is :tired,
      is_away: old.readiness is :away,
      place: old.place,
      today: old.today,
      earlier: old.earlier,
      group: old.group,
      number: old.number,
    }
  }
}

// A child as they were saved when they could have only one mark.
data ChildV1 {
  name: Text,
  skill: Text,
  readiness: Readiness = :ready,
  place: Place = :bank,
  today: WaterTime = 0s,
  earlier: WaterTime = 0s,
  group: Size = 0,
  number: Size = 0,
}

type Readiness = ready | tired | away

pub ChildV1 is Json

// An instructor is still saved with `is_here`, so that the file's layout needn't change.
pub Instructor is StandIn {
  fn stand_in(self) -> SavedInstructor {
    SavedInstructor { name: @name, limit: @limit, is_here: not @is_away }
  }

  fn from_stand_in(take saved: SavedInstructor) -> Instructor? {
    Instructor { name: saved.name, limit: saved.limit, is_away: not saved.is_here }
  }
}

data SavedInstructor { name: Text, limit: Limit, is_here: Bool = true }

pub SavedInstructor is Json
