// How earlier versions saved a child.
part of people

pub Child is Json {
  version = 2

  fn upgrade(take old: ChildV1) -> Child {
    Child {
      name: old.name,
      skill: old.skill,
      is_tired: old.readiness is :tired,
      is_away: old.readiness is :away,
      place: old.place,
      today: old.today,
      earlier: old.earlier,
      group: old.group,
      number: old.number,
    }
  }
}

// A child as they were saved when they could have only one mark.
data ChildV1 {
  name: Text,
  skill: Text,
  readiness: Readiness = :ready,
  place: Place = :bank,
  today: WaterTime = 0s,
  earlier: WaterTime = 0s,
  group: Size = 0,
  number: Size = 0,
}

type Readiness = ready | tired | away

pub ChildV1 is Json
