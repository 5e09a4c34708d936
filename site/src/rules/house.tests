fn names(house: House) -> List<Text> { house.places.map(place => place.name) }

fn cottage() -> House {
  var house = House()
  house.add("Hearth", :ground)
  house.add("Loft", :loft)
  house.add("Bedroom", :first)
  house
}

test "places fall in order of height, but the hearth stays first" {
  var house = cottage()
  house.add("Coal hole", :cellar)
  house.add("Hall", :ground)
  expect names(house) == ["Hearth", "Coal hole", "Hall", "Bedroom", "Loft"]
  expect house.hearth_floor() == :ground
}

test "the loft is one flight above the highest floor" {
  var house = cottage()
  expect house.level(:loft) == 2
  house.add("Attic room", :fourth)
  expect house.level(:loft) == 5
  expect house.level(:cellar) == -1
  expect House().level(:loft) == 1
}

test "a place can be renamed, moved and removed, but not left without a name" {
  var house = cottage()
  house.correct(2, :rename(" Nursery "))
  house.correct(0, :rename("  "))
  house.correct(2, :move(0))
  expect names(house) == ["Nursery", "Hearth", "Loft"]
  expect house.hearth_floor() == :first
  house.correct(0, :remove)
  expect names(house) == ["Nursery", "Loft"]
}
