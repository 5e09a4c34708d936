import ./house { Floor }
import ./pace { Pace }
import ./sheet { Job }

type RoomName = bedroom | landing

fn reason_for_leak(rooms: House, place: Place) -> Text {
  var form = Sheet(1, Job {}, Pace {}, rooms, [])
  expect form.apply(:mark(place.id, :smoke, ""), Moment.epoch())
  reason(form).cut('.').0
}

test "leaks read alike only if their places share a name and a floor" (
  listed: List<(RoomName, Floor)>,
) {
  var rooms = House()
  for (room, floor) in listed { rooms.add(room.name, floor) }
  sentences = rooms.places.map(place => reason_for_leak(rooms, place))
  expect Set.of(sentences).size == Set.of(listed).size
}

table Spelling | room: Int | typed: Str {
  plain        | 1         | "Back bedroom"
  title_case   | 1         | "Back Bedroom"
  padded       | 1         | " BACK BEDROOM "
  accented     | 2         | "Entrée"
  capitals     | 2         | "ENTRÉE"
  accent_apart | 2         | "entre\u{301}e"
  another_word | 3         | "Entree"
}

test "a sentence gives a floor just when another floor has that room, however it's spelled" (
  listed: List<(Spelling, Floor)>,
) {
  var rooms = House()
  for (spelling, floor) in listed { rooms.add(spelling.typed, floor) }
  expected = rooms.places.map(place => {
    (spelling, floor) = listed[place.id]
    is_shared =
      listed.any(((other, its_floor)) => other.room == spelling.room and its_floor != floor)
    if is_shared { "{floor.label} {spelling.typed}" } else { "{spelling.typed}" }
  })

  for at, place in rooms.places {
    expect reason_for_leak(rooms, place) == "Smoke was seen at: {expected[at]}"
  }

  if not listed.is_empty() {
    expect reason(Sheet(1, Job {}, Pace {}, rooms, []))
      == "Not checked while there was smoke to see: {expected.join(", ")}."
  }
}
