import ./house { Floor }
import ./pace { Pace }
import ./sheet { Job }

type RoomName = bedroom | landing

fn reason_for_leak(rooms: House, place: Place) -> Text {
  var form = Sheet(1, Job {}, Pace {}, rooms, [])
  expect form.apply(:mark(place.id, :smoke, ""), Moment.epoch())
  reason(form).cut('.').0
}

test "leaks read alike only if their places share a name and a floor" (
  listed: List<(RoomName, Floor)>,
) {
  var rooms = House()
  for (room, floor) in listed { rooms.add(room.name, floor) }
  sentences = rooms.places.map(place => reason_for_leak(rooms, place))
  expect Set.of(sentences).size == Set.of(listed).size
}
