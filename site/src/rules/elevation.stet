// Lays out the drawing of a house. Distances run down from the top of the picture.
import ./house { Floor, House, Place }

pub const ridge = 74
const line_height = 25
const headroom = 34  // This leaves space for a storey's name above its places.

pub data Spot { place: Place, y: Int }
pub data Storey { key floor: Floor, top: Int, bottom: Int, spots: List<Spot> }

// Returns the storeys from the loft down, including those that the stairs only pass through.
pub fn storeys(rooms: House) -> List<Storey> {
  var drawn = List<Storey>(), top = ridge
  for floor in reverse Floor.all {
    if not is_drawn(rooms, floor) { continue }
    places = rooms.places.filter(place => place.floor == floor)
    spots = List.filled_by(places.size, at => Spot {
      place: places[at],
      y: top + headroom + at * line_height,
    })

    bottom = top + headroom + max(1, places.size) * line_height
    drawn.push(Storey { floor, top, bottom, spots })
    top = bottom
  }

  drawn
}

fn is_drawn(rooms: House, floor: Floor) -> Bool {
  match floor {
    :loft => true
    :cellar => rooms.places.any(place => place.floor == :cellar)
    else => floor.level < rooms.level(:loft)
  }
}

test "every place is drawn once, inside its own storey" (floors: List<Floor>) {
  var rooms = House()
  for floor in floors { rooms.add("Room", floor) }
  drawn = storeys(rooms)
  expect drawn.flat_map(it => it.spots.map(spot => spot.place.id)).sorted()
    == rooms.places.map(place => place.id).sorted()
  for storey in drawn {
    expect storey.spots.all(
      it => it.place.floor == storey.floor and storey.top < it.y < storey.bottom
    )
  }
}
