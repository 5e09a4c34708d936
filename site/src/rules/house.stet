// The places that a flue passes, in the order that the sweep walks them from the hearth.
import json { Json }
import unicode

pub table Floor | label: Str     | level: Int {
  cellar        | "Cellar"       | -1
  ground        | "Ground floor" | 0
  first         | "First floor"  | 1
  second        | "Second floor" | 2
  third         | "Third floor"  | 3
  fourth        | "Fourth floor" | 4
  fifth         | "Fifth floor"  | 5
  sixth         | "Sixth floor"  | 6
  loft          | "Loft"         | 1  // This is the least that it can be. See `House.level`.
}

// Each floor is one flight above the one before it.
claim every floor: Floor {
  floor == :loft or floor.level == Int(floor) - Int(Floor.ground)
}

pub table Direction | label: Str {
  hearth_up         | "Hearth up"
  top_down          | "Top down"
}

// Puts places that are in their listed order in the order that they're walked.
pub fn Direction.order(self, take places: List<Place>) -> List<Place> {
  claim result == if self == :top_down { (old places).reversed() } else { old places }

  if self == :top_down { places.reverse() }
  places
}

pub data Place { key id: Int, name: Text, floor: Floor }

// Whether this is the place that the sweep means, whatever capitals and outer spaces he typed.
pub fn Place.matches(self, name: Str, floor: Floor) -> Bool {
  @floor == floor and unicode.name_key(@name) == unicode.name_key(name)
}

pub fn highest_floor(places: [Place]) -> Floor {
  claim every place in places { Int(place.floor) <= Int(result) }
  claim places.is_empty() or any place in places { place.floor == result }

  places.max_by(place => Int(place.floor))?.floor else :ground
}

// The first place is the hearth.
pub type House { pub readonly places: List<Place> = [], pub readonly next_id: Int = 0 }
  // No two places share an id, so a mark for one can never count for another.
  claim every place in @places { place.id < @next_id }
  // allow(slow-guard): A house has a few dozen places at most.
  claim every later in 0..@places.size {
    every earlier in 0..later { @places[earlier].id != @places[later].id }
  }

pub House is Json

pub fn House.new() -> House { House {} }

pub fn House.has(self, id: Int) -> Bool {
  claim result == any place in @places { place.id == id }

  @places.any(place => place.id == id)
}

pub fn House.place(self, id: Int) -> Place? { @places.first_where(place => place.id == id) }

// Returns how many flights of stairs a floor is above the ground. The loft is one flight above
// the highest other floor that's listed.
pub fn House.level(self, floor: Floor) -> Int {
  spec others = @places.filter(place => place.floor != :loft)
  claim if floor == :loft {
    result >= 1
      and every place in others { place.floor.level < result }
      and (result == 1 or any place in others { place.floor.level + 1 == result })
  } else {
    result == floor.level
  }

  if floor != :loft { return floor.level }
  var level = floor.level
  for place in @places {
    if place.floor != :loft { level = max(level, place.floor.level + 1) }
  }

  level
}

pub fn House.hearth_floor(self) -> Floor { @places.first()?.floor else :ground }

// Adds a place after the last one that's no higher, but never in front of the hearth.
pub fn House.add(edit self, name: Str, floor: Floor) {
  claim @places.has(Place { id: old @next_id, name, floor })
  claim every place in old @places { @places.has(place) }

  after = @places.find_last_where(place => Int(place.floor) <= Int(floor)) else 0
  @places.insert(min(after + 1, @places.size), Place { id: @next_id, name, floor })
  @next_id += 1
}

// Returns the id of the first place that matches, and adds one if none does.
pub fn House.find_or_add(edit self, name: Str, floor: Floor) -> Int {
  if @places.first_where(place => place.matches(name, floor)) is some(listed) { return listed.id }
  @add(name, floor)
  @next_id - 1
}

// A change to a place that's already listed. `move` gives its new position in the list.
pub type Correction = rename(Text) | set_floor(Floor) | move(Size) | remove

pub fn House.correct(edit self, id: Int, correction: Correction) {
  claim every place in old @places { place.id == id or @places.has(place) }

  at = @places.find_where(place => place.id == id) else return
  match correction {
    :rename(name) => if not name.is_blank() { @places[at].name = name.trim() }
    :set_floor(floor) => @places[at].floor = floor
    :move(to) => {
      place = @places.remove(at)
      @places.insert(min(to, @places.size), place)
    }
    :remove => _ = @places.remove(at)
  }
}
