// The sentences that depend on the state of a sheet.
import unicode

import ./house { House, Place }
import ./logbook { Logbook, Mark, number_of }
import ./pace { clock_text }
import ./route
import ./sheet { Sheet }

pub fn stairs(flights: Int) -> Text {
  if flights == 0 { return "No stairs" }
  "{if flights > 0 { "Up" } else { "Down" }} {flights.abs().with_noun("flight", "flights")}"
}

// Says where a mark fell in its round's smoke.
pub fn timing(log: Logbook, mark: Mark) -> Text {
  if mark.round_index is some(index) and log.rounds.get(index) is some(round) {
    return "Round {number_of(index)}, {clock_text((mark.at - round.lit_at).seconds())} after lighting"
  }

  "Outside a timed round"
}

// Says which way a round was walked, and how the flue was sealed for it.
pub fn walk_of(form: Sheet, round_index: Int) -> Text {
  if form.stage is :sealing and round_index == form.log.latest_index() {
    return "Its walk hasn't started."
  }

  round = form.log.rounds[round_index]
  match round.sealing {
    :not_walked => "It ended during sealing, and wasn't walked."
    :unrecorded => "{round.direction.label}. Its seals weren't recorded."
    :walked(openings) => {
      in_place = openings.filter(it => it.why_open is none).map(it => it.name)
      left_open = openings.filter_map(it => it.why_open.map(why => "{it.name} ({why.label})"))
      sealed = "{round.direction.label}. Seals in place: {in_place.join(", ")}."
      if left_open.is_empty() { sealed } else { "{sealed} Left open: {left_open.join(", ")}." }
    }
  }
}

pub fn reason(form: Sheet) -> Text {
  caveats = form.log.caveats()
    .map(it => " {it.name} was left open in round {number_of(it.round_index)} ({it.reason.label}).")
  grounds(form) + caveats.join("")
}

fn grounds(form: Sheet) -> Text {
  missed = form.unchecked()
  not_checked = "Not checked while there was smoke to see: {names(form.house, missed)}."
  match form.verdict() {
    :passed =>
      "Every listed place was checked while there was smoke in the flue, and none was seen to leak."
    :incomplete => if missed.is_empty() { "No places have been listed." } else { not_checked }
    :failed => {
      leaking = form.house.places.filter(place => form.log.has(place.id, :smoke))
      advice = "Smoke was seen at: {names(form.house, leaking)}. Don't use this flue until it has been repaired and tested again."
      if missed.is_empty() { advice } else { "{advice} {not_checked}" }
    }
  }
}

// A name that's listed on more than one floor, as Bedroom may be, is given with its floor.
pub fn full_name(rooms: House, place: Place) -> Text {
  // The customer is never left to guess the floor, if Note a leak would take this name for a place
  // on another.
  claim every other in rooms.places {
    if other.floor != place.floor and other.matches(place.name, other.floor) {
      result == "{place.floor.label} {place.name}"
    }
  }

  key = unicode.name_key(place.name)
  is_shared =
    rooms.places.any(other => other.floor != place.floor and unicode.name_key(other.name) == key)
  if is_shared { "{place.floor.label} {place.name}" } else { place.name }
}

fn names(rooms: House, places: [Place]) -> Text {
  places.map(place => full_name(rooms, place)).join(", ")
}

// Returns what's said aloud at this point of the test, for a sweep whose hands are full.
pub fn call(form: Sheet) -> Text? {
  if route.called(form) is some(place) {
    return "{place.name}. {stairs(route.flights_to(form, place))}."
  }

  match form.stage {
    :warming(_) => "Warm the flue."
    :lighting(_) => "Light the smoke."
    :sealing => "Seal the flue."
    :walking => "That was the last stop."
    :review => "The round is over."
    :planning | :closed(_) => none
  }
}
