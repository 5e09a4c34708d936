// The sentences that depend on the state of a sheet.
import ./house { Place }
import ./logbook { Logbook, Mark }
import ./pace { clock_text }
import ./sheet { Sheet }

pub fn stairs(flights: Int) -> Text {
  if flights == 0 { return "No stairs" }
  "{if flights > 0 { "Up" } else { "Down" }} {flights.abs().with_noun("flight", "flights")}"
}

// Says where a mark fell in its round's smoke.
pub fn timing(log: Logbook, mark: Mark) -> Text {
  if mark.round is some(index) and log.rounds.get(index) is some(round) {
    return "Round {index + 1}, {clock_text((mark.at - round.lit_at).seconds())} after lighting"
  }

  "Outside a timed round"
}

pub fn reason(form: Sheet) -> Text {
  missed = form.unchecked()
  not_checked = "Not checked while there was smoke to see: {names(missed)}."
  match form.verdict() {
    :passed =>
      "Every listed place was checked while there was smoke in the flue, and none was seen to leak."
    :incomplete => if missed.is_empty() { "No places have been listed." } else { not_checked }
    :failed => {
      leaking = form.house.places.filter(place => form.log.has(place.id, :smoke))
      advice = "Smoke was seen at: {names(leaking)}. Don't use this flue until it has been repaired and tested again."
      if missed.is_empty() { advice } else { "{advice} {not_checked}" }
    }
  }
}

pub fn names(places: [Place]) -> Text { places.map(place => place.name).join(", ") }
