// The sentences that depend on the state of a sheet.

pub fn stairs(flights: Int) -> Text {
  if flights == 0 { return "No stairs" }
  "{if flights > 0 { "Up" } else { "Down" }} {flights.abs().with_noun("flight", "flights")}"
}
