// Start the walk, which is in one of two places. While it's held, it's below the seals, with the
// reasons. Once it can be pressed, it's at the foot of the sheet, which is always in sight.
import ../desk
import ./walk

const label = "Start the walk"

live is_ready = desk.form.allows(:start_walk)

pub view StartWalkIfHeld() {
  awaited = desk.form.seals_awaited().map(seal => seal.name)

  if not @is_ready { <button class="primary large" disabled>{label}</button> }
  if not awaited.is_empty() {
    <p class="notice held">
      "The walk is waiting for these to be fitted or left open: {awaited.join(", ")}."
    </p>
  }
  if not desk.form.has_seal_in_place() {
    <p class="hint held">"The walk needs at least one seal in place."</p>
  }
}

pub view StartWalkIfReady() {
  if @is_ready {
    <button class="primary large start-walk" on.click={walk.start()}>{label}</button>
  }
}
