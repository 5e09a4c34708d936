// The foot of the sweep's copy, which stays in sight at every stage.
import icons { Icon }

import ../desk
import ./leak
import ./walk

pub view ResultBar() {
  verdict = desk.form.verdict()
  listed = desk.form.house.places.size
  sealed = desk.form.seals.count(seal => seal.is_in_place())

  <footer>
    if desk.form.allows(:start_walk) {
      <button class="primary large start-walk" on.click={walk.start()}>"Start the walk"</button>
    }
    <p class="verdict {verdict.name}" role="status">{verdict.label}</p>
    <p class="typed tally">
      <span>"{listed - desk.form.unchecked().size} of {listed} checked"</span>
      if sealed > 0 { " " <mark>"{sealed.with_noun("seal", "seals")} in"</mark> }
    </p>
    <button class="note-leak" on.click={leak.ask(none)}>
      <Icon name={icons.cloud_fog}/>"Note a leak"
    </button>
  </footer>
}
