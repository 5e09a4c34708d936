// The foot of the sweep's copy, which stays in sight at every stage.
import icons { Icon }

import ../desk
import ./leak
import ./start_walk { StartWalkIfReady }

pub view ResultBar() {
  verdict = desk.form.verdict()
  listed = desk.form.house.places.size
  sealed = desk.form.seals.count(seal => seal.is_in_place())

  <footer>
    <StartWalkIfReady/>
    <p class="verdict {verdict.name}" role="status">{verdict.label}</p>
    <p class="typed tally">
      <span>"{listed - desk.form.unchecked().size} of {listed} checked"</span>
      if sealed > 0 { " " <mark>"{sealed.with_noun("seal", "seals")} in"</mark> }
    </p>
    <button class="note-leak" on.click={leak.ask(none)}>
      <Icon name={icons.cloud_fog}/>"Note a leak"
    </button>
  </footer>
}
