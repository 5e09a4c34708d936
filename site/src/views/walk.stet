// Calls each stop in turn.
import icons { Icon }

import ../desk
import ../rules/house { Place }
import ../rules/logbook { Finding }
import ../rules/route
import ../rules/wording
import ./leak
import ./paper { Part }
import ./smoke_gone
import ./timer { SmokeTimer }

pub view Walk() {
  <Part title="Round {desk.form.log.rounds.size}">
    <SmokeTimer/>
    if route.called(desk.form) is some(place) {
      <Call place={place}/>
    } else {
      <button class="primary large" autofocus on.click={desk.write(:end_round)}>
        "Finish the round"
      </button>
    }
  </Part>
}

view Call(place: Place) {
  // The boxes rest for a moment after a tick, or a double tap would clear the next room unseen.
  action tick(finding: Finding) {
    skip if running

    desk.write(:mark(place.id, finding, ""))
    await sleep(800ms)
  }

  next = route.stops(desk.form).get(1)

  <div class="call" aria-live="polite" aria-atomic="true">
    <p class="caption way">
      "{place.floor.label} · {wording.stairs(route.flights_to(desk.form, place))}"
    </p>
    <p class="typed called" class.long={place.name.char_count() > 18} key={place.id}>
      {place.name}
    </p>
  </div>
  <div class="findings" class.resting={tick.running}>
    <button class="plain clear" on.click={tick(:clear)}>
      <Icon name={icons.check}/>{Finding.clear.label}
    </button>
    <button class="plain smoke" on.click={leak.ask(place.id)}>
      <Icon name={icons.cloud_fog}/>{Finding.smoke.label}
    </button>
    <button class="plain no_access" on.click={tick(:no_access)}>
      <Icon name={icons.lock}/>{Finding.no_access.label}
    </button>
  </div>
  <div class="row">
    <p class="hint next">
      if next is some(after) { "Then: {after.name}" } else { "This is the last stop." }
    </p>
    <button class="end" disabled={next is none} on.click={desk.write(:put_off(place.id))}>
      "Leave till last"
    </button>
    <button on.click={smoke_gone.ask()}>"Smoke has gone"</button>
  </div>
}
