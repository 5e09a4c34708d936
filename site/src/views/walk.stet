// Calls each stop in turn.
import icons { Icon }

import ../desk
import ../questions
import ../rules/house { Place }
import ../rules/logbook { Finding }
import ../rules/route
import ../rules/sheet { Step }
import ../rules/wording
import ./leak
import ./paper { Part }
import ./timer { SmokeTimer }

// The answers rest for a moment after a press that calls a stop, or a double tap would answer that
// stop unseen.
action rest() {
  restart if running

  await sleep(800ms)
}

pub fn start() {
  desk.write(:start_walk)
  rest()
}

fn answer(step: Step) {
  if rest.running { return }
  desk.write(step)
  rest()
}

pub view Walk() {
  <Part title="Round {desk.form.log.latest_number()}">
    <SmokeTimer/>
    if route.called(desk.form) is some(place) {
      <Call place={place}/>
    } else {
      <button class="primary large" autofocus on.click={desk.write(:end_round)}>
        "Finish the round"
      </button>
    }
  </Part>
}

view Call(place: Place) {
  fn tick(finding: Finding) { answer(:mark(place.id, finding, "")) }

  next = route.stops(desk.form).get(1)

  <div class="call" aria-live="polite" aria-atomic="true">
    <p class="caption way">
      "{place.floor.label} · {wording.stairs(route.flights_to(desk.form, place))}"
    </p>
    <p class="typed called" class.long={place.name.char_count() > 18} key={place.id}>
      {place.name}
    </p>
  </div>
  <div class="findings" class.resting={rest.running}>
    <button class="plain clear" on.click={tick(:clear)}>
      <Icon name={icons.check}/>{Finding.clear.label}
    </button>
    <button class="plain smoke" on.click={leak.ask(place.id)}>
      <Icon name={icons.cloud_fog}/>{Finding.smoke.label}
    </button>
    <button class="plain no_access" on.click={tick(:no_access)}>
      <Icon name={icons.lock}/>{Finding.no_access.label}
    </button>
  </div>
  <div class="row">
    <p class="hint next">
      if next is some(after) { "Then: {after.name}" } else { "This is the last stop." }
    </p>
    <button
      class="end"
      class.resting={rest.running}
      disabled={next is none}
      on.click={answer(:put_off(place.id))}
    >
      "Leave till last"
    </button>
    <button on.click={questions.smoke_has_gone()}>"Smoke has gone"</button>
  </div>
}
