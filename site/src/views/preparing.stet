// The three stages that come before a walk.
import ../desk
import ../questions
import ../rules/pace { clock_text }
import ../rules/route
import ./direction_choice { DirectionChoice }
import ./paper { Part }
import ./seal_list { SealList }
import ./start_walk { StartWalkIfHeld }
import ./time_field { RefusedTimes }
import ./timer { SmokeTimer, Timer }

pub view Warming() {
  whole = desk.form.pace.warming

  <Part title="Warm the flue">
    <Timer label="Warming left" left={whole - desk.form.seconds_warmed(desk.now)} whole={whole}/>
    <p class="lead">"Shut the doors and windows, and warm the flue until it draws."</p>
    if desk.form.has_seal_in_place() {
      <p class="notice smoke">"The flue is still sealed. Open it before you put any heat in."</p>
    }
    <button class="primary large" on.click={desk.write(:stop_warming)}>"It's warm enough"</button>
    <button class="ghost" on.click={desk.write(:stand_down)}>"Go back"</button>
  </Part>
  if desk.form.seals.any(seal => seal.was_fitted()) { <SealList/> }
}

pub view Lighting() {
  <Part title="Light the smoke">
    <p class="lead">
      "Have your seals to hand, and light the pellets in the hearth. "
      "Your {clock_text(desk.form.pace.smoke)} of smoke starts when you press, and can't be paused."
    </p>
    if desk.form.has_seal_in_place() {
      <p class="notice smoke">"The flue is still sealed. Open it before you light the smoke."</p>
    }
    // A time can stand refused here if another tab began the warming.
    <button class="primary large" disabled={time_field.is_holding} on.click={desk.write(:light)}>
      "Smoke is lit"
    </button>
    <RefusedTimes/>
    <button class="ghost" on.click={desk.write(:stand_down)}>"Go back"</button>
  </Part>
  if desk.form.seals.any(seal => seal.was_fitted()) { <SealList/> }
}

pub view Sealing() {
  <Part title="Seal the flue">
    <SmokeTimer/>
    <p class="hint sealing-left">
      "That includes {clock_text(route.sealing_left(desk.form, desk.now))} more for sealing."
    </p>
    <p class="lead">
      "Seal the bottom, and then the top once smoke shows there. "
      "Tick each as you fit it, or say why it's left open."
    </p>
  </Part>
  <SealList/>
  <div class="stack">
    <DirectionChoice/>
    <StartWalkIfHeld/>
    <div class="row ways-out">
      <button class="ghost" on.click={questions.false_start()}>"False start"</button>
      <button class="ghost" on.click={questions.smoke_has_gone()}>"Smoke has gone"</button>
    </div>
  </div>
}
