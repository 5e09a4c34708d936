// The filled form, as the customer keeps it.
import icons { Icon }
import locale

import ../rules/logbook { number_of }
import ../rules/pace { clock_text }
import ../rules/sheet { Sheet }
import ../rules/wording
import ./drawing { Drawing }
import ./findings { Findings, Outcome }
import ./paper { Part }

pub view CustomerCopy(form: Sheet, now: Moment) {
  <div class="record">
    if not form.is_closed() {
      <p class="notice incomplete">
        "Draft. This sheet hasn't been closed, so it isn't a record yet."
      </p>
    }
    <dl class="boxes">
      <Fact label="Customer" text={form.job.customer}/>
      <Fact label="Address" text={form.job.address}/>
      <Fact label="Flue tested" text={form.job.flue}/>
      <Fact label="Sweep" text={form.job.sweep}/>
    </dl>
    <Outcome form={form}/>
    <div class="spread">
      <Findings form={form}/>
      <Drawing form={form} now={now}/>
    </div>
    <div class="pair"><Rounds form={form}/><SealRecord form={form}/></div>
    if not form.job.remarks.is_blank() {
      <Part title="Remarks"><p class="typed remarks">{form.job.remarks}</p></Part>
    }
    <dl class="boxes signatures">
      <Fact label="Sweep's signature" text=""/>
      <Fact label="Customer's signature" text=""/>
    </dl>
    <p class="hint small-print">
      if form.stage is :closed(at) { "Closed {locale.date_time(at)}. " }
      "This sheet records what the sweep saw at the listed places during the test, and nothing else."
    </p>
  </div>
}

pub view PrintButton() {
  <button class="primary" on.click={Window.print()}>
    <Icon name={icons.printer}/>"Print or save as PDF"
  </button>
}

view Fact(label: Str, text: Str) {
  <div><dt class="caption">{label}</dt><dd class="typed">{text}</dd></div>
}

view Rounds(form: Sheet) {
  <Part title="Smoke">
    if form.log.rounds.is_empty() { <p>"No timed round was run."</p> }
    for at, round in form.log.rounds key at {
      <p class="round">
        <span class="typed">"Round {number_of(at)} "</span>
        "Warmed for {clock_text(round.warmed_seconds)}. Lit {locale.date_time(round.lit_at)}"
        if round.ended_at is some(end) {
          ", and timed for {clock_text((end - round.lit_at).seconds())}"
        }
        "."
      </p>
      <p class="walked">{wording.walk_of(form, at)}</p>
    }
  </Part>
}

view SealRecord(form: Sheet) {
  <Part title="Seals">
    if not form.seals.any(seal => seal.was_fitted()) { <p>"No seals were fitted."</p> }
    for seal in form.seals if seal.was_fitted() key seal.name {
      <p class="sealed">
        <span class="typed">"{seal.name} "</span>
        if seal.state is :removed(fitted_at, at) {
          "First fitted {locale.date_time(fitted_at)}, last removed {locale.date_time(at)}."
        } else {
          <strong>"Still in place. Don't light a fire."</strong>
        }
      </p>
    }
  </Part>
}
