// The sweep's own times, and what they mean for the walk.
import icons { Icon }

import ../desk
import ../drafts
import ../rules/pace {
  Allowance, Pace, SealingTime, Setting, SmokeTime, WarmingTime, clock_text, read_time,
}
import ../rules/route
import ./paper { Part }

// Returns none if the setting can't be that long or that short.
fn with_setting(times: Pace, setting: Setting, seconds: Int) -> Pace? {
  match setting {
    :warming => Pace { ..times, warming: try WarmingTime.of(seconds) }
    :smoke => Pace { ..times, smoke: try SmokeTime.of(seconds) }
    :sealing => Pace { ..times, sealing: try SealingTime.of(seconds) }
    :per_flight => Pace { ..times, per_flight: try Allowance.of(seconds) }
    :per_look => Pace { ..times, per_look: try Allowance.of(seconds) }
  }
}

pub view Times() {
  times = desk.form.pace

  <Part title="Your times, in minutes and seconds">
    <div class="boxes">
      <TimeField setting={:warming} seconds={times.warming}/>
      <TimeField setting={:smoke} seconds={times.smoke}/>
      <TimeField setting={:sealing} seconds={times.sealing}/>
      <TimeField setting={:per_flight} seconds={times.per_flight}/>
      <TimeField setting={:per_look} seconds={times.per_look}/>
    </div>
  </Part>
}

view TimeField(setting: Setting, seconds: Int) {
  var typing: Text? = none

  // A button that can go no further leaves the box as it was, so it holds nothing up.
  var is_at_limit = false

  fn times_from(text: Str) -> Pace? {
    with_setting(desk.form.pace, setting, try read_time(text, setting.unit))
  }

  fn save(times: Pace) {
    if desk.write(:set_pace(times)) { drafts.accept_time(setting) }
  }

  fn follow(text: Str) {
    @typing = text
    drafts.set_mended(times_from(text).map(_ => setting))
  }

  fn enter(text: Str) {
    (@typing, @is_at_limit) = (none, false)
    if times_from(text) is some(times) { save(times) } else { drafts.refuse_time(setting, text) }
  }

  fn nudge(change: Int) {
    nudged = with_setting(desk.form.pace, setting, max(0, seconds + change))
    @is_at_limit = nudged is none
    if nudged is some(times) { save(times) }
  }

  refused = drafts.refused_texts.get(setting)

  <div class.whole-row={setting == :sealing}>
    <span class="caption">{setting.label}</span>
    if setting == :sealing {
      <p class="hint">"From lighting until you're ready to walk, climbing included."</p>
    }
    <div class="stepper">
      <button
        class="ghost icon"
        aria-label="{setting.label}: less"
        on.click={nudge(-setting.nudge)}
      >
        <Icon name={icons.minus}/>
      </button>
      <input
        aria-label={setting.label}
        autocomplete="off"
        aria-invalid={refused is not none}
        value={@typing else refused else clock_text(seconds)}
        on.input={follow(value)}
        on.change={enter(value)}
        on.blur={@typing = none}
      />
      <button class="ghost icon" aria-label="{setting.label}: more" on.click={nudge(setting.nudge)}>
        <Icon name={icons.plus}/>
      </button>
    </div>
    if refused is not none or @is_at_limit { <p class="refusal" role="alert">{setting.advice}</p> }
  </div>
}

// Says, before anything is lit, whether the next round can be done.
pub view Estimate() {
  outlook = route.outlook(desk.form, desk.now)
  stops = outlook.stops.with_noun("stop", "stops")
  walk = "Sealing and a walk of {stops} take {clock_text(outlook.needed)}"
  smoke = clock_text(outlook.smoke_left)

  <p class="notice estimate" class.smoke={not outlook.fits()}>
    if outlook.stops == 0 {
      "List at least one place, and the test can begin."
    } else if outlook.fits() {
      "{walk} of your {smoke} of smoke. "
      "That leaves {clock_text(outlook.smoke_left - outlook.needed)} to spare."
    } else {
      "{walk}, and won't fit your {smoke} of smoke. "
      "Expect to leave {(outlook.stops - outlook.reachable).with_noun("stop", "stops")} for another round."
    }
  </p>
}
