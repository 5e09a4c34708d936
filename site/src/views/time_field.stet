// The box for one of the sweep's times, and the hold that a refused time puts on the next round.
// Without the hold, the test would go on with the old time while the box showed another.
//
// A box's hold
// - begins when he enters a time that's refused (`enter`);
// - is lifted while he's typing a good time there (`follow`), and is back if he spoils that, or if
//   the box goes before it has taken it (`hold_again`);
// - ends when the box takes a good time, typed or nudged (`save`), and with the sheet
//   (`clear_with_the_sheet`). It isn't saved, so a reload ends it too.
import icons { Icon }

import ../desk
import ../rules/pace {
  Allowance, Pace, SealingTime, Setting, SmokeTime, WarmingTime, clock_text, read_time,
}

// These outlast their boxes, which go when he turns to another copy.
var refused_texts = Map<Setting, Text>()

// The box that he last typed in, if that has a good time. It takes the time as he leaves it, which
// a tap on a disabled button may not do, so its hold is lifted first.
var mended: Setting? = none

live held = Setting.all.filter(setting => @refused_texts.has(setting) and @mended != setting)
pub live is_holding = not @held.is_empty()

live stage = desk.form.stage

// If another tab moves the test on, the box goes without taking its time.
task hold_again {
  restart on @stage

  @mended = none
}

task clear_with_the_sheet {
  restart on desk.number

  @refused_texts.clear()
}

pub view TimeField(setting: Setting, seconds: Int) {
  var typing: Text? = none  // This is what the box has, until he enters it or leaves.

  // A button that can go no further leaves the box as it was, so it holds nothing up.
  var is_at_limit = false

  fn times_from(text: Str) -> Pace? {
    with_setting(desk.form.pace, setting, try read_time(text, setting.unit))
  }

  fn follow(text: Str) {
    @typing = text
    @mended = times_from(text).map(_ => setting)
  }

  fn enter(text: Str) {
    (@typing, @is_at_limit) = (none, false)
    if times_from(text) is some(times) { save(times) } else { @refused_texts[setting] = text }
  }

  fn nudge(change: Int) {
    nudged = with_setting(desk.form.pace, setting, max(0, seconds + change))
    @is_at_limit = nudged is none
    if nudged is some(times) { save(times) }
  }

  fn save(times: Pace) {
    if desk.write(:set_pace(times)) { _ = @refused_texts.swap_remove(setting) }
  }

  refused = @refused_texts.get(setting)

  <div class.whole-row={setting == :sealing}>
    <span class="caption">{setting.label}</span>
    if setting == :sealing {
      <p class="hint">"From lighting until you're ready to walk, climbing included."</p>
    }
    <div class="stepper">
      <button
        class="ghost icon"
        aria-label="{setting.label}: less"
        on.click={nudge(-setting.nudge)}
      >
        <Icon name={icons.minus}/>
      </button>
      <input
        aria-label={setting.label}
        autocomplete="off"
        aria-invalid={refused is not none}
        value={@typing else refused else clock_text(seconds)}
        on.input={follow(value)}
        on.change={enter(value)}
        on.blur={@typing = none}
      />
      <button class="ghost icon" aria-label="{setting.label}: more" on.click={nudge(setting.nudge)}>
        <Icon name={icons.plus}/>
      </button>
    </div>
    if refused is not none or @is_at_limit { <p class="refusal" role="alert">{setting.advice}</p> }
  </div>
}

// This goes beside each button that the hold disables.
pub view RefusedTimes() {
  labels = @held.map(setting => setting.label)

  if labels.is_empty() { return }

  (verb, object) = if labels.size == 1 { ("was", "it") } else { ("were", "each") }

  <p class="notice smoke refused-time">
    <strong>"{labels.join(", ")} {verb} refused."</strong>
    " Give {object} a good time, and the round can start."
  </p>
}

// Returns none if the setting can't be that long or that short.
fn with_setting(times: Pace, setting: Setting, seconds: Int) -> Pace? {
  match setting {
    :warming => Pace { ..times, warming: try WarmingTime.of(seconds) }
    :smoke => Pace { ..times, smoke: try SmokeTime.of(seconds) }
    :sealing => Pace { ..times, sealing: try SealingTime.of(seconds) }
    :per_flight => Pace { ..times, per_flight: try Allowance.of(seconds) }
    :per_look => Pace { ..times, per_look: try Allowance.of(seconds) }
  }
}
