// The sweep's own times, and what they mean for the walk.
import icons { Icon }

import ../desk
import ../rules/pace { Allowance, Pace, SmokeTime, WarmingTime, clock_text, read_time }
import ../rules/route
import ./paper { Part }

// `unit` is the seconds that a bare number stands for, and `nudge` what the buttons add.
table Setting | label: Str              | unit: Int | nudge: Int | advice: Str {
  warming     | "Warming time"          | 60        | 30         | "Give up to 60 minutes, such as 10 or 7:30."
  smoke       | "Smoke time"            | 60        | 15         | "Give 0:10 to 60 minutes, such as 5 or 4:30."
  per_flight  | "Each flight of stairs" | 1         | 5          | "Give up to 600 seconds, such as 20."
  per_look    | "Each look"             | 1         | 5          | "Give up to 600 seconds, such as 15."
}

// Returns none if the setting can't be that long or that short.
fn with_setting(times: Pace, setting: Setting, seconds: Int) -> Pace? {
  match setting {
    :warming => Pace { ..times, warming: try WarmingTime.of(seconds) }
    :smoke => Pace { ..times, smoke: try SmokeTime.of(seconds) }
    :per_flight => Pace { ..times, per_flight: try Allowance.of(seconds) }
    :per_look => Pace { ..times, per_look: try Allowance.of(seconds) }
  }
}

pub view Times() {
  times = desk.form.pace

  <Part title="Your times, in minutes and seconds">
    <div class="boxes">
      <TimeField setting={:warming} seconds={times.warming}/>
      <TimeField setting={:smoke} seconds={times.smoke}/>
      <TimeField setting={:per_flight} seconds={times.per_flight}/>
      <TimeField setting={:per_look} seconds={times.per_look}/>
    </div>
  </Part>
}

view TimeField(setting: Setting, seconds: Int) {
  var is_refused = false

  fn set(wanted: Int?) {
    @is_refused = true
    times = with_setting(desk.form.pace, setting, wanted else return) else return
    @is_refused = not desk.write(:set_pace(times))
  }

  <div>
    <span class="caption">{setting.label}</span>
    <div class="stepper">
      <button
        class="ghost icon"
        aria-label="{setting.label}: less"
        on.click={set(max(0, seconds - setting.nudge))}
      >
        <Icon name={icons.minus}/>
      </button>
      <input
        aria-label={setting.label}
        autocomplete="off"
        value={clock_text(seconds)}
        on.change={set(read_time(value, setting.unit))}
      />
      <button
        class="ghost icon"
        aria-label="{setting.label}: more"
        on.click={set(seconds + setting.nudge)}
      >
        <Icon name={icons.plus}/>
      </button>
    </div>
    if @is_refused { <p class="refusal" role="alert">{setting.advice}</p> }
  </div>
}

// Says, before anything is lit, whether the next round can be done.
pub view Estimate() {
  outlook = route.outlook(desk.form, desk.now)
  walk = "A walk of {outlook.stops.with_noun("stop", "stops")} takes {clock_text(outlook.needed)}"
  smoke = clock_text(outlook.smoke_left)

  <p class="notice estimate" class.smoke={not outlook.fits()}>
    if outlook.stops == 0 {
      "List at least one place, and the test can begin."
    } else if outlook.fits() {
      "{walk} of your {smoke} of smoke. "
      "That leaves {clock_text(outlook.smoke_left - outlook.needed)} for sealing."
    } else {
      "{walk}, and won't fit your {smoke} of smoke. "
      "Expect to leave {outlook.stops - outlook.reachable} or more for another round."
    }
  </p>
}
