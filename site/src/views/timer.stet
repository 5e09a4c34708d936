import ../desk
import ../rules/pace { clock_text }
import ../rules/route

// `needed` is drawn as a bracket over the bar, which has to stay longer than it.
pub view Timer(label: Str, left: Int, whole: Int, needed: Int = 0) {
  <div class="timer" class.short={needed > left}>
    <div>
      <p class="caption">{label}</p>
      <p class="digits typed" role="timer" aria-label={label}>{clock_text(left)}</p>
    </div>
    <div class="gauge" aria-hidden="true">
      <div class="left" style.width="{percent(left, whole)}%"></div>
      if needed > 0 {
        <div class="needed" style.width="{percent(needed, whole)}%"></div>
      }
    </div>
  </div>
}

fn percent(part: Int, whole: Int) -> F64 { min(100.0, F64(part) * 100.0 / F64(max(whole, 1))) }

// The smoke that's left, and whether the stops that are left will fit it.
pub view SmokeTimer() {
  round = desk.form.log.rounds.last() else return
  outlook = route.outlook(desk.form, desk.now)
  need = "{clock_text(outlook.needed)} needed for {outlook.stops.with_noun("stop", "stops")}"

  <Timer
    label="Smoke left"
    left={outlook.smoke_left}
    whole={(round.thins_at - round.lit_at).seconds()}
    needed={outlook.needed}
  />
  <p class="notice outlook" class.short={outlook.misses_a_stop()}>
    if outlook.stops == 0 {
      <strong>"No stops are left on this round."</strong>
    } else if outlook.fits() {
      <strong>"On time. "</strong>
      "{need}, with {clock_text(outlook.smoke_left - outlook.needed)} to spare."
    } else {
      <strong role="alert">"These stops won't fit the smoke. "</strong>
      "{need}. There's time for {outlook.reachable}."
    }
  </p>
}
