// The sweep's own times, and what they mean for the walk.
import ../desk
import ../rules/pace { clock_text }
import ../rules/route
import ./paper { Part }
import ./time_field { TimeField }

pub view Times() {
  times = desk.form.pace

  <Part title="Your times, in minutes and seconds">
    <div class="boxes">
      <TimeField setting={:warming} seconds={times.warming}/>
      <TimeField setting={:smoke} seconds={times.smoke}/>
      <TimeField setting={:sealing} seconds={times.sealing}/>
      <TimeField setting={:per_flight} seconds={times.per_flight}/>
      <TimeField setting={:per_look} seconds={times.per_look}/>
    </div>
  </Part>
}

// Says, before anything is lit, whether the next round can be done.
pub view Estimate() {
  outlook = route.outlook(desk.form, desk.now)
  stops = outlook.stops.with_noun("stop", "stops")
  walk = "Sealing and a walk of {stops} take {clock_text(outlook.needed)}"
  smoke = clock_text(outlook.smoke_left)

  <p class="notice estimate" class.smoke={not outlook.fits()}>
    if outlook.stops == 0 {
      "List at least one place, and the test can begin."
    } else if outlook.fits() {
      "{walk} of your {smoke} of smoke. "
      "That leaves {clock_text(outlook.smoke_left - outlook.needed)} to spare."
    } else {
      "{walk}, and won't fit your {smoke} of smoke. "
      "Expect to leave {(outlook.stops - outlook.reachable).with_noun("stop", "stops")} for another round."
    }
  </p>
}
