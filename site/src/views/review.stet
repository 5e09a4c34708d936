// After a round, the sweep either goes round again or closes the sheet.
import ../desk
import ../rules/route
import ./closing { Closing }
import ./direction_choice { DirectionChoice }
import ./findings { Findings, Outcome }
import ./job_details { JobDetails }
import ./paper { Part }
import ./places { NewPlace, PlaceRow }
import ./seal_list { SealList }
import ./start_round { StartRound }
import ./times { Times }

pub view Review() {
  <Outcome form={desk.form}/>
  if start_round.is_allowed { <NextRound/> }
  <Findings form={desk.form} can_take_back/>
  <Amendments/>
  <SealList/>
  <Closing/>
}

view NextRound() {
  number = desk.form.log.latest_number() + 1

  <Part title="Round {number}: only what you missed">
    <DirectionChoice/>
    <ol class="missed">
      for place in route.stops(desk.form) {
        why = if desk.form.log.has(place.id, :no_access) { "no access" } else { "not reached" }
        <li>
          <span class="typed">{place.name}</span>
          <span class="hint">" {place.floor.label}, {why}"</span>
        </li>
      }
    </ol>
    <StartRound label="Start round {number}"/>
  </Part>
}

view Amendments() {
  <details>
    <summary>"Add a place, or change the times or the job"</summary>
    <div class="parts">
      <Part title="Another place">
        for place in desk.form.house.places if not desk.form.log.mentions(place.id) {
          <PlaceRow place={place}/>
        }
        <NewPlace/>
      </Part>
      <Times/>
      <JobDetails/>
    </div>
  </details>
}
