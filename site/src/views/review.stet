// After a round, the sweep either goes round again or closes the sheet.
import widgets/dialog

import ../desk
import ../drafts
import ../rules/route
import ../rules/sheet { Job }
import ./direction_choice { DirectionChoice }
import ./findings { Findings, Outcome }
import ./job_details { JobDetails }
import ./paper { Part }
import ./places { NewPlace, PlaceRow }
import ./seal_list { SealList }
import ./times { Estimate, Times }

pub view Review() {
  <Outcome form={desk.form}/>
  if desk.form.allows(:start_warming) { <NextRound/> }
  <Findings form={desk.form} can_take_back/>
  <Amendments/>
  <SealList/>
  <Closing/>
}

view NextRound() {
  number = desk.form.log.latest_number() + 1

  <Part title="Round {number}: only what you missed">
    <DirectionChoice/>
    <ol class="missed">
      for place in route.stops(desk.form) {
        why = if desk.form.log.has(place.id, :no_access) { "no access" } else { "not reached" }
        <li>
          <span class="typed">{place.name}</span>
          <span class="hint">" {place.floor.label}, {why}"</span>
        </li>
      }
    </ol>
    <Estimate/>
    <drafts.Reminder/>
    <button
      class="primary large"
      disabled={not drafts.can_start_round}
      on.click={desk.write(:start_warming)}
    >
      "Start round {number}"
    </button>
    <drafts.RefusedTimes/>
  </Part>
}

view Amendments() {
  <details>
    <summary>"Add a place, or change the times or the job"</summary>
    <div class="parts">
      <Part title="Another place">
        for place in desk.form.house.places if not desk.form.log.mentions(place.id) {
          <PlaceRow place={place}/>
        }
        <NewPlace/>
      </Part>
      <Times/>
      <JobDetails/>
    </div>
  </details>
}

pub view Closing() {
  still_in = desk.form.seals.filter(seal => seal.is_in_place()).map(seal => seal.name)

  <Part title="Closing">
    <label>
      <span class="caption">"Remarks for the customer"</span>
      <textarea
        value={desk.form.job.remarks}
        on.input={desk.write(:set_job(Job { ..desk.form.job, remarks: value }))}
      ></textarea>
    </label>
    if not still_in.is_empty() {
      <p class="notice smoke still-in">
        "The sheet can't be closed until these are ticked as removed: {still_in.join(", ")}."
      </p>
    }
    <drafts.Reminder/>
    <button
      class="large"
      class.primary={desk.form.unchecked().is_empty()}
      disabled={not desk.form.allows(:close) or drafts.unadded is not none}
      on.click={await ask_to_close()}
    >
      "Close the sheet"
    </button>
  </Part>
}

fn ask_to_close() {
  asked = copy desk.form
  question = "Close this sheet as {asked.verdict().name}?"
  detail = "It becomes the customer's record, and only a leak can be added to it afterwards."
  if await dialog.confirm(question, detail: detail, accept: "Close it") { desk.close(asked) }
}
