// The plan, which is the first stage.
import ../desk
import ../drafts
import ../rules/pad
import ./closing { Closing }
import ./direction_choice { DirectionChoice }
import ./job_details { JobDetails }
import ./new_sheet_button { NewSheetButton }
import ./places { Places }
import ./seal_list { SealList }
import ./times { Estimate, Times }

live can_start = desk.form.allows(:start_warming) and drafts.can_start_round

pub view Planning() {
  if desk.is_unreadable {
    <p class="notice smoke unreadable">
      "The saved sheet couldn't be read. If a test was under way, check the flue for seals."
    </p>
  }
  if pad.is_sample(desk.form) { <Welcome/> }
  <JobDetails/>
  <Places/>
  <Times/>
  <SealList/>
  <div class="stack">
    <DirectionChoice/>
    <Estimate/>
    <drafts.Reminder/>
    <button class="primary large" disabled={not @can_start} on.click={desk.write(:start_warming)}>
      "Start warming"
    </button>
    <drafts.RefusedTimes/>
  </div>

  // A leak that shows before any smoke is lit may be the end of the job.
  if desk.form.verdict() == :failed { <Closing/> }
}

view Welcome() {
  <div class="notice stack">
    <p>
      <strong>"Get round every room before the smoke thins. "</strong>
      "This sheet times the test, calls each stop and becomes the customer's record. "
      "It's filled in for a sample house, with short times, so you can try it from your chair."
    </p>
    <div class="row">
      <button class="primary" disabled={not @can_start} on.click={desk.write(:start_warming)}>
        "Try the sample"
      </button>
      <NewSheetButton start={:blank} label="Start a blank sheet"/>
    </div>
    <drafts.RefusedTimes/>
  </div>
}
