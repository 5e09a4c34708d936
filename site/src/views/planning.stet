// The plan, which is the first stage.
import ../desk
import ../rules/pad
import ./closing { Closing }
import ./direction_choice { DirectionChoice }
import ./job_details { JobDetails }
import ./new_sheet_button { NewSheetButton }
import ./places { Places }
import ./seal_list { SealList }
import ./start_round { QuickStart, StartRound }
import ./times { Times }

pub view Planning() {
  if desk.is_unreadable {
    <p class="notice smoke unreadable">
      "The saved sheet couldn't be read. If a test was under way, check the flue for seals."
    </p>
  }
  if pad.is_sample(desk.form) { <Welcome/> }
  <JobDetails/>
  <Places/>
  <Times/>
  <SealList/>
  <div class="stack">
    <DirectionChoice/>
    <StartRound label="Start warming"/>
  </div>

  // A leak that shows before any smoke is lit may be the end of the job.
  if desk.form.verdict() == :failed { <Closing/> }
}

view Welcome() {
  <div class="notice stack">
    <p>
      <strong>"Get round every room before the smoke thins. "</strong>
      "This sheet times the test, calls each stop and becomes the customer's record. "
      "It's filled in for a sample house, with short times, so you can try it from your chair."
    </p>
    <QuickStart label="Try the sample">
      <NewSheetButton start={:blank} label="Start a blank sheet"/>
    </QuickStart>
  </div>
}
