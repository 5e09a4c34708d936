// The sweep's own copy, which shows whatever the test needs of him next.
import ../desk
import ../drafts
import ../rules/pad
import ../rules/sheet { Stage }
import ./direction_choice { DirectionChoice }
import ./job_details { JobDetails }
import ./paper
import ./places { Places }
import ./preparing { Lighting, Sealing, Warming }
import ./leak { LeakDialog }
import ./result_bar { ResultBar }
import ./walk { Walk }
import ./drawing { Drawing }
import ./file_copies { StartButton }
import ./findings { Findings, Outcome }
import ./review { Closing, Review }
import ./seal_list { SealList }
import ./times { Estimate, Times }

const stage_names = ["Plan", "Warm", "Light", "Seal", "Walk", "Close"]

table position(stage: Stage) -> Int {
  :planning    => 0
  :warming(_)  => 1
  :lighting(_) => 2
  :sealing     => 3
  :walking     => 4
  :review      => 5
  :closed(_)   => 6
}

pub view TopCopy() {
  live reached = position(desk.form.stage)

  // The button that ended the last stage has gone, and may have been far down the page.
  task start_at_the_top {
    restart on @reached

    Window.focus("stage")
    Window.scroll_to("top")
  }

  <ol class="stages" aria-label="Stages">
    for at, name in stage_names key at {
      <li class="caption" class.done={at < @reached} aria-current={if at == @reached { "step" }}>
        {name}
      </li>
    }
  </ol>
  <div class="spread">
    <div class="parts" id="stage" tabindex="-1">
      match desk.form.stage {
        :planning => <Planning/>
        :warming(_) => <Warming/>
        :lighting(_) => <Lighting/>
        :sealing => <Sealing/>
        :walking => {
          <Walk/>
          <Findings form={desk.form} can_take_back/>
        }
        :review => <Review/>
        :closed(_) => <Closed/>
      }
    </div>
    <Drawing form={desk.form} now={desk.now}/>
  </div>
  <ResultBar/>
  <LeakDialog/>
}

live can_start = desk.form.allows(:start_warming) and drafts.can_start_round

view Welcome() {
  <div class="notice stack">
    <p>
      <strong>"Get round every room before the smoke thins. "</strong>
      "This sheet times the test, calls each stop and becomes the customer's record. "
      "It's filled in for a sample house, with short times, so you can try it from your chair."
    </p>
    <div class="row">
      <button class="primary" disabled={not @can_start} on.click={desk.write(:start_warming)}>
        "Try the sample"
      </button>
      <StartButton start={:blank} label="Start a blank sheet"/>
    </div>
    <drafts.RefusedTimes/>
  </div>
}

view Planning() {
  if desk.is_unreadable {
    <p class="notice smoke unreadable">
      "The saved sheet couldn't be read. If a test was under way, check the flue for seals."
    </p>
  }
  if pad.is_sample(desk.form) { <Welcome/> }
  <JobDetails/>
  <Places/>
  <Times/>
  <SealList/>
  <div class="stack">
    <DirectionChoice/>
    <Estimate/>
    <drafts.Reminder/>
    <button class="primary large" disabled={not @can_start} on.click={desk.write(:start_warming)}>
      "Start warming"
    </button>
    <drafts.RefusedTimes/>
  </div>

  // A leak that shows before any smoke is lit may be the end of the job.
  if desk.form.verdict() == :failed { <Closing/> }
}

view Closed() {
  <Outcome form={desk.form}/>
  <div class="stack">
    <p class="lead">"This sheet is closed, with no seal left in the flue."</p>
    <button class="primary large" on.click={paper.turn_to(:customer)}>
      "See the customer's copy"
    </button>
    <div class="row">
      <StartButton start={:blank} label="Start a blank sheet"/>
      <StartButton start={:retest(desk.form)} label="Test this flue again"/>
    </div>
  </div>
  <Findings form={desk.form}/>
}
