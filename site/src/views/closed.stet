// The last stage, in which the sheet waits to be filed.
import ../desk
import ./findings { Findings, Outcome }
import ./new_sheet_button { NewSheetButton }
import ./paper

pub view Closed() {
  <Outcome form={desk.form}/>
  <div class="stack">
    <p class="lead">"This sheet is closed, with no seal left in the flue."</p>
    <button class="primary large" on.click={paper.turn_to(:customer)}>
      "See the customer's copy"
    </button>
    <div class="row">
      <NewSheetButton start={:blank} label="Start a blank sheet"/>
      <NewSheetButton start={:retest(desk.form)} label="Test this flue again"/>
    </div>
  </div>
  <Findings form={desk.form}/>
}
