// The button that starts a round, with what holds it up and the notices that say why.
import ../desk
import ../drafts
import ./time_field { RefusedTimes }
import ./times { Estimate }

pub live is_allowed = desk.form.allows(:start_warming)
live can_start = @is_allowed and drafts.unadded is none and not time_field.is_holding

// This ends the plan, and the next round's part of the review.
pub view StartRound(label: Str) {
  <Estimate/>
  <drafts.Reminder/>
  <Button label={label} is_large/>
  <RefusedTimes/>
}

// This is a short cut from the top of the plan, with other buttons beside it. It leaves the
// estimate and the reminder of an unadded name to the StartRound further down.
pub view QuickStart(label: Str, children: view()) {
  <div class="row">
    <Button label={label}/>
    children()
  </div>
  <RefusedTimes/>
}

view Button(label: Str, is_large: Bool = false) {
  <button
    class="primary"
    class.large={is_large}
    disabled={not @can_start}
    on.click={desk.write(:start_warming)}
  >
    {label}
  </button>
}
