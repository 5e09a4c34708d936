// The remarks and Close the sheet, which the review offers, and so does a plan that has a leak.
import widgets/dialog

import ../desk
import ../drafts
import ../rules/sheet { Job }
import ./paper { Part }

pub view Closing() {
  still_in = desk.form.seals.filter(seal => seal.is_in_place()).map(seal => seal.name)

  <Part title="Closing">
    <label>
      <span class="caption">"Remarks for the customer"</span>
      <textarea
        value={desk.form.job.remarks}
        on.input={desk.write(:set_job(Job { ..desk.form.job, remarks: value }))}
      ></textarea>
    </label>
    if not still_in.is_empty() {
      <p class="notice smoke still-in">
        "The sheet can't be closed until these are ticked as removed: {still_in.join(", ")}."
      </p>
    }
    <drafts.Reminder/>
    <button
      class="large"
      class.primary={desk.form.unchecked().is_empty()}
      disabled={not desk.form.allows(:close) or drafts.unadded is not none}
      on.click={await ask_to_close()}
    >
      "Close the sheet"
    </button>
  </Part>
}

fn ask_to_close() {
  asked = copy desk.form
  question = "Close this sheet as {asked.verdict().name}?"
  detail = "It becomes the customer's record, and only a leak can be added to it afterwards."
  if await dialog.confirm(question, detail: detail, accept: "Close it") { desk.close(asked) }
}
