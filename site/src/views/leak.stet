// Noting a leak. It takes a second press, since nothing can remove one.
import widgets/dialog

import ../desk

const usual_spots: List<Text> = [
  "Chimney breast", "Skirting", "Ceiling line", "Floorboards", "Mortar joint",
]

var is_asking = false
var place: Int? = none
var note = ""

pub fn ask(about: Int?) { (@is_asking, @place, @note) = (true, about, "") }

// A usual spot takes the place of another, but never of the sweep's own words.
fn pick(spot: Str) {
  if @note.is_blank() or usual_spots.has(@note) {
    @note = spot
  } else if not @note.contains(spot) {
    @note = "{@note.trim()}, {spot}"
  }
}

fn record() {
  is_taken = desk.write(:mark(@place else return, :smoke, @note.trim()))

  // It's refused only if another tab has removed the place, and then he has to choose again.
  if is_taken { @is_asking = false } else { @place = none }
}

// Another tab may start a new sheet, on which the chosen id would mean a different place.
task close_with_the_sheet {
  restart on desk.number

  @is_asking = false
}

pub view LeakDialog() {
  if not @is_asking { return }
  <dialog.AlertDialog aria-label="A leak" on.close={@is_asking = false}>
    <form on.submit={record()}>
      <h2>"Where did you see smoke?"</h2>
      <label>
        <span class="caption">"Place"</span>
        <select value={edit @place}>
          <option value="">"Choose a place"</option>
          for listed in desk.form.house.places {
            <option value={listed.id}>"{listed.name}, {listed.floor.label}"</option>
          }
        </select>
      </label>
      <label>
        <span class="caption">"Where exactly (optional)"</span>
        <input autocomplete="off" value={edit @note}/>
      </label>
      <div class="row">
        for spot in usual_spots {
          <button type="button" class="small" on.click={pick(spot)}>{spot}</button>
        }
      </div>
      <p class="notice smoke">"A leak fails the flue, and stays on this sheet for good."</p>
      <footer>
        <button type="button" class="large" autofocus on.click={@is_asking = false}>
          "Cancel"
        </button>
        <button class="primary danger large" disabled={@place is none}>"Record leak"</button>
      </footer>
    </form>
  </dialog.AlertDialog>
}
