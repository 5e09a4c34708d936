// Noting a leak. It takes a second press, since nothing can remove one.
import unicode
import widgets/dialog

import ../desk
import ../rules/house { Floor }
import ../rules/sheet { Step }
import ./places { FloorOptions }

const usual_spots: List<Text> = [
  "Chimney breast", "Skirting", "Ceiling line", "Floorboards", "Mortar joint",
]

const elsewhere = "elsewhere"

var is_asking = false
var choice = ""  // This is a listed place's id, or `elsewhere`, or empty until he has chosen.
var name = ""
var floor: Floor? = none
var note = ""

// This is none until he has said where the leak is.
live step: Step? = if @choice == elsewhere and not @name.is_blank() and @floor is some(floor) {
  :leak_elsewhere(unicode.trim(@name), floor, @note.trim())
} else {
  @choice.to_int().map(id => Step.mark(id, :smoke, @note.trim()))
}

pub fn ask(about: Int?) {
  @choice = about.map(id => "{id}") else ""
  (@is_asking, @name, @floor, @note) = (true, "", none, "")
}

// A usual spot takes the place of another, but never of the sweep's own words.
fn pick(spot: Str) {
  if @note.is_blank() or usual_spots.has(@note) {
    @note = spot
  } else if not @note.contains(spot) {
    @note = "{@note.trim()}, {spot}"
  }
}

// Enter can't send the form while Record leak is disabled, so it takes him to the missing floor.
fn go_to_floor_on_enter(event: KeyEvent) {
  if event.key == "Enter" and @choice == elsewhere and @floor is none {
    event.prevent_default()
    Window.focus("leak-floor")
  }
}

fn record() {
  is_taken = desk.write(@step else return)

  // It's refused only if another tab has removed the place, and then he has to choose again.
  if is_taken { @is_asking = false } else { @choice = "" }
}

// Another tab may start a new sheet, on which the chosen id would mean a different place.
task close_with_the_sheet {
  restart on desk.number

  @is_asking = false
}

pub view LeakDialog() {
  if not @is_asking { return }
  <dialog.AlertDialog aria-label="A leak" on.close={@is_asking = false}>
    <form on.submit={record()}>
      <h2>"Where did you see smoke?"</h2>
      <label>
        <span class="caption">"Place"</span>
        <select value={edit @choice}>
          <option value="">"Choose a place"</option>
          for listed in desk.form.house.places {
            <option value={listed.id}>"{listed.name}, {listed.floor.label}"</option>
          }
          <option value={elsewhere}>"Somewhere else"</option>
        </select>
      </label>
      if @choice == elsewhere {
        <label>
          <span class="caption">"Name of the place"</span>
          <input autocomplete="off" value={edit @name} on.keydown={go_to_floor_on_enter(event)}/>
        </label>
        <label>
          <span class="caption">"Floor of the place"</span>
          <select id="leak-floor" value={edit @floor}>
            <option value="">"Choose a floor"</option>
            <FloorOptions/>
          </select>
        </label>
      }
      <label>
        <span class="caption">"Where exactly (optional)"</span>
        <input autocomplete="off" value={edit @note} on.keydown={go_to_floor_on_enter(event)}/>
      </label>
      <div class="row">
        for spot in usual_spots {
          <button type="button" class="small" on.click={pick(spot)}>{spot}</button>
        }
      </div>
      <p class="notice smoke">"A leak fails the flue, and stays on this sheet for good."</p>
      <footer>
        <button type="button" class="large" autofocus on.click={@is_asking = false}>
          "Cancel"
        </button>
        <button class="primary danger large" disabled={@step is none}>"Record leak"</button>
      </footer>
    </form>
  </dialog.AlertDialog>
}
