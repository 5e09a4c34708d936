// The list of places, while it can still be changed.
import icons { Icon }
import extra/sortable { Sortable }

import ../desk
import ../drafts
import ../rules/house { Correction, Floor, Place }
import ./paper { Part }

pub view Places() {
  <Part title="Places the flue passes">
    <p class="hint">
      "Begin with the hearth, and list them in the order that you'd walk them from there."
    </p>
    if not desk.form.house.places.is_empty() {
      <Sortable
        class="places"
        items={desk.form.house.places}
        id={place => place.id}
        name={place => place.name}
        label="Places"
        by_handle_only
        on.move={correct(value.id, :move(value.to.index))}
      >
        view row(place) { <PlaceRow place={place}/> }
      </Sortable>
    }
    <NewPlace/>
  </Part>
}

fn correct(id: Int, correction: Correction) { desk.write(:correct_place(id, correction)) }

pub view PlaceRow(place: Place) {
  is_on_record = desk.form.log.mentions(place.id)

  <div class="place">
    <input
      aria-label="Name of {place.name}"
      disabled={is_on_record}
      value={place.name}
      on.change={correct(place.id, :rename(value))}
    />
    <select
      aria-label="Floor of {place.name}"
      disabled={is_on_record}
      value={place.floor}
      on.change={correct(place.id, :set_floor(value))}
    >
      <FloorOptions/>
    </select>
    <button
      class="ghost icon"
      aria-label="Remove {place.name}"
      disabled={is_on_record}
      on.click={correct(place.id, :remove)}
    >
      <Icon name={icons.x}/>
    </button>
  </div>
}

pub view NewPlace() {
  fn add() {
    if desk.write(:add_place(drafts.place.trim(), drafts.floor)) { drafts.set_place("") }
    Window.focus("new-place")
  }

  <form class="place new" on.submit={add()}>
    <input
      id="new-place"
      aria-label="New place"
      placeholder="A room or a cupboard"
      autocomplete="off"
      value={drafts.place}
      on.input={drafts.set_place(value)}
    />
    <select
      aria-label="Floor of the new place"
      value={drafts.floor}
      on.change={drafts.set_floor(value)}
    >
      <FloorOptions/>
    </select>
    <button disabled={drafts.place.is_blank()}>"Add place"</button>
  </form>
}

pub view FloorOptions() {
  for floor in Floor.all { <option value={floor.name}>{floor.label}</option> }
}
