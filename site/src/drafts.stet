// A place or a seal that has been typed but not added. It outlasts its box, and holds up the next
// round and the closing, or the test would go on without it.
import ./desk
import ./rules/house { Floor }

pub var place = ""
pub var floor = Floor.ground
pub var seal = ""

pub live unadded = [@place, @seal].first_where(name => not name.is_blank())

pub fn set_place(name: Str) { @place = name }

pub fn set_floor(chosen: Floor) { @floor = chosen }

pub fn set_seal(name: Str) { @seal = name }

task clear_with_the_sheet {
  restart on desk.number

  (@place, @floor, @seal) = ("", :ground, "")
}

pub view Reminder() {
  name = @unadded else return

  <p class="notice unadded">"“{name.trim()}” hasn't been added. Add it, or empty its box."</p>
}
