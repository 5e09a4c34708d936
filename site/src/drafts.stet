// The place and the seal that have been typed but not yet added. They outlast their boxes, and
// hold up the next round and the closing, or the sheet would go on without them.
import ./desk

pub var place = ""
pub var seal = ""

pub live unadded = [@place, @seal].first_where(name => not name.is_blank())

pub fn set_place(name: Str) { @place = name }

pub fn set_seal(name: Str) { @seal = name }

task clear_with_the_sheet {
  restart on desk.number

  (@place, @seal) = ("", "")
}

pub view Reminder() {
  name = @unadded else return

  <p class="notice unadded">"“{name.trim()}” hasn't been added. Add it, or empty its box."</p>
}
