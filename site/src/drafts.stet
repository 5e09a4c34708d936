// What has been typed but isn't on the sheet. It outlasts its box and holds up the next round, or
// the test would go on without it. A place or a seal that's still to be added holds up closing too.
import ./desk
import ./rules/house { Floor }
import ./rules/pace { Setting }

pub var place = ""
pub var floor = Floor.ground
pub var seal = ""
pub var refused_texts = Map<Setting, Text>()

// The box that he's typing in, if it has a good time. It takes that as he leaves it, which a tap on
// a disabled button may not do, so its hold is lifted first.
var mended: Setting? = none

pub live unadded = [@place, @seal].first_where(name => not name.is_blank())
pub live refused_times = Setting.all.filter(it => @refused_texts.has(it) and @mended != it)
pub live can_start_round = @unadded is none and @refused_times.is_empty()

pub fn set_place(name: Str) { @place = name }

pub fn set_floor(chosen: Floor) { @floor = chosen }

pub fn set_seal(name: Str) { @seal = name }

pub fn refuse_time(setting: Setting, text: Str) { @refused_texts[setting] = text }

pub fn accept_time(setting: Setting) { _ = @refused_texts.swap_remove(setting) }

pub fn set_mended(setting: Setting?) { @mended = setting }

live stage = desk.form.stage

// If another tab moves the test on, the box goes without taking its time.
task hold_again {
  restart on @stage

  @mended = none
}

task clear_with_the_sheet {
  restart on desk.number

  (@place, @floor, @seal) = ("", :ground, "")
  @refused_texts.clear()
}

pub view Reminder() {
  name = @unadded else return

  <p class="notice unadded">"“{name.trim()}” hasn't been added. Add it, or empty its box."</p>
}

pub view RefusedTimes() {
  labels = @refused_times.map(setting => setting.label)

  if labels.is_empty() { return }

  (verb, object) = if labels.size == 1 { ("was", "it") } else { ("were", "each") }

  <p class="notice smoke refused-time">
    <strong>"{labels.join(", ")} {verb} refused."</strong>
    " Give {object} a good time, and the round can start."
  </p>
}
