// What the tests of the rules share.
import ./house { House }
import ./pace { Pace }
import ./sheet { Job, Sheet, Step }

pub const warm_and_light: List<Step> = [:start_warming, :stop_warming, :light]
pub const warm_and_light_again: List<Step> = [:end_round, :start_warming, :stop_warming, :light]

pub fn at(seconds: Int) -> Moment { Moment.from_seconds(seconds) }

// Fails the test if the sheet refuses any of the steps.
pub fn take_all(edit form: Sheet, steps: [Step], now: Moment) {
  for step in steps { expect form.apply(step, now) }
}

// It has the usual times for a flight and a look.
pub fn cottage() -> Sheet {
  var rooms = House()
  rooms.add("Hearth", :ground)
  rooms.add("Bedroom", :first)
  rooms.add("Loft", :loft)
  Sheet(1, Job {}, Pace { warming: 60, smoke: 100, sealing: 40 }, rooms, ["pot", "grate"])
}
