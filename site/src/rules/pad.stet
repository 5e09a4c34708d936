// Fresh sheets.
import ./house { House }
import ./pace { Pace }
import ./sheet { Job, Sheet }

pub const bottom_seal = "Fireplace opening"
pub const top_seal = "Chimney pot"

const sample_job = Job {
  customer: "Mrs Edith Marlowe",
  address: "9 Sample Terrace, Soothill",
  flue: "Parlour open fire, brick flue",
  sweep: "Tom Grimes",
}

fn sample_house() -> House {
  var rooms = House()
  rooms.add("Parlour hearth", :ground)
  rooms.add("Hall cupboard", :ground)
  rooms.add("Drawing room", :first)
  rooms.add("Main bedroom", :second)
  rooms.add("Linen press", :second)
  rooms.add("Nursery", :third)
  rooms.add("Stack in the loft", :loft)
  rooms
}

// Its times are short, so that it can be tried from an armchair.
pub fn sample(number: Int) -> Sheet {
  times = Pace { warming: 30, smoke: 150, sealing: 30, per_flight: 10, per_look: 10 }
  Sheet(number, sample_job, times, sample_house(), [bottom_seal, top_seal, "Soot door"])
}

// Whether a sheet began as the sample, as far as can be told. It may have been typed over since.
pub fn is_sample(form: Sheet) -> Bool { form.job.address == sample_job.address }

// The sweep's name and his times carry over from the newest sheet that wasn't the sample.
pub fn blank(number: Int, earlier: [Sheet]) -> Sheet {
  real = earlier.filter(form => not is_sample(form))
  newest: read Sheet? = real.max_by(form => form.number)
  job = Job { sweep: newest?.job.sweep else "" }
  Sheet(number, job, newest?.pace else Pace { sealing: 60 }, House(), [bottom_seal, top_seal])
}

// Starts again on a flue that has been tested before, as after a repair.
pub fn retest(number: Int, earlier: Sheet) -> Sheet {
  claim result.house == earlier.house and result.verdict() == :incomplete
  claim result.pace == earlier.pace and result.direction == earlier.direction

  job = Job { ..earlier.job, remarks: "" }
  seal_names = earlier.seals.map(seal => seal.name[..])
  Sheet(number, job, earlier.pace, earlier.house, seal_names, direction: earlier.direction)
}

// Whether a new sheet may take this one's place. A test that has begun has to be closed first,
// or a new sheet would be a way to lose a leak or forget a seal. The sample is only practice,
// until its job or its places are changed.
pub fn can_put_away(form: Sheet) -> Bool {
  claim if result {
    every seal in form.seals { seal.state is not :fitted(_) }
  }

  // A customer's leak is never thrown away. If one goes unfiled, nothing in its job or its list of
  // places was the sweep's own.
  claim every mark in form.log.marks {
    if result and mark.finding == :smoke and form.stage is not :closed(_) {
      form.job == sample_job and form.house.places == sample_house().places
    }
  }

  // With no seal in, all that's held back is a real job that's open, and has a round or a mark.
  claim if every seal in form.seals { seal.state is not :fitted(_) } {
    result
      != ((form.job != sample_job or form.house != sample_house())
        and form.stage is not :closed(_)
        and form.log.rounds.size + form.log.marks.size > 0)
  }

  is_unused = form.log.rounds.is_empty() and form.log.marks.is_empty()
  is_practice = form.job == sample_job and form.house == sample_house()
  form.is_closed() or (not form.has_seal_in_place() and (is_unused or is_practice))
}
