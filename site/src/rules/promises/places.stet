// What `Sheet.apply` promises of the list of places. One that comes with a leak is in marks.stet.
part of sheet

pub proof fn the_list_changes_as_he_asks(was: Sheet, step: Step, now: Moment) {
  form = after_step(was, step, now)
  is_open = was.stage is not :closed(_)

  // A place that he adds is listed, and has to be checked like the rest.
  claim if step is :add_place(name, floor) and not name.is_blank() and is_open {
    form.house.places.has(Place { id: was.house.next_id, name, floor })
      and form.verdict() != :passed
  }

  // Only its own correction changes a place, or takes it off the list.
  claim every place in was.house.places {
    form.house.places.has(place) or (step is :correct_place(id, _) and id == place.id)
  }

  // Until a place is on record, he can take it off, or change the floor that its stairs go by.
  claim every place in was.house.places {
    is_new = (every round in was.log.rounds { not round.stops.has(place.id) })
      and every mark in was.log.marks { mark.place != place.id }
    if step is :correct_place(id, correction) and id == place.id and is_new and is_open {
      match correction {
        :set_floor(floor) => form.house.places.has(Place { ..place, floor })
        :remove => not form.house.has(id)
        :rename(_) | :move(_) => any kept in form.house.places {
          kept.id == id and kept.floor == place.floor
        }
      }
    }
  }
}

pub proof fn a_place_on_record_stays(was: Sheet, step: Step, now: Moment) {
  form = after_step(was, step, now)

  // A place that was missed can't be dropped or renamed to get a pass. A round that's struck out
  // doesn't count, since it was never walked.
  claim every place in was.house.places {
    is_on_record = was.log.has(place.id, :smoke)
      or any at in 0..rounds_kept(was, step, now) { was.log.rounds[at].stops.has(place.id) }
    if is_on_record { form.house.places.has(place) and form.log.mentions(place.id) }
  }

  // The customer's record never gains a place, unless smoke was seen there.
  claim every place in form.house.places {
    if was.stage is :closed(_) {
      was.house.places.has(place) or form.log.has(place.id, :smoke)
    }
  }
}
