// What `Sheet.apply` promises of Clears, No accesses and leaks. That no step loses a leak is a
// claim of the Sheet itself.
part of sheet

pub proof fn a_clear_needs_smoke(was: Sheet, step: Step, now: Moment) {
  (form, is_taken) = (after_step(was, step, now), takes_step(was, step, now))
  is_walking_in_smoke = was.stage is :walking and was.log.is_smoking(now)

  // A place becomes clear only by its own tick, on the walk, while the smoke timer runs.
  claim every mark in form.log.marks {
    if mark.finding == :clear and not was.log.marks.has(mark) {
      step == :mark(mark.place, :clear, mark.note) and mark.at == now and is_walking_in_smoke
    }
  }

  // And at such a time, the tick is taken.
  claim if step is :mark(place, finding, _)
      and was.log.stops_left().has(place)
      and form.house.has(place) {
    if is_walking_in_smoke { is_taken and form.log.has(place, finding) }
  }
}

pub proof fn a_leak_is_always_taken(was: Sheet, step: Step, now: Moment) {
  (form, is_taken) = (after_step(was, step, now), takes_step(was, step, now))

  // A leak is taken at every stage, and fails the flue.
  claim if step is :mark(place, :smoke, _) and was.house.has(place) {
    form.log.has(place, :smoke) and form.verdict() == :failed
  }

  // So is a leak somewhere else, if he names the place. That's listed, unless it already was.
  claim if step is :leak_elsewhere(name, floor, _) {
    is_taken != name.is_blank()
      and if is_taken {
        form.verdict() == :failed
          and if any place in was.house.places { place.matches(name, floor) } {
            form.house == was.house
          } else {
            form.house.places.has(Place { id: was.house.next_id, name, floor })
              and form.house.places.size == was.house.places.size + 1
          }
      }
  }

  // Noting a leak never changes a round's stops, their order or its timer.
  claim if step is :mark(_, :smoke, _) | :leak_elsewhere(_, _, _) {
    form.log.rounds == was.log.rounds
  }
}

// This leaves out a false start, since a leak that loses its round is no longer the same mark. The
// next promise shows that nothing else happens to the marks then.
pub proof fn only_he_writes_or_removes_a_mark(was: Sheet, step: Step, now: Moment) {
  require not is_false_start(was, step, now)

  (form, is_taken) = (after_step(was, step, now), takes_step(was, step, now))

  // A tick or a leak writes one mark, which says what he said. No other step writes any.
  claim if step is :mark(place, finding, note) and is_taken {
    form.log.marks == was.log.marks + [mark_made(was, place, finding, note, now)]
  } else if step is :leak_elsewhere(name, floor, note) and is_taken {
    listed = was.house.places.first_where(place => place.matches(name, floor))
    id = listed?.id else was.house.next_id
    form.log.marks == was.log.marks + [mark_made(was, id, :smoke, note, now)]
  } else {
    every mark in form.log.marks { was.log.marks.has(mark) }
  }

  // A mark leaves the record just when it's a Clear or a No access from the latest round, and is
  // taken back on the walk or in the review.
  claim every mark in was.log.marks {
    form.log.marks.has(mark)
      != (step == :take_back(mark.place)
        and mark.finding != :smoke
        and mark.round_index == was.log.latest_index()
        and was.stage is :walking | :review)
  }
}

pub proof fn a_false_start_keeps_every_mark(was: Sheet, step: Step, now: Moment) {
  require is_false_start(was, step, now)

  form = after_step(was, step, now)

  // It writes none and removes none. Its own are all leaks, which are then outside any round.
  claim form.log.marks.size == was.log.marks.size and every at in 0..form.log.marks.size {
    mark = was.log.marks[at]
    if mark.round_index == was.log.latest_index() {
      mark.finding == :smoke and form.log.marks[at] == Mark { ..mark, round_index: none }
    } else {
      form.log.marks[at] == mark
    }
  }
}

pub proof fn an_earlier_clear_stands(was: Sheet, step: Step, now: Moment) {
  form = after_step(was, step, now)

  // No step undoes the work of an earlier round, and sends the sweep back to a room for nothing.
  claim every mark in was.log.marks {
    if mark.finding == :clear and mark.round_index != was.log.latest_index() {
      form.log.is_checked(mark.place) and not form.log.stops_left().has(mark.place)
    }
  }
}

spec fn mark_made(was: Sheet, place: Int, finding: Finding, note: Text, now: Moment) -> Mark {
  round_index = if was.log.is_smoking(now) { some(was.log.latest_index()) } else { none }
  was_called = was.stage is :walking and was.log.stops_left().first() == place
  Mark { place, finding, at: now, round_index, note, was_called }
}
