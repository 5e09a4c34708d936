// What `Sheet.apply` promises of rounds: their lighting, their timer, their stops and their record.
part of sheet

pub proof fn a_lighting_begins_a_round(was: Sheet, step: Step, now: Moment) {
  (form, is_taken) = (after_step(was, step, now), takes_step(was, step, now))
  is_lit = step is :light and is_taken

  // Only a lighting adds a round, and it puts the warming on record.
  claim form.log.rounds.size == rounds_kept(was, step, now) + (if is_lit { 1 } else { 0 })
  claim if step is :light and was.stage is :lighting(warmed) {
    form.log.rounds.last()?.warmed_seconds == warmed
  }

  // A round lasts for the sweep's own smoke time, and calls just the places that are unchecked.
  claim if is_lit {
    form.log.rounds.last() is some(round)
      and round.lit_at == now
      and round.thins_at == now + 1s * form.pace.smoke
      and every place in form.house.places {
        form.log.stops_left().has(place.id) != form.log.is_checked(place.id)
      }
  }

  // Its stops begin in their listed order or its reverse.
  claim if is_lit {
    form.log.rounds.last()?.stops == form.direction.order(form.unchecked()).map(place => place.id)
  }

  // It notes the highest floor that's listed.
  claim if is_lit {
    form.log.rounds.last()?.top_floor == house.highest_floor(form.house.places)
  }
}

pub proof fn the_timer_runs_until_he_stops_it(was: Sheet, step: Step, now: Moment) {
  form = after_step(was, step, now)
  is_stopped = step is :end_round or is_false_start(was, step, now)

  // Only lighting more smoke makes more time.
  claim step is :light or every time: Moment {
    if form.log.is_smoking(time) { was.log.is_smoking(time) }
  }

  // Once he ends a round or strikes it out, no timer is running, whatever the clock reads later.
  claim if is_stopped {
    every time: Moment { not form.log.is_smoking(time) }
  }

  // Nothing else cuts a round short.
  claim if not is_stopped {
    every time: Moment {
      if was.log.is_smoking(time) { form.log.is_smoking(time) }
    }
  }
}

pub proof fn stops_go_the_way_he_chose(was: Sheet, step: Step, now: Moment) {
  form = after_step(was, step, now)

  // The direction is the last that he chose on the plan, between rounds or during sealing.
  claim form.direction
    == if step is :set_direction(chosen) and was.stage is :planning | :review | :sealing {
      chosen
    } else {
      was.direction
    }

  // Leaving a stop till last drops no stop, and adds none.
  claim if step is :put_off(_) {
    every place: Int {
      form.log.stops_left().has(place) == was.log.stops_left().has(place)
    }
  }

  // During sealing, the stops turn just when he changes his mind. A false start leaves no round to
  // turn, and the next promise shows that it leaves the others alone.
  claim if was.stage is :sealing
      and not is_false_start(was, step, now)
      and was.log.rounds.last() is some(lit) {
    form.log.rounds.last() is some(round)
      and round.stops
        == if form.direction == was.direction { lit.stops } else { lit.stops.reversed() }
  }
}

pub proof fn a_false_start_removes_one_round(was: Sheet, step: Step, now: Moment) {
  (form, is_taken) = (after_step(was, step, now), takes_step(was, step, now))

  // It's taken exactly during sealing, while there's smoke.
  claim if step is :strike_out { is_taken == is_false_start(was, step, now) }

  // It takes off the latest round, and leaves the earlier ones and the places as they were.
  claim if is_false_start(was, step, now) {
    form.log.rounds == was.log.rounds[..rounds_kept(was, step, now)] and form.house == was.house
  }
}

pub proof fn a_round_stays_on_record(was: Sheet, step: Step, now: Moment) {
  form = after_step(was, step, now)

  // No step loses a round that has ended, has run out of smoke or has been walked.
  claim every at, round in was.log.rounds {
    if round.ended_at is not none or now >= round.thins_at or round.sealing is :walked(_) {
      form.log.rounds.get(at)?.lit_at == round.lit_at
    }
  }

  // A round's times stay as they were when it was lit.
  claim every at in 0..rounds_kept(was, step, now) {
    round = was.log.rounds[at]
    form.log.rounds.get(at) is some(kept)
      and kept.lit_at == round.lit_at
      and kept.thins_at == round.thins_at
  }

  // So does its highest floor, whatever is listed later.
  claim every at in 0..rounds_kept(was, step, now) {
    if was.log.rounds[at].top_floor is some(floor) { form.log.rounds.get(at)?.top_floor == floor }
  }

  // Once a round's sealing is over, nothing changes its direction or what it says of the seals.
  claim every at, round in was.log.rounds {
    if at < was.log.latest_index() or was.stage is not :sealing {
      form.log.rounds.get(at) is some(kept)
        and kept.direction == round.direction
        and kept.sealing == round.sealing
    }
  }
}

pub proof fn a_round_records_its_sealing(was: Sheet, step: Step, now: Moment) {
  form = after_step(was, step, now)

  // A walk goes on record with every listed seal, and calls none sealed that isn't in place.
  claim if was.stage is not :walking and form.stage is :walking {
    form.log.rounds.last()?.sealing is some(:walked(openings))
      and openings.size == form.seals.size
      and every at in 0..openings.size {
        (opening, seal) = (openings[at], form.seals[at])
        opening.name == seal.name
          and opening.why_open == seal.left_open?.reason
          and (opening.why_open is none) == (seal.state is :fitted(_))
      }
  }

  // A round that ends during sealing says that it wasn't walked.
  claim if was.stage is :sealing and form.stage is :review {
    form.log.rounds.last()?.sealing is some(:not_walked)
  }
}
