// What `Sheet.apply` promises of any step, and of the stages, the job and the closing.
//
// Each `proof fn` in this folder is proved for every sheet, step and time. In all of them, `was` is
// the sheet before the step, and `form` is the sheet after it.
part of sheet

// A claim can't make a call that edits, so these two make it on a copy.
fn after_step(take form: Sheet, step: Step, now: Moment) -> Sheet {
  _ = form.apply(step, now)
  form
}

fn takes_step(take form: Sheet, step: Step, now: Moment) -> Bool { form.apply(step, now) }

// A false start is the one step that removes a round, so some promises have to leave it out. Each
// of those has one straight after it, which says what a false start does instead.
spec fn is_false_start(was: Sheet, step: Step, now: Moment) -> Bool {
  step is :strike_out and was.stage is :sealing and was.log.is_smoking(now)
}

// Returns how many of a sheet's rounds outlast the step, which is also the number of the last of
// them. `a_false_start_removes_one_round` has what becomes of the other.
spec fn rounds_kept(was: Sheet, step: Step, now: Moment) -> Int {
  was.log.rounds.size - (if is_false_start(was, step, now) { 1 } else { 0 })
}

pub proof fn a_refused_step_changes_nothing(was: Sheet, step: Step, now: Moment) {
  (form, is_taken) = (after_step(was, step, now), takes_step(was, step, now))

  claim is_taken or identical(form, was)
}

// A step that's out of turn leaves the sheet at the stage that it was at.
pub proof fn stages_come_in_order(was: Sheet, step: Step, now: Moment) {
  form = after_step(was, step, now)

  claim is_next_stage(was, step, now, form.stage)
}

spec fn is_next_stage(was: Sheet, step: Step, now: Moment, next: Stage) -> Bool {
  is_sealed = any seal in was.seals { seal.state is :fitted(_) }
  is_accounted_for = every seal in was.seals {
    seal.state is :fitted(_) or seal.left_open?.round_number == was.log.latest_number()
  }

  has_missed = any place in was.house.places { not was.log.is_checked(place.id) }
  match (was.stage, step) {
    (:planning | :review, :start_warming) if has_missed => next == :warming(now)
    (:warming(_), :stop_warming) => next is :lighting(_)
    (:warming(_) | :lighting(_), :stand_down) => if was.log.rounds.is_empty() {
      next is :planning
    } else {
      next is :review
    }
    (:lighting(_), :light) => next is :sealing
    (:sealing, :strike_out) if was.log.is_smoking(now) =>
      next is :lighting(warmed) and was.log.rounds.last()?.warmed_seconds == warmed
    (:sealing, :start_walk) if is_sealed and is_accounted_for and was.log.is_smoking(now) =>
      next is :walking
    (:sealing | :walking, :end_round) => next is :review
    (:planning | :review, :close) if not is_sealed => next == :closed(now)
    else => next == was.stage
  }
}

pub proof fn details_are_as_he_gave_them(was: Sheet, step: Step, now: Moment) {
  form = after_step(was, step, now)
  is_open = was.stage is not :closed(_)

  // The job and the times are what he last gave, and the sheet keeps its number.
  claim form.job == if step is :set_job(job) and is_open { job } else { was.job }
  claim form.pace == if step is :set_pace(times) and is_open { times } else { was.pace }
  claim form.number == was.number
}

pub proof fn closing_ends_the_job(was: Sheet, step: Step, now: Moment) {
  (form, is_taken) = (after_step(was, step, now), takes_step(was, step, now))

  // Between rounds, a seal is all that can stop the sheet from closing.
  claim if step is :close and was.stage is :planning | :review {
    form.is_closed() == every seal in form.seals { seal.state is not :fitted(_) }
  }

  // A closed sheet takes nothing but a leak.
  claim if was.stage is :closed(_) and is_taken {
    step is :mark(_, :smoke, _) | :leak_elsewhere(_, _, _)
  }
}
