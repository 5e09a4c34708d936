// What `Sheet.apply` promises of the seals. That a closed sheet has none in place, and that no step
// forgets a fitting, are claims of the Sheet itself. A round's record of them is in rounds.stet.
part of sheet

pub proof fn a_tick_does_what_it_says(was: Sheet, step: Step, now: Moment) {
  (form, is_taken) = (after_step(was, step, now), takes_step(was, step, now))

  // No seal changes during the walk.
  claim if was.stage is :walking { form.seals == was.seals }

  // Off the walk of an open sheet, each tick for a seal does what it says, even fitting one again.
  claim if step is :seal(name, tick)
      and not name.is_blank()
      and was.stage is not :walking | :closed(_) {
    was_listed = any seal in was.seals { seal.name == name }
    is_in_place = any seal in form.seals { seal.name == name and seal.state is :fitted(_) }
    match tick {
      :plan => any seal in form.seals { seal.name == name }
      :fit => is_in_place == was_listed
      :remove => not is_in_place
      :drop => every seal in form.seals {
        seal.name != name or not seal.can_be_dropped(form.log.latest_number())
      }
      :leave_open(reason) => every seal in was.seals {
        if seal.name == name and seal.state is not :fitted(_) and was.stage is :sealing {
          any kept in form.seals {
            kept.name == name and kept.why_open(form.log.latest_number()) == reason
          }
        }
      }
    }
  }

  // He's never offered the closing with a seal that he has just ticked as fitted.
  claim every seal in was.seals {
    if step == :seal(seal.name, :fit) and is_taken { not form.allows(:close) }
  }
}

// This leaves out a false start, which frees a seal that only the struck round kept, and so may
// rewrite any seal's note of that. The next promise shows that it adds, drops and moves none.
pub proof fn only_its_own_tick_moves_a_seal(was: Sheet, step: Step, now: Moment) {
  require not is_false_start(was, step, now)

  (form, is_taken) = (after_step(was, step, now), takes_step(was, step, now))

  // Nothing but its own tick puts a seal in.
  claim every seal in form.seals {
    if seal.state is :fitted(_) and step != :seal(seal.name, :fit) { was.seals.has(seal) }
  }

  // Nothing but its own tick takes a seal out.
  claim every seal in was.seals {
    if seal.state is :fitted(_) and step != :seal(seal.name, :remove) { form.seals.has(seal) }
  }

  // A lighting keeps every seal that's listed. Only its own drop takes any other off.
  claim every seal in was.seals {
    is_kept = (step is :light and is_taken) or not seal.can_be_dropped(was.log.latest_number())
    if is_kept or step != :seal(seal.name, :drop) {
      any kept in form.seals {
        kept.name == seal.name and not (is_kept and kept.can_be_dropped(form.log.latest_number()))
      }
    }
  }
}

pub proof fn a_false_start_moves_no_seal(was: Sheet, step: Step, now: Moment) {
  require is_false_start(was, step, now)

  form = after_step(was, step, now)
  earlier = rounds_kept(was, step, now)

  // Each seal keeps its place in the list, its name and its state, and forgets that it was left
  // open for the struck round. It can then be dropped, unless it has been fitted, or an earlier
  // round had it listed at lighting or left open.
  claim form.seals.size == was.seals.size and every at in 0..form.seals.size {
    (before, seal) = (was.seals[at], form.seals[at])
    seal.name == before.name
      and seal.state == before.state
      and seal.why_open(earlier + 1) is none
      and seal.can_be_dropped(earlier) != before.is_kept_by(earlier)
  }
}

pub proof fn a_kept_seal_stays_kept(was: Sheet, step: Step, now: Moment) {
  form = after_step(was, step, now)

  // A round that has kept a seal goes on keeping it, so a later false start can't free it.
  claim every seal in was.seals {
    every round_number in 1..=rounds_kept(was, step, now) {
      if seal.is_kept_by(round_number) {
        any kept in form.seals { kept.name == seal.name and kept.is_kept_by(round_number) }
      }
    }
  }
}

pub proof fn only_he_leaves_a_seal_open(was: Sheet, step: Step, now: Moment) {
  form = after_step(was, step, now)

  // A seal is left open only by its own step during sealing, and a new round begins with none.
  // After a false start, one may again be open for the round before, with the reason that it had.
  claim every seal in form.seals {
    if seal.why_open(form.log.latest_number()) is some(reason) {
      is_as_before = was.seals.has(seal)
        or (is_false_start(was, step, now) and any before in was.seals {
          before.name == seal.name and before.left_open == seal.left_open
        })

      is_his_step = step == :seal(seal.name, :leave_open(reason)) and was.stage is :sealing
      not seal.can_be_dropped(form.log.latest_number())
        and form.log.latest_number() == rounds_kept(was, step, now)
        and (is_as_before or is_his_step)
    }
  }
}
