// The openings that are stopped up for the test. A seal that's left behind blocks the flue.
// Every round here goes by its number, which starts at 1. `latest_number` is 0 before the first.
import json { Json }

// `removed` keeps the time of fitting too. There's no way back to `planned`.
pub type SealState = planned | fitted(at: Moment) | removed(fitted_at: Moment, at: Moment)

pub table Reason | label: Str {
  no_safe_access | "No safe access"
  would_not_seal | "Wouldn't seal"
  not_needed     | "Not needed"
}

pub data LeftOpen { round_number: Int, reason: Reason }

pub data Seal {
  name: Text,
  state: SealState = :planned,
  // Each round with a higher number than this keeps the seal from being dropped. A new seal has the
  // latest round's, so the next lighting keeps it. One that was saved without this was on the plan.
  kept_after_round: Int = 0,
  left_open: LeftOpen? = none,  // This is the latest time, unless it has been fitted since.
}

pub Seal is Json { kept_after_round as "listed_after" }

pub type SealStep = plan | drop | fit | remove | leave_open(Reason)

pub fn Seal.is_in_place(self) -> Bool { @state is :fitted(_) }

pub fn Seal.was_fitted(self) -> Bool { @state is not :planned }

pub fn Seal.can_be_dropped(self, latest_number: Int) -> Bool {
  @state is :planned and @kept_after_round == latest_number and @left_open is none
}

// Whether it has been fitted, or was listed at a lighting or left open in the rounds up to this
// one.
pub spec fn Seal.is_kept_by(self, round_number: Int) -> Bool {
  @state is not :planned
    or @kept_after_round < round_number
    or (@left_open is some(left) and left.round_number <= round_number)
}

// Returns none unless it's left open for the latest round.
pub fn Seal.why_open(self, latest_number: Int) -> Reason? {
  left = try @left_open
  if left.round_number == latest_number { left.reason } else { none }
}

fn Seal.fit(edit self, first_fitted_at: Moment) {
  @state = :fitted(first_fitted_at)
  @left_open = none
}

fn Seal.leave_open(edit self, round_number: Int, reason: Reason) {
  // `left_open` is about to forget the round that last left it open. That round has to go on
  // keeping the seal, even if a false start strikes out this one.
  if @left_open is some(last) {
    @kept_after_round = min(@kept_after_round, last.round_number - 1)
  }

  @left_open = LeftOpen { round_number, reason }
}

// Returns the seal as it is once a false start has made this round the latest again.
pub fn Seal.back_to(self, latest_number: Int) -> Seal {
  left_open = if @why_open(latest_number + 1) is none { @left_open } else { none }
  Seal { ..self, kept_after_round: min(@kept_after_round, latest_number), left_open }
}

// A tick finds its seal by name, so it would never reach the second of two that shared one.
pub fn are_named_apart(seals: [Seal]) -> Bool {
  every later in 0..seals.size {
    every earlier in 0..later { seals[earlier].name != seals[later].name }
  }
}

// A seal that has been fitted stays on the list, and stays on record as having been fitted.
pub spec fn keeps_fitted(was: [Seal], now: [Seal]) -> Bool {
  every seal in was {
    seal.state is :planned
      or any kept in now { kept.name == seal.name and kept.state is not :planned }
  }
}

// Takes a step with the seal that has this name. One that makes no sense for it does nothing.
pub fn take_step(
  edit seals: List<Seal>,
  name: Str,
  step: SealStep,
  latest_number: Int,
  now: Moment,
) {
  claim keeps_fitted(old seals, seals)

  // Only its own tick takes a seal out.
  claim every seal in old seals {
    if seal.state is :fitted(_) and not (step == :remove and seal.name == name) { seals.has(seal) }
  }

  at = seals.find_where(seal => seal.name == name) else {
    if step == :plan { seals.push(Seal { name, kept_after_round: latest_number }) }
    return
  }

  match (step, seals[at].state) {
    (:drop, _) if seals[at].can_be_dropped(latest_number) => _ = seals.remove(at)
    (:fit, :planned) => seals[at].fit(now)
    (:fit, :removed(fitted_at, _)) => seals[at].fit(fitted_at)
    (:remove, :fitted(fitted_at)) => seals[at].state = :removed(fitted_at, now)
    (:leave_open(reason), :planned | :removed(_, _)) => seals[at].leave_open(latest_number, reason)
    else => {}
  }
}
