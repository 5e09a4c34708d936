fn after(steps: [SealStep]) -> List<SealState> {
  var seals = List<Seal>()
  for second, step in steps {
    take_step(edit seals, "Pot", step, 0, Moment.from_seconds(second))
  }

  seals.map(seal => seal.state)
}

test "a seal is listed once, and can be dropped only until it's fitted" {
  expect after([:plan, :plan]) == [:planned]
  expect after([:plan, :drop]).is_empty()
  expect after([:plan, :fit, :drop, :plan]) == [:fitted(Moment.from_seconds(1))]
}

test "a seal can't come out before it's in, but can go back in" {
  expect after([:plan, :remove]) == [:planned]
  expect after([:plan, :fit, :remove]) == [:removed(Moment.from_seconds(1), Moment.from_seconds(2))]
  expect after([:plan, :fit, :remove, :fit]) == [:fitted(Moment.from_seconds(1))]
}

test "a seal that's left open can't be dropped, and is awaited again if it goes in and comes out" {
  var seals: List<Seal> = [Seal { name: "Pot", kept_after_round: 1 }]
  steps: List<(SealStep, Reason?)> = [
    (:leave_open(:not_needed), :not_needed),
    (:drop, :not_needed),
    (:leave_open(:would_not_seal), :would_not_seal),
    (:fit, none),
    (:leave_open(:not_needed), none),
    (:remove, none),
    (:leave_open(:no_safe_access), :no_safe_access),
  ]
  for (step, reason) in steps {
    take_step(edit seals, "Pot", step, 1, Moment.epoch())
    expect seals[0].why_open(1) == reason and seals[0].why_open(2) is none
  }
}
