fn after(steps: [SealStep]) -> List<SealState> {
  var seals = List<Seal>()
  for second, step in steps {
    take_step(edit seals, "Pot", step, 0, Moment.from_seconds(second))
  }

  seals.map(seal => seal.state)
}

test "a seal is listed once, and can be dropped only until it's fitted" {
  expect after([:plan, :plan]) == [:planned]
  expect after([:plan, :drop]).is_empty()
  expect after([:plan, :fit, :drop, :plan]) == [:fitted(Moment.from_seconds(1))]
}

test "a seal can't come out before it's in, but can go back in" {
  expect after([:plan, :remove]) == [:planned]
  expect after([:plan, :fit, :remove]) == [:removed(Moment.from_seconds(1), Moment.from_seconds(2))]
  expect after([:plan, :fit, :remove, :fit]) == [:fitted(Moment.from_seconds(1))]
}
