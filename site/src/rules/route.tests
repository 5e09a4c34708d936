import ./helpers { take_all, warm_and_light, warm_and_light_again }
import ./pad
import ./sheet { Step }

const start = Moment.epoch()

fn walking() -> Sheet {
  var form = pad.sample(1)
  fittings = form.seals.map(seal => Step.seal(seal.name, :fit))
  take_all(edit form, warm_and_light + fittings + [Step.start_walk], start)
  form
}

test "the sample's walk is seven looks and four flights" {
  expect legs(pad.sample(1)) == [10, 10, 20, 20, 10, 20, 20]
  expect outlook(walking(), start + 40s).fits()
  expect outlook(walking(), start + 41s).reachable == 6
}

test "the stairs are counted from the last called stop, and from the hearth for the next round" {
  var form = walking()
  for place in 0..5 { expect form.apply(:put_off(place), start) }
  expect form.apply(:mark(5, :no_access, ""), start) and form.apply(:put_off(6), start)
  expect legs(form) == [40, 10, 20, 20, 10, 30]
  for place in 0..5 { expect form.apply(:mark(place, :clear, ""), start) }
  expect legs(form) == [30]
  expect form.apply(:end_round, start)
  expect stops(form).map(place => place.name) == ["Nursery", "Stack in the loft"]
  expect legs(form) == [40, 20]
}

test "a leak at the first stop doesn't move him while he's still sealing" {
  var form = walking()
  for place in 0..5 { expect form.apply(:mark(place, :clear, ""), start) }
  take_all(edit form, warm_and_light_again + [Step.mark(5, :smoke, "")], start)
  expect legs(form) == [50]
}

test "a leak somewhere else moves him only if it names the called stop" {
  var form = walking()
  for place in 0..2 { expect form.apply(:mark(place, :clear, ""), start) }
  (name, floor) = each(("drawing room", Floor.first), ("Landing", Floor.ground))
  expect form.apply(:leak_elsewhere(name, :first, ""), start)
  expect last_floor(form) == floor
}

test "round 2 is counted from the hearth, though round 1 ended upstairs" {
  var form = walking()
  for place in 0..6 { expect form.apply(:mark(place, :clear, ""), start) }
  for step in warm_and_light_again + [Step.start_walk] {
    expect form.apply(step, start)
    expect last_floor(form) == :ground and legs(form) == [50]
  }

  expect out_of_reach(form, start + 100s).is_empty()
  expect out_of_reach(form, start + 101s).map(place => place.name) == ["Stack in the loft"]
}

expect smoke_left(walking(), start + 149_999ms) == 1
expect smoke_left(walking(), start + 150s) == 0

test "the sealing that's left is rounded up, and stops at zero" {
  var form = pad.sample(1)
  for step in warm_and_light {
    expect sealing_left(form, start + 9s) == 30 and form.apply(step, start)
  }

  times = [0s, 999ms, 1s, 29_999ms, 30s, 99s]
  expect times.map(time => sealing_left(form, start + time)) == [30, 30, 29, 1, 0, 0]
  expect form.step_due(start + 99s) is none
}

test "Top down starts at the top with no stop left there, and a late leak above doesn't move it" {
  var form = pad.sample(1)
  plan = [Step.correct_place(6, :remove), :mark(5, :smoke, ""), :set_direction(:top_down)]
  take_all(edit form, plan + warm_and_light, start)

  // At 150 seconds the smoke has run out, but the page hasn't yet ended the round.
  expect form.apply(:leak_elsewhere("Attic", :fourth, ""), start + each(1s, 150s))
  expect last_floor(form) == :third and legs(form) == [20, 10, 20, 20, 10]
}
