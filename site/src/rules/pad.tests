import ./helpers { take_all, warm_and_light }
import ./sheet { Step }

const leak: List<Step> = [:mark(0, :smoke, "")]
const empty_round: List<Step> = warm_and_light + [Step.end_round]

fn sheet_at(address: Str, steps: [Step]) -> Sheet {
  var form = sample(1)
  expect form.apply(:set_job(Job { ..form.job, address }), Moment.epoch())
  take_all(edit form, steps, Moment.epoch())
  form
}

test "a real job with a leak or a round has to be closed first, but the sample doesn't" {
  steps = each(leak, empty_round)
  address = each("1 Mill Lane", "", "9 Sample Terrace")
  expect can_put_away(sheet_at(address, []))
  expect not can_put_away(sheet_at(address, steps))
  expect can_put_away(sheet_at(address, steps + [:close]))
  expect can_put_away(sheet_at(sample_job.address, steps))
}

test "a seal in place holds even the sample" {
  expect not can_put_away(sheet_at(sample_job.address, [:seal(top_seal, :fit)]))
}

test "a retest lists the same seals, with none of them ticked" {
  earlier = sheet_at("1 Mill Lane", [:seal(top_seal, :fit), :seal(top_seal, :remove), :close])
  expect retest(2, earlier).seals == sample(1).seals
}

test "the sample has to be closed once its places are changed, but its times don't carry over" {
  form = sheet_at(sample_job.address, leak + [:add_place("Box room", :first)])
  expect not can_put_away(form) and blank(2, [form]).pace == Pace { sealing: 60 }
}
