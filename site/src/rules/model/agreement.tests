// Runs the rules and the plain model side by side on generated jobs, and compares them.
import json

import ../helpers { at, cottage, warm_and_light }
import ../logbook { Round }
import ../pad
import ../route
import ../seals { Reason }
import ../sheet { Sheet, Step }
import ./plain_model { Deed, Model }

// Each round has deeds for its sealing and for its walk, or few runs would get to a second one.
test "a sheet agrees with a plain model of the brief" (
  plan: List<Deed>,
  rounds: List<(List<Deed>?, List<Deed>, Reason, List<Deed>)>,
) {
  var form = cottage(), model = Model {}, clock = 0, deeds = List<Deed>()
  if each(false, true) { deeds.extend(plan) }
  for (struck, sealing, reason, walk) in rounds {
    deeds += [Deed.end_round, :light]
    if struck is some(wasted) { deeds += wasted + [Deed.false_start, :light] }
    deeds += sealing
    deeds += [Deed.fit(:pot), :leave_open(:grate, reason), :leave_open(:vent, reason), :walk] + walk
  }

  for deed in deeds {
    if deed is :dawdle(seconds) { clock += seconds }
    steps = steps_for(form, deed, at(clock))
    for step in steps { _ = form.apply(step, at(clock)) }
    model.act(deed)
    expect_agreement(form, model, at(clock))
  }

  // Wherever the job has got to, it comes back the same after a reload.
  expect json.try_decode<Sheet>(json.encode(form)) == form
}

// Returns the steps that the page would take for a deed.
fn steps_for(form: Sheet, deed: Deed, now: Moment) -> List<Step> {
  match deed {
    :light => warm_and_light
    :false_start => [:strike_out]
    :go_back => [:stand_down]
    :walk => [:start_walk]
    :choose(direction) => [:set_direction(direction)]
    :mark(room, finding) => [:mark(room, finding, "")]
    :leak_elsewhere(name, floor) => [:leak_elsewhere(name.name, floor, "")]
    :clear_next => [:mark(route.called(form)?.id else return [], :clear, "")]
    :take_back(room) => [:take_back(room)]
    :leave_till_last(room) => [:put_off(room)]
    :end_round => [:end_round]
    :add_place(floor) => [:add_place("Cupboard", floor)]
    :remove_place(room) => [:correct_place(room, :remove)]
    :fit(opening) => [:seal(opening.name, :fit)]
    :unseal(opening) => [:seal(opening.name, :remove)]
    :leave_open(opening, reason) => [:seal(opening.name, :leave_open(reason))]
    :add_seal(opening) => [:seal(opening.name, :plan)]
    :drop_seal(opening) => [:seal(opening.name, :drop)]
    :dawdle(_) => [form.step_due(now) else return []]
    :close => [:close]
  }
}

fn line_for(round: Round) -> Text {
  :walked(openings) = round.sealing else return ""
  states = openings.map(it => "{it.name} {it.why_open?.name else "in"}")
  "{round.direction == :top_down}: {states.join(", ")}"
}

fn expect_agreement(form: Sheet, model: Model, now: Moment) {
  expect form.is_closed() == model.is_closed
  expect form.verdict() == model.verdict()
  expect form.house.places.map(place => place.id) == model.listed
  for room in model.listed {
    expect form.log.standing(room)?.finding == model.finding(room)
  }

  expect form.seals.map(seal => seal.name[..]) == model.openings.map(it => it.name)
  expect form.seals.map(seal => seal.is_in_place())
    == model.openings.map(it => model.sealed.has(it))
  expect form.seals.map(seal => seal.can_be_dropped(form.log.latest_number()))
    == model.openings.map(it => model.can_drop(it))
  expect form.seals_awaited().map(seal => seal.name) == model.awaited().map(it => "{it.name}")
  expect form.log.rounds.map(line_for) == model.walks
  expect form.log.caveats().map(it => "{it.round_index + 1} {it.name} {it.reason.name}")
    == model.caveats()
  expect route.stops(form).map(place => place.id) == model.ahead()
  expect route.smoke_left(form, now) == model.smoke_left
  expect route.outlook(form, now).needed == model.seconds_needed()
  expect pad.can_put_away(form)
    == (model.is_closed or model.sealed.size + model.on_record.size + model.leaking.size == 0)
}
