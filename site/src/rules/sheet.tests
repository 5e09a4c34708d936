import ./helpers { at, cottage, take_all, warm_and_light, warm_and_light_again }

// The smoke runs from second 0 to second 100, and only the pot is sealed.
fn walking() -> Sheet {
  var sheet = cottage()
  take_all(edit sheet, warm_and_light, at(0))
  take_all(edit sheet, [:seal("pot", :fit), :seal("grate", :leave_open(:not_needed))], at(0))
  expect sheet.apply(:start_walk, at(0))
  sheet
}

test "the stages come in order, and the timers end their own" {
  var sheet = cottage()
  expect not sheet.apply(:light, at(0))
  expect sheet.apply(:start_warming, at(0))
  expect sheet.step_due(at(59)) is none and sheet.step_due(at(60)) == :stop_warming
  expect sheet.apply(:stop_warming, at(45))
  expect sheet.apply(:light, at(50))
  expect sheet.log.rounds[0].warmed_seconds == 45
  expect not sheet.apply(:mark(0, :clear, ""), at(51))
  expect not sheet.apply(:start_walk, at(51))
  expect sheet.apply(:seal("pot", :fit), at(52))
  expect not sheet.apply(:start_walk, at(52))
  expect sheet.apply(:seal("grate", :fit), at(52))
  expect sheet.apply(:start_walk, at(53))
  expect sheet.step_due(at(149)) is none and sheet.step_due(at(150)) == :end_round
}

test "a walk can't start once the smoke has run out, so its round wasn't walked" {
  var sheet = walking()
  take_all(edit sheet, warm_and_light_again, at(0))
  expect sheet.apply(:seal("grate", :fit), at(0))
  expect not sheet.apply(:start_walk, at(100)) and sheet.apply(:end_round, at(100))
  expect sheet.log.rounds[1].sealing is :not_walked
}

test "a longer smoke time doesn't stretch a round that's already lit" {
  var sheet = walking()
  expect sheet.apply(:set_pace(Pace { smoke: 900 }), at(99))
  expect not sheet.apply(:mark(0, :clear, ""), at(100))
}

test "ending a round early stops its timer, so a later leak is outside it" {
  var sheet = walking()
  expect sheet.apply(:end_round, at(10))
  expect not sheet.log.is_smoking(at(each(5, 10, 11)))
  expect sheet.apply(:mark(0, :smoke, ""), at(11))
  expect sheet.log.rounds[0].ended_at == at(10) and sheet.log.marks[0].round_index is none
}

test "the result counts every place, the first and the last included" {
  var sheet = walking()
  missed = each(0..3)
  for place in 0..3 {
    if place != missed { expect sheet.apply(:mark(place, :clear, ""), at(1)) }
  }

  expect sheet.verdict() == :incomplete
  (finding, verdict) = each(
    (Finding.clear, Verdict.passed),
    (Finding.smoke, Verdict.failed),
    (Finding.no_access, Verdict.incomplete),
  )
  expect sheet.apply(:mark(missed, finding, ""), at(2))
  expect sheet.verdict() == verdict
}

test "a leak elsewhere goes against the first place with its floor and name, however that's typed" {
  var sheet = cottage()
  for name in ["Zoë's room", "zoë's room"] { expect sheet.apply(:add_place(name, :first), at(0)) }
  listed = copy sheet.house
  typed = each("zoë's room", "ZOË'S ROOM", " Zoë's room\u{a0}")
  expect sheet.apply(:leak_elsewhere(typed, :first, "Skirting"), at(1))
  expect sheet.house == listed
  expect sheet.log.leaks().map(mark => (mark.place, mark.note)) == [(3, "Skirting")]
}

test "a leak elsewhere needs a name" {
  var sheet = cottage()
  expect not sheet.apply(:leak_elsewhere(each("", "   ", "\u{a0}"), :first, ""), at(0))
  expect sheet == cottage()
}

test "a false start puts the sheet back as it was before the lighting, in any round" {
  var sheet = cottage()
  if each(false, true) {
    sheet = walking()
    take_all(edit sheet, [:mark(0, :clear, ""), :mark(1, :no_access, ""), :end_round], at(5))
  }

  expect sheet.apply(:start_warming, at(10)) and sheet.apply(:stop_warming, at(55))
  unlit = copy sheet
  for second in [60, 70, 80] {
    expect sheet.apply(:light, at(second)) and sheet.apply(:strike_out, at(second + 5))
    expect sheet == unlit and not sheet.apply(:strike_out, at(second + 6))
  }
}

test "a round can't be struck out once it's walked or ended, or its smoke has run out" {
  var sheet = walking()
  expect not sheet.apply(:strike_out, at(1))
  take_all(edit sheet, warm_and_light_again, at(10))
  expect not sheet.apply(:strike_out, at(110))
  if each(false, true) {
    expect sheet.apply(:strike_out, at(110) - 1ms) and sheet.log.rounds.size == 1
  } else {
    expect sheet.apply(:end_round, at(20)) and not sheet.apply(:strike_out, at(20))
  }
}

test "a leak outlasts its false start, and the next lighting doesn't inherit it" {
  var sheet = cottage()
  take_all(edit sheet, warm_and_light, at(0))
  take_all(edit sheet, [:mark(1, :smoke, "Skirting"), :strike_out], at(5))
  expect not sheet.allows(:correct_place(1, :remove)) and sheet.allows(:correct_place(2, :remove))
  expect sheet.apply(:light, at(20)) and sheet.log.rounds[0].stops == [0, 2]
  expect sheet.log.leaks().map(it => (it.place, it.at, it.note)) == [(1, at(5), "Skirting")]
  expect sheet.log.marks[0].round_index is none and sheet.verdict() == :failed
}

test "a false start frees a seal that only it kept, but not one left open in the round before" {
  var sheet = cottage()
  take_all(edit sheet, warm_and_light, at(0))
  take_all(edit sheet, [:seal("vent", :plan), :seal("vent", :leave_open(:not_needed))], at(1))
  take_all(edit sheet, [:seal("hatch", :plan)], at(2))
  take_all(edit sheet, warm_and_light_again, at(3))
  take_all(edit sheet, [:seal("door", :plan), :seal("brick", :plan), :seal("brick", :fit)], at(4))
  for _ in 0..each(0..3) {
    for name in ["vent", "hatch", "door"] {
      expect sheet.apply(:seal(name, :leave_open(:would_not_seal)), at(5))
    }
  }

  expect sheet.apply(:strike_out, at(6))
  for name in ["pot", "vent", "hatch", "door", "brick"] {
    _ = sheet.apply(:seal(name, :drop), at(7))
  }

  expect sheet.seals.map(seal => seal.name) == ["pot", "grate", "vent", "brick"]
}

// An earlier release wrote this, when some of these fields had other names in the code.
const saved_seals_and_log =
  `"seals":[{"name":"pot","state":{"fitted":"1970-01-01T00:00:00.000Z"},"listed_after":0},`
    + `{"name":"grate","state":"planned","listed_after":0,"left_open":{"round_number":1,`
    + `"reason":"not_needed"}},`
    + `{"name":"vent","state":"planned","listed_after":2,"left_open":{"round_number":2,`
    + `"reason":"would_not_seal"}}],`
    + `"log":{"rounds":[{"warmed_seconds":0,"lit_at":"1970-01-01T00:00:00.000Z",`
    + `"thins_at":"1970-01-01T00:01:40.000Z","ended_at":"1970-01-01T00:00:10.000Z","stops":[0,1,`
    + `2],"direction":"hearth_up","top_floor":"loft","sealing":{"walked":[{"name":"pot"},`
    + `{"name":"grate","why_open":"not_needed"}]}},`
    + `{"warmed_seconds":0,"lit_at":"1970-01-01T00:00:10.000Z",`
    + `"thins_at":"1970-01-01T00:01:50.000Z","stops":[1,2],"direction":"hearth_up",`
    + `"top_floor":"loft","sealing":"unrecorded"}],`
    + `"marks":[{"place":0,"finding":"clear","at":"1970-01-01T00:00:05.000Z","round":0,"note":"",`
    + `"was_called":true},`
    + `{"place":1,"finding":"smoke","at":"1970-01-01T00:00:20.000Z","round":1,"note":"",`
    + `"was_called":false}]}`

test "a round is saved as it always was: from 0 in a mark, and from 1 in a seal" {
  var sheet = walking()
  expect sheet.apply(:mark(0, :clear, ""), at(5))
  take_all(edit sheet, warm_and_light_again, at(10))
  take_all(edit sheet, [:seal("vent", :plan), :seal("vent", :leave_open(:would_not_seal))], at(20))
  expect sheet.apply(:mark(1, :smoke, ""), at(20))
  saved = json.encode(sheet)
  expect saved.contains(saved_seals_and_log) and json.try_decode<Sheet>(saved) == sheet
}
