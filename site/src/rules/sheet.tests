type Room = Int where 0 <= it <= 2
type Opening = pot | grate

// What a sweep might do. `light` goes through warming too, so that random runs get to a walk.
type Deed = light | walk | mark(Room, Finding) | fit(Opening) | unseal(Opening) | dawdle(u8) | close

fn cottage() -> Sheet {
  var rooms = House()
  rooms.add("Hearth", :ground)
  rooms.add("Bedroom", :first)
  rooms.add("Loft", :loft)
  Sheet(1, Job {}, Pace { warming: 60, smoke: 100 }, rooms, ["pot", "grate"])
}

fn at(seconds: Int) -> Moment { Moment.from_seconds(seconds) }

// The smoke runs from second 0 to second 100, and the pot is sealed.
fn walking() -> Sheet {
  var sheet = cottage()
  for step in [Step.start_warming, :stop_warming, :light, :seal("pot", :fit), :start_walk] {
    expect sheet.apply(step, at(0))
  }

  sheet
}

test "the stages come in order, and the timers end their own" {
  var sheet = cottage()
  expect not sheet.apply(:light, at(0))
  expect sheet.apply(:start_warming, at(0))
  expect sheet.step_due(at(59)) is none and sheet.step_due(at(60)) == :stop_warming
  expect sheet.apply(:stop_warming, at(45))
  expect sheet.apply(:light, at(50))
  expect sheet.log.rounds[0].warmed_seconds == 45
  expect not sheet.apply(:mark(0, :clear, ""), at(51))
  expect not sheet.apply(:start_walk, at(51))
  expect sheet.apply(:seal("pot", :fit), at(52))
  expect sheet.apply(:start_walk, at(53))
  expect sheet.step_due(at(149)) is none and sheet.step_due(at(150)) == :end_round
}

test "a longer smoke time doesn't stretch a round that's already lit" {
  var sheet = walking()
  expect sheet.apply(:set_pace(Pace { smoke: 900 }), at(99))
  expect not sheet.apply(:mark(0, :clear, ""), at(100))
}

test "ending a round early stops its timer, so a later leak is outside it" {
  var sheet = walking()
  expect sheet.apply(:end_round, at(10))
  expect not sheet.log.is_smoking(at(each(5, 10, 11)))
  expect sheet.apply(:mark(0, :smoke, ""), at(11))
  expect sheet.log.rounds[0].ended_at == at(10) and sheet.log.marks[0].round is none
}

test "the result counts every place, the first and the last included" {
  var sheet = walking()
  missed = each(0..3)
  for place in 0..3 {
    if place != missed { expect sheet.apply(:mark(place, :clear, ""), at(1)) }
  }

  expect sheet.verdict() == :incomplete
  (finding, verdict) = each(
    (Finding.clear, Verdict.passed),
    (Finding.smoke, Verdict.failed),
    (Finding.no_access, Verdict.incomplete),
  )
  expect sheet.apply(:mark(missed, finding, ""), at(2))
  expect sheet.verdict() == verdict
}

test "a sheet agrees with a plain model of the brief" (deeds: List<Deed>) {
  var sheet = cottage(), clock = 0
  var smoke_until = 0, is_walking = false, is_closed = false
  var clear = Set<Int>(), leaking = Set<Int>(), locked = Set<Int>(), sealed = Set<Opening>()
  for deed in [Deed.light, :fit(:pot), :walk] + deeds {
    is_smoking = clock < smoke_until
    missed = [0, 1, 2].filter(room => not clear.has(room) and not leaking.has(room))
    var steps = List<Step>()
    match deed {
      :light => {
        steps = [:start_warming, :stop_warming, :light]
        if not is_smoking and not is_closed and not missed.is_empty() {
          (smoke_until, is_walking, locked) = (clock + 100, false, Set<Int>())
        }
      }
      :walk => {
        steps = [:start_walk]
        if is_smoking and sealed.size > 0 { is_walking = true }
      }
      :mark(room, finding) => {
        steps = [:mark(room, finding, "")]
        if finding == :smoke {
          leaking.add(room)
        } else if is_smoking and is_walking and missed.has(room) and not locked.has(room) {
          if finding == :clear { clear.add(room) } else { locked.add(room) }
        }
      }
      :fit(opening) => {
        steps = [:seal(opening.name, :fit)]
        if not is_closed { sealed.add(opening) }
      }
      :unseal(opening) => {
        steps = [:seal(opening.name, :remove)]
        sealed.swap_remove(opening)
      }
      :dawdle(seconds) => {
        clock += seconds
        if sheet.step_due(at(clock)) is some(due) { steps = [due] }
      }
      :close => {
        steps = [:close]
        if not is_smoking and sealed.size == 0 { is_closed = true }
      }
    }

    for step in steps { _ = sheet.apply(step, at(clock)) }
    expect sheet.is_closed() == is_closed
    expect (sheet.verdict() == :failed) == (leaking.size > 0)
    expect (sheet.verdict() == :passed) == (leaking.size == 0 and clear.size == 3)
    expect sheet.log.stops_left()
      == [0, 1, 2].filter(room => not (clear.has(room) or leaking.has(room) or locked.has(room)))
  }
}
