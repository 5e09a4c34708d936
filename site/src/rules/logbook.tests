const places = [
  Place { id: 0, name: "Hearth", floor: :ground },
  Place { id: 1, name: "Bedroom", floor: :first },
  Place { id: 2, name: "Box room", floor: :second },
  Place { id: 3, name: "Loft", floor: :loft },
]

fn at(seconds: u16) -> Moment { Moment.from_seconds(seconds) }

// The smoke runs from second 100 to second 160.
fn lit() -> Logbook {
  var log = Logbook()
  log.light(places, 0, 60s, at(100))
  log
}

test "clear is taken from the moment of lighting until just before the smoke thins" {
  var log = lit()
  expect not log.mark(0, :clear, at(99))
  expect log.mark(0, :clear, at(100))
  expect log.mark(1, :clear, at(160) - 1ms)
  expect not log.mark(2, :clear, at(160))
}

test "a round that has ended doesn't come back when the clock is set back" {
  var log = lit()
  log.end_round(at(9000))
  expect log.rounds[0].ended_at == at(160)
  expect not log.mark(0, :clear, at(120))
}

test "a second round has the place with no access and the one not reached" {
  var log = lit()
  expect log.mark(0, :clear, at(110))
  expect log.mark(1, :smoke, at(120))
  expect log.mark(2, :no_access, at(130))
  expect log.stops_left() == [3]
  log.light(places, 0, 60s, at(200))
  expect log.stops_left() == [2, 3]
  expect log.mark(2, :clear, at(210))
  expect log.mark(3, :clear, at(220))
  expect log.standing(2)?.finding == :clear
  expect log.verdict(places) == :failed
}

test "a late leak overrules a clear, and can't be taken back" {
  var log = lit()
  for place in places {
    expect log.verdict(places) == :incomplete
    expect log.mark(place.id, :clear, at(110))
  }

  expect log.verdict(places) == :passed
  expect log.mark(1, :smoke, at(500), note: "Skirting")
  log.take_back(1)
  expect log.standing(1) == Mark {
    place: 1,
    finding: :smoke,
    at: at(500),
    round_index: none,
    note: "Skirting",
    was_called: false,
  }

  expect log.verdict(places) == :failed
}

test "a stop that's taken back is called again, and one that's put off comes last" {
  var log = lit()
  expect log.mark(0, :clear, at(110))
  log.put_off(1)
  expect log.stops_left() == [2, 3, 1]
  log.take_back(0)
  expect log.stops_left() == [0, 2, 3, 1]
}

test "taking back a mark leaves those of earlier rounds" {
  var log = lit()
  expect log.mark(0, :clear, at(110))
  expect log.mark(1, :no_access, at(120))
  first_round = copy log.marks
  log.light(places, 0, 60s, at(200))
  expect log.mark(1, each(Finding.clear, Finding.no_access), at(210))
  for place in places { log.take_back(place.id) }
  expect log.marks == first_round and log.stops_left() == [1, 2, 3]
}

expect Logbook().verdict([]) == :incomplete
