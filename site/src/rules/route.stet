// The walk that lies ahead: what's left of this round, or else the whole of the next one.
import ./house { Floor, Place, highest_floor }
import ./logbook { Mark }
import ./pace { Forecast, forecast }
import ./sheet { Sheet, Step }

pub fn stops(form: Sheet) -> List<Place> {
  claim every place in result {
    form.house.places.has(place) and not form.log.is_checked(place.id)
  }

  claim if form.stage is :sealing | :walking {
    result.map(place => place.id) == form.log.stops_left()
  } else {
    result == form.direction.order(form.unchecked())
  }

  if not form.is_in_round() { return form.direction.order(form.unchecked()) }
  form.log.stops_left().filter_map(id => form.house.place(id))
}

// Returns the stop that's being called.
pub fn called(form: Sheet) -> Place? {
  claim result?.id == if form.stage is :walking { form.log.stops_left().first() } else { none }

  if form.stage is :walking { stops(form).first() } else { none }
}

fn start_floor(form: Sheet) -> Floor {
  spec places = form.house.places
  claim if form.direction == :hearth_up {
    if places.first() is some(hearth) { result == hearth.floor }
  } else if form.stage is :sealing | :walking and form.log.rounds.last()?.top_floor is some(top) {
    result == top
  } else {
    (places.is_empty() or any place in places { place.floor == result })
      and every place in places { form.house.level(place.floor) <= form.house.level(result) }
  }

  if form.direction == :hearth_up { return form.house.hearth_floor() }
  if form.is_in_round() and form.log.rounds.last()?.top_floor is some(top) { return top }
  highest_floor(form.house.places)
}

// The page can't see the sweep, so it takes him to be at the last stop that he marked while it was
// being called in this round. It doesn't know about a detour, or that he's already on the stairs.
pub fn last_floor(form: Sheet) -> Floor {
  spec marks = form.log.marks

  // Every round starts at the hearth or at the top, wherever the one before it ended.
  claim if every mark in marks { not moves_him(form, mark) } { result == start_floor(form) }

  claim every at in 0..marks.size {
    if moves_him(form, marks[at])
        and every later in at + 1..marks.size { not moves_him(form, marks[later]) } {
      any place in form.house.places { place.id == marks[at].place and place.floor == result }
    }
  }

  latest = form.log.latest_index()
  if form.is_in_round()
      and form.log.marks.last_where(it => it.round_index == latest and it.was_called) is some(mark)
      and form.house.place(mark.place) is some(place) {
    return place.floor
  }

  start_floor(form)
}

spec fn moves_him(form: Sheet, mark: Mark) -> Bool {
  form.stage is :sealing | :walking
    and mark.round_index == form.log.latest_index()
    and mark.was_called
}

// A leak away from the called stop never moves him, so it can't take stairs off his walk.
pub proof fn stays_put_for_a_leak(form: Sheet, place: Int, note: Text, now: Moment) {
  require called(form)?.id != place
  claim if after_step(form, :mark(place, :smoke, note), now) is some(next) {
    last_floor(next) == last_floor(form)
  }
}

fn after_step(take form: Sheet, step: Step, now: Moment) -> Sheet? {
  if form.apply(step, now) { form } else { none }
}

// Returns the flights from there to a place, as a negative number if they lead down.
pub fn flights_to(form: Sheet, place: Place) -> Int {
  form.house.level(place.floor) - form.house.level(last_floor(form))
}

// Returns whole seconds, rounded up, so that the timer reads 0:00 just as the smoke runs out.
pub fn smoke_left(form: Sheet, now: Moment) -> Int {
  claim result >= 0 and (result > 0) == form.log.is_smoking(now)
  claim if result > 0 and form.log.rounds.last() is some(round) {
    (result - 1) * 1_000_000 < (round.thins_at - now).micros() <= result * 1_000_000
  }

  round = form.log.rounds.last() else return 0
  if form.log.is_smoking(now) { (round.thins_at - now).micros().ceil_div(1_000_000) } else { 0 }
}

// Returns the seconds of sealing that are still ahead of the first stop, rounded up.
pub fn sealing_left(form: Sheet, now: Moment) -> Int {
  claim if form.stage is :sealing and form.log.rounds.last() is some(round) {
    micros = form.pace.sealing * 1_000_000 - (now - round.lit_at).micros()
    if micros <= 0 { result == 0 } else { (result - 1) * 1_000_000 < micros <= result * 1_000_000 }
  } else {
    result == if form.stage is :walking { 0 } else { Int(form.pace.sealing) }
  }

  match form.stage {
    :sealing => {
      round = form.log.rounds.last() else panic("sealing is part of a round")
      max(0, form.pace.sealing - (now - round.lit_at).micros().floor_div(1_000_000))
    }
    :walking => 0
    else => form.pace.sealing
  }
}

// Returns the seconds that each of the `stops` takes.
pub fn legs(form: Sheet) -> List<Int> {
  spec ahead = stops(form)
  claim result.size == ahead.size
  claim every at in 0..ahead.size {
    from = if at == 0 { last_floor(form) } else { ahead[at - 1].floor }
    flights = (form.house.level(ahead[at].floor) - form.house.level(from)).abs()
    result[at] == form.pace.per_flight * flights + form.pace.per_look
  }

  claim every at in 0..ahead.size {
    form.pace.per_flight * flights_to(form, ahead[at]).abs() + form.pace.per_look <= result.sum()
  }

  levels = stops(form).map(place => form.house.level(place.floor))
  form.pace.legs(form.house.level(last_floor(form)), levels)
}

pub fn outlook(form: Sheet, now: Moment) -> Forecast {
  spec smoke = if form.stage is :sealing | :walking {
    smoke_left(form, now)
  } else {
    Int(form.pace.smoke)
  }

  claim result.stops == stops(form).size
  claim result.needed == sealing_left(form, now) + legs(form).sum() and result.smoke_left == smoke
  claim result.fits() == (sealing_left(form, now) + legs(form).sum() <= smoke)

  // If he's told during sealing that he's on time, and keeps to his own times, then he ends the
  // walk within the second that the smoke thins.
  claim if result.fits()
      and form.stage is :sealing
      and form.log.is_smoking(now)
      and form.log.rounds.last() is some(round) {
    sets_off = max((now - round.lit_at).micros(), form.pace.sealing * 1_000_000)
    sets_off + (legs(form).sum() - 1) * 1_000_000 < (round.thins_at - round.lit_at).micros()
  }

  // He's never told that he's on time when he couldn't even seal and climb straight to a stop.
  claim every place in stops(form) {
    flights = (form.house.level(place.floor) - form.house.level(last_floor(form))).abs()
    if result.fits() {
      sealing_left(form, now) + form.pace.per_flight * flights + form.pace.per_look <= smoke
    }
  }

  available = if form.is_in_round() { smoke_left(form, now) } else { form.pace.smoke }
  forecast(sealing_left(form, now), legs(form), available)
}

// Returns the stops of a running round that its smoke won't last for.
pub fn out_of_reach(form: Sheet, now: Moment) -> List<Place> {
  if form.is_in_round() { stops(form)[outlook(form, now).reachable..] } else { [] }
}
