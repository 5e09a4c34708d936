// The walk that lies ahead: what's left of this round, or else the whole of the next one.
import ./house { Floor, Place }
import ./pace { Forecast, forecast }
import ./sheet { Sheet }

pub fn stops(form: Sheet) -> List<Place> {
  if not form.is_in_round() { return form.unchecked() }
  form.log.stops_left().filter_map(id => form.house.place(id))
}

// Returns the stop that's being called.
pub fn called(form: Sheet) -> Place? {
  if form.stage is :walking { stops(form).first() } else { none }
}

// The page can't see the sweep, so it takes him to be wherever he last made a mark. That may warn
// him early, when he's already on the stairs, but it won't warn him late.
pub fn last_floor(form: Sheet) -> Floor {
  latest = form.log.rounds.size - 1
  if form.is_in_round()
      and form.log.marks.last_where(it => it.round == latest) is some(mark)
      and form.house.place(mark.place) is some(place) {
    return place.floor
  }

  form.house.hearth_floor()
}

// Returns the flights from there to a place, as a negative number if they lead down.
pub fn flights_to(form: Sheet, place: Place) -> Int {
  form.house.level(place.floor) - form.house.level(last_floor(form))
}

// Returns whole seconds, rounded up, so that the timer reads 0:00 just as the smoke runs out.
pub fn smoke_left(form: Sheet, now: Moment) -> Int {
  claim result >= 0 and (result > 0) == form.log.is_smoking(now)

  round = form.log.rounds.last() else return 0
  if form.log.is_smoking(now) { (round.thins_at - now).micros().ceil_div(1_000_000) } else { 0 }
}

// Returns the seconds that each of the `stops` takes.
pub fn legs(form: Sheet) -> List<Int> {
  levels = stops(form).map(place => form.house.level(place.floor))
  form.pace.legs(form.house.level(last_floor(form)), levels)
}

pub fn outlook(form: Sheet, now: Moment) -> Forecast {
  forecast(legs(form), if form.is_in_round() { smoke_left(form, now) } else { form.pace.smoke })
}

// Returns the stops of a running round that its smoke won't last for.
pub fn out_of_reach(form: Sheet, now: Moment) -> List<Place> {
  if form.is_in_round() { stops(form)[outlook(form, now).reachable..] } else { [] }
}
