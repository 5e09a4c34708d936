// The rounds of smoke, what was seen in them, and the result that follows.
//
// A round goes by its *index* or its *number*, and each name says which. An index is a position in
// `Logbook.rounds`, and starts at 0. A number is what the sweep sees, and starts at 1. Marks and
// caveats hold indexes, and seals hold numbers, since that's how sheets have been saved.
import json { Json }

import ./house { Direction, Floor, Place, highest_floor }
import ./seals { Reason }

pub table Finding | label: Str {
  clear           | "Clear"
  smoke           | "Smoke seen"
  no_access       | "No access"
}

pub table Verdict | label: Str {
  passed          | "Passed"
  failed          | "Failed"
  incomplete      | "Incomplete"
}

pub data Mark {
  place: Int,
  finding: Finding,
  at: Moment,
  round_index: Int?,  // This is the round whose smoke was running. Only a leak can have none.
  note: Text = "",
  // Whether its place was the stop being called. A mark that was saved without this still counts.
  was_called: Bool = true,
}

pub Mark is Json { round_index as "round" }

// A listed seal, as it was when a walk started. It was in place unless it has a reason.
pub data Opening { name: Text, why_open: Reason? }

// A round is `unrecorded` until its sealing is over, and for good if that was in an earlier
// release.
pub type Sealing = unrecorded | not_walked | walked(List<Opening>)

pub data Round {
  warmed_seconds: Int,
  lit_at: Moment,
  thins_at: Moment,
  ended_at: Moment? = none,
  stops: List<Int>,  // These are the ids of its places, in the order that they're called.
  direction: Direction = :hearth_up,
  top_floor: Floor? = none,  // This is the highest that was listed at lighting.
  sealing: Sealing = :unrecorded,
}

pub type Logbook { pub readonly rounds: List<Round> = [], pub readonly marks: List<Mark> = [] }
  // Nothing is on record as clear at a time when there was no smoke to see.
  claim every mark in @marks {
    if mark.finding == :clear {
      mark.round_index is some(at)
        and 0 <= at < @rounds.size
        and @rounds[at].lit_at <= mark.at < @rounds[at].thins_at
    }
  }
  claim every mark in @marks {
    if mark.round_index is some(at) { at < @rounds.size }
  }
  // A Clear or a No access is at one of its own round's stops.
  claim every mark in @marks {
    mark.finding == :smoke
      or (mark.round_index is some(at)
        and 0 <= at < @rounds.size
        and @rounds[at].stops.has(mark.place))
  }
  // A leak is never removed or changed, except that it loses a round that's struck out.
  claim every method { keeps_leaks(old self, self) }

pub Logbook is Json

pub spec fn keeps_leaks(was: Logbook, now: Logbook) -> Bool {
  every mark in was.marks {
    is_struck = mark.round_index is some(at) and at >= now.rounds.size
    mark.finding != :smoke
      or now.marks.has(if is_struck { Mark { ..mark, round_index: none } } else { mark })
  }
}

pub fn Logbook.new() -> Logbook { Logbook {} }

pub fn number_of(round_index: Int) -> Int { round_index + 1 }

// Before the first round this is -1. It and `latest_number` are spelled out in a claim, since other
// claims use them, and would otherwise share a slip with the code.
pub fn Logbook.latest_index(self) -> Int {
  claim result == @rounds.size - 1

  @rounds.size - 1
}

// Before the first round this is 0.
pub fn Logbook.latest_number(self) -> Int {
  claim result == @rounds.size

  @rounds.size
}

pub fn Logbook.is_smoking(self, now: Moment) -> Bool {
  claim result == any at in 0..@rounds.size {
    round = @rounds[at]
    at == @latest_index() and round.ended_at is none and round.lit_at <= now < round.thins_at
  }

  @rounds.last() is some(round) and round.ended_at is none and round.lit_at <= now < round.thins_at
}

pub fn Logbook.has(self, place: Int, finding: Finding) -> Bool {
  claim result == any mark in @marks { mark.place == place and mark.finding == finding }

  @marks.any(mark => mark.place == place and mark.finding == finding)
}

// A place that the sweep couldn't get into hasn't been checked.
pub fn Logbook.is_checked(self, place: Int) -> Bool {
  claim result == any mark in @marks { mark.place == place and mark.finding != :no_access }

  @has(place, :clear) or @has(place, :smoke)
}

pub fn Logbook.unchecked(self, places: [Place]) -> List<Place> {
  places.filter(place => not @is_checked(place.id))
}

// Whether a place has been on a round or has leaked, which makes it a part of the record.
pub fn Logbook.mentions(self, place: Int) -> Bool {
  claim every round in @rounds {
    if round.stops.has(place) { result }
  }

  claim every mark in @marks {
    if mark.place == place and mark.finding == :smoke { result }
  }

  @rounds.any(round => round.stops.has(place)) or @has(place, :smoke)
}

pub fn Logbook.leaks(self) -> List<Mark> {
  claim every mark: Mark {
    result.has(mark) == (@marks.has(mark) and mark.finding == :smoke)
  }

  @marks.filter(mark => mark.finding == :smoke)
}

// Returns the mark that stands for a place. A leak outranks a clear, which outranks no access.
pub fn Logbook.standing(self, place: Int) -> Mark? {
  claim if result is some(mark) { mark.place == place and @marks.has(mark) }
  claim (result is none) == every mark in @marks { mark.place != place }
  claim (result?.finding == :smoke) == @has(place, :smoke)
  claim (result?.finding == :clear) == (@has(place, :clear) and not @has(place, :smoke))

  @marks.first_where(mark => mark.place == place and mark.finding == :smoke)
    else @marks.first_where(mark => mark.place == place and mark.finding == :clear)
    else @marks.last_where(mark => mark.place == place)
}

pub fn Logbook.verdict(self, places: [Place]) -> Verdict {
  spec has_leak = any mark in @marks { mark.finding == :smoke }
  spec is_all_clear = every place in places {
    any mark in @marks { mark.place == place.id and mark.finding == :clear }
  }

  claim (result == :failed) == has_leak
  claim (result == :passed) == (is_all_clear and not has_leak and places.size > 0)

  if @marks.any(mark => mark.finding == :smoke) { return :failed }
  if places.is_empty() or places.any(place => not @is_checked(place.id)) { return :incomplete }
  :passed
}

// An opening that was left open in a round.
pub data Caveat { round_index: Int, name: Text, reason: Reason }

// Returns what was left open in each round whose Clear is still some place's finding.
pub fn Logbook.caveats(self) -> List<Caveat> {
  claim every caveat: Caveat {
    was_open = 0 <= caveat.round_index < @rounds.size
      and @rounds[caveat.round_index].sealing is :walked(openings)
      and openings.has(Opening { name: caveat.name, why_open: caveat.reason })
    is_relied_on = any mark in @marks {
      mark.round_index == caveat.round_index
        and mark.finding == :clear
        and not @has(mark.place, :smoke)
    }

    result.has(caveat) == (was_open and is_relied_on)
  }

  // The customer is never shown a Clear without hearing of what was open when it was given.
  claim every place: Int {
    if @standing(place) is some(mark)
        and mark.finding == :clear
        and mark.round_index is some(round_index)
        and @rounds[round_index].sealing is :walked(openings) {
      every opening in openings {
        if opening.why_open is some(reason) {
          result.has(Caveat { round_index, name: opening.name, reason })
        }
      }
    }
  }

  var found = List<Caveat>()
  for at, round in @rounds {
    :walked(openings) = round.sealing else continue
    if not @marks.any(
      it => it.round_index == at and it.finding == :clear and not @has(it.place, :smoke)
    ) {
      continue
    }

    found += openings.filter_map(it => Caveat {
      round_index: at,
      name: it.name,
      reason: try it.why_open,
    })
  }

  found
}

// Returns the stops of the latest round that are still to be answered, in order.
pub fn Logbook.stops_left(self) -> List<Int> {
  claim every place: Int {
    is_on_round = @rounds.last() is some(round) and round.stops.has(place)
    is_done = any mark in @marks {
      mark.place == place and (mark.finding != :no_access or mark.round_index == @latest_index())
    }

    result.has(place) == (is_on_round and not is_done)
  }

  round = @rounds.last() else return []
  round.stops.filter(stop => not @is_checked(stop) and not @is_answered(stop))
}

// Whether a place has a mark from the latest round.
pub fn Logbook.is_answered(self, place: Int) -> Bool {
  latest = @latest_index()
  @marks.any(mark => mark.place == place and mark.round_index == latest)
}

pub fn Logbook.light(
  edit self,
  places: [Place],
  warmed_seconds: Int,
  smoke: Duration,
  now: Moment,
  direction: Direction = :hearth_up,
) {
  claim @rounds.size == old @rounds.size + 1 and @marks == old @marks

  // The round calls every unchecked place, and nothing else.
  claim every place in places { @stops_left().has(place.id) == not @is_checked(place.id) }
  claim every stop in @stops_left() {
    any place in places { place.id == stop }
  }

  stops = direction.order(@unchecked(places)).map(place => place.id)
  @rounds.push(Round {
    warmed_seconds,
    lit_at: now,
    thins_at: now + smoke,
    stops,
    direction,
    top_floor: highest_floor(places),
  })
}

// Removes the latest round. A leak that was seen in its smoke stays, as one outside any round.
pub fn Logbook.strike_out(edit self) {
  proved require @rounds.size > 0
  proved require every mark in @marks {
    mark.round_index != @latest_index() or mark.finding == :smoke
  }

  latest = @latest_index()
  @marks = @marks.map(mark => if mark.round_index == latest {
    Mark { ..mark, round_index: none }
  } else {
    mark
  })

  @rounds.truncate(latest)
}

// Turns the latest round the other way, unless it already goes in this direction.
pub fn Logbook.turn(edit self, direction: Direction) {
  edit round = @rounds.last() else return
  if round.direction != direction { round.stops.reverse() }
  round.direction = direction
}

// A round that an earlier release lit has no top floor, and Top down counts its stairs from that.
// If the latest round is one of those, this works it out.
pub fn Logbook.repair_top_floor(edit self, places: [Place]) {
  if @rounds.is_empty() or @rounds[@latest_index()].top_floor is not none { return }
  listed = places.filter(place => @was_listed_at_lighting(place.id))
  @rounds[@latest_index()].top_floor = highest_floor(listed)
}

// Whether a place was listed at the latest lighting. If so, it became a stop, or had a mark
// already.
fn Logbook.was_listed_at_lighting(self, place: Int) -> Bool {
  round = @rounds.last() else return false
  round.stops.has(place)
    or @marks.any(mark => mark.place == place and mark.round_index != @latest_index())
}

pub fn Logbook.record_sealing(edit self, take sealing: Sealing) {
  if edit @rounds.last() is some(round) { round.sealing = sealing }
}

// Writes down what was seen, or returns false. A leak is always taken. The other findings need
// running smoke, and a stop that's still to be answered.
pub fn Logbook.mark(
  edit self,
  place: Int,
  finding: Finding,
  now: Moment,
  note: Str = "",
  was_called: Bool = false,
) -> Bool {
  claim result == (finding == :smoke or old (@is_smoking(now) and @stops_left().has(place)))
  claim if result { @has(place, finding) } else { identical(self, old self) }

  is_due = @is_smoking(now) and @stops_left().has(place)
  if finding != :smoke and not is_due { return false }
  round_index = if @is_smoking(now) { some(@latest_index()) } else { none }
  @marks.push(Mark { place, finding, at: now, round_index, note, was_called })
  true
}

// Undoes a slip of the thumb in the latest round, unless it was a leak.
pub fn Logbook.take_back(edit self, place: Int) {
  claim every mark in old @marks {
    @marks.has(mark)
      != (mark.place == place and mark.round_index == @latest_index() and mark.finding != :smoke)
  }

  latest = @latest_index()
  @marks.retain(mark => mark.finding == :smoke or mark.place != place or mark.round_index != latest)
}

// Moves a stop to the end of the latest round.
pub fn Logbook.put_off(edit self, place: Int) {
  edit round = @rounds.last() else return
  at = round.stops.find(place) else return
  round.stops.push(round.stops.remove(at))
}

// A page that was asleep hears late that the smoke has thinned, so the end is never after that.
pub fn Logbook.end_round(edit self, now: Moment) {
  claim every time: Moment { not @is_smoking(time) }

  edit round = @rounds.last() else return
  if round.ended_at is none { round.ended_at = max(round.lit_at, min(now, round.thins_at)) }
}
