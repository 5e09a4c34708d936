// One smoke test, from its plan to its closing. Every change to it is a Step.
import json { Json }

import ./house { Correction, Direction, Floor, House, Place }
import ./logbook { Finding, Logbook, Mark, Verdict, keeps_leaks }
import ./pace { Pace }
import ./seals { Seal, SealStep, are_named_apart, keeps_fitted }

pub data Job {
  customer: Text = "",
  address: Text = "",
  flue: Text = "",
  sweep: Text = "",
  remarks: Text = "",
}

pub type Stage =
  | planning
  | warming(since: Moment)
  | lighting(warmed_seconds: Int)
  | sealing  // The smoke timer is already running here.
  | walking
  | review
  | closed(at: Moment)

pub type Step =
  | set_job(Job)
  | set_pace(Pace)
  | set_direction(Direction)
  | add_place(name: Text, floor: Floor)
  | correct_place(id: Int, correction: Correction)
  | seal(name: Text, step: SealStep)
  | start_warming
  | stop_warming
  | stand_down
  | light
  | strike_out
  | start_walk
  | mark(place: Int, finding: Finding, note: Text)
  | leak_elsewhere(name: Text, floor: Floor, note: Text)
  | take_back(place: Int)
  | put_off(place: Int)
  | end_round
  | close

pub type Sheet {
  pub readonly number: Int,
  pub readonly job: Job,
  pub readonly pace: Pace,
  pub readonly house: House,
  pub readonly seals: List<Seal>,
  pub readonly log: Logbook,
  pub readonly stage: Stage,
  pub readonly direction: Direction = :hearth_up,
}
  // The customer is never left with a record of a flue that's still sealed.
  claim if @stage is :closed(_) {
    every seal in @seals { seal.state is not :fitted(_) }
  }
  claim are_named_apart(@seals)
  claim every seal in @seals { seal.listed_after <= @log.rounds.size }
  // No seal is both in place and left open, or left open for a round that's still to come.
  claim every seal in @seals {
    if seal.left_open is some(left) {
      seal.state is not :fitted(_) and left.round_number <= @log.rounds.size
    }
  }
  // A round is open during sealing and the walk, and at no other stage.
  claim (@log.rounds.last() is some(round) and round.ended_at is none)
    == (@stage is :sealing | :walking)
  // Every round but the latest has ended.
  claim every at in 0..@log.rounds.size - 1 { @log.rounds[at].ended_at is not none }
  // During sealing, a round has no walk on record, and no mark but a leak.
  claim if @stage is :sealing {
    @log.rounds.last()?.sealing is some(:unrecorded)
      and every mark in @log.marks { mark.round != @log.rounds.size - 1 or mark.finding == :smoke }
  }
  // A running round goes the way that he has chosen.
  claim if @stage is :sealing | :walking { @log.rounds.last()?.direction == @direction }
  // A place that's added later can't inherit a mark.
  claim every mark in @log.marks { mark.place < @house.next_id }
  // Every stop and every mark is at a listed place, so none is left out of the walk or the record.
  claim every round in @log.rounds {
    every stop in round.stops { @house.has(stop) }
  }
  claim every mark in @log.marks { @house.has(mark.place) and @log.mentions(mark.place) }
  // No step loses a leak, or the fact that a seal was fitted.
  claim every method { keeps_leaks(old @log, @log) }
  claim every method { keeps_fitted(old @seals, @seals) }

pub Sheet is Json

pub fn Sheet.new(
  number: Int,
  job: Job,
  pace: Pace,
  house: House,
  seal_names: [Str],
  direction: Direction = :hearth_up,
) -> Sheet {
  proved require every later in 0..seal_names.size {
    every earlier in 0..later { seal_names[earlier] != seal_names[later] }
  }

  planned = seal_names.map(name => Seal { name })
  Sheet { number, job, pace, house, seals: planned, log: Logbook(), stage: :planning, direction }
}

pub fn Sheet.verdict(self) -> Verdict {
  spec has_leak = any mark in @log.marks { mark.finding == :smoke }
  spec is_all_clear = every place in @house.places {
    any mark in @log.marks { mark.place == place.id and mark.finding == :clear }
  }

  claim (result == :failed) == has_leak
  claim (result == :passed) == (is_all_clear and not has_leak and @house.places.size > 0)

  // An incomplete result always leaves the sweep something to do about it.
  claim (result == :incomplete)
    == (not has_leak and (@house.places.is_empty() or not @unchecked().is_empty()))

  // Nobody is told that their flue has passed when one of their rooms wasn't seen under smoke.
  claim if result == :passed {
    every place in @house.places {
      any mark in @log.marks {
        mark.place == place.id
          and any round in @log.rounds { round.lit_at <= mark.at < round.thins_at }
      }
    }
  }

  @log.verdict(@house.places)
}

pub fn Sheet.unchecked(self) -> List<Place> {
  claim result == @house.places.filter(place => not @log.is_checked(place.id))

  @log.unchecked(@house.places)
}

pub fn Sheet.is_closed(self) -> Bool { @stage is :closed(_) }

pub fn Sheet.is_in_round(self) -> Bool { @stage is :sealing | :walking }

pub fn Sheet.is_at_rest(self) -> Bool { @stage is :planning | :review }

// Tells the latest lighting from any other. After a false start, two have had one round's number.
pub fn Sheet.latest_lighting(self) -> (Int, Int, Moment?) {
  (@number, @log.rounds.size, @log.rounds.last()?.lit_at)
}

pub fn Sheet.has_seal_in_place(self) -> Bool { @seals.any(seal => seal.is_in_place()) }

// Returns the seals that are neither in place nor left open for the latest round.
pub fn Sheet.seals_awaited(self) -> List<Seal> {
  @seals.filter(seal => not seal.is_in_place() and seal.why_open(@log.rounds.size) is none)
}

fn Sheet.is_calling(self, place: Int) -> Bool {
  @stage is :walking and @log.stops_left().first() == place
}

// Returns the step that a timer has made due, if one has.
pub fn Sheet.step_due(self, now: Moment) -> Step? {
  claim (result == some(Step.end_round))
    == (@stage is :sealing | :walking and not @log.is_smoking(now))
  claim if @stage is :warming(since) and since <= now {
    (result == some(Step.stop_warming)) == (now - since >= 1s * @pace.warming)
  }

  // A timer does nothing else, and what it does is never refused.
  claim if result is some(step) { step is :end_round | :stop_warming and @allows(step) }

  match @stage {
    :warming(since) if (now - since).seconds() >= @pace.warming => :stop_warming
    :sealing | :walking if not @log.is_smoking(now) => :end_round
    else => none
  }
}

pub fn Sheet.allows(self, step: Step) -> Bool {
  match step {
    :mark(place, :smoke, _) => @house.has(place)
    :mark(place, _, _) | :put_off(place) => @house.has(place) and @stage is :walking
    :leak_elsewhere(name, _, _) => not name.is_blank()
    :take_back(_) => @stage is :walking | :review
    :set_job(_) | :set_pace(_) => not @is_closed()
    :set_direction(_) => @is_at_rest() or @stage is :sealing
    :add_place(name, _) => not @is_closed() and not name.is_blank()
    :seal(_, :leave_open(_)) => @stage is :sealing
    :seal(name, _) => @stage is not :walking | :closed(_) and not name.is_blank()
    :correct_place(id, _) => not @is_closed() and not @log.mentions(id)
    :start_warming => @is_at_rest() and not @unchecked().is_empty()
    :stop_warming => @stage is :warming(_)
    :stand_down => @stage is :warming(_) | :lighting(_)
    :light => @stage is :lighting(_)
    :strike_out => @stage is :sealing
    :start_walk => @stage is :sealing and @has_seal_in_place() and @seals_awaited().is_empty()
    :end_round => @is_in_round()
    :close => @is_at_rest() and not @has_seal_in_place()
  }
}

// The order of the stages. A step that's out of turn leaves the sheet at the stage that it was at.
spec fn is_next_stage(was: Sheet, step: Step, now: Moment, next: Stage) -> Bool {
  is_sealed = any seal in was.seals { seal.state is :fitted(_) }
  is_accounted_for = every seal in was.seals {
    seal.state is :fitted(_) or seal.left_open?.round_number == was.log.rounds.size
  }

  has_missed = any place in was.house.places { not was.log.is_checked(place.id) }
  match (was.stage, step) {
    (:planning | :review, :start_warming) if has_missed => next == :warming(now)
    (:warming(_), :stop_warming) => next is :lighting(_)
    (:warming(_) | :lighting(_), :stand_down) => if was.log.rounds.is_empty() {
      next is :planning
    } else {
      next is :review
    }
    (:lighting(_), :light) => next is :sealing
    (:sealing, :strike_out) if was.log.is_smoking(now) =>
      next is :lighting(warmed) and was.log.rounds.last()?.warmed_seconds == warmed
    (:sealing, :start_walk) if is_sealed and is_accounted_for and was.log.is_smoking(now) =>
      next is :walking
    (:sealing | :walking, :end_round) => next is :review
    (:planning | :review, :close) if not is_sealed => next == :closed(now)
    else => next == was.stage
  }
}

spec fn mark_made(was: Sheet, place: Int, finding: Finding, note: Text, now: Moment) -> Mark {
  round = if was.log.is_smoking(now) { some(was.log.rounds.size - 1) } else { none }
  was_called = was.stage is :walking and was.log.stops_left().first() == place
  Mark { place, finding, at: now, round, note, was_called }
}

// Takes a step, or returns false if the rules refuse it.
pub fn Sheet.apply(edit self, step: Step, now: Moment) -> Bool {
  spec is_struck = step is :strike_out and old (@stage is :sealing and @log.is_smoking(now))
  spec rounds_kept = old @log.rounds.size - (if is_struck { 1 } else { 0 })

  claim result or identical(self, old self)

  // A false start is taken exactly during sealing, while there's smoke. It takes off the latest
  // round, and leaves the earlier ones and the places as they were.
  claim if step is :strike_out { result == is_struck }
  claim if is_struck {
    @log.rounds == (old @log.rounds)[..rounds_kept] and @house == old @house
  }

  // Only a lighting adds a round, and it puts the warming on record.
  claim @log.rounds.size == rounds_kept + (if step is :light and result { 1 } else { 0 })
  claim if step is :light and old @stage is :lighting(warmed) {
    @log.rounds.last()?.warmed_seconds == warmed
  }

  // No step loses a round that has ended, has run out of smoke or has been walked.
  claim every at in 0..old @log.rounds.size {
    was = (old @log).rounds[at]
    if was.ended_at is not none or now >= was.thins_at or was.sealing is :walked(_) {
      @log.rounds.get(at)?.lit_at == was.lit_at
    }
  }

  // A false start keeps every mark. Its own are all leaks, which are then outside any round.
  claim if is_struck {
    @log.marks.size == old @log.marks.size and every at in 0..@log.marks.size {
      was = (old @log).marks[at]
      if was.round == rounds_kept {
        was.finding == :smoke and @log.marks[at] == Mark { ..was, round: none }
      } else {
        @log.marks[at] == was
      }
    }
  }

  // It moves no seal, and forgets what was left open for it. A seal can then be dropped, unless it
  // has been fitted, or an earlier round had it listed at lighting or left open.
  claim if is_struck {
    @seals.size == old @seals.size and every at in 0..@seals.size {
      (was, seal) = ((old @seals)[at], @seals[at])
      seal.name == was.name
        and seal.state == was.state
        and seal.why_open(rounds_kept + 1) is none
        and seal.can_be_dropped(rounds_kept) != was.is_kept_by(rounds_kept)
    }
  }

  // The job and the times are what he last gave, and the sheet keeps its number.
  claim @job == if step is :set_job(job) and old @stage is not :closed(_) { job } else { old @job }
  claim @pace
    == if step is :set_pace(times) and old @stage is not :closed(_) { times } else { old @pace }
  claim @number == old @number

  // The direction is the last that he chose on the plan, between rounds or during sealing.
  claim @direction
    == if step is :set_direction(chosen) and old (@stage is :planning | :review | :sealing) {
      chosen
    } else {
      old @direction
    }

  // A round's stops begin in their listed order or its reverse, and turn if he changes his mind.
  claim if step is :light and result {
    @log.rounds.last()?.stops == @direction.order(@unchecked()).map(place => place.id)
  }

  claim if old @stage is :sealing and not is_struck and (old @log.rounds).last() is some(was) {
    @log.rounds.last() is some(round)
      and round.stops == if @direction == old @direction { was.stops } else { was.stops.reversed() }
  }

  // A round keeps the highest floor that was listed at its lighting, whatever is listed later.
  claim if step is :light and result {
    @log.rounds.last()?.top_floor == house.highest_floor(@house.places)
  }

  claim every at in 0..rounds_kept {
    if (old @log).rounds[at].top_floor is some(floor) { @log.rounds.get(at)?.top_floor == floor }
  }

  // A walk goes on record with every listed seal, and calls none sealed that isn't in place.
  claim if old @stage is not :walking and @stage is :walking {
    @log.rounds.last()?.sealing is some(:walked(openings))
      and openings.size == @seals.size
      and every at in 0..openings.size {
        (opening, seal) = (openings[at], @seals[at])
        opening.name == seal.name
          and opening.why_open == seal.left_open?.reason
          and (opening.why_open is none) == (seal.state is :fitted(_))
      }
  }

  claim if old @stage is :sealing and @stage is :review {
    @log.rounds.last()?.sealing is some(:not_walked)
  }

  // Once a round's sealing is over, nothing changes its direction or what it says of the seals.
  claim every at in 0..old @log.rounds.size {
    was = (old @log).rounds[at]
    if at < old @log.rounds.size - 1 or old @stage is not :sealing {
      @log.rounds.get(at) is some(kept)
        and kept.direction == was.direction
        and kept.sealing == was.sealing
    }
  }

  // A place becomes clear only by its own tick, on the walk, while the smoke timer runs.
  claim every mark in @log.marks {
    if mark.finding == :clear and not (old @log.marks).has(mark) {
      step == :mark(mark.place, :clear, mark.note)
        and mark.at == now
        and old (@stage is :walking and @log.is_smoking(now))
    }
  }

  // And at such a time, the tick is taken.
  claim if step is :mark(place, finding, _)
      and old @log.stops_left().has(place)
      and @house.has(place) {
    if old (@stage is :walking and @log.is_smoking(now)) { result and @log.has(place, finding) }
  }

  // A mark leaves the record just when it's a Clear or a No access from the latest round, and is
  // taken back on the walk or in the review. A false start's marks have their own claim, above.
  claim is_struck or every mark in old @log.marks {
    @log.marks.has(mark)
      != (step == :take_back(mark.place)
        and mark.finding != :smoke
        and mark.round == old @log.rounds.size - 1
        and old (@stage is :walking | :review))
  }

  // So no step undoes the work of an earlier round, and sends the sweep back to a room for nothing.
  claim every mark in old @log.marks {
    if mark.finding == :clear and mark.round != old @log.rounds.size - 1 {
      @log.is_checked(mark.place) and not @log.stops_left().has(mark.place)
    }
  }

  // A tick or a leak writes one mark, which says what he said. No other step writes any.
  claim if step is :mark(place, finding, note) and result {
    @log.marks == old @log.marks + [mark_made(old self, place, finding, note, now)]
  } else if step is :leak_elsewhere(name, floor, note) and result {
    listed = (old @house.places).first_where(place => place.matches(name, floor))
    id = listed?.id else old @house.next_id
    @log.marks == old @log.marks + [mark_made(old self, id, :smoke, note, now)]
  } else {
    is_struck or every mark in @log.marks { (old @log.marks).has(mark) }
  }

  // A round lasts for the sweep's own smoke time, and calls just the places that are unchecked.
  claim if step is :light and result {
    @log.rounds.last() is some(round)
      and round.lit_at == now
      and round.thins_at == now + 1s * @pace.smoke
      and every place in @house.places {
        @log.stops_left().has(place.id) != @log.is_checked(place.id)
      }
  }

  // A round's times stay on record as they were when it was lit.
  claim every at in 0..rounds_kept {
    was = (old @log).rounds[at]
    @log.rounds.get(at) is some(kept)
      and kept.lit_at == was.lit_at
      and kept.thins_at == was.thins_at
  }

  // Leaving a stop till last drops no stop, and adds none.
  claim if step is :put_off(_) {
    every place: Int {
      @log.stops_left().has(place) == (old @log).stops_left().has(place)
    }
  }

  // Only lighting more smoke makes more time.
  claim step is :light or every time: Moment {
    if @log.is_smoking(time) { (old @log).is_smoking(time) }
  }

  // Once he ends a round or strikes it out, no timer is running, whatever the clock reads later.
  claim if step is :end_round or is_struck {
    every time: Moment { not @log.is_smoking(time) }
  }

  // Nothing else cuts a round short.
  claim step is :end_round or is_struck or every time: Moment {
    if (old @log).is_smoking(time) { @log.is_smoking(time) }
  }

  claim is_next_stage(old self, step, now, @stage)

  // A leak is taken at every stage, and fails the flue.
  claim if step is :mark(place, :smoke, _) and old @house.has(place) {
    @log.has(place, :smoke) and @verdict() == :failed
  }

  // So is a leak somewhere else, if he names the place. That's listed, unless it already was.
  claim if step is :leak_elsewhere(name, floor, _) {
    result != name.is_blank()
      and if result {
        @verdict() == :failed
          and if any place in old @house.places { place.matches(name, floor) } {
            @house == old @house
          } else {
            @house.places.has(Place { id: old @house.next_id, name, floor })
              and @house.places.size == old @house.places.size + 1
          }
      }
  }

  // Noting a leak never changes a round's stops, their order or its timer.
  claim if step is :mark(_, :smoke, _) | :leak_elsewhere(_, _, _) { @log.rounds == old @log.rounds }

  // A place that was missed can't be dropped or renamed to get a pass.
  claim every place in old @house.places {
    is_on_record = (old @log).has(place.id, :smoke)
      or any at in 0..rounds_kept { (old @log).rounds[at].stops.has(place.id) }
    if is_on_record { @house.places.has(place) and @log.mentions(place.id) }
  }

  // A place that he adds is listed, and has to be checked like the rest.
  claim if step is :add_place(name, floor)
      and not name.is_blank()
      and old @stage is not :closed(_) {
    @house.places.has(Place { id: old @house.next_id, name, floor }) and @verdict() != :passed
  }

  // Only its own correction changes a place, or takes it off the list.
  claim every place in old @house.places {
    @house.places.has(place) or (step is :correct_place(id, _) and id == place.id)
  }

  // Until a place is on record, he can take it off, or change the floor that its stairs go by.
  claim every place in old @house.places {
    is_new = (every round in old @log.rounds { not round.stops.has(place.id) })
      and every mark in old @log.marks { mark.place != place.id }
    if step is :correct_place(id, correction)
        and id == place.id
        and is_new
        and old @stage is not :closed(_) {
      match correction {
        :set_floor(floor) => @house.places.has(Place { ..place, floor })
        :remove => not @house.has(id)
        :rename(_) | :move(_) => any kept in @house.places {
          kept.id == id and kept.floor == place.floor
        }
      }
    }
  }

  // No seal changes during the walk.
  claim if old @stage is :walking { @seals == old @seals }

  // A lighting keeps every seal that's listed, unless it's struck out. Only its own drop takes any
  // other off.
  claim is_struck or every seal in old @seals {
    is_kept = (step is :light and result) or not seal.can_be_dropped(old @log.rounds.size)
    if is_kept or step != :seal(seal.name, :drop) {
      any kept in @seals {
        kept.name == seal.name and not (is_kept and kept.can_be_dropped(@log.rounds.size))
      }
    }
  }

  // A round that has kept a seal goes on keeping it, so a later false start can't free it.
  claim every seal in old @seals {
    every round_number in 1..=rounds_kept {
      if seal.is_kept_by(round_number) {
        any kept in @seals { kept.name == seal.name and kept.is_kept_by(round_number) }
      }
    }
  }

  // Off the walk of an open sheet, each tick for a seal does what it says, even fitting one again.
  claim if step is :seal(name, tick)
      and not name.is_blank()
      and old (@stage is not :walking | :closed(_)) {
    was_listed = any seal in old @seals { seal.name == name }
    is_in_place = any seal in @seals { seal.name == name and seal.state is :fitted(_) }
    match tick {
      :plan => any seal in @seals { seal.name == name }
      :fit => is_in_place == was_listed
      :remove => not is_in_place
      :drop => every seal in @seals {
        seal.name != name or not seal.can_be_dropped(@log.rounds.size)
      }
      :leave_open(reason) => every seal in old @seals {
        if seal.name == name and seal.state is not :fitted(_) and old @stage is :sealing {
          any kept in @seals {
            kept.name == name and kept.why_open(@log.rounds.size) == reason
          }
        }
      }
    }
  }

  // A seal is left open only by its own step during sealing, and a new round begins with none.
  claim every seal in @seals {
    if seal.why_open(@log.rounds.size) is some(reason) {
      not seal.can_be_dropped(@log.rounds.size)
        and @log.rounds.size == rounds_kept
        and ((old @seals).has(seal)
          or (is_struck
            and any was in old @seals { was.name == seal.name and was.left_open == seal.left_open })
          or (step == :seal(seal.name, :leave_open(reason)) and old @stage is :sealing))
    }
  }

  // He's never offered the closing with a seal that he has just ticked as fitted.
  claim every seal in old @seals {
    if step == :seal(seal.name, :fit) and result { not @allows(:close) }
  }

  // Nothing but its own tick puts a seal in.
  claim is_struck or every seal in @seals {
    if seal.state is :fitted(_) and step != :seal(seal.name, :fit) { (old @seals).has(seal) }
  }

  // Nothing but its own tick takes a seal out.
  claim is_struck or every seal in old @seals {
    if seal.state is :fitted(_) and step != :seal(seal.name, :remove) { @seals.has(seal) }
  }

  // Between rounds, a seal is all that can stop the sheet from closing.
  claim if step is :close and old (@stage is :planning | :review) {
    @is_closed() == every seal in @seals { seal.state is not :fitted(_) }
  }

  // A closed sheet takes nothing but a leak.
  claim if old @stage is :closed(_) and result {
    step is :mark(_, :smoke, _) | :leak_elsewhere(_, _, _)
  }

  // The customer's record never gains a place, unless smoke was seen there.
  claim every place in @house.places {
    if old @stage is :closed(_) { (old @house.places).has(place) or @log.has(place.id, :smoke) }
  }

  if not @allows(step) { return false }
  match step {
    :set_job(job) => @job = job
    :set_pace(times) => @pace = times
    :set_direction(direction) => {
      if @stage is :sealing { @log.turn(direction, @house.places) }
      @direction = direction
    }
    :add_place(name, floor) => @house.add(name, floor)
    :correct_place(id, correction) => @house.correct(id, correction)
    :seal(name, seal_step) => seals.take_step(edit @seals, name, seal_step, @log.rounds.size, now)
    :start_warming => @stage = :warming(now)
    :stop_warming => @stage = :lighting(@seconds_warmed(now))
    :stand_down => @stage = if @log.rounds.is_empty() { :planning } else { :review }
    :light => {
      warmed = @seconds_warmed(now)
      @log.light(@house.places, warmed, 1s * @pace.smoke, now, direction: @direction)
      @stage = :sealing
    }
    :strike_out => {
      // A round whose smoke has run out is over, though the page may not yet have ended it.
      if not @log.is_smoking(now) { return false }
      earlier = @log.rounds.size - 1
      @stage = :lighting(@log.rounds[earlier].warmed_seconds)
      @seals = @seals.map(seal => seal.back_to(earlier))
      @log.strike_out()
    }
    :start_walk => {
      // The page may not yet have ended a round whose smoke has run out, and that wasn't walked.
      if not @log.is_smoking(now) { return false }
      openings = @seals.map(seal => logbook.Opening {
        name: seal.name,
        why_open: seal.why_open(@log.rounds.size),
      })

      @log.record_sealing(:walked(openings))
      @stage = :walking
    }
    :mark(place, finding, note) => {
      return @log.mark(place, finding, now, note: note, was_called: @is_calling(place))
    }
    :leak_elsewhere(name, floor, note) => {
      place = @house.find_or_add(name, floor)
      return @log.mark(place, :smoke, now, note: note, was_called: @is_calling(place))
    }
    :take_back(place) => @log.take_back(place)
    :put_off(place) => @log.put_off(place)
    :end_round => {
      if @stage is :sealing { @log.record_sealing(:not_walked) }
      @log.end_round(now)
      @stage = :review
    }
    :close => @stage = :closed(now)
  }

  true
}

pub fn Sheet.seconds_warmed(self, now: Moment) -> Int {
  match @stage {
    :warming(since) => (now - since).seconds().clamp(0, @pace.warming)
    :lighting(seconds) => seconds
    else => 0
  }
}
