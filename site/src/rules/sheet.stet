// One smoke test, from its plan to its closing. Every change to it is a Step.
import json { Json }

import ./house { Correction, Direction, Floor, House, Place }
import ./logbook { Finding, Logbook, Mark, Verdict, keeps_leaks }
import ./pace { Pace }
import ./seals { Seal, SealStep, are_named_apart, keeps_fitted }

// These have what's proved of every step, by subject. The first has the words that they all use.
part promises/steps, promises/marks, promises/rounds, promises/places, promises/seals

pub data Job {
  customer: Text = "",
  address: Text = "",
  flue: Text = "",
  sweep: Text = "",
  remarks: Text = "",
}

pub type Stage =
  | planning
  | warming(since: Moment)
  | lighting(warmed_seconds: Int)
  | sealing  // The smoke timer is already running here.
  | walking
  | review
  | closed(at: Moment)

pub type Step =
  | set_job(Job)
  | set_pace(Pace)
  | set_direction(Direction)
  | add_place(name: Text, floor: Floor)
  | correct_place(id: Int, correction: Correction)
  | seal(name: Text, step: SealStep)
  | start_warming
  | stop_warming
  | stand_down
  | light
  | strike_out
  | start_walk
  | mark(place: Int, finding: Finding, note: Text)
  | leak_elsewhere(name: Text, floor: Floor, note: Text)
  | take_back(place: Int)
  | put_off(place: Int)
  | end_round
  | close

pub type Sheet {
  pub readonly number: Int,
  pub readonly job: Job,
  pub readonly pace: Pace,
  pub readonly house: House,
  pub readonly seals: List<Seal>,
  pub readonly log: Logbook,
  pub readonly stage: Stage,
  pub readonly direction: Direction = :hearth_up,
}
  // The customer is never left with a record of a flue that's still sealed.
  claim if @stage is :closed(_) {
    every seal in @seals { seal.state is not :fitted(_) }
  }
  claim are_named_apart(@seals)
  claim every seal in @seals { seal.kept_after_round <= @log.latest_number() }
  // No seal is both in place and left open, or left open for a round that's still to come.
  claim every seal in @seals {
    if seal.left_open is some(left) {
      seal.state is not :fitted(_) and left.round_number <= @log.latest_number()
    }
  }
  // A round is open during sealing and the walk, and at no other stage.
  claim (@log.rounds.last() is some(round) and round.ended_at is none)
    == (@stage is :sealing | :walking)
  // Every round but the latest has ended.
  claim every at in 0..@log.latest_index() { @log.rounds[at].ended_at is not none }
  // During sealing, a round has no walk on record, and no mark but a leak.
  claim if @stage is :sealing {
    @log.rounds.last()?.sealing is some(:unrecorded) and every mark in @log.marks {
      mark.round_index != @log.latest_index() or mark.finding == :smoke
    }
  }
  // A running round goes the way that he has chosen.
  claim if @stage is :sealing | :walking { @log.rounds.last()?.direction == @direction }
  // A place that's added later can't inherit a mark.
  claim every mark in @log.marks { mark.place < @house.next_id }
  // Every stop and every mark is at a listed place, so none is left out of the walk or the record.
  claim every round in @log.rounds {
    every stop in round.stops { @house.has(stop) }
  }
  claim every mark in @log.marks { @house.has(mark.place) and @log.mentions(mark.place) }
  // No step loses a leak, or the fact that a seal was fitted.
  claim every method { keeps_leaks(old @log, @log) }
  claim every method { keeps_fitted(old @seals, @seals) }

pub Sheet is Json

pub fn Sheet.new(
  number: Int,
  job: Job,
  pace: Pace,
  house: House,
  seal_names: [Str],
  direction: Direction = :hearth_up,
) -> Sheet {
  proved require every later in 0..seal_names.size {
    every earlier in 0..later { seal_names[earlier] != seal_names[later] }
  }

  planned = seal_names.map(name => Seal { name })
  Sheet { number, job, pace, house, seals: planned, log: Logbook(), stage: :planning, direction }
}

pub fn Sheet.verdict(self) -> Verdict {
  spec has_leak = any mark in @log.marks { mark.finding == :smoke }
  spec is_all_clear = every place in @house.places {
    any mark in @log.marks { mark.place == place.id and mark.finding == :clear }
  }

  claim (result == :failed) == has_leak
  claim (result == :passed) == (is_all_clear and not has_leak and @house.places.size > 0)

  // An incomplete result always leaves the sweep something to do about it.
  claim (result == :incomplete)
    == (not has_leak and (@house.places.is_empty() or not @unchecked().is_empty()))

  // Nobody is told that their flue has passed when one of their rooms wasn't seen under smoke.
  claim if result == :passed {
    every place in @house.places {
      any mark in @log.marks {
        mark.place == place.id
          and any round in @log.rounds { round.lit_at <= mark.at < round.thins_at }
      }
    }
  }

  @log.verdict(@house.places)
}

pub fn Sheet.unchecked(self) -> List<Place> {
  claim result == @house.places.filter(place => not @log.is_checked(place.id))

  @log.unchecked(@house.places)
}

pub fn Sheet.is_closed(self) -> Bool { @stage is :closed(_) }

pub fn Sheet.is_in_round(self) -> Bool { @stage is :sealing | :walking }

pub fn Sheet.is_at_rest(self) -> Bool { @stage is :planning | :review }

// Tells the latest lighting from any other. After a false start, two have had one round's number.
pub fn Sheet.latest_lighting(self) -> (Int, Int, Moment?) {
  (@number, @log.latest_number(), @log.rounds.last()?.lit_at)
}

pub fn Sheet.has_seal_in_place(self) -> Bool { @seals.any(seal => seal.is_in_place()) }

// Returns the seals that are neither in place nor left open for the latest round.
pub fn Sheet.seals_awaited(self) -> List<Seal> {
  @seals.filter(seal => not seal.is_in_place() and seal.why_open(@log.latest_number()) is none)
}

fn Sheet.is_calling(self, place: Int) -> Bool {
  @stage is :walking and @log.stops_left().first() == place
}

// Returns the step that a timer has made due, if one has.
pub fn Sheet.step_due(self, now: Moment) -> Step? {
  claim (result == some(Step.end_round))
    == (@stage is :sealing | :walking and not @log.is_smoking(now))
  claim if @stage is :warming(since) and since <= now {
    (result == some(Step.stop_warming)) == (now - since >= 1s * @pace.warming)
  }

  // A timer does nothing else, and what it does is never refused.
  claim if result is some(step) { step is :end_round | :stop_warming and @allows(step) }

  match @stage {
    :warming(since) if (now - since).seconds() >= @pace.warming => :stop_warming
    :sealing | :walking if not @log.is_smoking(now) => :end_round
    else => none
  }
}

pub fn Sheet.allows(self, step: Step) -> Bool {
  match step {
    :mark(place, :smoke, _) => @house.has(place)
    :mark(place, _, _) | :put_off(place) => @house.has(place) and @stage is :walking
    :leak_elsewhere(name, _, _) => not name.is_blank()
    :take_back(_) => @stage is :walking | :review
    :set_job(_) | :set_pace(_) => not @is_closed()
    :set_direction(_) => @is_at_rest() or @stage is :sealing
    :add_place(name, _) => not @is_closed() and not name.is_blank()
    :seal(_, :leave_open(_)) => @stage is :sealing
    :seal(name, _) => @stage is not :walking | :closed(_) and not name.is_blank()
    :correct_place(id, _) => not @is_closed() and not @log.mentions(id)
    :start_warming => @is_at_rest() and not @unchecked().is_empty()
    :stop_warming => @stage is :warming(_)
    :stand_down => @stage is :warming(_) | :lighting(_)
    :light => @stage is :lighting(_)
    :strike_out => @stage is :sealing
    :start_walk => @stage is :sealing and @has_seal_in_place() and @seals_awaited().is_empty()
    :end_round => @is_in_round()
    :close => @is_at_rest() and not @has_seal_in_place()
  }
}

// Takes a step, or returns false if the rules refuse it. What it promises is in promises/.
pub fn Sheet.apply(edit self, step: Step, now: Moment) -> Bool {
  if not @allows(step) { return false }
  match step {
    :set_job(job) => @job = job
    :set_pace(times) => @pace = times
    :set_direction(direction) => {
      if @stage is :sealing {
        @log.repair_top_floor(@house.places)
        @log.turn(direction)
      }

      @direction = direction
    }
    :add_place(name, floor) => @house.add(name, floor)
    :correct_place(id, correction) => @house.correct(id, correction)
    :seal(name, seal_step) =>
      seals.take_step(edit @seals, name, seal_step, @log.latest_number(), now)
    :start_warming => @stage = :warming(now)
    :stop_warming => @stage = :lighting(@seconds_warmed(now))
    :stand_down => @stage = if @log.rounds.is_empty() { :planning } else { :review }
    :light => {
      warmed = @seconds_warmed(now)
      @log.light(@house.places, warmed, 1s * @pace.smoke, now, direction: @direction)
      @stage = :sealing
    }
    :strike_out => {
      // A round whose smoke has run out is over, though the page may not yet have ended it.
      if not @log.is_smoking(now) { return false }
      @stage = :lighting(@log.rounds[@log.latest_index()].warmed_seconds)
      @log.strike_out()
      @seals = @seals.map(seal => seal.back_to(@log.latest_number()))
    }
    :start_walk => {
      // The page may not yet have ended a round whose smoke has run out, and that wasn't walked.
      if not @log.is_smoking(now) { return false }
      openings = @seals.map(seal => logbook.Opening {
        name: seal.name,
        why_open: seal.why_open(@log.latest_number()),
      })

      @log.record_sealing(:walked(openings))
      @stage = :walking
    }
    :mark(place, finding, note) => {
      return @log.mark(place, finding, now, note: note, was_called: @is_calling(place))
    }
    :leak_elsewhere(name, floor, note) => {
      place = @house.find_or_add(name, floor)
      return @log.mark(place, :smoke, now, note: note, was_called: @is_calling(place))
    }
    :take_back(place) => @log.take_back(place)
    :put_off(place) => @log.put_off(place)
    :end_round => {
      if @stage is :sealing { @log.record_sealing(:not_walked) }
      @log.end_round(now)
      @stage = :review
    }
    :close => @stage = :closed(now)
  }

  true
}

pub fn Sheet.seconds_warmed(self, now: Moment) -> Int {
  match @stage {
    :warming(since) => (now - since).seconds().clamp(0, @pace.warming)
    :lighting(seconds) => seconds
    else => 0
  }
}
