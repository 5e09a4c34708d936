import ./helpers { at, cottage, take_all, warm_and_light, warm_and_light_again }
import ./pad
import ./route
import ./seals { Reason }

// The smoke runs from second 0 to second 100, and only the pot is sealed.
fn walking() -> Sheet {
  var sheet = cottage()
  take_all(edit sheet, warm_and_light, at(0))
  take_all(edit sheet, [:seal("pot", :fit), :seal("grate", :leave_open(:not_needed))], at(0))
  expect sheet.apply(:start_walk, at(0))
  sheet
}

test "the stages come in order, and the timers end their own" {
  var sheet = cottage()
  expect not sheet.apply(:light, at(0))
  expect sheet.apply(:start_warming, at(0))
  expect sheet.step_due(at(59)) is none and sheet.step_due(at(60)) == :stop_warming
  expect sheet.apply(:stop_warming, at(45))
  expect sheet.apply(:light, at(50))
  expect sheet.log.rounds[0].warmed_seconds == 45
  expect not sheet.apply(:mark(0, :clear, ""), at(51))
  expect not sheet.apply(:start_walk, at(51))
  expect sheet.apply(:seal("pot", :fit), at(52))
  expect not sheet.apply(:start_walk, at(52))
  expect sheet.apply(:seal("grate", :fit), at(52))
  expect sheet.apply(:start_walk, at(53))
  expect sheet.step_due(at(149)) is none and sheet.step_due(at(150)) == :end_round
}

test "a walk can't start once the smoke has run out, so its round wasn't walked" {
  var sheet = walking()
  take_all(edit sheet, warm_and_light_again, at(0))
  expect sheet.apply(:seal("grate", :fit), at(0))
  expect not sheet.apply(:start_walk, at(100)) and sheet.apply(:end_round, at(100))
  expect sheet.log.rounds[1].sealing is :not_walked
}

test "a longer smoke time doesn't stretch a round that's already lit" {
  var sheet = walking()
  expect sheet.apply(:set_pace(Pace { smoke: 900 }), at(99))
  expect not sheet.apply(:mark(0, :clear, ""), at(100))
}

test "ending a round early stops its timer, so a later leak is outside it" {
  var sheet = walking()
  expect sheet.apply(:end_round, at(10))
  expect not sheet.log.is_smoking(at(each(5, 10, 11)))
  expect sheet.apply(:mark(0, :smoke, ""), at(11))
  expect sheet.log.rounds[0].ended_at == at(10) and sheet.log.marks[0].round is none
}

test "the result counts every place, the first and the last included" {
  var sheet = walking()
  missed = each(0..3)
  for place in 0..3 {
    if place != missed { expect sheet.apply(:mark(place, :clear, ""), at(1)) }
  }

  expect sheet.verdict() == :incomplete
  (finding, verdict) = each(
    (Finding.clear, Verdict.passed),
    (Finding.smoke, Verdict.failed),
    (Finding.no_access, Verdict.incomplete),
  )
  expect sheet.apply(:mark(missed, finding, ""), at(2))
  expect sheet.verdict() == verdict
}

test "a leak elsewhere goes against the first place with its floor and name, however that's typed" {
  var sheet = cottage()
  for name in ["Zoë's room", "zoë's room"] { expect sheet.apply(:add_place(name, :first), at(0)) }
  listed = copy sheet.house
  typed = each("zoë's room", "ZOË'S ROOM", " Zoë's room\u{a0}")
  expect sheet.apply(:leak_elsewhere(typed, :first, "Skirting"), at(1))
  expect sheet.house == listed
  expect sheet.log.leaks().map(mark => (mark.place, mark.note)) == [(3, "Skirting")]
}

test "a leak elsewhere needs a name" {
  var sheet = cottage()
  expect not sheet.apply(:leak_elsewhere(each("", "   ", "\u{a0}"), :first, ""), at(0))
  expect sheet == cottage()
}

test "a false start puts the sheet back as it was before the lighting, in any round" {
  var sheet = cottage()
  if each(false, true) {
    sheet = walking()
    take_all(edit sheet, [:mark(0, :clear, ""), :mark(1, :no_access, ""), :end_round], at(5))
  }

  expect sheet.apply(:start_warming, at(10)) and sheet.apply(:stop_warming, at(55))
  unlit = copy sheet
  for second in [60, 70, 80] {
    expect sheet.apply(:light, at(second)) and sheet.apply(:strike_out, at(second + 5))
    expect sheet == unlit and not sheet.apply(:strike_out, at(second + 6))
  }
}

test "a round can't be struck out once it's walked or ended, or its smoke has run out" {
  var sheet = walking()
  expect not sheet.apply(:strike_out, at(1))
  take_all(edit sheet, warm_and_light_again, at(10))
  expect not sheet.apply(:strike_out, at(110))
  if each(false, true) {
    expect sheet.apply(:strike_out, at(110) - 1ms) and sheet.log.rounds.size == 1
  } else {
    expect sheet.apply(:end_round, at(20)) and not sheet.apply(:strike_out, at(20))
  }
}

test "a leak outlasts its false start, and the next lighting doesn't inherit it" {
  var sheet = cottage()
  take_all(edit sheet, warm_and_light, at(0))
  take_all(edit sheet, [:mark(1, :smoke, "Skirting"), :strike_out], at(5))
  expect not sheet.allows(:correct_place(1, :remove)) and sheet.allows(:correct_place(2, :remove))
  expect sheet.apply(:light, at(20)) and sheet.log.rounds[0].stops == [0, 2]
  expect sheet.log.leaks().map(it => (it.place, it.at, it.note)) == [(1, at(5), "Skirting")]
  expect sheet.log.marks[0].round is none and sheet.verdict() == :failed
}

test "a false start frees a seal that only it kept, but not one left open in the round before" {
  var sheet = cottage()
  take_all(edit sheet, warm_and_light, at(0))
  take_all(edit sheet, [:seal("vent", :plan), :seal("vent", :leave_open(:not_needed))], at(1))
  take_all(edit sheet, [:seal("hatch", :plan)], at(2))
  take_all(edit sheet, warm_and_light_again, at(3))
  take_all(edit sheet, [:seal("door", :plan), :seal("brick", :plan), :seal("brick", :fit)], at(4))
  for _ in 0..each(0..3) {
    for name in ["vent", "hatch", "door"] {
      expect sheet.apply(:seal(name, :leave_open(:would_not_seal)), at(5))
    }
  }

  expect sheet.apply(:strike_out, at(6))
  for name in ["pot", "vent", "hatch", "door", "brick"] {
    _ = sheet.apply(:seal(name, :drop), at(7))
  }

  expect sheet.seals.map(seal => seal.name) == ["pot", "grate", "vent", "brick"]
}

// The rest of this file is a plain model of the brief. It shares no code with the rules.

type Room = Int where 0 <= it <= 4  // Rooms 3 and 4 are there only once they've been added.
type Opening = pot | grate | vent   // The vent is there only once it's been added.
type Name = hearth | bedroom | loft | cupboard

// What a sweep might do. `light` goes through warming too, so that random runs get to a walk.
type Deed =
  | light
  | false_start
  | go_back
  | walk
  | choose(Direction)
  | mark(Room, Finding)
  | leak_elsewhere(Name, Floor)
  | clear_next
  | take_back(Room)
  | leave_till_last(Room)
  | end_round
  | add_place(Floor)
  | remove_place(Room)
  | fit(Opening)
  | unseal(Opening)
  | leave_open(Opening, Reason)
  | add_seal(Opening)
  | drop_seal(Opening)
  | dawdle(u8)
  | close

type Model {
  floors: List<Floor> = [:ground, :first, :loft],  // Each room's number is its index here.
  names: List<Name> = [:hearth, :bedroom, :loft],
  listed: List<Int> = [0, 1, 2],
  on_record: List<List<Int>> = [],  // Each round has its stops here.
  leaking: Set<Int> = Set(),
  earlier: Map<Int, Finding> = Map(),  // These are the ticks of the rounds before the latest.
  ticks: Map<Int, Finding> = Map(),
  round: List<Int> = [],
  trail: List<(Int, Finding)> = [],  // These are this round's marks at a called stop, in order.
  openings: List<Opening> = [:pot, :grate],
  ever_fitted: Set<Opening> = Set(),
  kept: List<List<Opening>> = [],  // Each round has those listed at its lighting, or left open.
  sealed: Set<Opening> = Set(),
  left_open: Map<Opening, Reason> = Map(),
  walks: List<Text> = [],  // Each round has a line here, which is empty unless it was walked.
  opened: List<(Int, Opening, Reason)> = [],  // These were left open for the walk of that round.
  cleared_in: Map<Int, Int> = Map(),
  is_top_down: Bool = false,
  listed_at_lighting: List<Int> = [],
  ticks_before: Map<Int, Finding> = Map(),  // These three are as they were before the lighting.
  earlier_before: Map<Int, Finding> = Map(),
  left_open_before: Map<Opening, Reason> = Map(),
  is_waiting_to_light: Bool = false,
  smoke_left: Int = 0,
  is_walking: Bool = false,
  is_closed: Bool = false,
}

fn Model.finding(self, room: Int) -> Finding? {
  if @leaking.has(room) { return :smoke }
  if @ticks.has(room) { @ticks.get(room) } else { @earlier.get(room) }
}

fn Model.missed(self) -> List<Int> {
  @listed.filter(room => @finding(room) is none | some(:no_access))
}

fn Model.verdict(self) -> Verdict {
  if @leaking.size > 0 { return :failed }
  if @listed.size > 0 and @missed().is_empty() { :passed } else { :incomplete }
}

fn Model.caveats(self) -> List<Text> {
  relied_on =
    @listed.filter(room => @finding(room) == :clear).filter_map(room => @cleared_in.get(room))
  @opened
    .filter(it => relied_on.has(it.0))
    .map(((round, opening, reason)) => "{round} {opening.name} {reason.name}")
}

fn Model.ahead(self) -> List<Int> {
  if not @is_on_walk() {
    due = @missed().filter(room => @smoke_left == 0 or @listed_at_lighting.has(room))
    return if @is_top_down { due.reversed() } else { due }
  }

  @round.filter(room => not @leaking.has(room) and not @ticks.has(room))
}

fn Model.height(self, room: Int) -> Int {
  if @floors[room] != :loft { return Int(@floors[room]) }
  below = @listed.map(other => @floors[other]).filter(floor => floor != :loft)
  1 + max(Int(Floor.ground), below.map(floor => Int(floor)).max() else 0)
}

fn Model.seconds_needed(self) -> Int {
  var seconds = if @smoke_left == 0 {
    40
  } else if @is_walking {
    0
  } else {
    max(0, @smoke_left - 60)
  }

  var here = @listed.first() else return seconds
  if @is_top_down {
    counted = if @smoke_left > 0 { @listed_at_lighting } else { @listed }
    here = counted.max_by(room => @height(room)) else panic("a round has a room")
  }

  if @smoke_left > 0 and @trail.last() is some((room, _)) { here = room }
  for room in @ahead() {
    seconds += 15 + 20 * (@height(room) - @height(here)).abs()
    here = room
  }

  seconds
}

fn Model.is_on_walk(self) -> Bool { @smoke_left > 0 and @is_walking }

fn Model.awaited(self) -> List<Opening> {
  @openings.filter(it => not @sealed.has(it) and not @left_open.has(it))
}

fn Model.can_drop(self, opening: Opening) -> Bool {
  not @ever_fitted.has(opening) and not @kept.any(round => round.has(opening))
}

fn Model.mark(edit self, room: Int, finding: Finding) {
  if @is_on_walk() and @ahead().first() == room { @trail.push((room, finding)) }
  if finding == :smoke and @listed.has(room) {
    @leaking.add(room)
  } else if @is_on_walk() and @ahead().has(room) {
    @ticks[room] = finding
    if finding == :clear { @cleared_in[room] = @walks.size }
  }
}

fn Model.add(edit self, name: Name, floor: Floor) -> Int {
  var position = @listed.size
  while position > 1 and Int(@floors[@listed[position - 1]]) > Int(floor) { position -= 1 }
  @listed.insert(position, @floors.size)
  @floors.push(floor)
  @names.push(name)
  @listed[position]
}

fn Model.act(edit self, deed: Deed) {
  if @is_closed and deed is not :mark(_, :smoke) | :leak_elsewhere(_, _) { return }
  match deed {
    :light => if @is_waiting_to_light or (@smoke_left == 0 and not @missed().is_empty()) {
      (@ticks_before, @earlier_before, @left_open_before) = (@ticks, @earlier, @left_open)
      @is_waiting_to_light = false
      @listed_at_lighting = @listed
      @on_record.push(@missed())
      for room, finding in @ticks { @earlier[room] = finding }
      @kept.push(@openings)
      @left_open = Map()
      @walks.push("")
      @ticks = Map()
      @trail.clear()
      (@smoke_left, @is_walking) = (100, false)
    }
    :false_start => if @smoke_left > 0 and not @is_walking {
      (@ticks, @earlier, @left_open) = (@ticks_before, @earlier_before, @left_open_before)
      _ = (@on_record.pop(), @kept.pop(), @walks.pop())
      (@smoke_left, @is_waiting_to_light) = (0, true)
    }
    :go_back => @is_waiting_to_light = false
    :walk => if @smoke_left > 0 and not @is_walking and @sealed.size > 0 and @awaited().is_empty() {
      @round = @ahead()
      states = @openings.map(it => "{it.name} {@left_open.get(it)?.name else "in"}")
      @walks[@walks.size - 1] = "{@is_top_down}: {states.join(", ")}"
      for opening in @openings {
        if @left_open.get(opening) is some(reason) { @opened.push((@walks.size, opening, reason)) }
      }

      @is_walking = true
    }
    :choose(direction) => if not @is_on_walk() and not @is_waiting_to_light {
      @is_top_down = direction == :top_down
    }
    :mark(room, finding) => @mark(room, finding)
    :leak_elsewhere(name, floor) => {
      known = @listed.first_where(room => @names[room] == name and @floors[room] == floor)
      room = known else @add(name, floor)
      @mark(room, :smoke)
    }
    :clear_next => if @ahead().first() is some(room) { @mark(room, :clear) }
    :take_back(room) => if not @is_waiting_to_light {
      _ = @ticks.swap_remove(room)
      @trail.retain(((marked, finding)) => marked != room or finding == :smoke)
    }
    :leave_till_last(room) => if @is_on_walk() { @round.sort_by(stop => stop == room) }
    :end_round => @smoke_left = 0
    :add_place(floor) => _ = @add(:cupboard, floor)
    :remove_place(room) => if not @leaking.has(room) and not @on_record.any(it => it.has(room)) {
      @listed.retain(other => other != room)
    }
    :fit(opening) => if not @is_on_walk() and @openings.has(opening) {
      @sealed.add(opening)
      @ever_fitted.add(opening)
      _ = (@left_open.swap_remove(opening), @left_open_before.swap_remove(opening))
    }
    :unseal(opening) => if not @is_on_walk() { @sealed.swap_remove(opening) }
    :leave_open(opening, reason) => if @smoke_left > 0 and not @is_walking {
      if @sealed.has(opening) or not @openings.has(opening) { return }
      @left_open[opening] = reason
      _ = @left_open_before.swap_remove(opening)
      @kept[@kept.size - 1].push(opening)
    }
    :add_seal(opening) => if not @is_on_walk() and not @openings.has(opening) {
      @openings.push(opening)
    }
    :drop_seal(opening) => if not @is_on_walk() and @can_drop(opening) {
      @openings.retain(it => it != opening)
    }
    :dawdle(seconds) => @smoke_left = max(0, @smoke_left - seconds)
    :close => @is_closed = @smoke_left == 0 and @sealed.size == 0 and not @is_waiting_to_light
  }
}

// Returns the steps that the page would take for a deed.
fn steps_for(sheet: Sheet, deed: Deed, now: Moment) -> List<Step> {
  match deed {
    :light => [:start_warming, :stop_warming, :light]
    :false_start => [:strike_out]
    :go_back => [:stand_down]
    :walk => [:start_walk]
    :choose(direction) => [:set_direction(direction)]
    :mark(room, finding) => [:mark(room, finding, "")]
    :leak_elsewhere(name, floor) => [:leak_elsewhere(name.name, floor, "")]
    :clear_next => [:mark(route.called(sheet)?.id else return [], :clear, "")]
    :take_back(room) => [:take_back(room)]
    :leave_till_last(room) => [:put_off(room)]
    :end_round => [:end_round]
    :add_place(floor) => [:add_place("Cupboard", floor)]
    :remove_place(room) => [:correct_place(room, :remove)]
    :fit(opening) => [:seal(opening.name, :fit)]
    :unseal(opening) => [:seal(opening.name, :remove)]
    :leave_open(opening, reason) => [:seal(opening.name, :leave_open(reason))]
    :add_seal(opening) => [:seal(opening.name, :plan)]
    :drop_seal(opening) => [:seal(opening.name, :drop)]
    :dawdle(_) => [sheet.step_due(now) else return []]
    :close => [:close]
  }
}

fn line_for(round: logbook.Round) -> Text {
  :walked(openings) = round.sealing else return ""
  states = openings.map(it => "{it.name} {it.why_open?.name else "in"}")
  "{round.direction == :top_down}: {states.join(", ")}"
}

fn expect_agreement(sheet: Sheet, model: Model, now: Moment) {
  expect sheet.is_closed() == model.is_closed
  expect sheet.verdict() == model.verdict()
  expect sheet.house.places.map(place => place.id) == model.listed
  for room in model.listed {
    expect sheet.log.standing(room)?.finding == model.finding(room)
  }

  expect sheet.seals.map(seal => seal.name[..]) == model.openings.map(it => it.name)
  expect sheet.seals.map(seal => seal.is_in_place())
    == model.openings.map(it => model.sealed.has(it))
  expect sheet.seals.map(seal => seal.can_be_dropped(sheet.log.rounds.size))
    == model.openings.map(it => model.can_drop(it))
  expect sheet.seals_awaited().map(seal => seal.name) == model.awaited().map(it => "{it.name}")
  expect sheet.log.rounds.map(line_for) == model.walks
  expect sheet.log.caveats().map(it => "{it.round + 1} {it.name} {it.reason.name}")
    == model.caveats()
  expect route.stops(sheet).map(place => place.id) == model.ahead()
  expect route.smoke_left(sheet, now) == model.smoke_left
  expect route.outlook(sheet, now).needed == model.seconds_needed()
  expect pad.can_put_away(sheet)
    == (model.is_closed or model.sealed.size + model.on_record.size + model.leaking.size == 0)
}

// Each round has deeds for its sealing and for its walk, or few runs would get to a second one.
test "a sheet agrees with a plain model of the brief" (
  plan: List<Deed>,
  rounds: List<(List<Deed>?, List<Deed>, Reason, List<Deed>)>,
) {
  var sheet = cottage(), model = Model {}, clock = 0, deeds = List<Deed>()
  if each(false, true) { deeds.extend(plan) }
  for (struck, sealing, reason, walk) in rounds {
    deeds += [Deed.end_round, :light]
    if struck is some(wasted) { deeds += wasted + [Deed.false_start, :light] }
    deeds += sealing
    deeds += [Deed.fit(:pot), :leave_open(:grate, reason), :leave_open(:vent, reason), :walk] + walk
  }

  for deed in deeds {
    if deed is :dawdle(seconds) { clock += seconds }
    steps = steps_for(sheet, deed, at(clock))
    for step in steps { _ = sheet.apply(step, at(clock)) }
    model.act(deed)
    expect_agreement(sheet, model, at(clock))
  }

  // Wherever the job has got to, it comes back the same after a reload.
  expect json.try_decode<Sheet>(json.encode(sheet)) == sheet
}
