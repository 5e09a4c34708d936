// A slow, plain model of the brief, which agreement.tests runs against the rules.
//
// It takes only the names of choices from the rules, such as Floor and Finding. Keep it so, however
// alike the two look: if it called their code or read their times, one slip would change both.
import ../house { Direction, Floor }
import ../logbook { Finding, Verdict }
import ../seals { Reason }

// These are the times of the cottage in helpers.tests, in seconds.
const smoke_time = 100
const sealing_time = 40
const time_per_flight = 20
const time_per_look = 15

pub type Room = Int where 0 <= it <= 4  // Rooms 3 and 4 are there only once they've been added.
pub type Opening = pot | grate | vent   // The vent is there only once it's been added.
pub type Name = hearth | bedroom | loft | cupboard

// What a sweep might do. `light` goes through warming too, so that random runs get to a walk.
pub type Deed =
  | light
  | false_start
  | go_back
  | walk
  | choose(Direction)
  | mark(Room, Finding)
  | leak_elsewhere(Name, Floor)
  | clear_next
  | take_back(Room)
  | leave_till_last(Room)
  | end_round
  | add_place(Floor)
  | remove_place(Room)
  | fit(Opening)
  | unseal(Opening)
  | leave_open(Opening, Reason)
  | add_seal(Opening)
  | drop_seal(Opening)
  | dawdle(u8)
  | close

// It begins as the cottage does.
pub data Model {
  // Where the job has got to
  is_waiting_to_light: Bool = false,
  smoke_left: Int = 0,
  is_walking: Bool = false,
  is_closed: Bool = false,

  // Places
  floors: List<Floor> = [:ground, :first, :loft],  // Each room's number is its index here.
  names: List<Name> = [:hearth, :bedroom, :loft],
  listed: List<Int> = [0, 1, 2],

  // Rounds
  is_top_down: Bool = false,
  listed_at_lighting: List<Int> = [],
  round: List<Int> = [],  // These are the stops of the walk, in order.
  on_record: List<List<Int>> = [],  // Each round has its stops here.
  walks: List<Text> = [],  // Each round has a line here, which is empty unless it was walked.

  // Marks
  leaking: Set<Int> = Set(),
  ticks: Map<Int, Finding> = Map(),
  earlier: Map<Int, Finding> = Map(),  // These are the ticks of the rounds before the latest.
  trail: List<(Int, Finding)> = [],    // These are this round's marks at a called stop, in order.
  cleared_in: Map<Int, Int> = Map(),   // This has the number of the round that cleared each room.

  // Seals
  openings: List<Opening> = [:pot, :grate],
  sealed: Set<Opening> = Set(),
  ever_fitted: Set<Opening> = Set(),
  left_open: Map<Opening, Reason> = Map(),
  kept: List<List<Opening>> = [],  // Each round has those listed at its lighting, or left open.
  opened: List<(Int, Opening, Reason)> = [],  // These were left open for the walk of that round.

  // What a false start goes back to
  ticks_before: Map<Int, Finding> = Map(),
  earlier_before: Map<Int, Finding> = Map(),
  left_open_before: Map<Opening, Reason> = Map(),
}

// A deed that the brief doesn't allow does nothing.
pub fn Model.act(edit self, deed: Deed) {
  if @is_closed and deed is not :mark(_, :smoke) | :leak_elsewhere(_, _) { return }
  match deed {
    :light => @light()
    :false_start => @strike_out()
    :go_back => @is_waiting_to_light = false
    :walk => @start_walk()
    :choose(direction) => if not @is_on_walk() and not @is_waiting_to_light {
      @is_top_down = direction == :top_down
    }
    :mark(room, finding) => @mark(room, finding)
    :leak_elsewhere(name, floor) => @leak_elsewhere(name, floor)
    :clear_next => if @ahead().first() is some(room) { @mark(room, :clear) }
    :take_back(room) => @take_back(room)
    :leave_till_last(room) => if @is_on_walk() { @round.sort_by(stop => stop == room) }
    :end_round => @smoke_left = 0
    :add_place(floor) => _ = @add_place(:cupboard, floor)
    :remove_place(room) => @remove_place(room)
    :fit(opening) => @fit(opening)
    :unseal(opening) => if not @is_on_walk() { @sealed.swap_remove(opening) }
    :leave_open(opening, reason) => @leave_open(opening, reason)
    :add_seal(opening) => if not @is_on_walk() and not @openings.has(opening) {
      @openings.push(opening)
    }
    :drop_seal(opening) => if not @is_on_walk() and @can_drop(opening) {
      @openings.retain(it => it != opening)
    }
    :dawdle(seconds) => @smoke_left = max(0, @smoke_left - seconds)
    :close => @is_closed = @smoke_left == 0 and @sealed.size == 0 and not @is_waiting_to_light
  }
}

// Places

fn Model.add_place(edit self, name: Name, floor: Floor) -> Int {
  var position = @listed.size
  while position > 1 and Int(@floors[@listed[position - 1]]) > Int(floor) { position -= 1 }
  @listed.insert(position, @floors.size)
  @floors.push(floor)
  @names.push(name)
  @listed[position]
}

fn Model.remove_place(edit self, room: Int) {
  if @leaking.has(room) or @on_record.any(stops => stops.has(room)) { return }
  @listed.retain(other => other != room)
}

fn Model.height(self, room: Int) -> Int {
  if @floors[room] != :loft { return Int(@floors[room]) }
  below = @listed.map(other => @floors[other]).filter(floor => floor != :loft)
  1 + max(Int(Floor.ground), below.map(floor => Int(floor)).max() else 0)
}

// Rounds

fn Model.is_sealing(self) -> Bool { @smoke_left > 0 and not @is_walking }

fn Model.is_on_walk(self) -> Bool { @smoke_left > 0 and @is_walking }

fn Model.light(edit self) {
  is_due = @is_waiting_to_light or (@smoke_left == 0 and not @missed().is_empty())
  if not is_due { return }
  (@ticks_before, @earlier_before, @left_open_before) = (@ticks, @earlier, @left_open)
  @is_waiting_to_light = false
  @listed_at_lighting = @listed
  @on_record.push(@missed())
  for room, finding in @ticks { @earlier[room] = finding }
  @kept.push(@openings)
  @left_open = Map()
  @walks.push("")
  @ticks = Map()
  @trail.clear()
  (@smoke_left, @is_walking) = (smoke_time, false)
}

fn Model.strike_out(edit self) {
  if not @is_sealing() { return }
  (@ticks, @earlier, @left_open) = (@ticks_before, @earlier_before, @left_open_before)
  _ = (@on_record.pop(), @kept.pop(), @walks.pop())
  (@smoke_left, @is_waiting_to_light) = (0, true)
}

fn Model.start_walk(edit self) {
  is_ready = @is_sealing() and @sealed.size > 0 and @awaited().is_empty()
  if not is_ready { return }
  @round = @ahead()
  states = @openings.map(it => "{it.name} {@left_open.get(it)?.name else "in"}")
  @walks[@walks.size - 1] = "{@is_top_down}: {states.join(", ")}"
  for opening in @openings {
    if @left_open.get(opening) is some(reason) { @opened.push((@walks.size, opening, reason)) }
  }

  @is_walking = true
}

// Returns the stops that are left on this round, or else those of the next.
pub fn Model.ahead(self) -> List<Int> {
  if not @is_on_walk() {
    due = @missed().filter(room => @smoke_left == 0 or @listed_at_lighting.has(room))
    return if @is_top_down { due.reversed() } else { due }
  }

  @round.filter(room => not @leaking.has(room) and not @ticks.has(room))
}

fn Model.sealing_left(self) -> Int {
  if @smoke_left == 0 { return sealing_time }
  since_lighting = smoke_time - @smoke_left
  if @is_walking { 0 } else { max(0, sealing_time - since_lighting) }
}

pub fn Model.seconds_needed(self) -> Int {
  var seconds = @sealing_left()
  var here = @listed.first() else return seconds
  if @is_top_down {
    counted = if @smoke_left > 0 { @listed_at_lighting } else { @listed }
    here = counted.max_by(room => @height(room)) else panic("a round has a room")
  }

  if @smoke_left > 0 and @trail.last() is some((room, _)) { here = room }
  for room in @ahead() {
    seconds += time_per_look + time_per_flight * (@height(room) - @height(here)).abs()
    here = room
  }

  seconds
}

// Marks and the result

fn Model.mark(edit self, room: Int, finding: Finding) {
  if @is_on_walk() and @ahead().first() == room { @trail.push((room, finding)) }
  if finding == :smoke and @listed.has(room) {
    @leaking.add(room)
  } else if @is_on_walk() and @ahead().has(room) {
    @ticks[room] = finding
    if finding == :clear { @cleared_in[room] = @walks.size }
  }
}

fn Model.leak_elsewhere(edit self, name: Name, floor: Floor) {
  known = @listed.first_where(room => @names[room] == name and @floors[room] == floor)
  room = known else @add_place(name, floor)
  @mark(room, :smoke)
}

fn Model.take_back(edit self, room: Int) {
  if @is_waiting_to_light { return }
  _ = @ticks.swap_remove(room)
  @trail.retain(((marked, finding)) => marked != room or finding == :smoke)
}

pub fn Model.finding(self, room: Int) -> Finding? {
  if @leaking.has(room) { return :smoke }
  if @ticks.has(room) { @ticks.get(room) } else { @earlier.get(room) }
}

fn Model.missed(self) -> List<Int> {
  @listed.filter(room => @finding(room) is none | some(:no_access))
}

pub fn Model.verdict(self) -> Verdict {
  if @leaking.size > 0 { return :failed }
  if @listed.size > 0 and @missed().is_empty() { :passed } else { :incomplete }
}

pub fn Model.caveats(self) -> List<Text> {
  relied_on =
    @listed.filter(room => @finding(room) == :clear).filter_map(room => @cleared_in.get(room))
  @opened
    .filter(it => relied_on.has(it.0))
    .map(((round, opening, reason)) => "{round} {opening.name} {reason.name}")
}

// Seals

fn Model.fit(edit self, opening: Opening) {
  if @is_on_walk() or not @openings.has(opening) { return }
  @sealed.add(opening)
  @ever_fitted.add(opening)
  _ = (@left_open.swap_remove(opening), @left_open_before.swap_remove(opening))
}

fn Model.leave_open(edit self, opening: Opening, reason: Reason) {
  if not @is_sealing() or @sealed.has(opening) or not @openings.has(opening) { return }
  @left_open[opening] = reason
  _ = @left_open_before.swap_remove(opening)
  @kept[@kept.size - 1].push(opening)
}

pub fn Model.awaited(self) -> List<Opening> {
  @openings.filter(it => not @sealed.has(it) and not @left_open.has(it))
}

pub fn Model.can_drop(self, opening: Opening) -> Bool {
  not @ever_fitted.has(opening) and not @kept.any(round => round.has(opening))
}
