// The sheet in hand, and the clock that it's timed by.
import storage
import widgets/toasts

import ./rules/pad
import ./rules/sheet { Sheet, Step }

// The `:unsent` area outlasts a killed browser, which a phone in a pocket may well do to it.
live saved = storage.slot("sheet", pad.sample(1), area: :unsent)

pub live form = @saved.value
pub live number = @form.number
pub live is_unreadable = @saved.is_unreadable

// This is only for display. Every step reads the clock afresh.
pub var now = Clock.now()

// Takes a step on the sheet that's showing, or returns false if it's refused. A tab that has been
// asleep may show one that has been put away, and its ids mean other places on the next.
pub fn write(step: Step) -> ignorable Bool {
  moment = Clock.now()
  @now = moment
  showing = @number
  is_taken = @saved.change(it => it.number == showing and it.apply(step, moment))
  if @number != showing {
    toasts.show("That wasn't written down, as another tab has started a new sheet.", kind: :error)
  }

  is_taken
}

// Returns the sheet as it was last saved, which a tab that has been asleep may not have heard.
pub fn read_newest() -> Sheet {
  @saved.read_again()
  copy @form
}

// Closing and exchanging can't be undone, and come after a wait. So each is refused unless the
// sheet is still as it was when the sweep asked.
pub fn close(asked: Sheet) {
  if read_newest() == asked { write(:close) } else { tell_of_change() }
}

// Takes a step that the sweep has agreed to, unless another tab has moved on from the round that
// he was asked about.
pub fn write_for_round(asked: Sheet, step: Step) {
  is_same_round = read_newest().latest_lighting() == asked.latest_lighting()
  if not (is_same_round and write(step)) { tell_of_change() }
}

pub fn exchange(last: Sheet, next: Sheet) {
  @saved.change((edit it) => if it == last { it = copy next })
  if @form != next { tell_of_change() }
}

fn tell_of_change() {
  toasts.show("That wasn't done, as the sheet has changed since you asked.", kind: :error)
}

live is_timing = @form.stage is :warming(_) or @form.is_in_round()

// The timers are deadlines on the sheet, so they keep running through a reload or a locked screen.
task keep_time {
  run while @is_timing

  loop {
    @now = Clock.now()

    // allow(stops-itself): Once the timer has run out, there's nothing left to time.
    if @form.step_due(@now) is not none { catch_up() }
    await sleep(250ms)
  }
}

// This asks the newest saved sheet what's due. A tab that has been asleep may be a round behind,
// and mustn't end the one that's running now.
fn catch_up() {
  moment = Clock.now()
  @saved.change(it => if it.step_due(moment) is some(step) { _ = it.apply(step, moment) })
}
