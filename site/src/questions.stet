// The presses that could cost the sweep a round, and so ask first. All three go through `ask`, and
// differ only in when they ask, what they say and whether the question can lapse.
import widgets/dialog

import ./desk
import ./rules/route
import ./rules/sheet { Sheet, Step }
import ./rules/wording

data Question {
  about: Sheet,  // This is the sheet as it was when he pressed.
  step: Step,
  title: Text,
  detail: Text,
  accept: Text,
  // Whether it goes by itself once its lighting is over or its step is out of turn. One that's
  // asked while the timer runs has to, since the smoke may run out behind it.
  can_lapse: Bool,
}

// This always asks, since it can't be undone. The question lapses when the sealing is over.
pub fn false_start() {
  ask(Question {
    about: desk.form,
    step: :strike_out,
    title: "Strike out this lighting?",
    detail: "It won't count as a round, and you can light again without warming. The timer is still running.",
    accept: "Strike it out",
    can_lapse: true,
  })
}

// This asks only if it would leave stops for another round. The question outlasts the start of the
// walk, and lapses when the round is over.
pub fn smoke_has_gone() {
  left = route.stops(desk.form).size
  if left == 0 {
    // Even with no question, a tab that has been asleep mustn't end a later round.
    showing = copy desk.form
    desk.write_for_round(showing, :end_round)
    return
  }

  ask(Question {
    about: desk.form,
    step: :end_round,
    title: "End the round now?",
    detail: "That leaves {left.with_noun("stop", "stops")} for another round. The timer is still running.",
    accept: "End the round",
    can_lapse: true,
  })
}

// This asks only about a Clear whose smoke has gone. Anything else costs no round, and is written
// as a tick is. No timer is running behind the question, so it stays until he answers.
pub fn take_back(id: Int) {
  if desk.form.log.is_smoking(Clock.now()) or not desk.form.log.has(id, :clear) {
    desk.write(:take_back(id))
    return
  }

  place = desk.form.house.place(id) else panic("every mark is at a listed place")
  ask(Question {
    about: desk.form,
    step: :take_back(id),
    title: "Take back the Clear for {wording.full_name(desk.form.house, place)}?",
    detail: "The round is over, so only another round can clear it again.",
    accept: "Take it back",
    can_lapse: false,
  })
}

var latest: Question? = none

// A yes counts only for the lighting that it was asked about.
action ask(question: Question) {
  skip if running

  @latest = question
  if await dialog.confirm(
    question.title,
    detail: question.detail,
    accept: question.accept,
    is_destructive: true,
  ) {
    desk.write_for_round(question.about, question.step)
  }
}

live has_lapsed = @latest is some(question)
  and question.can_lapse
  and (desk.form.latest_lighting() != question.about.latest_lighting()
    or not desk.form.allows(question.step))

// Stopping `ask` takes its question off the screen.
task withdraw {
  run while @has_lapsed

  ask.stop()
}
