// Ending a round early. That asks first, since the stops that are left will need another round.
import widgets/dialog

import ../desk
import ../rules/route

pub action ask() {
  skip if running

  asked = copy desk.form
  left = route.stops(asked).size
  detail =
    "That leaves {left.with_noun("stop", "stops")} for another round. The timer is still running."
  if left == 0
      or await dialog.confirm(
        "End the round now?",
        detail: detail,
        accept: "End the round",
        is_destructive: true,
      ) {
    desk.write_for_round(asked, :end_round)
  }
}

live running_round = if desk.form.is_in_round() { some(desk.form.latest_lighting()) } else { none }

task close_with_the_round {
  restart on @running_round

  ask.stop()
}
