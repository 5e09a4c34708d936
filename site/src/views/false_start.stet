// Striking out a lighting whose smoke didn't take. That asks first, since it can't be undone.
import widgets/dialog

import ../desk

pub action ask() {
  skip if running

  asked = copy desk.form
  detail = "It won't count as a round, and you can light again without warming. The timer is still running."
  if await dialog.confirm(
    "Strike out this lighting?",
    detail: detail,
    accept: "Strike it out",
    is_destructive: true,
  ) {
    desk.write_for_round(asked, :strike_out)
  }
}

live being_sealed = if desk.form.stage is :sealing {
  some(desk.form.latest_lighting())
} else {
  none
}

task close_with_the_sealing {
  restart on @being_sealed

  ask.stop()
}
