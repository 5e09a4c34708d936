// The sheets that have been closed and put away.
import storage
import widgets/dialog
import widgets/toasts

import ./desk
import ./rules/pad
import ./rules/sheet { Sheet }
import ./views/paper

live drawer = storage.records<Sheet>("filed")

pub live sheets = @drawer.all

pub type Start = blank | sample | retest(Sheet)

pub action start_sheet(start: Start) {
  skip if running

  last = desk.read_newest()
  if not await put_away(last) { return }
  used = @sheets.values() + [last]
  number = 1 + (used.map(form => form.number).max() else 0)
  next = match start {
    :blank => pad.blank(number, used)
    :sample => pad.sample(number)
    :retest(earlier) => pad.retest(number, earlier)
  }

  desk.exchange(last, next)
  paper.turn_to(:top)
}

// Returns true once the sheet is safely filed, or isn't wanted.
fn put_away(form: Sheet) -> Bool {
  if not pad.can_put_away(form) { return false }
  if form.stage is :closed(at) {
    @drawer.set("{form.number}-{at.ms()}", form)
    await let_the_drawer_save()
    if not @drawer.is_saved {
      toasts.show("The sheet couldn't be filed, so it's still in hand.", kind: :error)
    }

    return @drawer.is_saved
  }

  if form == pad.sample(form.number) { return true }
  detail = "It hasn't been closed, so it won't be filed."
  await dialog.confirm(
    "Throw away the sheet in hand?",
    detail: detail,
    accept: "Throw it away",
    is_destructive: true,
  )
}

// This goes by time, since `has_failed` may still be true from an earlier try.
fn let_the_drawer_save() {
  deadline = Clock.monotonic() + 3s
  while not @drawer.is_saved and Clock.monotonic() < deadline { await sleep(50ms) }
}

pub action delete(key: Text) {
  skip if running

  detail = "This browser has the only copy, apart from any that you've printed."
  if await dialog.confirm(
    "Delete this record?",
    detail: detail,
    accept: "Delete it",
    is_destructive: true,
  ) {
    @drawer.remove(key)
  }
}
