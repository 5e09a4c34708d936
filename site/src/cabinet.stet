// The sheets that have been closed and put away.
import storage
import widgets/dialog
import widgets/toasts

import ./desk
import ./rules/pad
import ./rules/sheet { Sheet }
import ./views/paper

live drawer = storage.records<Sheet>("filed")

// If filing is held up, the drawer has a copy of the sheet in hand, which would miss a later leak.
// That copy is left out, and is replaced at the next try.
pub live sheets = without(@drawer.all, @key_in_hand)
live key_in_hand = key_of(desk.form)

pub live unreadable_count = @drawer.unreadable.size
pub live is_unavailable = @drawer.is_unavailable
pub live is_all_read = not @drawer.is_loading and not @is_unavailable and @unreadable_count == 0

pub type Start = blank | sample | retest(Sheet)

pub action start_sheet(start: Start) {
  skip if running

  last = desk.read_newest()
  if not await put_away(last) { return }
  used = @sheets.values() + [last]
  number = 1 + (used.map(form => form.number).max() else 0)
  next = match start {
    :blank => pad.blank(number, used)
    :sample => pad.sample(number)
    :retest(earlier) => pad.retest(number, earlier)
  }

  desk.exchange(last, next)
  paper.turn_to(:top)
}

// Only a closed sheet has a key to be filed under.
fn key_of(form: Sheet) -> Text? {
  if form.stage is :closed(at) { "{form.number}-{at.ms()}" } else { none }
}

fn without(take filed: Map<Text, Sheet>, left_out: Text?) -> Map<Text, Sheet> {
  filed.retain((key, _) => key != left_out)
  filed
}

// Returns true once the sheet is safely filed, or isn't wanted.
fn put_away(form: Sheet) -> Bool {
  if not pad.can_put_away(form) { return false }
  if key_of(form) is some(key) {
    @drawer.set(key, form)
    await let_the_drawer_save()
    if not @drawer.is_saved {
      toasts.show("The sheet couldn't be filed, so it's still in hand.", kind: :error)
    }

    return @drawer.is_saved
  }

  if form == pad.sample(form.number) { return true }
  detail = "It hasn't been closed, so it won't be filed."
  await dialog.confirm(
    "Throw away the sheet in hand?",
    detail: detail,
    accept: "Throw it away",
    is_destructive: true,
  )
}

// This goes by time, since `has_failed` may still be true from an earlier try.
fn let_the_drawer_save() {
  deadline = Clock.monotonic() + 3s
  while not @drawer.is_saved and Clock.monotonic() < deadline { await sleep(50ms) }
}

pub action delete(key: Text) {
  skip if running

  detail = "This browser has the only copy, apart from any that you've printed."
  if await dialog.confirm(
    "Delete this record?",
    detail: detail,
    accept: "Delete it",
    is_destructive: true,
  ) {
    @drawer.remove(key)
  }
}
