// A button that puts the sheet in hand away, and starts another.
import ../cabinet { Start }
import ../desk
import ../rules/pad

pub view NewSheetButton(start: Start, label: Str) {
  <button disabled={not pad.can_put_away(desk.form)} on.click={cabinet.start_sheet(start)}>
    {label}
  </button>
}
