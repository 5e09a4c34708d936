import widgets/dialog

import ./desk
import ./views/paper { Paper }
import ./views/top_copy { TopCopy }

view Page() {
  <main class="light" id="top">
    <Paper ply={:top} number={desk.form.number}><TopCopy/></Paper>
    <dialog.ConfirmDialog/>
  </main>
}
