import widgets/dialog
import widgets/tabs
import widgets/toasts

import ./desk
import ./rules/pad
import ./screen_lock
import ./sound { BrowserVoice, SoundSwitch, Voice }
import ./views/customer_copy { CustomerCopy, PrintButton }
import ./views/file_copies { FileCopies }
import ./views/paper { Paper, Ply }
import ./views/top_copy { TopCopy }

// Whichever control asks, the sheet in hand is replaced only if the rules let it be put away.
claim before desk.exchange(last, _) { pad.can_put_away(last) returned true }

with Voice = BrowserVoice {}

view Page() {
  <main class="light" id="top">
    <div class="toolbar screen-only">
      <tabs.Tabs
        id="plies"
        aria-label="Copies"
        items={Ply.all}
        selected={paper.uppermost}
        on.select={paper.turn_to(value)}
      >
        view label(ply) { {ply.label} }
      </tabs.Tabs>
      <SoundSwitch/>
    </div>
    <tabs.Panel id="plies">
      match paper.uppermost {
        :top => <Paper ply={:top} number={desk.form.number}>
          <TopCopy key={desk.form.number}/>
        </Paper>
        :customer => <Paper ply={:customer} number={desk.form.number}>
          <div class="row screen-only"><PrintButton/></div>
          <CustomerCopy form={desk.form} now={desk.now}/>
        </Paper>
        :file => <FileCopies/>
      }
    </tabs.Panel>
    <toasts.ToastList/>
    <dialog.ConfirmDialog/>
  </main>
}
