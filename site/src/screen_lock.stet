// Keeps the screen awake during a test, where the browser allows that.
import browser

import ./desk

live is_wanted = not desk.form.is_at_rest() and not desk.form.is_closed()

var lock: WakeLockSentinel? = none

task hold {
  run while @is_wanted

  if not window.supports("WakeLock") { return }
  loop {
    // A browser may refuse, as when its battery is low, and lets go whenever the page is hidden.
    @lock = some(await window.navigator.wake_lock.request()) catch _ { none }
    await Window.wait_for(["visibilitychange"])
  }
}

task let_go {
  run while not @is_wanted

  if @lock.take() is some(held) {
    await held.release() catch _ {}
  }
}
