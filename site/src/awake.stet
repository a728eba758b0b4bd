// A phone is hard to unlock in gloves, so its screen is kept on while it's needed.
import browser

pub helper keep_awake(is_needed: Bool) {
  var lock: WakeLockSentinel? = none

  // The browser drops the lock whenever the page is hidden. If it refuses one, as it may on a low
  // battery, the phone sleeps as usual.
  task hold {
    run while is_needed

    if not navigator.supports("wakeLock") { return }
    loop {
      @lock = await navigator.wake_lock.request() catch _ { none }
      await Window.wait_for(["visibilitychange"])
    }
  }

  task let_go {
    run while not is_needed

    if @lock is some(held) { await held.release() }
  }
}
