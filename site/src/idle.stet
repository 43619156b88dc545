// Ends a sign-in that isn't being used. The server only sees calls, so the page makes one when
// there's typing or clicking. It also keeps time itself, since it may be offline when that runs
// out, or have called the server unasked, as it does when a connection comes back.
import ../../share/sessions { idle_limit }
import ../../src/account

var is_signed_in = false
var last_use_here = Moment.epoch()
var is_timed_out = false

// Whether the page has to hide itself and ask for a sign-in.
pub live is_locked = @is_timed_out or Server.session_ended

// A browser's tabs share one sign-in, so using any of them counts.
const last_use_key = "last use"

fn is_past_limit() -> Bool {
  last_use = max(@last_use_here.ms(), Storage.get(:local, last_use_key)?.to_int() else 0)
  @is_signed_in and Clock.now().ms() - last_use > idle_limit.ms()
}

action report_use() {
  restart if running

  @last_use_here = Clock.now()
  _ = Storage.set(:local, last_use_key, "{@last_use_here.ms()}")
  loop {
    id = await Server.account.session_id() catch _ {
      await sleep(10s)
      continue
    }

    if id is not none { @is_signed_in = true }
    return
  }
}

task notice_use {
  run while not Server.session_ended

  report_use()  // Someone has just opened the page, or signed in again.
  loop {
    await sleep(30s)
    await Window.wait_for(["pointerdown", "click", "keydown", "input"])

    // The click that wakes a sleeping computer may come too late.
    if not is_past_limit() { report_use() }
  }
}

task keep_time {
  run while not Server.session_ended

  loop {
    @is_timed_out = is_past_limit()

    // The next round tries again.
    if @is_timed_out {
      await end_session() catch _ {}
    }

    await sleep(5s)
  }
}

fn end_session() {
  id = await Server.account.session_id() else return Server.refresh()
  if is_past_limit() { await Server.account.end_session(id) }
}
