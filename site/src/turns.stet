// Windows take turns to change the office. A window is any of the browser's that has the page open,
// even as a tab.
//
// One lock wouldn't do. Each window reads its own copy of the browser's storage, which lags, so it
// could get the lock and still save over a change that it hadn't heard of. So a turn ends by
// storing a new token, after its save, and the next turn's lock is named for that token. A window
// that's behind asks for a lock that has been used, and is kept out until it catches up.
import browser
import page
import tab

// A window that has an older page open goes by these keys and this name too, so they can't change.
const token_key = "turn"
const abandoned_key = "abandoned turn"

fn lock_name(last_token: Str) -> Text { "turn after {last_token}" }

fn stored_token() -> Text { Storage.get(:local, token_key) else "" }

// How long a change waits for other windows, and how long a used lock keeps out those that lag.
const patience = 2s
const longest_lag = 10s

// This window's changes that are waiting, oldest first. Only the oldest asks for a turn.
var tickets = List<Text>()

// Runs `change` once this window has all that the others have saved, and none of them can save.
// Returns false, without running it, if that takes too long or the window is hidden meanwhile.
pub fn in_turn(change: fn()) -> Bool {
  // Browsers keep their locks from a page that isn't served securely.
  if not navigator.supports("locks") {
    change()
    return true
  }

  ticket = page.uuid()
  @tickets.push(ticket)
  on_exit(() => @tickets.retain(other => other != ticket))
  await race(
    () => {
      await until @tickets.first() == ticket
      await keep_trying(change)
    },
    () => {
      await until_window_is_hidden()
      false
    },
  )
}

// A hidden window may be put to sleep, so hiding one ends its wait. One that's hidden from the
// start has to be shown first, or its change would be refused before it had even asked for a turn.
fn until_window_is_hidden() {
  await until tab.visible
  await until not tab.visible
}

fn keep_trying(change: fn()) -> Bool {
  start = Clock.monotonic()
  while not await try_turn(change) {
    if Clock.monotonic() - start > patience {
      pass_over_abandoned_turn()
      return false
    }

    await sleep(10ms)
  }

  true
}

// However a try ends, even if it's stopped, its lock is let go, since the next try may need it.
unique type Attempt { token: Text } cleanup let_go(token)

fn let_go(token: Text) { hold_lock.stop_for(token) }

// But a used lock stays held, since it's all that keeps out a window that still has the old token.
fn Attempt.leave_lock_held(take self) { @cancel_cleanup() }

// Returns false if another window has this turn, or has already had it.
fn try_turn(change: fn()) -> Bool {
  token = stored_token()
  attempt = Attempt { token }
  if not await get_lock(token) or stored_token() != token { return false }
  change()

  // If the token can't be replaced, the next turn needs this same lock.
  if Storage.set(:local, token_key, page.uuid()) { attempt.leave_lock_held() }
  true
}

// A lock outlasts the call that asks for it, so an action holds it. An action has no result, and
// leaves the browser's answer here. This is none while the answer is on its way.
var is_lock_given: Bool? = none

// Returns false if another window holds the lock. It never queues, since a browser may give a
// queued lock to a window that's asleep.
fn get_lock(token: Text) -> Bool {
  @is_lock_given = none
  hold_lock(token)
  on_exit(() => if @is_lock_given is none { abandon_turn(token) })
  await until @is_lock_given is not none
  @is_lock_given == true
}

action hold_lock(token: Text) {
  restart if running for token

  _ = await navigator.locks.request(lock_name(token), LockOptions(if_available: true), lock => {
    @is_lock_given = lock is not none
    if lock is not none { await sleep(longest_lag) }
  }) catch _ {
    // A browser that blocks storage refuses locks too, and then there's no save to share.
    @is_lock_given = true
  }
}

// A window that's hidden as it asks can be put to sleep with the lock, so it says that it won't use
// it.
fn abandon_turn(token: Str) { _ = Storage.set(:local, abandoned_key, token) }

// Any windows that pass over that turn have to agree on the next, so this token isn't random.
fn pass_over_abandoned_turn() {
  if Storage.get(:local, abandoned_key) == stored_token() {
    _ = Storage.set(:local, token_key, stored_token() + "+")
  }
}

// A page that holds a lock isn't kept for the browser's Back button.
task let_go_on_leaving {
  loop {
    _ = await window.next_pagehide()
    hold_lock.stop()
  }
}
