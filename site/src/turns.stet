// Windows take turns to change the office.
//
// One lock wouldn't do. Each window reads its own copy of the browser's storage, which lags, so it
// could get the lock and still save over a change that it hadn't heard of. So a turn ends by
// storing a new token, after its save, and the next turn's lock is named for that token. A window
// that's behind asks for a lock that has been used, and is kept out until it catches up.
import browser
import page
import storage
import tab

const token_key = "turn"

// How long a change waits for other windows, and how long a used lock keeps out those that lag.
const patience = 2s
const longest_lag = 10s

// This window's changes that are waiting, oldest first.
var tickets = List<Text>()

// The turn that the oldest has asked for. It's missed if another window had it first.
type Turn = awaited | given | missed | used
var turn = Turn.used
live _news = storage.watch(token_key, on.outside_change: if @turn is :awaited { @turn = :missed })

// Runs `change` once this window has all that the others have saved, and none of them can save.
// Returns false, without running it, if that takes too long or the window is hidden meanwhile.
pub fn in_turn(change: fn()) -> Bool {
  // Browsers keep their locks from a page that isn't served securely.
  if not navigator.supports("locks") {
    change()
    return true
  }

  ticket = page.uuid()
  @tickets.push(ticket)
  on_exit(() => @tickets.retain(other => other != ticket))
  await race(
    () => {
      await until @tickets.first() == ticket
      while not await try_turn(change) {}
      true
    },
    () => {
      await until @tickets.first() == ticket
      await sleep(patience)
      false
    },
    // A hidden window can be put to sleep, and would then sit on its lock.
    () => {
      await until tab.visible
      await until not tab.visible
      false
    },
  )
}

fn token() -> Text { Storage.get(:local, token_key) else "" }

// Returns false if this window turns out to have been behind.
fn try_turn(change: fn()) -> Bool {
  last = token()
  @turn = :awaited
  hold_lock(last)
  on_exit(() => if @turn is not :used { hold_lock.stop_for(last) })
  await until @turn is not :awaited
  if @turn is :missed or token() != last { return false }

  change()

  // If the token can't be replaced, the next turn needs this same lock.
  if Storage.set(:local, token_key, page.uuid()) { @turn = :used }
  true
}

action hold_lock(last: Text) {
  restart if running for last

  request = AbortController()
  on_exit(() => request.abort())
  _ = await navigator.locks.request("turn after {last}", LockOptions(signal: request.signal), _ => {
    @turn = :given
    await sleep(longest_lag)
  }) catch _ {
    // A browser that blocks storage refuses locks too, and then there's no save to share.
    @turn = :given
  }
}

// A page that holds a lock isn't kept for the browser's Back button.
task let_go_on_leaving {
  loop {
    _ = await window.next_pagehide()
    hold_lock.stop()
  }
}
