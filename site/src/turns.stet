// Windows take turns to change the office.
//
// One lock wouldn't do. Each window reads its own copy of the browser's storage, which lags, so it
// could get the lock and still save over a change that it hadn't heard of. So a turn ends by
// storing a new token, after its save, and the next turn's lock is named for that token. A window
// that's behind asks for a lock that has been used, and is kept out until it catches up.
import browser
import page
import tab

const token_key = "turn"
const abandoned_key = "abandoned turn"

// How long a change waits for other windows, and how long a used lock keeps out those that lag.
const patience = 2s
const longest_lag = 10s

// This window's changes that are waiting, oldest first.
var tickets = List<Text>()

// The turn that the oldest has asked for. It's missed if another window had it first.
type Turn = awaited | given | missed | used
var turn = Turn.used

// Runs `change` once this window has all that the others have saved, and none of them can save.
// Returns false, without running it, if that takes too long or the window is hidden meanwhile.
pub fn in_turn(change: fn()) -> Bool {
  // Browsers keep their locks from a page that isn't served securely.
  if not navigator.supports("locks") {
    change()
    return true
  }

  ticket = page.uuid()
  @tickets.push(ticket)
  on_exit(() => @tickets.retain(other => other != ticket))
  await race(
    () => {
      await until @tickets.first() == ticket
      await keep_trying(change)
    },
    () => {
      await until tab.visible
      await until not tab.visible
      false
    },
  )
}

fn keep_trying(change: fn()) -> Bool {
  start = Clock.monotonic()
  while not await try_turn(change) {
    if Clock.monotonic() - start > patience {
      pass_over_abandoned_turn()
      return false
    }

    await sleep(10ms)
  }

  true
}

fn token() -> Text { Storage.get(:local, token_key) else "" }

fn try_turn(change: fn()) -> Bool {
  last = token()
  @turn = :awaited
  hold_lock(last)
  on_exit(() => {
    if @turn is :awaited { _ = Storage.set(:local, abandoned_key, last) }
    if @turn is not :used { hold_lock.stop_for(last) }
  })

  await until @turn is not :awaited
  if @turn is :missed or token() != last { return false }

  change()

  // If the token can't be replaced, the next turn needs this same lock.
  if Storage.set(:local, token_key, page.uuid()) { @turn = :used }
  true
}

// A window that's hidden as it asks can be put to sleep with the lock, so it says that it won't use
// it. Any that pass over that turn have to agree on the next, so this token isn't random.
fn pass_over_abandoned_turn() {
  if Storage.get(:local, abandoned_key) == token() {
    _ = Storage.set(:local, token_key, token() + "+")
  }
}

action hold_lock(last: Text) {
  restart if running for last

  _ = await navigator.locks.request("turn after {last}", LockOptions(if_available: true), lock => {
    @turn = if lock is none { :missed } else { :given }
    if lock is not none { await sleep(longest_lag) }
  }) catch _ {
    // A browser that blocks storage refuses locks too, and then there's no save to share.
    @turn = :given
  }
}

// A page that holds a lock isn't kept for the browser's Back button.
task let_go_on_leaving {
  loop {
    _ = await window.next_pagehide()
    hold_lock.stop()
  }
}
