// The office, which the browser keeps, and all its windows share.
import storage
import ./day_clock
import ./notices
import ./recollection
import ./rules/office { Office }
import ./rules/routes { routes_among }
import ./transition
import ./turns

const save_key = "office"

// Stations keep their names for good, so the office outlasts a reload.
live saved = storage.slot(save_key, Office(), on.outside_change: catch_up())
var has_started_again = false

pub live office = @saved.value

// The routes take a while to find, so they follow just the parts of the office that they depend on.
pub live day = @office.day
live cubicles = @office.present()
live cord = @office.cord
pub live routes = routes_among(@cubicles, @cord, @day)

// Another window has changed the office. By now the old one has gone, so there's nothing to animate
// from.
fn catch_up() {
  recollection.close_if_gone()
  transition.cut()
  day_clock.catch_up()
}

// Only opening the page can lose an office, since a window that has one keeps it if the save goes
// bad.
task report_lost_office {
  run while not @has_started_again

  if @saved.is_unreadable { await notices.office_lost() }
}

// Runs `work` on the newest office, while no other window can change it. Returns false if this
// window didn't get a turn. The three functions below may only be called from such work.
pub fn in_turn(work: fn()) -> Bool {
  await turns.in_turn(() => {
    @saved.read_again()
    work()
  })
}

// Saves a change to the floor, and animates it.
pub fn change<R: Owned, E>(make_change: pure fn(edit Office) -> R fails E) -> R fails E {
  transition.animate(() => @saved.change(make_change))
}

// A call moves nothing on the floor, so it leaves any animation to run on.
pub fn ring() { @saved.change(it => it.ring()) }

// Puts a new office in the place of this one.
pub fn clear() {
  @has_started_again = true

  // The slot doesn't save an office that it's already showing, which would leave a damaged save.
  if @saved.is_unreadable { _ = Storage.set(:local, save_key, none) }
  @saved.set(Office())
  transition.cut()
}
