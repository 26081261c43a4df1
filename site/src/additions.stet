// The cubicles that this window has added, which are the ones that it can take back.
import clock
import ./rules/cubicle { Cubicle }
import ./store

const receipt_limit = 1_000_000_000_000_000

// Those that it hasn't yet asked to take back, oldest first. None of them is in an office that has
// been started again, whichever window did that.
var added = List<Cubicle>()

pub live can_take_back = @added.any(cubicle => store.office.cubicles.has(cubicle))

pub fn new_receipt() -> Int { clock.random_id(receipt_limit) }

pub fn remember(cubicle: Cubicle) { @added.push(cubicle) }

pub fn pop_latest() -> Cubicle? { @added.pop() }
