// The map before its latest change, and the seconds since, by which that change is animated.
import ./rules/grid { Point }
import ./rules/office { Office }
import ./store

// As the page opens, the office is simply there, and the colleagues' lines are drawn in from
// nothing.
var replaced_office: Office? = none
pub live office_before = @replaced_office else store.office
pub var routes_before = List<List<Point>?>()
pub var seconds = 0.0

pub fn tick(elapsed: F64) { @seconds += elapsed }

// Runs `change`, and if that alters the office, animates from the map as it was.
pub fn animate<R: Owned, E>(change: fn() -> R fails E) -> R fails E {
  (office, routes) = (copy store.office, copy store.routes)
  result = change()
  if store.office != office {
    @replaced_office = office
    @routes_before = routes
    @seconds = 0.0
  }

  result
}

// Shows the office as it now is, at once. With the same map before and after, nothing moves, and
// any animation that was under way is over.
pub fn cut() {
  @replaced_office = none
  @routes_before = store.routes
  @seconds = 0.0
}
