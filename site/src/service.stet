// The office's state, and the passing of its days.
import ./rules/office { Office }

pub var office = Office()

// The office before its latest change, and the seconds since, by which the change is animated.
pub var before = Office()
pub var changed_for = 0.0

pub fn tick(seconds: F64) { @changed_for += seconds }

pub fn next_day() {
  @office.ring()
  @before = @office
  @changed_for = 0.0
  @office.next_morning()
}
