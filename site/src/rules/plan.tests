import ./calendar { last_day }
import ./grid { floor }
import ./red_line { serves }

expect platforms.size == last_day + 1
expect serves(right_of_way(), booked_cubicles(), last_day)

test "everything in the plan has room" {
  cubicles = booked_cubicles() + back_office_places().map(center => Cubicle { center, due: 0 })
  expect serves(right_of_way(), cubicles, last_day)
  for i, cubicle in cubicles {
    expect floor.encloses(cubicle.area()) and floor.encloses(cubicle.label_area() else floor)
    expect cubicles[..i].filter(other => other.crowds(cubicle)) == []
    expect fixtures.filter(fixture => cubicle.covers(fixture)) == []
  }

  expect not fixtures.any(fixture => right_of_way().any(point => fixture.has(point)))
}
