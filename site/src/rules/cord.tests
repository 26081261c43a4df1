import random
import ./office { Office }

test "each morning bends the cord, however closely a visitor has built along its way ahead" {
  set_time_limit(240s)
  var rng = random.new(each(0..6))
  var office = Office()
  for _ in 0..150 {
    ahead = office.way[rng.below(office.way.size)]
    _ = office.add_cubicle(Point(ahead.x + rng.below(7) - 3, ahead.y + rng.below(7) - 3))
  }

  var still_mornings = List<Int>()
  for day in 1..=last_day {
    yesterday = copy office.cord
    office.next_morning()
    if office.cord == yesterday { still_mornings.push(day) }
  }

  expect still_mornings == []
}
