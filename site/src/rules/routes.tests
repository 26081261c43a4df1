import random
import ./calendar { last_day }
import ./office { Office, office_on }

expect colleagues.map(it => it.arrives) == colleagues.map(it => it.arrives).sorted()

// These are the days on which Martin says who told him.
expect [7, 8, 14, 38].map(day => staff.messenger(day).map(i => colleagues[i].name) else "")
  == ["", "Anita", "Dot", "Gordon"]

expect staff.report(25) == "Tell her to get the washing in."
expect staff.report(34) == "Rain today. Thought you'd like to know."

fn routes_in(office: Office) -> List<List<Point>> {
  routes_among(office.present(), office.cord, office.day)
    .map(route => route else panic("a colleague is walled in"))
}

// Everyone who has arrived has a line. It calls at their stops, keeps to map angles, and goes
// through no cubicle.
pub fn expect_threaded(office: Office) {
  routes = routes_in(office)
  expect routes.size == colleagues.count(it => it.arrives <= office.day)
  for i, route in routes {
    owner = colleagues[i]
    end = if office.day < owner.reroutes { owner.haunt.pose.point } else { owner.desk_stop() }
    expect route.first() == owner.errand.pose.point and route.last() == end
    expect route.has(owner.door.point)
    expect has_map_angles(route) and never_doubles_back(route)
    expect not office.present().any(cubicle => route.any(point => cubicle.area().has(point)))
  }
}

test "lines thread between the cubicles, and one by one they come to go by the window" {
  var office = Office()
  var by_window = List<Int>()
  for day in 0..=last_day {
    expect_threaded(office)
    if day % 5 == 0 {
      by_window.push(routes_in(office).count(route => route.any(it => it.x == 41 and it.y <= 5)))
    }

    office.next_morning()
  }

  expect by_window == [0, 0, 1, 2, 3, 4, 5, 5]
}

test "Dot doesn't double back at her door, when the way to the window is behind her" {
  var office = Office()
  for day in 0..23 {
    for (morning, x, y) in [(2, 36, 21), (3, 42, 23), (21, 59, 21)] {
      if day == morning { expect office.add_cubicle(Point(x, y)) is not none }
    }

    office.next_morning()
  }

  line = routes_in(office)[0]
  door = line.find(Point(56, 17)) else panic("she doesn't pass her door")
  expect line[door - 1..=door + 1] == [Point(57, 16), Point(56, 17), Point(55, 16)]
  expect_threaded(office)
}

test "a visitor can't wall anyone in by building all round their stops" {
  set_time_limit(120s)

  // Between them, these days have each line both before and after it's rerouted.
  var office = office_on(each(7, 13, 30))
  var rng = random.new(each(0..8))
  for colleague in colleagues {
    poses = [colleague.errand.pose, colleague.door, colleague.haunt.pose]
    for stop in poses.map(it => it.point) + [Point(44, 6)] {
      nearby = Area.around(stop, 4).points()
      for _ in 0..6 { _ = office.add_cubicle(nearby[rng.below(nearby.size)]) }
    }
  }

  expect_threaded(office)
}

test "someone who has no way through has no line, and the others keep theirs" {
  on_the_kettle = Cubicle { center: Point(78, 21), due: 0 }
  routes = routes_among([on_the_kettle], [], each(13, last_day))
  expect routes.map(route => route is none) == [true, false, false, false, false]
}
