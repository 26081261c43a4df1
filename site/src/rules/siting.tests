import random
import ./calendar { last_day, on }
import ./office { office_on }
import ./routes { expect_threaded }
import ./story

test "a cubicle on the open floor goes just where it's asked for, and isn't a station" {
  var office = Office()
  expect office.add_cubicle(Point(60, 17)) == Cubicle { center: Point(60, 17), due: 0 }
  expect office.cord == Office().cord
}

test "a cubicle on the cord bends it, and is named at once" {
  var office = Office()
  added = office.add_cubicle(Point(42, 11)) else panic("there was no room")
  expect added.center == Point(42, 11) and not office.cord.has(Point(42, 11))
  expect office.stations() == [added] and added.station?.name == "What Lunchtime's For"
}

test "a second cubicle in the same place goes beside the first" {
  var office = Office()
  _ = office.add_cubicle(Point(46, 25))
  expect office.add_cubicle(Point(46, 25))?.center == Point(46, 21)
}

test "nothing can be built outside the walls" {
  var office = Office()
  expect office.add_cubicle(each(Point(45, -8), Point(-30, 20), Point(1000, 1000))) is none
}

// Nothing overlaps, as promises.stet also proves, and every colleague has a line, which isn't
// proved.
fn expect_legible(office: Office) {
  present = office.present()
  for i, cubicle in present {
    expect not present[..i].any(other => other.crowds(cubicle))
    expect not office.cord.any(point => cubicle.covers(Area.around(point, 0)))
  }

  expect office.cord.all(point => floor.has(point))
  expect_threaded(office)
}

test "the whole story is told on a floor that was filled up on the first day" {
  set_time_limit(120s)
  var office = Office()
  for point in floor.points().filter(it => it.x % 3 == 0 and it.y % 3 == 0) {
    _ = office.add_cubicle(point)
  }

  expect office.present().size > 80
  for _ in 0..last_day {
    office.next_morning()
    expect_legible(office)
  }

  office.ring()
  told = office.stations().filter(it => it.is_in_story()).filter_map(it => it.station?.name)
  expect told == story.calls.map(call => call.name)
}

test "every proposal is accepted when someone keeps building on the cord" {
  set_time_limit(120s)
  var rng = random.new(each(1, 2, 3))
  var office = Office()
  for _ in 0..last_day {
    for _ in 0..2 {
      wanted = office.cord[rng.below(office.cord.size)]
      proposed = propose(office, wanted)?.cubicle
      expect office.add_cubicle(wanted) == proposed
    }

    expect_legible(office)
    office.next_morning()
  }

  expect office.stations().size >= 50
}

test "a station is dated by where it is on the line, right to its end" {
  var office = office_on(last_day)
  expect office.add_cubicle(Point(14, 3))?.station?.topic == :stretch_call(on("1995-08-18"))
  expect office.add_cubicle(Point(51, 8))?.station?.topic == :stretch_call(on("1999-12-29"))
}

test "a station between two stretches of the line is dated by the one that it joins" {
  var office = office_on(14)
  added = office.add_cubicle(Point(50, 18))
  expect office.stations()[2..5].filter_map(it => it.station?.name)
    == ["Mind the Ice", "Out of Salt", "No You Hang Up"]
  expect added?.station?.topic == :stretch_call(on("1995-02-06"))
}
