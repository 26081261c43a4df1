import random
import ./cubicle { Station, Topic }
import ./grid { Area, path_through }
import ./story

pub fn office_on(day: Int) -> Office {
  var office = Office()
  for _ in 0..day { office.next_morning() }
  office
}

pub fn office_after_calls(calls: Int) -> Office {
  var office = office_on(calls - 1)
  office.ring()
  office
}

// The office on a morning, before which a visitor has built at each of these (day, x, y).
pub fn office_after(clicks: [(Int, Int, Int)], day: Int) -> Office {
  var office = Office()
  for today in 0..day {
    for (when, x, y) in clicks {
      if when == today { expect office.add_cubicle(Point(x, y)) is not none }
    }

    office.next_morning()
  }

  office
}

fn names(office: Office) -> List<Text> {
  office.stations().filter_map(cubicle => cubicle.station?.name)
}

test "at first there's one desk, and the cord goes straight to the window" {
  office = Office()
  expect office.present().size == 1
  expect office.cord == path_through([Point(27, 11), Point(44, 11), Point(50, 5), Point(50, 1)])
}

test "a station gets its name from the call, and keeps it" {
  var office = Office()
  expect names(office) == []
  office.ring()
  office.next_morning()
  expect names(office) == ["Hello, It's Me"]
  office.ring()
  expect names(office) == ["Hello, It's Me", "Did You Eat"]
}

test "every morning cubicles arrive and one lands on the cord, until the line tells the story" {
  var office = Office()
  for day in 1..=last_day {
    yesterday = copy office
    office.next_morning()
    expect office.present().size >= yesterday.present().size + 2
    expect yesterday.cord.has(plan.story_cubicle(day).center)
  }

  office.ring()
  expect names(office) == story.calls.map(call => call.name)
}

test "the cord still bends each morning after a visitor has narrowed its way ahead" {
  var office = office_after([(0, 52, 46), (1, 47, 37), (6, 66, 41), (10, 72, 34)], 27)
  for _ in 28..=32 {
    yesterday = copy office.cord
    office.next_morning()
    expect office.cord != yesterday
  }
}

// A first day's office, as someone might write it by hand. The cord goes by way of these corners.
pub fn written_by_hand(
  cubicles: List<Cubicle>,
  corners: [Point] = [Point(50, 11)],
  day: Int = 0,
) -> Text {
  path = json.encode(path_through([red_line.desk] + corners + [red_line.window]))
  "\{\"day\":{day},\"has_rung\":true,\"cubicles\":{json.encode(cubicles)},\"way\":{path},\"cord\":{path}}"
}

fn plain(x: Int, y: Int) -> Cubicle { Cubicle { center: Point(x, y), due: 0 } }

fn station_at(x: Int, topic: Topic) -> Cubicle {
  Cubicle { ..plain(x, 9), station: Station { name: "At {x}", topic, platform: Point(x, 11) } }
}

fn opens(saved: Str) -> Bool { json.try_decode<Office>(saved) is not none }

test "a saved office isn't opened if its cord leaves the floor, doubles back or crosses a name" {
  expect opens(written_by_hand([], corners: [Point(27, 0), Point(50, 0)]))
  expect not opens(written_by_hand([], corners: [Point(27, -1), Point(50, -1)]))
  expect not opens(written_by_hand([], corners: [Point(60, 11)]))
  for x in [45, 46] {
    corners = [Point(x, 11), Point(x, 20), Point(50, 20)]
    expect opens(written_by_hand([station_at(42, :story(0))], corners: corners)) == (x == 46)
  }
}

test "a saved office isn't opened if a cubicle has no room" {
  expect opens(written_by_hand([plain(45, 25), plain(49, 25)]))
  expect not opens(written_by_hand([plain(45, 25), plain(each(45, 48, 90, 1000), 25)]))
}

test "a saved office isn't opened if a station recalls a day that hasn't come" {
  day = each(0, 1, last_day)
  topic = each(Topic.story(day), Topic.aside(0, day))
  expect opens(written_by_hand([station_at(42, topic)])) == (day == 0)
}

test "a saved platform that's a knight's move from its cubicle still has room for a name" {
  askew = Cubicle { ..station_at(42, :story(0)), center: Point(41, 9) }
  office = json.decode<Office>(written_by_hand([askew]))
  expect office.stations().map(it => it.label_area()?.left) == [some(43)]
}

test "whatever stations a saved office has, if it opens then it can be built in and go on" {
  set_time_limit(120s)
  var rng = random.new(each(0..12))
  path = path_through([red_line.desk, Point(50, 11), red_line.window])
  var cubicles = List<Cubicle>()
  for _ in 0..rng.below(8) {
    platform = path[rng.below(path.size)]
    var centers = Area.around(platform, 2).points()
    rng.shuffle(edit centers)
    for center in centers {
      station = Station { name: "You Too", topic: :aside(27, 0), platform }
      more = cubicles + [Cubicle { center, due: rng.below(3), station }]
      if opens(written_by_hand(more)) { cubicles = more }
    }
  }

  var office = json.decode<Office>(written_by_hand(cubicles))
  for _ in 0..3 {
    for _ in 0..4 {
      _ = office.add_cubicle(office.cord[rng.below(office.cord.size)])
    }

    office.next_morning()
  }

  expect office.day == 3 and cubicles.all(cubicle => office.stations().has(cubicle))
}

test "a station opens with the call at the far end of its stretch, and not before" {
  (x, y, day, month) = each((36, 11, 2, "1995-01"), (48, 7, 39, "1999-12"))
  var office = Office()
  station = office.add_cubicle(Point(x, y))?.station else panic("that made no station")
  while office.day < day {
    office.ring()
    expect not office.is_open(station)
    office.next_morning()
  }

  expect office.entry_for(station) is :opens_in(shown) and "{shown}" == month
  office.ring()
  expect office.entry_for(station) == :open(recall(station.topic))
}

fn add_at(edit office: Office, x: Int, y: Int, receipt: Int = 1) -> Cubicle {
  office.add_cubicle(Point(x, y), receipt: receipt) else panic("there was no room")
}

test "taking a cubicle back leaves the office as it was, and its floor free" {
  (day, x, y) = each((0, 56, 7), (20, 66, 17), (last_day, 66, 17))
  var office = office_on(day)
  if each(false, true) { office.ring() }
  was = copy office
  added = add_at(edit office, x, y)
  office.take_back(added)
  expect office == was and add_at(edit office, x, y) == added
}

test "the cord stops going round a cubicle that has been in its way since a later day" {
  var office = Office()
  added = add_at(edit office, 46, 20)
  for _ in 0..3 { office.next_morning() }
  expect not office.cord.has(Point(46, 20))
  office.take_back(added)
  expect office.cord.has(Point(46, 20)) and office == office_on(3)
}

test "a station isn't taken back, whether it's open or not" {
  (day, x, y, is_open) = each((0, 42, 11, false), (last_day, 14, 3, true))
  var office = office_on(day)
  added = add_at(edit office, x, y)
  station = added.station else panic("that made no station")
  was = copy office
  expect office.is_open(station) == is_open
  expect office.take_back(added) fails Refusal.station(name) and name == station.name
  expect office == was
}

test "no cubicle that the office put there is taken back" {
  var office = office_on(last_day)
  for cubicle in copy office.cubicles { expect office.take_back(cubicle) fails Refusal.not_yours }
}

test "a cubicle isn't taken back for standing where a visitor's did in another office" {
  var first = office_on(1)
  theirs = first.cubicles.last() else panic("there are no cubicles")
  expect first.take_back(Cubicle { ..theirs, receipt: 1 }) fails Refusal.not_yours

  var second = copy first
  mine = add_at(edit first, 56, 7)
  expect add_at(edit second, 56, 7, receipt: 2).center == mine.center
  expect second.take_back(mine) fails Refusal.not_yours
}
