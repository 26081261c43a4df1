import json
import random
import time { Date }
import ../samples { snagged_office }
import ./calendar { in_words, last_day, on }
import ./cubicle { Station }
import ./memory { recall }
import ./office { Office, office_after_calls }
import ./plan
import ./small_talk
import ./story
import ./stretch_calls

pub fn build(edit office: Office, x: Int, y: Int) -> Station {
  office.add_cubicle(Point(x, y))?.station else panic("that made no station")
}

fn summary(station: Station) -> Text { "{station.name}: {in_words(recall(station.topic).date)}" }

test "a station is dated between its neighbours, even if the story hasn't come to them" {
  var office = office_after_calls(1)
  first = build(edit office, 36, 11)
  expect first.platform == Point(40, 9)
  expect summary(first) == "Get the Small One: Friday 16 December 1994"
  expect summary(build(edit office, 44, 10)) == "Hang On, I'm Snagged: Thursday 29 December 1994"
}

test "the first station on a stretch has its call, wherever the others go" {
  var office = office_after_calls(21)
  for (x, y) in [(50, 28), (49, 35), (47, 26)] { _ = build(edit office, x, y) }
  expect office.stations()[21..].filter_map(it => it.station).map(summary) == [
    "Hang On, I'm Snagged: Monday 7 September 1998",
    "Years of Jam: Thursday 17 September 1998",
    "Is That the Kettle: Tuesday 29 September 1998",
  ]
}

test "all stations that are beyond the last call are from that day, and are more of it" {
  var office = office_after_calls(1)
  expect summary(build(edit office, 48, 7)) == "What Lunchtime's For: Wednesday 29 December 1999"
  topic = topic_after(office.way.size - 2, office.way, office.cubicles)
  expect topic == :small_talk(0, on("1999-12-29"))
  expect recall(topic).call.name == "Are You Nodding" and recall(topic).call.weather == :snow
}

test "an older station isn't a neighbour or a stretch's first, but it keeps its name to itself" {
  var office = json.decode<Office>(snagged_office)
  added = build(edit office, 44, 10)
  expect added.platform == Point(44, 12)
  expect summary(added) == "Get the Small One: Friday 16 December 1994"
  expect build(edit office, 50, 6).name == "What Lunchtime's For"
  topic = topic_after(position(office.way, plan.story_cubicle(1)), office.way, office.cubicles)
  expect recall(topic).call.name == "Is That the Kettle"
}

// The call for a station that's between two others, at positions 10 and 20 of the floor plan's
// line.
fn topic_between(earlier: Topic, later: Topic) -> Topic {
  way = plan.right_of_way()
  neighbours = [(earlier, way[10]), (later, way[20])].map(((topic, platform)) => {
    Cubicle { center: platform, due: 0, station: Station { name: "", topic, platform } }
  })

  topic_after(10, way, neighbours)
}

test "a station with no working day between its neighbours has the earlier's date and weather" {
  (earlier, later) = each(
    (Topic.small_talk(0, on("1995-12-22")), Topic.small_talk(1, on("1995-12-27"))),
    (Topic.story(8), Topic.small_talk(0, on("1995-11-06"))),  // This is a foggy Friday.
  )
  (shared, neighbour) = (recall(topic_between(earlier, later)), recall(earlier))
  expect shared.date == neighbour.date and shared.call.weather == neighbour.call.weather
}

// What follows is a slow model of the rules, which shares none of the code that it checks.

fn model_date(earlier: Date, later: Date) -> Date {
  var days = List<Date>()
  for number in earlier.day_number() + 1..later.day_number() {
    date = Date.from_day_number(number)
    is_holiday = ["-12-25", "-12-26", "-01-01"].any(end => "{date}".ends_with(end))
    if date.weekday() is not 6 | 7 and not is_holiday { days.push(date) }
  }

  // It closes in on the middle from both ends, beginning with the later.
  while days.size > 1 {
    _ = days.pop()
    if days.size > 1 { _ = days.remove(0) }
  }

  days.first() else earlier
}

// The stations on the finished line, each with how many of the story's it has reached.
fn model_line(way: [Point], cubicles: [Cubicle]) -> List<(Station, Int)> {
  stations = cubicles.filter_map(cubicle => cubicle.station)
  var line = List<(Station, Int)>(), calls = 0
  for point in way {
    station = stations.first_where(it => it.platform == point) else continue
    if station.topic is :story(_) { calls += 1 }
    line.push((station, calls))
  }

  line
}

fn model_kind(calls: Int) -> Kind {
  has_come = story.calls[..calls].map(call => call.name)
  if has_come.has("Hello, It's Daddy") { return :to_iris }
  if has_come.has("With You by Four") { return :unanswered }
  if has_come.has("How Long Have You Known") { :last_winter } else { :everyday }
}

// Expects that the station which has just been added has the date and the words for its place.
pub fn expect_it_belongs(added: Station, way: [Point], cubicles: [Cubicle]) {
  whole_line = model_line(way, cubicles)
  older = whole_line.count(it => it.0.topic is :aside(_, _))
  line = whole_line.filter(it => it.0.topic is not :aside(_, _))
  i = line.find_where(it => it.0 == added) else panic("it isn't on the line")
  (calls, recalled) = (line[i].1, recall(added.topic))
  expect recalled.date
    == if calls == 40 {
      on("1999-12-29")
    } else {
      model_date(recall(line[i - 1].0.topic).date, recall(line[i + 1].0.topic).date)
    }

  others = line.filter(it => it.0 != added and it.0.topic is not :story(_))
  if not others.any(it => it.1 == calls) {
    expect recalled.call == stretch_calls.calls[calls - 1]
    return
  }

  kind = model_kind(calls)
  alike = others.count(it => model_kind(it.1) == kind and it.0.topic is :small_talk(_, _))
  talk = small_talk.numbered(kind, alike + (if kind == :everyday { older } else { 0 }))
  expect added.name == talk.name and recalled.call.lines == talk.lines
}

// This ignores the room that cubicles need, so it crowds the line far more than clicks can.
test "every station belongs where it stands, in whatever order the line is filled" {
  set_time_limit(240s)
  way = plan.right_of_way()
  var cubicles = plan.booked_cubicles()
  var free = way.filter(point => not cubicles.any(it => it.platform() == point))
  var rng = random.new(each(0..3))
  rng.shuffle(edit free)
  for number, platform in free {
    stop = (way.find(platform) else panic("it isn't on the line")) - 1
    is_older = number < 5
    topic = if is_older { Topic.aside(number, 0) } else { topic_after(stop, way, cubicles) }
    station = Station { name: recall(topic).call.name, topic, platform }
    cubicles.push(Cubicle { center: platform, due: 0, station })
    if not is_older { expect_it_belongs(station, way, cubicles) }
  }

  line = model_line(way, cubicles).map(it => it.0)
  expect line.size == way.size and Set.of(line.map(it => it.name)).size == line.size
  dates = line.filter(it => it.topic is not :aside(_, _)).map(it => recall(it.topic).date)
  expect dates == dates.sorted()
}
