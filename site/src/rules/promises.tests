// Plays whole visits, and looks at the office without the helpers that its own checks use.
import json
import random
import ./calendar { last_day }
import ./cord
import ./office { Refusal }
import ./room { has_room }
import ./routes { expect_threaded }
import ./siting
import ./stretch { expect_it_belongs }

// Marks out the floor a point at a time, and expects that none is wanted twice.
fn expect_room_for_everything(office: Office) {
  var marked = office.cord
  for cubicle in office.present() {
    marked.extend(cubicle.area().points())
    if cubicle.label_area() is some(label) { marked.extend(label.points()) }
  }

  expect Set.of(marked).size == marked.size
  expect marked.all(point => 0 <= point.x <= 90 and 0 <= point.y <= 54)
}

// After a turn of more than a right angle, a line is on or next to where it was two steps ago.
fn expect_no_sharp_turn(line: [Point]) {
  for i in 2..line.size { expect line[i].squared_distance(line[i - 2]) >= 2 }
}

fn expect_named_from_calls(office: Office) {
  stations = office.stations().filter_map(cubicle => cubicle.station)
  names = stations.map(station => station.name)
  expect names == stations.map(station => recall(station.topic).call.name)
  expect Set.of(names).size == names.size
}

fn expect_dates_run_forward(office: Office) {
  dates = office.stations().filter_map(it => it.station).map(it => recall(it.topic).date)
  for i in 1..dates.size { expect dates[i - 1] <= dates[i] }
}

test "whatever a visitor builds, the map stays clean and can be saved" {
  set_time_limit(240s)
  var rng = random.new(each(0..16))
  var office = Office()
  most_clicks = 1 + rng.below(6)
  for day in 0..=last_day {
    for _ in 0..rng.below(most_clicks + 1) {
      on_cord = office.cord[rng.below(office.cord.size)]
      wanted = if rng.below(2) == 0 { on_cord } else { Point(rng.below(91), rng.below(55)) }
      proposed = siting.propose(office, wanted)?.cubicle
      expect office.add_cubicle(wanted) == proposed
      if proposed?.station is some(added) { expect_it_belongs(added, office.way, office.cubicles) }
    }

    office.ring()
    expect office.stations().count(cubicle => cubicle.is_in_story()) == day + 1
    expect_room_for_everything(office)
    expect_no_sharp_turn(office.cord)
    expect_no_sharp_turn(office.way)
    expect_named_from_calls(office)
    expect_dates_run_forward(office)
    expect_threaded(office)
    expect json.try_decode<Office>(json.encode(office)) == office
    office.next_morning()
  }
}

test "whatever is taken back, and whenever, only that goes and its floor is free" {
  set_time_limit(240s)
  var rng = random.new(each(0..6))
  var office = Office(), added = List<Cubicle>(), taken = 0
  for day in 0..=last_day {
    for _ in 0..rng.below(4) {
      wanted = Point(rng.below(91), rng.below(55))
      if office.add_cubicle(wanted, receipt: day) is some(cubicle) { added.push(cubicle) }
    }

    if rng.below(2) == 0 { office.ring() }

    // With two windows open, it may be any of them that goes next.
    rng.shuffle(edit added)
    if added.pop() is some(chosen) {
      was = copy office
      if chosen.station is none {
        office.take_back(chosen)
        taken += 1
        expect office.cubicles == was.cubicles.filter(it => it.center != chosen.center)
        expect office.stations().size == was.stations().size
        expect (office.day, office.has_rung) == (was.day, was.has_rung)
        expect has_room(chosen, office.cubicles)
        expect office.cord == cord.lay(office.way, office.cubicles, day)
      } else {
        expect office.take_back(chosen) fails Refusal.station(_)
        expect office == was
      }
    }

    expect_room_for_everything(office)
    expect_named_from_calls(office)
    expect_threaded(office)
    expect json.try_decode<Office>(json.encode(office)) == office
    office.next_morning()
  }

  expect taken >= 10
}
