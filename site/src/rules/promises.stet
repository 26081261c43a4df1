// What a visitor is promised, in words that don't lean on how the red line is checked. Each is
// proved of every office that there can be.
import time { Date }
import ./calendar { date_of, day_reached_by, last_day, week_of }
import ./cubicle { Cubicle, Station, Topic }
import ./grid { Point, has_map_angles, never_doubles_back }
import ./memory { recall, weather_on }
import ./office { Office }
import ./red_line { desk, position, window }
import ./routes { routes_among }

pub proof fn he_can_reach_the_window(office: Office) {
  claim office.cord.first() == desk and office.cord.last() == window
  claim climbs_over_no_cubicle(office.cord, office)
}

pub proof fn the_cord_stays_inside_the_walls(office: Office) { claim is_indoors(office.cord) }

pub proof fn the_cord_keeps_to_map_angles(office: Office) {
  claim goes_a_step_at_a_time(office.cord)
}

pub proof fn the_cord_never_doubles_back(office: Office) { claim has_no_sharp_turn(office.cord) }

// It goes a step at a time, so these are the only two ways in which it could meet itself.
pub proof fn the_cord_never_crosses_or_touches_itself(office: Office) {
  claim visits_no_point_twice(office.cord)
  claim takes_both_diagonals_of_no_square(office.cord)
}

pub proof fn the_colleagues_lines_are_as_clean_as_the_cord(office: Office) {
  claim every route in routes_among(office.present(), office.cord, office.day) {
    if route is some(line) {
      is_indoors(line)
        and goes_a_step_at_a_time(line)
        and has_no_sharp_turn(line)
        and climbs_over_no_cubicle(line, office)
    }
  }
}

spec fn climbs_over_no_cubicle(line: [Point], office: Office) -> Bool {
  every cubicle in office.cubicles {
    every point in line {
      cubicle.due > office.day
        or (point.x - cubicle.center.x).abs() > 1
        or (point.y - cubicle.center.y).abs() > 1
    }
  }
}

spec fn is_indoors(line: [Point]) -> Bool {
  every point in line { 0 <= point.x <= 90 and 0 <= point.y <= 54 }
}

// Each step goes one across, one down, or one of each.
spec fn goes_a_step_at_a_time(line: [Point]) -> Bool {
  every i in 1..line.size {
    line[i] != line[i - 1]
      and (line[i].x - line[i - 1].x).abs() <= 1
      and (line[i].y - line[i - 1].y).abs() <= 1
  }
}

// After a turn of more than a right angle, a line is on or next to where it was two steps ago.
spec fn has_no_sharp_turn(line: [Point]) -> Bool {
  every i in 2..line.size {
    (line[i].x - line[i - 2].x).abs() + (line[i].y - line[i - 2].y).abs() >= 2
  }
}

spec fn visits_no_point_twice(line: [Point]) -> Bool {
  every j in 0..line.size {
    every i in 0..j { line[i] != line[j] }
  }
}

spec fn takes_both_diagonals_of_no_square(line: [Point]) -> Bool {
  every j in 1..line.size {
    every i in 1..j {
      not (is_other_diagonal(line[i - 1], line[i], line[j - 1], line[j])
        or is_other_diagonal(line[i - 1], line[i], line[j], line[j - 1]))
    }
  }
}

// Whether a and b are opposite corners of a square, and c and d are its other two.
spec fn is_other_diagonal(a: Point, b: Point, c: Point, d: Point) -> Bool {
  a.x != b.x and a.y != b.y and c.x == a.x and c.y == b.y and d.x == b.x and d.y == a.y
}

proof fn a_line_at_map_angles_turns_sharply_only_by_doubling_back(line: [Point]) {
  about has_no_sharp_turn
  claim if has_map_angles(line) and never_doubles_back(line) { has_no_sharp_turn(line) }
}

pub proof fn the_cubicles_that_it_passes_are_the_stations(office: Office) {
  claim every cubicle in office.cubicles {
    if cubicle.due <= office.day {
      cubicle.is_passed_by(office.cord) == (cubicle.station is not none)
    }
  }
}

// Only today's story is waiting for a name, and only until he rings.
pub proof fn every_station_that_has_come_is_named(office: Office, cubicle: Cubicle) {
  spec is_waiting =
    cubicle.station?.topic is some(:story(_)) and cubicle.due == office.day and not office.has_rung
  spec has_come = office.cubicles.has(cubicle) and cubicle.due <= office.day
  claim office.stations().has(cubicle)
    == (cubicle.station is not none and has_come and not is_waiting)
}

// A cubicle is three points wide, so four steps between centers leave an aisle.
pub proof fn cubicles_stand_apart_and_inside_the_walls(office: Office) {
  claim every cubicle in office.cubicles {
    1 <= cubicle.center.x <= 89 and 1 <= cubicle.center.y <= 53
  }

  claim every i, a in office.cubicles {
    every j, b in office.cubicles {
      i == j or (a.center.x - b.center.x).abs() >= 4 or (a.center.y - b.center.y).abs() >= 4
    }
  }
}

pub proof fn each_name_has_its_room_to_itself(office: Office, point: Point) {
  claim every i, cubicle in office.cubicles {
    if cubicle.due <= office.day and has_name_on(cubicle, point) {
      not office.cord.has(point) and every j, other in office.cubicles {
        point.steps_to(other.center) > 1 and (i == j or not has_name_on(other, point))
      }
    }
  }
}

spec fn has_name_on(cubicle: Cubicle, point: Point) -> Bool {
  cubicle.label_area() is some(label) and label.has(point)
}

pub proof fn no_station_recalls_a_day_after_today_or_before_his_first(office: Office) {
  claim every cubicle in office.cubicles {
    if cubicle.due <= office.day
        and cubicle.station is some(station)
        and office.entry_for(station) is :open(shown) {
      date_of(0) <= shown.date <= date_of(office.day)
    }
  }
}

pub proof fn the_dates_never_run_backwards(office: Office, i: Int, j: Int) {
  spec line = office.stations()
  claim if 0 <= i < j < line.size
      and date_to_read(line[i]) is some(first)
      and date_to_read(line[j]) is some(second) {
    first <= second
  }

  if not 0 <= i < j < line.size { return }
  prove position(office.cord, line[i]) <= position(office.cord, line[j])
  an_earlier_call_is_nearer_his_desk(office, line[j], line[i])
}

proof fn an_earlier_call_is_nearer_his_desk(office: Office, a: Cubicle, b: Cubicle) {
  require office.cubicles.has(a) and a.due <= office.day
  require office.cubicles.has(b) and b.due <= office.day
  claim if date_to_read(a) is some(first) and date_to_read(b) is some(second) and first < second {
    position(office.cord, a) < position(office.cord, b)
  }
}

// This leaves out the older asides, and a story's cubicle that has been given another day's call by
// someone who edited the save.
spec fn date_to_read(cubicle: Cubicle) -> Date? {
  match try cubicle.station?.topic {
    :aside(_, _) => none
    :story(day) if day != cubicle.due => none
    topic => recall(topic).date
  }
}

// A visitor's station is open once he has made any call that's beyond it on the finished line. It's
// not open until he has made the call after each that's before it, or the last.
pub proof fn a_station_opens_with_the_call_that_ends_its_stretch(
  office: Office,
  added: Cubicle,
  told: Cubicle,
) {
  claim if office.cubicles.has(added)
      and office.cubicles.has(told)
      and added.station is some(station)
      and station.topic is :stretch_call(_) | :small_talk(_, _)
      and told.station?.topic is some(:story(day)) {
    if position(office.way, added) < position(office.way, told) {
      is_shown(office, station) or not has_made_call(office, day)
    } else {
      has_made_call(office, min(day + 1, last_day)) or office.entry_for(station) is :opens_in(_)
    }
  }
}

pub proof fn every_other_station_is_open_and_all_are_in_the_end(office: Office, station: Station) {
  claim if station.topic is :story(_) | :aside(_, _) or has_made_call(office, last_day) {
    is_shown(office, station)
  }
}

spec fn has_made_call(office: Office, day: Int) -> Bool {
  day < office.day or (day == office.day and office.has_rung)
}

spec fn is_shown(office: Office, station: Station) -> Bool {
  office.entry_for(station) == :open(recall(station.topic))
}

pub proof fn no_call_is_from_christmas_day_boxing_day_or_new_years_day(topic: Topic) {
  spec date = recall(topic).date
  claim not (date.month == 12 and (date.day == 25 or date.day == 26))
  claim not (date.month == 1 and date.day == 1)
}

pub proof fn calls_on_one_date_have_the_same_weather(a: Topic, b: Topic) {
  claim if recall(a).date == recall(b).date { recall(a).call.weather == recall(b).call.weather }

  // The prover needs only one of these, but the reason is the same for both calls.
  its_weather_follows_from_its_date(a)
  its_weather_follows_from_its_date(b)
}

proof fn its_weather_follows_from_its_date(topic: Topic) {
  spec date = recall(topic).date
  claim date_of(0) <= date <= date_of(last_day) and recall(topic).call.weather == weather_on(date)

  match topic {
    :story(day) | :aside(_, day) if day == 0 or topic is :story(_) => {
      prove date == date_of(day) and week_of(date) == 7 * day
      prove day_reached_by(date) == day
    }
    :aside(number, day) => {
      // A holiday doesn't move an aside out of its week.
      prove week_of(date) == 7 * day - 1 - number % 6
      prove day_reached_by(date) == day - 1 and date != date_of(day - 1)
      prove (week_of(date) % 7 % 2 == 0) == (number % 2 == 0)
    }
    else => {}
  }
}
