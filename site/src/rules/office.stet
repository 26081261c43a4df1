// The office as it stands on one day. Its claims are the page's promises, and a saved office that
// breaks one isn't opened.
import json { Json }
import time { YearMonth }
import ./calendar { Day, date_of, last_day }
import ./cord
import ./cubicle { Cubicle, Station }
import ./grid { Point }
import ./memory { Memory, recall }
import ./plan
import ./red_line { position, serves }
import ./room { all_have_room, has_room }
import ./siting

pub type Office {
  pub readonly day: Day,
  pub readonly has_rung: Bool,           // Whether today's call has named its station.
  pub readonly cubicles: List<Cubicle>,  // This includes those that aren't due yet.
  pub readonly way: List<Point>,         // Where the cord will run once they've all come.
  pub readonly cord: List<Point>,
}
  // He can reach the window today, and he'll still be able to when the floor is at its fullest.
  claim serves(@cord, @cubicles, @day)
  claim serves(@way, @cubicles, last_day)
  claim all_have_room(@cubicles)
  claim every cubicle in @cubicles { cubicle.looks_back() }
  claim every method {
    keeps_stations(old self, self) and keeps_them_open(old self, self)
  }
  claim every method except [take_back] { keeps_cubicles(old self, self) }
  claim every method except [add_cubicle] { gives_no_receipt(old self, self) }

pub Office is Json

// No station is ever moved, removed or renamed, and no name that's on the map comes off it.
spec fn keeps_stations(was: Office, now: Office) -> Bool {
  every cubicle in was.cubicles {
    (cubicle.station is none or now.cubicles.has(cubicle))
      and (now.is_named(cubicle) or not was.is_named(cubicle))
  }
}

spec fn keeps_cubicles(was: Office, now: Office) -> Bool {
  every i, cubicle in was.cubicles { now.cubicles.get(i) == cubicle }
}

spec fn gives_no_receipt(was: Office, now: Office) -> Bool {
  every cubicle in now.cubicles { cubicle.receipt is none or was.cubicles.has(cubicle) }
}

spec fn keeps_them_open(was: Office, now: Office) -> Bool {
  every station: Station { now.is_open(station) or not was.is_open(station) }
}

pub fn Office.new() -> Office {
  claim every cubicle in result.cubicles { cubicle.receipt is none }

  (way, cubicles) = (plan.right_of_way(), plan.booked_cubicles())
  if not serves(way, cubicles, last_day) { panic("the floor plan breaks the red line's rules") }
  if not all_have_room(cubicles) { panic("the floor plan has no room for its own cubicles") }
  Office { day: 0, has_rung: false, cord: cord.lay(way, cubicles, 0), cubicles, way }
}

pub fn Office.ring(edit self) { @has_rung = true }

pub fn Office.next_morning(edit self) {
  claim @day == min(old @day + 1, last_day)

  if @day == last_day { return }
  tomorrow = @day + 1
  if back_office_cubicle(@cubicles, @way, tomorrow) is some(cubicle) {
    more = @cubicles + [cubicle]
    if serves(@way, more, last_day) { @cubicles = more }
  }

  @cord = cord.lay(@way, @cubicles, tomorrow)
  @day = tomorrow
  @has_rung = false
}

// Each morning's second cubicle goes in the free place that's nearest to its first.
fn back_office_cubicle(cubicles: [Cubicle], way: [Point], day: Day) -> Cubicle? {
  first = plan.story_cubicle(day).center
  plan.back_office_places()
    .sorted_by(place => place.squared_distance(first))
    .map(center => Cubicle { center, due: day })
    .first_where(new => not new.is_passed_by(way) and has_room(new, cubicles))
}

// Builds a cubicle as near to a point as there's room for one, and returns it.
pub fn Office.add_cubicle(edit self, wanted: Point, receipt: Int? = none) -> Cubicle? {
  claim if result is some(added) {
    @cubicles == old @cubicles + [added] and added.receipt == receipt
  } else {
    identical(self, old self)
  }

  proposal = try siting.propose(self, wanted)
  cubicle = Cubicle { ..proposal.cubicle, receipt }
  more = @cubicles + [cubicle]
  if not serves(proposal.way, more, last_day) { return none }

  @cord = cord.lay(proposal.way, more, @day)
  @cubicles = more
  @way = proposal.way
  cubicle
}

pub type Refusal = not_yours | station(name: Text)

// Takes away a cubicle that a visitor added, unless it's a station, whose name is there for good.
// Only a station bends the right of way, so that stays as it is.
pub fn Office.take_back(edit self, added: Cubicle) {
  claim succeeds
    == ((old @cubicles).has(added) and added.receipt is not none and added.station is none)
  claim if fails { identical(self, old self) } else { not @cubicles.has(added) }
  claim if succeeds {
    any i in 0..old @cubicles.size {
      (old @cubicles)[i] == added and @cubicles == (old @cubicles)[..i] + (old @cubicles)[i + 1..]
    }
  }

  claim @day == old @day and @has_rung == old @has_rung

  number = @cubicles.find(added) else fail Refusal.not_yours
  if added.receipt is none { fail Refusal.not_yours }
  if added.station is some(station) { fail Refusal.station(station.name) }

  fewer = @cubicles[..number] + @cubicles[number + 1..]
  @cord = cord.lay(@way, fewer, @day)
  @cubicles = fewer
}

pub fn Office.present(self) -> List<Cubicle> { @cubicles.filter(cubicle => cubicle.due <= @day) }

// The story's station for today has no name until he has said it.
pub fn Office.is_named(self, cubicle: Cubicle) -> Bool {
  is_waiting = cubicle.due == @day and cubicle.is_in_story() and not @has_rung
  cubicle.station is not none and cubicle.due <= @day and not is_waiting
}

// The day of the call that a station is still waiting for, if it is.
fn Office.awaited_day(self, station: Station) -> Day? {
  day = try station.topic.opening_day()
  if day < @day or (day == @day and @has_rung) { none } else { day }
}

pub fn Office.is_open(self, station: Station) -> Bool { @awaited_day(station) is none }

// All that the page may show of a station, besides its name.
pub type Entry = open(Memory) | opens_in(YearMonth)

pub fn Office.entry_for(self, station: Station) -> Entry {
  day = @awaited_day(station) else return :open(recall(station.topic))
  :opens_in(date_of(day).year_month())
}

// The stations that have names, from the desk to the window.
pub fn Office.stations(self) -> List<Cubicle> {
  claim is_permutation(result, @cubicles.filter(cubicle => @is_named(cubicle)))
  claim every j in 0..result.size {
    every i in 0..j {
      if result[i].is_in_story() and result[j].is_in_story() { result[i].due <= result[j].due }
    }
  }

  // Without this step, the order takes the prover's longer search.
  prove every a in @cubicles {
    every b in @cubicles {
      if a.is_in_story() and b.is_in_story() and a.due < b.due <= @day {
        position(@cord, a) < position(@cord, b)
      }
    }
  }

  @cubicles.filter(cubicle => @is_named(cubicle)).sorted_by(cubicle => position(@cord, cubicle))
}
