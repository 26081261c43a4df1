// Which station has been touched. The day waits while one has.
import ./rules/cubicle { Station }
import ./store

pub var station: Station? = none

// If it isn't open yet there's nothing to recall, and the office stays on today.
live is_open = @station is some(it) and store.office.is_open(it)
pub live recalled = if @is_open { @station } else { none }
pub live awaited = if @is_open { none } else { @station }

// The view follows this and not the station, since the same one can be opened twice running.
pub var times_opened = 0

// The red line's stations, from the desk to the window.
pub live line = store.office.stations().filter_map(cubicle => cubicle.station)

pub live open_stations = @line.filter(it => store.office.is_open(it))
pub live unopened_stations = @line.filter(it => not store.office.is_open(it))

// The station on the card is the one that's recalled, or else the story's latest.
pub live featured = if @station is none {
  @line.last_where(it => it.topic is :story(_))
} else {
  @station
}

pub fn open(chosen: Station) {
  @station = chosen
  @times_opened += 1
}

pub fn close() { @station = none }

// Another window can start again, and take the station with it.
pub fn close_if_gone() {
  if @station is some(it) and not @line.has(it) { close() }
}

// The station that's this many stops down the line from the featured one.
pub fn neighbor(stops: Int) -> Station? { @line.get((try @line.find(try @featured)) + stops) }

// Begins at the top, and then goes to the next station, or from the last one back to the first.
pub fn read_on() {
  next = if @station is none or neighbor(1) is none { @line.first() } else { neighbor(1) }
  if next is some(chosen) { open(chosen) }
}
