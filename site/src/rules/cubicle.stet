import json { Json }
import time { Date }
import ./calendar { Day, WorkingDay, date_of, day_reached_by, last_day }
import ./grid { Area, Point }

// The call that a station is named from. The story has one for each day. The first station that a
// visitor builds on a stretch gets that stretch's call, and the rest get small talk.
//
// An aside is a visitor's station from before they joined the story, so only old saves have any. It
// has everyday small talk, from a lunchtime shortly before its day.
pub type Topic =
  | story(day: Day)
  | stretch_call(date: WorkingDay)
  | small_talk(number: Size, date: WorkingDay)
  | aside(number: Size, day: Day)

pub Topic is Json

// The stretch that a visitor's station is on, which has the number of the call that it begins at.
pub fn Topic.stretch(self) -> Day? {
  match self {
    :stretch_call(date) | :small_talk(_, date) => day_reached_by(date)
    :story(_) | :aside(_, _) => none
  }
}

// The day whose call opens a visitor's station. Any other is open from when it's named.
pub fn Topic.opening_day(self) -> Day? { min((try @stretch()) + 1, last_day) }

// `platform` is the point beside its cubicle where the red line stops.
pub data Station { name: Text, topic: Topic, platform: Point }
pub Station is Json

// A cubicle covers three points by three. Its place is kept clear until the day that it's `due`.
// A visitor's has a `receipt`, which tells it from any other that's built there on the same day,
// even in an office that has been started again. The office's own have none.
pub data Cubicle { center: Point, due: Day, station: Station? = none, receipt: Int? = none }
pub Cubicle is Json

// A line that's this many steps from a cubicle's center runs along its wall.
pub const passing_distance = 2

pub fn Cubicle.area(self) -> Area { Area.around(@center, 1) }

pub fn Cubicle.platform(self) -> Point? { @station?.platform }

// The room for a station's name, which is across the line from its cubicle.
pub fn Cubicle.label_area(self) -> Area? {
  platform = try @platform()
  middle = platform.x + 4 * (platform.x - @center.x).sign()
  (top, bottom) = match (platform.y - @center.y).sign() {
    0 => (-1, 1)
    1 => (1, 2)
    else => (-2, -1)
  }

  Area { left: middle - 3, top: platform.y + top, right: middle + 3, bottom: platform.y + bottom }
}

pub fn Cubicle.is_in_story(self) -> Bool { @station?.topic is some(:story(_)) }

// The date by which its station has a place on the line. An aside has none, and may be out of
// order.
pub fn Cubicle.date_on_line(self) -> Date? {
  match try @station?.topic {
    :story(day) => date_of(day)
    :stretch_call(date) | :small_talk(_, date) => date
    :aside(_, _) => none
  }
}

// Whether a call that can be recalled as soon as it's named is from the day it's due, or before.
pub spec fn Cubicle.looks_back(self) -> Bool {
  match @station?.topic {
    some(:story(day)) | some(:aside(_, day)) => day <= @due
    else => true
  }
}

// Whether two cubicles would have no aisle between them, or one would spoil the other's name.
pub fn Cubicle.crowds(self, other: Cubicle) -> Bool {
  @area().grown(1).overlaps(other.area())
    or @covers(other.area())
    or (other.label_area() is some(label) and @covers(label))
}

// Whether the cubicle or its name is on any of an area.
pub fn Cubicle.covers(self, area: Area) -> Bool {
  @area().overlaps(area) or (@label_area() is some(label) and label.overlaps(area))
}

pub fn Cubicle.is_passed_by(self, path: [Point]) -> Bool {
  path.any(point => point.steps_to(@center) <= passing_distance)
}
