// The five colleagues who have lines of their own.
import ./calendar { Weather, last_day }
import ./cubicle { Cubicle, passing_distance }
import ./grid { Area, Heading, Point }
import ./search { Pose }
import ./story

pub data Landmark { name: Text, pose: Pose }

// A line goes from its `errand` past its owner's `door` to their `haunt`. From the day that they
// reroute, it goes to the window instead, and then along row `lane` to Martin's desk.
pub data Colleague {
  name: Text,
  job: Text,
  arrives: Int,
  reroutes: Int,
  errand: Landmark,
  door: Pose,
  haunt: Landmark,
  lane: Int,
}

pub const colleagues: List<Colleague> = [
  Colleague {
    name: "Dot",
    job: "Switchboard",
    arrives: 2,
    reroutes: 14,
    errand: landmark("Kettle", 78, 21, :north_west),
    door: pose(56, 17, :west),
    haunt: landmark("Smoking Room", 34, 7, :west),
    lane: 1,
  },
  Colleague {
    name: "Anita",
    job: "Accounts",
    arrives: 4,
    reroutes: 8,
    errand: landmark("Stationery", 3, 34, :east),
    door: pose(30, 27, :east),
    haunt: landmark("Fax", 29, 17, :west),
    lane: 5,
  },
  Colleague {
    name: "Gordon",
    job: "Post",
    arrives: 7,
    reroutes: 18,
    errand: landmark("Post Room", 14, 45, :east),
    door: pose(40, 40, :north_east),
    haunt: landmark("Vending", 62, 26, :east),
    lane: 4,
  },
  Colleague {
    name: "Bev",
    job: "Personnel",
    arrives: 10,
    reroutes: 23,
    errand: landmark("Copier", 78, 43, :west),
    door: pose(69, 40, :north_west),
    haunt: landmark("Cooler", 20, 34, :west),
    lane: 2,
  },
  Colleague {
    name: "Femi",
    job: "Computers",
    arrives: 13,
    reroutes: 30,
    errand: landmark("Lifts", 55, 52, :north),
    door: pose(53, 45, :north_west),
    haunt: landmark("Fire Escape", 11, 12, :west),
    lane: 3,
  },
]

// Those who have come by this day. They're listed in the order that they arrive, so each has the
// same position here as in `colleagues`.
pub fn arrived_by(day: Int) -> List<Colleague> { colleagues.filter(it => it.arrives <= day) }

fn pose(x: Int, y: Int, heading: Heading) -> Pose { Pose { point: Point(x, y), heading } }

fn landmark(name: Str, x: Int, y: Int, heading: Heading) -> Landmark {
  Landmark { name, pose: pose(x, y, heading) }
}

// The room that it takes, with its name below it.
pub fn Landmark.area(self) -> Area {
  point = @pose.point
  Area { left: point.x - 2, top: point.y, right: point.x + 2, bottom: point.y + 1 }
}

// Their cubicle is on whichever side of their line is further from the window.
pub fn Colleague.cubicle(self) -> Cubicle {
  side = @door.heading.turned(if @door.heading.dx > 0 { 2 } else { -2 })
  Cubicle { center: @door.point.moved(side, steps: passing_distance), due: @arrives }
}

pub const window_column = 41

pub fn Colleague.window_stop(self) -> Point { Point(window_column, @lane) }
pub fn Colleague.desk_stop(self) -> Point { Point(27, @lane) }

// Whoever has just rerouted brings the morning's report, and otherwise they take turns.
pub fn messenger(day: Int) -> Int? {
  if colleagues.find_where(it => it.reroutes == day) is some(newest) { return newest }
  rerouted = List.filled_by(colleagues.size, i => i).filter(i => colleagues[i].reroutes <= day)
  if rerouted.is_empty() or day == last_day { none } else { rerouted[(day - 1) % rerouted.size] }
}

// What the messenger says. They go on coming after there's nobody to tell.
pub fn report(day: Int) -> Text {
  weather = story.calls[day].weather
  if day <= story.last_call_with_mum {
    message_for_mum(weather)
  } else {
    "{weather.label} today. Thought you'd like to know."
  }
}

table message_for_mum(weather: Weather) -> Str {
  :sun     => "Not a cloud, Martin."
  :heat    => "Tell her it's baking."
  :cloud   => "Just grey today. Sorry."
  :wind    => "Tell her it's a drying day."
  :showers => "It's on and off. Look for a rainbow."
  :rain    => "Tell her to get the washing in."
  :storm   => "Thunder coming, Martin."
  :fog     => "It's fog. I was just passing."
  :frost   => "Frost. Tell her to mind the ice."
  :snow    => "Martin! Tell her it's snowing!"
}
