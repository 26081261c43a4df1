import ./grid { path_through }
import ./story

pub fn office_on(day: Int) -> Office {
  var office = Office()
  for _ in 0..day { office.next_morning() }
  office
}

fn names(office: Office) -> List<Text> {
  office.stations().filter_map(cubicle => cubicle.station?.name)
}

test "at first there's one desk, and the cord goes straight to the window" {
  office = Office()
  expect office.present().size == 1
  expect office.cord == path_through([Point(27, 11), Point(44, 11), Point(50, 5), Point(50, 1)])
}

test "a station gets its name from the call, and keeps it" {
  var office = Office()
  expect names(office) == []
  office.ring()
  office.next_morning()
  expect names(office) == ["Hello, It's Me"]
  office.ring()
  expect names(office) == ["Hello, It's Me", "Did You Eat"]
}

test "every morning cubicles arrive and one lands on the cord, until the line tells the story" {
  var office = Office()
  for day in 1..=last_day {
    yesterday = copy office
    office.next_morning()
    expect office.present().size >= yesterday.present().size + 2
    expect yesterday.cord.has(plan.story_cubicle(day).center)
  }

  office.ring()
  expect names(office) == story.calls.map(call => call.name)
}
