test "an aside is named for something that he says" {
  for aside in small_talk.asides {
    expect aside.lines.any(line => line.lower_ascii().contains(aside.name.lower_ascii()))
  }
}

test "no two stations have the same name, however many there are" {
  asides = List.filled_by(300, number => recall(:aside(number, 9)).call)
  expect Set.of((asides + story.calls).map(call => call.name)).size == 340
}

test "an aside is from a working day between two of the story's" {
  (number, day) = (each(0..12), each(1, 20))
  date = recall(:aside(number, day)).date
  expect date_of(day - 1) < date < date_of(day) and date.weekday() <= 5
}
