import ./story

expect Kind.all.map(kind => kind.talks().size) == [28, 6, 6, 6]

test "small talk is named for something that he says" {
  for talk in Kind.all.flat_map(kind => kind.talks()) {
    expect talk.lines.size >= 2
    expect talk.lines.any(line => line.lower_ascii().contains(talk.name.lower_ascii()))
  }
}

test "the kind of talk changes at three of the story's calls" {
  changes = List.filled_by(39, i => i + 1).filter(day => kind_on(day) != kind_on(day - 1))
  expect kind_on(0) == :everyday
  expect changes.map(day => "{story.calls[day].name}: {kind_on(day).name}") == [
    "How Long Have You Known: last_winter",
    "With You by Four: unanswered",
    "Hello, It's Daddy: to_iris",
  ]
}

test "each kind of small talk repeats once it has run out" {
  expect [0, 28, 56].map(number => numbered(:everyday, number).name)
    == ["Hang On, I'm Snagged", "Hang On, I'm Snagged Again", "Hang On, I'm Snagged 3"]
  expect [1, 7, 13].map(number => numbered(:unanswered, number).name)
    == ["Two Stops Past", "Two Stops Past Again", "Two Stops Past 3"]
}
