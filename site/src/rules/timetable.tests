test "he walks to the station, on to the window, and back to his desk" {
  steps = [1.0, 5.0, 12.0, 16.0].map(seconds => steps_walked(seconds, 10.0, 30.0))
  expect steps == [0.0, 10.0, 30.0, 0.0]
  expect steps_walked(10.3, 10.0, 30.0).is_near(20.0, 0.001)
}

test "he says each line in turn, and tells her the weather at the window" {
  call = Call { name: "B", weather: :fog, lines: ["A", "B", "C"], sky: "Fog." }
  said = [1.0, 4.0, 6.5, 9.6, 10.0, 12.0, 16.0].map(seconds => words_at(seconds, call) else "")
  expect said == ["", "A", "B", "C", "", "Fog.", ""]
}

test "the night ends where the next day begins" {
  expect [0.0, 12.0, 16.0, day_length].map(darkness_at) == [0.0, 0.0, 1.0, 0.0]
  expect hour_at(day_length) == hour_at(0.0) + 24.0
}

test "a colleague waits at the end of the line, and turns round at its start" {
  steps = [0.0, 1.0, 3.0, 4.0, 6.5].map(seconds => steps_strolled(seconds, 4.0, 24.0))
  expect steps == [8.0, 0.0, 16.0, 24.0, 24.0]
}
