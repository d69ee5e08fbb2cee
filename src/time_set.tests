import ./samples { minute, minutes }

test "periods that overlap, touch or lie inside another are joined, in any order" {
  given = [minutes(50, 60), minutes(5, 8), minutes(20, 30), minutes(0, 20), minutes(31, 55)]
  expect TimeSet(given).periods == [minutes(0, 30), minutes(31, 60)]
}

test "a period includes its start, but not its end" {
  set = TimeSet([minutes(10, 20)])
  expect [minute(10) - 1us, minute(10), minute(20) - 1us, minute(20)].map(now => set.has(now))
    == [false, true, true, false]
}

test "it changes at each start and end" {
  set = TimeSet([minutes(10, 20), minutes(30, 70)])
  expect [0, 10, 20, 30].map(now => set.next_change(minute(now), limit: minute(60)))
    == [10, 20, 30, 60].map(minute)
}
