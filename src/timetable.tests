const start = Moment.epoch()

fn run(liters: Liters, liters_per_hour: Liters, not_before: Moment? = none) -> Run {
  Run { batch: 1, product: "jet", liters, liters_per_hour, not_before }
}

test "each run follows the last at its own rate" {
  times = Timetable(start, [run(30, 60), run(30, 120)])
  expect times.start_of(0) == start and times.start_of(10) == start + 10m
  expect times.start_of(30) == start + 30m and times.end_of(59) == start + 45m
}

test "a run waits for its time, and can't start before the last has ended" {
  times = Timetable(start, [run(30, 60), run(30, 60, start + 2h), run(30, 60, start + 1h)])
  expect times.end_of(29) == start + 30m and times.start_of(30) == start + 2h
  expect times.start_of(60) == start + 150m
}

test "the line stands still beyond a terminal while that draws" {
  var times = Timetable(start, [run(100, 60)])
  times.go_downstream([Pause { passed: 10, drawn: 5 }, Pause { passed: 20, drawn: 12 }])
  expect times.end_of(9) == start + 10m and times.start_of(10) == start + 15m
  expect times.start_of(20) == start + 32m

  times.go_downstream([Pause { passed: 0, drawn: 15 }])
  expect times.start_of(0) == start + 20m and times.start_of(5) == start + 32m
}
