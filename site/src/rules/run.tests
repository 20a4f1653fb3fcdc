import ./toy { after, toy_step }

fn enter(edit run: Run, value: Amount, time: Duration) -> Outcome? {
  require not run.is_waiting(after(time)) and not run.is_overdue(after(time))

  prompt = run.next_prompt() else panic("no reading is asked for")
  run.add(prompt, value, prompt.gauge.usual_limits, after(time))?.outcome
}

// The soak's first round of readings is finished 40 seconds after it starts.
fn after_first_round(pace: Pace) -> Run {
  var run = Run(toy_step("soak"), pace, after(0s))
  expect enter(edit run, 5, 20s) is none
  expect enter(edit run, 30, 40s) is none
  run
}

test "a real soak's readings are due by the time since it started" {
  run = after_first_round(:real)
  expect run.time_to_wait(after(1m)) == 4m
  expect run.is_waiting(after(5m - 1ms)) and not run.is_waiting(after(5m))
  expect not run.is_overdue(after(8m)) and run.is_overdue(after(8m + 1ms))
}

test "the practice clock runs a minute a second, from the end of each round" {
  run = after_first_round(:practice)
  expect run.time_to_wait(after(41s)) == 4m
  expect run.is_waiting(after(44s)) and not run.is_waiting(after(45s))
  expect not run.is_overdue(after(45s + 3m)) and run.is_overdue(after(46s + 3m))
}

test "the last good reading passes a soak" {
  var run = after_first_round(:real)
  expect enter(edit run, 5, 5m) is none
  expect enter(edit run, 40, 6m) is none
  expect enter(edit run, 5, 15m) is none
  expect enter(edit run, 60, 16m) == Outcome.passed
}

test "a bad reading ends a run without waiting for the rest of its round" {
  var run = after_first_round(:real)
  expect enter(edit run, 5.26, 5m) == Outcome.bad_reading
}

test "a step that isn't a soak has no deadline" {
  expect not Run(toy_step("power"), :real, after(0s)).is_overdue(after(24h))
}
