import ./toy { after, rail, toy_step, warmth }

fn log_of(events: [Event]) -> List<Entry> { events.map(event => Entry { at: after(0s), event }) }

fn power_ended(outcome: Outcome) -> Event {
  prompt = Prompt { gauge: rail, minute: 0 }
  reading = Reading { prompt, value: 5.2, limits: rail.usual_limits, at: after(0s) }
  :attempt(Attempt { step: "power", started: after(0s), readings: [reading], outcome })
}

fn power_has_passed(events: [Event]) -> Bool { has_passed(log_of(events), toy_step("power")) }

test "only a pass counts, and only for its own step" {
  expect power_has_passed([power_ended(:passed)])
  expect not power_has_passed([power_ended(:bad_reading), power_ended(:interrupted(:stopped))])
  expect not has_passed(log_of([power_ended(:passed)]), toy_step("soak"))
}

test "a repair undoes an earlier pass that relied on the part, even at the same moment" {
  expect not power_has_passed([power_ended(:passed), :replacement("U1", "hot")])
  expect power_has_passed([power_ended(:passed), :replacement("B1", "leaked")])
  expect power_has_passed([:replacement("U1", "hot"), power_ended(:passed)])
}

test "a pass is struck by the first repair that undoes it" {
  log = log_of([
    power_ended(:passed), :replacement("X1", "a"), :replacement("C1", "b"), :replacement("U1", "c"),
  ])
  expect struck_by(log, 0, toy_step("power")) == 2
}

test "new limits undo a pass only if one of its readings breaks them, and then for good" {
  (usual, tight) = (rail.usual_limits, Limits { low: 4.9, high: 5.1 })
  pass = power_ended(:passed)
  expect power_has_passed([pass, :new_limits(rail, usual, Limits { low: 4.8, high: 5.2 })])
  expect power_has_passed([pass, :new_limits(warmth, usual, tight)])
  expect not power_has_passed([pass, :new_limits(rail, usual, tight)])
  expect not power_has_passed([
    pass,
    :new_limits(rail, usual, tight),
    :new_limits(rail, tight, usual),
  ])
}

// Records and files that are already saved depend on these names.
test "each kind of repair is saved under its own name" {
  saved = Work.all.map(work => json.encode(work.on("B1", "Crust")))
  expect saved == [
    `{"repair":["B1","Crust"]}`,
    `{"cleaning":["B1","Crust"]}`,
    `{"resoldering":["B1","Crust"]}`,
  ]
}
