import ./gauge { Amount }
import ./log { Event, Outcome, Work }
import ./plan { Plan }
import ./toy { after, pass, rail, sheet_after, toy_step }

fn outline(sheet: Sheet) -> List<Text> {
  Form(sheet).lines().map(line => "{line.number} {line.step.number} {line.status.name}")
}

test "a repair appends the passes that it struck, and not a step that had yet to pass" {
  var sheet = sheet_after(["look", "ohms", "power"])
  expect at_stake(sheet, "U1").map(step => step.number) == ["power"]
  sheet.mark_repair(:replaced, "U1", "Hot", after(0s))
  expect outline(sheet) == [
    "look look passed", "ohms ohms passed", "power power struck", "soak soak locked",
    "7.1 power open",
  ]
}

test "a check that's already waiting isn't appended twice, and a recheck can be struck in turn" {
  var sheet = sheet_after(["look", "ohms", "power"])
  sheet.mark_repair(:replaced, "C1", "Short", after(0s))
  pass(edit sheet, "ohms")
  sheet.mark_repair(:replaced, "C1", "Fitted backward", after(0s))
  expect outline(sheet)[4..] == ["7.1 ohms struck", "7.2 power locked", "8.1 ohms open"]

  form = Form(sheet)
  expect form.line_of(toy_step("ohms")).number == "8.1"
  expect form.lines()[1].struck_by?.event == Event.replacement("C1", "Short")
  expect form.lines()[4].struck_by?.event == Event.replacement("C1", "Fitted backward")
}

test "every repair gets a section, but new limits get one only if they strike something" {
  var sheet = sheet_after(["look", "ohms", "power"])
  sheet.mark_repair(:replaced, "X1", "Cracked", after(0s))
  sheet.set_limits(rail, Limits { low: 4, high: 6 }, after(0s))
  sheet.set_limits(rail, Limits { low: 4, high: 5 }, after(0s))
  expect Form(sheet).blocks[6..].map(block => (block.number, block.lines.size)) == [(7, 0), (8, 1)]
}

test "a line keeps its failed tries beside its pass" {
  var sheet = sheet_after([])
  sheet.begin(toy_step("look"), after(0s))
  expect outline(sheet)[0] == "look look running"
  sheet.report_fault("Green crust", after(0s))
  expect outline(sheet)[0] == "look look failed"
  pass(edit sheet, "look")
  outcomes = Form(sheet).lines()[0].tries.map(it => it.attempt.outcome)
  expect outcomes == [Outcome.fault("Green crust"), :passed]
}

test "an unpowered line that failed opens again once a part that it relies on is replaced" {
  var sheet = sheet_after([])
  sheet.begin(toy_step("look"), after(0s))
  sheet.report_fault("Green crust", after(0s))
  sheet.mark_repair(:replaced, "X1", "Cracked", after(0s))
  expect outline(sheet)[0] == "look look failed"
  sheet.mark_repair(:replaced, "B1", "Leaked", after(0s))
  expect outline(sheet)[0] == "look look open"
}

// A try that isn't ended by its readings ends in smoke.
fn fail_power(edit sheet: Sheet, values: [Amount]) {
  step = toy_step("power")
  if sheet.needs_go_ahead(:board) { sheet.go_ahead(:board, "Probe slipped", after(0s)) }
  sheet.begin(step, after(0s))
  for i, value in values { sheet.take_reading(step.prompts()[i], value, after(0s)) }
  if sheet.run() is not none { sheet.report_fault("Smoke", after(0s)) }
  sheet.confirm_power_off()
}

test "a later failure adds its suspects to an earlier one's, until the step passes" {
  var sheet = sheet_after(["look", "ohms"])
  fail_power(edit sheet, [5, 90])
  fail_power(edit sheet, [5])
  expect Form(sheet).line_of(toy_step("power")).suspects() == ["U1"]
  fail_power(edit sheet, [7])
  expect Form(sheet).line_of(toy_step("power")).suspects() == ["U1", "C1"]
  sheet.go_ahead(:board, "Probe slipped", after(0s))
  pass(edit sheet, "power")
  expect Form(sheet).line_of(toy_step("power")).suspects().is_empty()
}

test "a new part mends only the powered failures that pointed to it, and never a report of smoke" {
  var sheet = sheet_after(["look", "ohms"])
  fail_power(edit sheet, [7])
  fail_power(edit sheet, [5, 90])
  fail_power(edit sheet, [])
  sheet.mark_repair(:replaced, "C1", "Short", after(0s))
  expect Form(sheet).line_of(toy_step("power")).suspects() == ["U1"]
  sheet.mark_repair(:replaced, "U1", "Hot", after(0s))
  left = Form(sheet).line_of(toy_step("power")).failures
  expect left.map(it => it.outcome) == [Outcome.fault("Smoke")]
}

test "a suspect that's cleaned or resoldered is still a suspect, and power still needs a reason" {
  var sheet = sheet_after(["look", "ohms"])
  fail_power(edit sheet, [5, 90])
  sheet.mark_repair(each(Work.cleaned, Work.resoldered), "U1", "Hot", after(0s))
  expect Form(sheet).line_of(toy_step("power")).suspects() == ["U1"]
    and sheet.needs_go_ahead(:board)
}

test "a mended plan adds the check that an earlier repair missed to that repair's section" {
  var sheet = sheet_after(["look", "ohms"])
  sheet.mark_repair(:replaced, "X1", "Cracked", after(0s))
  sheet.mark_repair(:replaced, "B1", "Leaked", after(0s))
  steps = sheet.plan.steps.map(it => Step {
    ..it,
    relies_on: if it.number == "ohms" { ["X1"] } else { [] },
  })

  expect outline(sheet.updated(Plan("Toy", "", sheet.plan.parts, steps)))[4..]
    == ["7.1 ohms locked", "8.1 look open"]
}
