// A small plan for the tests of the rules, and ways to get a sheet of any plan through its steps.
import ./gauge { Gauge }
import ./plan { Part, Plan, Step }
import ./sheet { Sheet }

pub const resistance = Gauge("Resistance", :ohms, 50, 900)
pub const rail = Gauge("Rail", :volts, 4.75, 5.25, ["C1", "U1"])
pub const warmth = Gauge("Warmth", :celsius, 10, 60, ["U1"])

// Each step needs the one before it.
pub fn toy_plan() -> Plan {
  blank = Step { number: "", section: :inspection, title: "", instructions: "" }
  powered = Step { ..blank, section: :first_power, power: :board }
  parts = ["B1", "C1", "U1", "X1"].map(label => Part(label, "part", :chip, (0, 0), (9, 9)))
  Plan("Toy", "", parts, [
    Step { ..blank, number: "look", relies_on: ["B1"], checklist: ["Clean"] },
    Step { ..blank, number: "ohms", needs: ["look"], relies_on: ["C1"], gauges: [resistance] },
    Step {
      ..powered,
      number: "power",
      needs: ["ohms"],
      relies_on: ["C1", "U1"],
      gauges: [rail, warmth],
    },
    Step {
      ..powered,
      number: "soak",
      needs: ["power"],
      relies_on: ["U1"],
      gauges: [rail, warmth],
      minutes: [0, 5, 15],
    },
  ])
}

pub fn toy_step(number: Str) -> Step { toy_plan().step(number) else panic("no such step") }

pub fn after(time: Duration) -> Moment { Moment.from_ms(0) + time }

// Takes a good reading for every box, each as soon as it's due, and then switches off.
pub fn pass(edit sheet: Sheet, number: Str) {
  step = sheet.plan.step(number) else panic("no such step")
  sheet.begin(step, after(0s))
  if step.gauges.is_empty() { sheet.sign_off(after(0s)) }
  for prompt in step.prompts() {
    sheet.take_reading(prompt, sheet.limits(prompt.gauge).high, after(1m * Int(prompt.minute)))
  }

  sheet.confirm_power_off()
}

pub fn sheet_after(numbers: [Str]) -> Sheet {
  var sheet = Sheet(toy_plan())
  for number in numbers { pass(edit sheet, number) }
  sheet
}

pub fn finished_sheet(plan: Plan) -> Sheet {
  var sheet = Sheet(plan)
  for step in plan.steps { pass(edit sheet, step.number) }
  sheet
}

// Every step before this one has passed.
pub fn sheet_at(plan: Plan, number: Str) -> Sheet {
  var sheet = Sheet(plan)
  while sheet.next_step() is some(step) and step.number != number { pass(edit sheet, step.number) }
  sheet
}
