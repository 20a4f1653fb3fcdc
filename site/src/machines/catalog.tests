// The rules hold for any plan. These check that the three plans ask for the right things.
import ../rules/form { Form }
import ../rules/plan { Plan }
import ../rules/toy { after, pass }

fn machine(index: Int) -> Plan { first_workshop().sheets[index].plan }

test "steps are numbered in order, and each has either a checklist or gauges" {
  steps = machine(each(0..3)).steps
  for i, step in steps {
    place = steps[..i].count(it => it.section == step.section) + 1
    expect step.number == "{step.section.number}.{place}"
    expect step.checklist.is_empty() != step.gauges.is_empty()

    // The page records an unpowered step in one go.
    expect step.is_powered() or step.prompts().size <= 1
  }
}

test "the steps name only parts that are on the board, and leave none of them out" {
  plan = machine(each(0..3))
  relied_on = plan.steps.flat_map(step => step.relies_on)
  suspects = plan.gauges().flat_map(gauge => gauge.suspects)
  expect (relied_on + suspects).all(label => plan.part(label) is not none)
  expect plan.parts.all(part => relied_on.has(part.label))
  expect plan.steps.all(step => step.gauges.all(gauge => plan.gauges().has(gauge)))
}

test "power reaches a board only after every earlier step" {
  steps = machine(each(0..3)).steps
  expect steps.count(step => step.power == :board) == 4
  for i, step in steps {
    if step.power == :board { expect step.needs == steps[..i].map(it => it.number) }
  }
}

test "every soak reads voltage, current and warmth, at rising times" {
  soaks = machine(each(0..3)).steps.filter(step => step.is_soak())
  expect soaks.size == 2
  for soak in soaks {
    expect soak.gauges.map(gauge => gauge.unit) == [:volts, :milliamps, :celsius]
    for i in 1..soak.minutes.size { expect soak.minutes[i - 1] < soak.minutes[i] }
  }
}

test "whichever part is replaced, the board gets no power until something is checked without it" {
  plan = machine(each(0..3))
  var finished = Sheet(plan)
  for step in plan.steps { pass(edit finished, step.number) }
  for part in plan.parts {
    var sheet = copy finished
    sheet.replace_part(part.label, "Worn", after(0s))
    for step in plan.steps.filter(it => it.power == :board) {
      expect (part.label, sheet.blockers(step).is_empty()) == (part.label, false)
    }
  }
}

test "the Marlowe arrives with three checks undone by C3, and one of them repeated" {
  rechecks = Form(first_workshop().sheet()).blocks[6].lines
  expect rechecks.map(it => "{it.step.number} {it.status.name}")
    == ["1.2 passed", "2.3 open", "5.1 locked"]
}
