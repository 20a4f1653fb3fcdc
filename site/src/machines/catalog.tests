// The rules hold for any plan. These check that the three plans ask for the right things.
import ../rules/form { Form }
import ../rules/plan { Plan, Step }
import ../rules/toy { after, finished_sheet }

fn machine(index: Int) -> Plan { first_workshop().sheets[index].plan }

test "steps are numbered in order, and each has either a checklist or gauges" {
  steps = machine(each(0..3)).steps
  for i, step in steps {
    place = steps[..i].count(it => it.section == step.section) + 1
    expect step.number == "{step.section.number}.{place}"
    expect step.checklist.is_empty() != step.gauges.is_empty()

    // The page has no timer for an unpowered step.
    expect step.is_powered() or not step.is_soak()
  }
}

test "the steps name only parts that are on the board, and leave none of them out" {
  plan = machine(each(0..3))
  relied_on = plan.steps.flat_map(step => step.relies_on)
  suspects = plan.gauges().flat_map(gauge => gauge.suspects)
  expect (relied_on + suspects).all(label => plan.part(label) is not none)
  expect plan.parts.all(part => relied_on.has(part.label))
  expect plan.steps.all(step => step.gauges.all(gauge => plan.gauges().has(gauge)))
}

test "replacing a part that a reading casts suspicion on undoes that reading's step" {
  for step in machine(each(0..3)).steps {
    suspects = step.gauges.flat_map(gauge => gauge.suspects)
    expect suspects.filter(label => not step.relies_on.has(label)) == []
  }
}

test "a step relies on every part that it has her probe, look at or connect" {
  plan = machine(each(0..3))
  for step in plan.steps {
    for word in step.instructions.words() {
      part = plan.part(word.trim_chars(ascii_set(",."))) else continue
      expect (step.number, step.relies_on.has(part.label)) == (step.number, true)
    }
  }
}

test "the supply is off for the cold checks, and on the dummy load before it's on the board" {
  for step in machine(each(0..3)).steps {
    match step.section {
      :inspection | :shorts | :chips => expect step.power == :unpowered
      :supply => expect step.power == :dummy_load
      :first_power | :soak => expect step.power == :board
    }
  }
}

test "shorts wait for inspection, reseating for shorts, and the load's soak for its polarity" {
  steps = machine(each(0..3)).steps
  for i, step in steps {
    needed = match step.section {
      :inspection => List<Step>()
      :shorts => steps.filter(it => it.section == :inspection)
      :supply | :chips => steps[..i].filter(it => it.power == step.power)
      :first_power | :soak => continue
    }

    expect step.needs == needed.map(it => it.number)
  }
}

test "no usual limit lets through a short, a dead or reversed rail, or a burning part" {
  for gauge in machine(each(0..3)).gauges() {
    (low, high) = (gauge.usual_limits.low, gauge.usual_limits.high)
    match gauge.unit {
      :ohms => expect low >= 20
      // A rail is held to a tenth either side of its middle.
      :volts => expect -30 <= low and high <= 30 and (high - low) * 10 <= (high + low).abs()
      :milliamps => expect low > 0 and high < 1500
      :celsius => expect high <= 70
      :megahertz => expect low > 0
    }
  }
}

test "power reaches a board only after every earlier step" {
  steps = machine(each(0..3)).steps
  expect steps.count(step => step.power == :board) == 4
  for i, step in steps {
    if step.power == :board { expect step.needs == steps[..i].map(it => it.number) }
  }
}

test "every soak reads voltage, current and warmth, at rising times" {
  soaks = machine(each(0..3)).steps.filter(step => step.is_soak())
  expect soaks.size == 2
  for soak in soaks {
    expect soak.gauges.map(gauge => gauge.unit) == [:volts, :milliamps, :celsius]
    for i in 1..soak.minutes.size { expect soak.minutes[i - 1] < soak.minutes[i] }
  }
}

test "first power reads the current before anything else, and then each of the machine's rails" {
  index = each(0..3)
  first = machine(index).steps.first_where(step => step.power == :board) else panic("no power")
  rails = ["+5 V rail", "−5 V rail, +5 V rail, +12 V rail", "+5 V rail, Screen bias"][index]
  expect first.gauges.map(gauge => gauge.name).join(", ") == "Supply current, {rails}"
}

test "each rail that's checked for a short is checked again after reseating, to the same limits" {
  steps = machine(each(0..3)).steps
  shorts = steps.filter(it => it.section == :shorts).flat_map(it => it.gauges)
  rails = shorts.filter(it => it.name != "Inlet to ground")
  again = steps.filter(it => it.section == :chips).flat_map(it => it.gauges)
  expect again.map(it => (it.name, it.unit, it.usual_limits))
    == rails.map(it => ("{it.name}, reseated", it.unit, it.usual_limits))
}

test "the supply soaks for ten minutes, and the board for fifteen or more" {
  [supply, board] = machine(each(0..3)).steps.filter(it => it.is_soak()) else panic("two soaks")
  expect supply.length_in_minutes() == 10 and board.length_in_minutes() >= 15
}

test "whichever part is replaced, the board gets no power until something is checked without it" {
  plan = machine(each(0..3))
  finished = finished_sheet(plan)
  for part in plan.parts {
    var sheet = copy finished
    sheet.mark_repair(:replaced, part.label, "Worn", after(0s))
    for step in plan.steps.filter(it => it.power == :board) {
      expect (part.label, sheet.blockers(step).is_empty()) == (part.label, false)
    }
  }
}

test "the Marlowe arrives with three checks undone by C3, and one of them repeated" {
  rechecks = Form(first_workshop().sheet()).blocks[6].lines
  expect rechecks.map(it => "{it.step.number} {it.status.name}")
    == ["1.2 passed", "2.3 open", "5.1 locked"]
}
