// The sentences in which the record is written.
import ./rules/form { Form }
import ./rules/log { Attempt, Event, Interruption, Reading }
import ./rules/plan { Plan, Power, Step }
import ./rules/sheet { Sheet }

pub table power(applied: Power) -> Str {
  :unpowered  => "no power"
  :dummy_load => "powers the dummy load"
  :board      => "powers the board"
}

table cause(why: Interruption) -> Str {
  :stopped        => "it was stopped by hand"
  :reading_missed => "a reading was missed"
  :page_reopened  => "the page was closed or opened again"
}

pub fn outcome(attempt: Attempt, line_number: Str? = none) -> Text {
  failed = if line_number is some(number) { "Failed in {number}" } else { "Failed" }
  match attempt.outcome {
    :passed => "Passed."
    :bad_reading =>
      "{failed}: {attempt.readings.filter(it => not it.is_good()).map(breach).join(", ")}."
    :fault(seen) => "{failed}: {as_sentence(seen)}"
    :interrupted(why) => "Interrupted: {cause(why)}."
  }
}

// Her own words may already end a sentence.
fn as_sentence(words: Str) -> Text {
  claim result.starts_with(words)

  if words.bytes.last() is some('.' | '!' | '?') { words } else { "{words}." }
}

fn breach(reading: Reading) -> Text {
  (gauge, limits) = (reading.prompt.gauge, reading.limits)
  (side, limit) = if reading.value < limits.low {
    ("below", limits.low)
  } else {
    ("above", limits.high)
  }

  "{gauge.name} read {gauge.unit.amount(reading.value)}, {side} its limit of {gauge.unit.amount(limit)}"
}

pub fn headline(event: Event, plan: Plan) -> Text {
  claim result.starts_with("Replaced") == (event is :replacement(_, _))
  claim if event is :cleaning(label, _) { result.starts_with("Cleaned {label}, ") }
  claim if event is :resoldering(label, _) { result.starts_with("Resoldered {label}, ") }

  match event {
    :attempt(attempt) => "Step {attempt.step}"
    :replacement(label, _) => "Replaced {part(label, plan)}"
    :cleaning(label, _) => "Cleaned {part(label, plan)}"
    :resoldering(label, _) => "Resoldered {part(label, plan)}"
    :new_limits(gauge, _, _) => "New limits for {gauge.name}"
    :withdrawal(number, _) => "Withdrew the pass of {number}"
    :go_ahead(_, _) => "Safe to go on"
  }
}

fn part(label: Str, plan: Plan) -> Text { "{label}, the {plan.part(label)?.name else "part"}" }

pub fn reason(event: Event) -> Text {
  match event {
    :attempt(attempt) => outcome(attempt)
    :replacement(_, given) | :cleaning(_, given) | :resoldering(_, given) => given
    :withdrawal(_, given) | :go_ahead(_, given) => given
    :new_limits(gauge, from, to) =>
      "Now {gauge.unit.range(to)}, in place of {gauge.unit.range(from)}"
  }
}

// A long list is cut short, since a late step waits for nearly the whole sheet.
pub fn live_lines(steps: [Step], form: Form) -> Text {
  all = steps.map(step => {
    number = form.line_of(step).number
    if number == step.number { number } else { "{number} (repeats {step.number})" }
  })

  if all.size <= 6 { all.join(", ") } else { "{all[..5].join(", ")} and {all.size - 5} more" }
}

pub fn accession(sheet: Sheet) -> Text { sheet.accession else "No number" }

// What a record is called in a sentence.
pub fn name(sheet: Sheet) -> Text {
  if sheet.accession is some(number) { "{sheet.plan.name} {number}" } else { sheet.plan.name }
}

pub fn progress(sheet: Sheet) -> Text { "{sheet.passed_count()} of {sheet.plan.steps.size} passed" }

pub fn countdown(left: Duration) -> Text {
  seconds = left.ms().ceil_div(1000)
  "{seconds / 60}:{(seconds % 60).zero_pad(2)}"
}
