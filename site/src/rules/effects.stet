// The terms in which claims say what an action does to a sheet. None of this is built, and it's
// kept apart from the code that it checks.
import ./refused_file { RefusedFile }
import ./gauge { Amount, Gauge, Limits }
import ./plan { Power, Prompt, Step }
import ./log { Entry, Event, Outcome, Reading, Work, is_unmended }
import ./sheet { Sheet }
import ./typing { Exact, is_outside, is_over_range, read_amount }
import ./workshop { Action }

pub spec fn is_allowed(sheet: Sheet, action: Action, now: Moment) -> Bool {
  is_idle = sheet.bench is :idle
  match action {
    :begin(step) => is_idle
      and sheet.plan.steps.has(step)
      and not sheet.has_passed(step)
      and not owes_go_ahead(sheet, step.power)
      and every number in step.needs {
        any needed in sheet.plan.steps { needed.number == number and sheet.has_passed(needed) }
      }
    :enter_reading(prompt, _) =>
      sheet.bench is :running(run) and run.next_prompt() == prompt and not run.is_waiting(now)
    :sign_off => sheet.bench is :running(run) and run.step.gauges.is_empty()
    :report_fault(_) => sheet.bench is :running(_)
    :interrupt(_) | :confirm_power_off => true
    :report_late_fault(seen) => not seen.is_blank()
      and any step in sheet.plan.steps { was_just_interrupted(sheet, step) }
    :go_ahead(power, reason) => is_idle and owes_go_ahead(sheet, power) and not reason.is_blank()
    :mark_repair(_, label, reason) =>
      is_idle and sheet.plan.parts.any(part => part.label == label) and not reason.is_blank()
    :withdraw(step, reason) => is_idle and sheet.has_passed(step) and not reason.is_blank()
    :set_limits(gauge, to) => is_idle and are_in_bounds(gauge, to)
  }
}

pub spec fn are_in_bounds(gauge: Gauge, limits: Limits) -> Bool {
  is_in_bounds(gauge, limits.low) and is_in_bounds(gauge, limits.high)
}

spec fn is_in_bounds(gauge: Gauge, limit: Amount) -> Bool {
  match gauge.unit {
    :volts => (0 < limit <= 30 and gauge.usual_limits.high >= 0)
      or (-30 <= limit < 0 and gauge.usual_limits.low <= 0)
    :ohms => limit >= 5
    :milliamps | :celsius | :megahertz => true
  }
}

// Something failed under this power, the failure still counts, and it's had no go-ahead since.
pub spec fn owes_go_ahead(sheet: Sheet, power: Power) -> Bool {
  power != :unpowered and any step in sheet.plan.steps {
    step.power == power and any failure in 0..sheet.log.size {
      is_unmended(sheet.log, failure, step) and every later in failure + 1..sheet.log.size {
        not (sheet.log[later].event is :go_ahead(covered, _) and covered == power)
      }
    }
  }
}

// The power is off, and the last entry is an interrupted try at this powered step.
pub spec fn was_just_interrupted(sheet: Sheet, step: Step) -> Bool {
  sheet.bench is :idle
    and step.power != :unpowered
    and sheet.log.last() is some(Entry { event: :attempt(attempt), .. })
    and attempt.step == step.number
    and attempt.outcome is :interrupted(_)
}

// A refused file's list holds up only the beginning of a powered step, and only on a real sheet.
pub spec fn is_held(sheet: Sheet, action: Action, refused_files: [RefusedFile]) -> Bool {
  action is :begin(step)
    and step.power != :unpowered
    and sheet.pace != :practice
    and has_refused_file(sheet, refused_files)
}

// One of the refused files names this record: its model, and its number in any case of A to Z.
pub spec fn has_refused_file(sheet: Sheet, refused_files: [RefusedFile]) -> Bool {
  sheet.accession is some(number) and any refused in refused_files {
    refused.record_key.lower_ascii() == "{sheet.plan.name} {number}".lower_ascii()
  }
}

// What an action does, if it's allowed.
pub spec fn does(before: Sheet, after: Sheet, action: Action, now: Moment) -> Bool {
  match action {
    :begin(step) => after.log == before.log
      and after.bench is :running(run)
      and (run.step, run.started) == (step, now)
      and run.readings.is_empty()
    :enter_reading(prompt, typed) => enters_reading(before, after, prompt, typed, now)
      and (if is_bad_under_power(before, prompt, typed) { calls_for_power_off(before, after, now) })
    :sign_off => ends_run(before, after, :passed, [], now)
    :report_fault(seen) => ends_run(before, after, :fault(seen), [], now)
    :interrupt(why) if before.bench is :running(_) =>
      ends_run(before, after, :interrupted(why), [], now)
    :confirm_power_off if before.bench is :awaiting_power_off(_) =>
      after.bench is :idle and after.log == before.log
    :interrupt(_) | :confirm_power_off => identical(after, before)
    :report_late_fault(seen) => writes_late_fault(before, after, seen, now)
    :go_ahead(power, reason) => writes(before, after, :go_ahead(power, reason.trim()), now)
    :mark_repair(work, label, reason) => writes_repair(before, after, work, label, reason, now)
    :withdraw(step, reason) => writes(before, after, :withdrawal(step.number, reason.trim()), now)
    :set_limits(gauge, to) => changes_limits(before, after, gauge, to, now)
  }
}

// The log gains this one entry, and the bench stays as it was.
pub spec fn writes(before: Sheet, after: Sheet, event: Event, now: Moment) -> Bool {
  after.log == before.log + [Entry { at: now, event }] and after.bench == before.bench
}

// The log gains a repair of the kind that was given, and of no other.
pub spec fn writes_repair(
  before: Sheet,
  after: Sheet,
  work: Work,
  label: Str,
  reason: Str,
  now: Moment,
) -> Bool {
  match work {
    :replaced => writes(before, after, :replacement(label, reason.trim()), now)
    :cleaned => writes(before, after, :cleaning(label, reason.trim()), now)
    :resoldered => writes(before, after, :resoldering(label, reason.trim()), now)
  }
}

// The log gains a failure of the step that was last tried, in all of her words. It has no readings,
// and so no suspects.
pub spec fn writes_late_fault(before: Sheet, after: Sheet, seen: Str, now: Moment) -> Bool {
  some(Entry { event: :attempt(tried), .. }) = before.log.last() else return false
  some(Entry { event: :attempt(failure), .. }) = after.log.last() else return false

  writes(before, after, :attempt(failure), now)
    and (failure.step, failure.started) == (tried.step, tried.started)
    and failure.readings.is_empty()
    and failure.outcome == :fault(seen.trim())
}

// The part that any kind of work was done on.
pub spec fn worked_on(event: Event) -> Text? {
  if event is :replacement(part, _) | :cleaning(part, _) | :resoldering(part, _) {
    part
  } else {
    none
  }
}

// The step that was running is logged with this outcome, and with all the readings that it had and
// then `last`. If it had any power, the sheet calls for power off and gives that try as the reason.
pub spec fn ends_run(
  before: Sheet,
  after: Sheet,
  outcome: Outcome,
  last: [Reading],
  now: Moment,
) -> Bool {
  :running(run) = before.bench else return false
  some(Entry { event: :attempt(attempt), .. }) = after.log.last() else return false

  after.log == before.log + [Entry { at: now, event: :attempt(attempt) }]
    and attempt.step == run.step.number
    and attempt.started == run.started
    and attempt.readings == run.readings + last
    and attempt.outcome == outcome
    and after.bench
      == (if run.step.power == :unpowered { :idle } else { :awaiting_power_off(attempt) })
}

// A bad reading fails the step, a good one in the last box passes it, and any other joins the run.
// But a good one that's overdue interrupts its soak, and isn't kept.
pub spec fn takes_reading(
  before: Sheet,
  after: Sheet,
  prompt: Prompt,
  value: Amount,
  now: Moment,
) -> Bool {
  :running(run) = before.bench else return false
  limits = before.limits(prompt.gauge)
  reading = Reading { prompt, value, limits, at: now }

  if value < limits.low or value > limits.high {
    ends_run(before, after, :bad_reading, [reading], now)
  } else if run.is_overdue(now) {
    ends_run(before, after, :interrupted(:reading_missed), [], now)
  } else if run.readings.size + 1 == run.step.prompts().size {
    ends_run(before, after, :passed, [reading], now) and after.has_passed(run.step)
  } else {
    after.log == before.log
      and after.bench is :running(next)
      and (next.step, next.started) == (run.step, run.started)
      and next.readings == run.readings + [reading]
  }
}

// Text that's an amount is taken as one, and OL fails a resistance check. Other text changes
// nothing, or else calls for power off. A number that won't go in the box calls for that just when
// it's bad and the power is on.
pub spec fn enters_reading(
  before: Sheet,
  after: Sheet,
  prompt: Prompt,
  typed: Str,
  now: Moment,
) -> Bool {
  if read_amount(typed) is some(value) { return takes_reading(before, after, prompt, value, now) }
  if prompt.gauge.unit == :ohms and is_over_range(typed) {
    seen = "{prompt.gauge.name} read “{typed.trim()}”, over the meter's range"
    return ends_run(before, after, :fault(seen), [], now)
  }

  if is_bad_under_power(before, prompt, typed) { return calls_for_power_off(before, after, now) }
  identical(after, before)
    or (Exact.read(typed) is none and calls_for_power_off(before, after, now))
}

pub spec fn is_bad_under_power(sheet: Sheet, prompt: Prompt, typed: Str) -> Bool {
  sheet.bench is :running(run)
    and run.step.power != :unpowered
    and Exact.read(typed) is some(number)
    and is_outside(number, sheet.limits(prompt.gauge))
}

// A failed try is logged, and given as the reason to switch off. An interruption won't do, since it
// leaves no warning.
pub spec fn calls_for_power_off(before: Sheet, after: Sheet, now: Moment) -> Bool {
  after.bench is :awaiting_power_off(attempt)
    and attempt.outcome is :bad_reading | :fault(_)
    and after.log == before.log + [Entry { at: now, event: :attempt(attempt) }]
}

// That gauge's limits change and no other's, and the log gets both the old ones and the new.
pub spec fn changes_limits(
  before: Sheet,
  after: Sheet,
  gauge: Gauge,
  to: Limits,
  now: Moment,
) -> Bool {
  from = before.limits(gauge)
  if from == to { return identical(after, before) }

  writes(before, after, :new_limits(gauge, from, to), now) and every other: Gauge {
    after.limits(other) == (if other.name == gauge.name { to } else { before.limits(other) })
  }
}
