// The log is all that has been done to a machine, oldest first. Nothing in it is ever marked as
// struck. That's worked out from the entries that follow, and by their order and not their times,
// so a wrong clock can't bring a pass back.
import json { Json }
import ./gauge { Amount, Gauge, Limits }
import ./plan { Power, Prompt, Step }

// `limits` are those that applied when it was taken.
pub data Reading { prompt: Prompt, value: Amount, limits: Limits, at: Moment }

pub fn Reading.is_good(self) -> Bool { @limits.allow(@value) }

pub type Interruption = stopped | reading_missed | page_reopened

pub type Outcome = passed | bad_reading | fault(seen: Text) | interrupted(Interruption)

pub data Attempt { step: Text, started: Moment, readings: List<Reading>, outcome: Outcome }

pub fn Attempt.has_failed(self) -> Bool { @outcome is :bad_reading | :fault(_) }

// The kinds of repair.
pub table Work | label: Str   | verb: Str {
  replaced     | "Replaced"   | "Replace"
  cleaned      | "Cleaned"    | "Clean"
  resoldered   | "Resoldered" | "Resolder"
}

// Each kind of repair has its own case, so an older build can't take one for another.
pub type Event =
  | attempt(Attempt)
  | replacement(part: Text, reason: Text)
  | cleaning(part: Text, reason: Text)
  | resoldering(part: Text, reason: Text)
  | new_limits(gauge: Gauge, from: Limits, to: Limits)
  | withdrawal(step: Text, reason: Text)
  // Why it's safe to power something again. It covers all of that thing's failures so far.
  | go_ahead(power: Power, reason: Text)

// Replacing was once the only kind of repair, and is still saved under that name.
pub Event is Json { replacement as "repair" }

pub fn Work.on(self, part: Str, reason: Str) -> Event {
  match self {
    :replaced => :replacement(part, reason)
    :cleaned => :cleaning(part, reason)
    :resoldered => :resoldering(part, reason)
  }
}

// The part that was worked on, if this is a repair of any kind.
pub fn Event.repaired_part(self) -> Str? {
  match self {
    :replacement(part, _) | :cleaning(part, _) | :resoldering(part, _) => part
    :attempt(_) | :new_limits(_, _, _) | :withdrawal(_, _) | :go_ahead(_, _) => none
  }
}

pub fn Event.is_repair(self) -> Bool { @repaired_part() is not none }

pub data Entry is Json { at: Moment, event: Event }

pub fn Entry.is_pass_of(self, step: Step) -> Bool {
  @event is :attempt(attempt) and attempt.step == step.number and attempt.outcome is :passed
}

// Whether this entry strikes out `pass`, an earlier pass of `step`.
pub fn Entry.undoes(self, pass: Entry, step: Step) -> Bool {
  match @event {
    :attempt(_) | :go_ahead(_, _) => false
    :replacement(part, _) | :cleaning(part, _) | :resoldering(part, _) => step.relies_on.has(part)
    :new_limits(gauge, _, limits) => pass.has_reading_outside(gauge, limits)
    :withdrawal(number, _) => number == step.number or step.verifies.has(number)
  }
}

fn Entry.has_reading_outside(self, gauge: Gauge, limits: Limits) -> Bool {
  :attempt(attempt) = @event else return false
  attempt.readings.any(it => it.prompt.gauge.name == gauge.name and not limits.allow(it.value))
}

// Whether the entry at `index` is a pass of `step` that nothing has struck out.
pub fn stands(log: [Entry], index: Int, step: Step) -> Bool {
  require 0 <= index < log.size

  log[index].is_pass_of(step) and struck_by(log, index, step) is none
}

// The position of the first entry that undoes the pass at `index`.
pub fn struck_by(log: [Entry], index: Int, step: Step) -> Int? {
  require 0 <= index < log.size
  claim if result is some(found) {
    index < found < log.size and log[found].undoes(log[index], step)
  }

  claim every later in index + 1..(result else log.size) { not log[later].undoes(log[index], step) }

  for later in index + 1..log.size {
    if log[later].undoes(log[index], step) { return later }
  }

  none
}

pub fn has_passed(log: [Entry], step: Step) -> Bool {
  claim result == any index in 0..log.size {
    log[index].is_pass_of(step)
      and every later in index + 1..log.size { not log[later].undoes(log[index], step) }
  }

  for index in 0..log.size {
    if stands(log, index, step) { return true }
  }

  false
}

// The failed tries at `step` that nothing has mended, oldest first.
pub fn unmended_failures(log: [Entry], step: Step) -> List<Attempt> {
  claim every index, entry in log {
    if entry.event is :attempt(attempt) and is_unmended(log, index, step) { result.has(attempt) }
  }

  claim every attempt in result {
    any index, entry in log {
      entry.event == :attempt(attempt) and is_unmended(log, index, step)
    }
  }

  var failures = List<Attempt>()
  for index, entry in log {
    failure = entry.failure_of(step) else continue
    if not log[index + 1..].any(later => later.mends(failure, step)) { failures.push(failure) }
  }

  failures
}

// Only a pass, or a new part that may have been its cause, mends a failure. An interrupted try
// doesn't, and nor does cleaning or resoldering.
pub spec fn is_unmended(log: [Entry], index: Int, step: Step) -> Bool {
  require 0 <= index < log.size

  log[index].event is :attempt(attempt)
    and attempt.step == step.number
    and attempt.outcome is :bad_reading | :fault(_)
    and every later in index + 1..log.size {
      not log[later].is_pass_of(step)
        and not (log[later].event is :replacement(part, _) and is_cause(part, attempt, step))
    }
}

// A warning against switching on goes only with a part that the bad reading itself pointed to.
spec fn is_cause(part: Str, failure: Attempt, step: Step) -> Bool {
  step.relies_on.has(part)
    and (step.power == :unpowered or any reading in failure.readings {
      not reading.limits.allow(reading.value) and reading.prompt.gauge.suspects.has(part)
    })
}

// Whether a failure of `step` still counts, with no go-ahead since.
pub fn awaits_go_ahead(log: [Entry], step: Step) -> Bool {
  for index, entry in log {
    failure = entry.failure_of(step) else continue
    if not log[index + 1..].any(later => later.mends(failure, step) or later.covers(step)) {
      return true
    }
  }

  false
}

// The first go-ahead that was given while the failure at `index` counted.
pub fn go_ahead_for(log: [Entry], index: Int, step: Step) -> Entry? {
  require 0 <= index < log.size

  failure = try log[index].failure_of(step)
  for later in log[index + 1..] {
    if later.mends(failure, step) { return none }
    if later.covers(step) { return later }
  }

  none
}

fn Entry.covers(self, step: Step) -> Bool { @event is :go_ahead(power, _) and power == step.power }

fn Entry.mends(self, failure: Attempt, step: Step) -> Bool {
  :replacement(part, _) = @event else return @is_pass_of(step)
  is_suspect = failure.readings.any(it => not it.is_good() and it.prompt.gauge.suspects.has(part))
  step.relies_on.has(part) and (is_suspect or not step.is_powered())
}

fn Entry.failure_of(self, step: Step) -> Attempt? {
  :attempt(attempt) = @event else return none
  if attempt.step == step.number and attempt.has_failed() { attempt } else { none }
}

pub fn was_replaced(log: [Entry], label: Str) -> Bool {
  log.any(entry => entry.event is :replacement(part, _) and part == label)
}

pub fn was_repaired(log: [Entry], label: Str) -> Bool {
  log.any(entry => entry.event.repaired_part() is some(part) and part == label)
}
