// A sheet is one machine's plan, its log, and what's happening on the bench. Every change goes
// through the methods here, and one that's refused changes nothing.
import json { Json }
import ./accession { Accession }
import ./bounds { objection_to }
import ./effects {
  are_in_bounds, calls_for_power_off, changes_limits, ends_run, enters_reading, is_bad_under_power,
  owes_go_ahead, takes_reading, was_just_interrupted, worked_on, writes, writes_late_fault,
  writes_repair,
}
import ./gauge { Amount, Gauge, Limits }
import ./log {
  Attempt, Entry, Interruption, Reading, Work, has_passed, awaits_go_ahead, is_unmended, stands,
  unmended_failures, was_replaced,
}
import ./plan { Plan, Power, Prompt, Step }
import ./refusal { Refusal }
import ./run { Pace, Run, is_on_time }
import ./typing { make_out }

// However a powered step ends, nothing more can be done until the supply is said to be off.
pub type Bench = idle | running(Run) | awaiting_power_off(Attempt)

pub type Sheet {
  // Only the three sheets that the page starts with can be without a number.
  pub readonly accession: Accession? = none,
  pub readonly plan: Plan,
  pub readonly pace: Pace,
  pub readonly log: List<Entry> = [],
  pub readonly bench: Bench = :idle,
  edited_limits: Map<Text, Limits> = Map(),
}
  claim if @bench is :running(run) { run.pace == @pace and is_cleared(@plan, @log, run.step) }
  // A run has its own copy of its step, which has to be the plan's, with none of its needs left
  // out.
  claim if @bench is :running(run) { @plan.steps.has(run.step) }
  // A reading that's outside today's limits is never part of a pass that still counts.
  // allow(slow-guard): A log is written by hand, so it has a few hundred entries at most.
  claim every i, entry in @log {
    every step in @plan.steps {
      if entry.event is :attempt(attempt) and stands(@log, i, step) {
        are_within(attempt.readings, @edited_limits)
      }
    }
  }
  claim if @bench is :running(run) { are_within(run.readings, @edited_limits) }
  // The log only grows, so a struck entry is never lost or altered.
  claim every method {
    @log.size >= (old @log).size and every i, entry in old @log { @log[i] == entry }
  }
  claim every method { @plan == old @plan and @pace == old @pace }
  claim every method { @accession == old @accession }
  claim every method except [set_limits] { identical(@edited_limits, old @edited_limits) }
  // A powered step never ends without a call for power off, and nothing is written during the call.
  claim every method {
    if old @bench is :running(was) and was.step.is_powered() { @bench is not :idle }
  }
  claim every method except [confirm_power_off] {
    if old @bench is :awaiting_power_off(_) { identical(self, old self) }
  }
  // What has failed under power is never powered again without a later go-ahead. This is said of
  // each change and not of the sheet, since an old save may be partway through such a retry.
  claim every method {
    if @bench is :running(run) and not (old @bench is :running(was) and was.step == run.step) {
      not owes_go_ahead(self, run.step.power)
    }
  }

pub Sheet is Json

// All that `step` needs has passed since the last repair of any part that it relies on.
fn is_cleared(plan: Plan, log: [Entry], step: Step) -> Bool {
  plan.steps.all(other => not step.needs.has(other.number) or has_passed(log, other))
}

fn are_within(readings: [Reading], edited_limits: Map<Text, Limits>) -> Bool {
  readings.all(reading => {
    gauge = reading.prompt.gauge
    (edited_limits.get(gauge.name) else gauge.usual_limits).allow(reading.value)
  })
}

pub fn Sheet.new(plan: Plan) -> Sheet { Sheet { plan, pace: :real } }

pub fn Sheet.numbered(self, accession: Accession?) -> Sheet {
  claim result.accession == accession and identical(result.edited_limits, @edited_limits)
  claim (result.plan, result.pace, result.log, result.bench) == (@plan, @pace, @log, @bench)

  Sheet { ..self, accession }
}

pub fn Sheet.can_be_filed(self) -> Bool {
  @accession is not none and @pace == :real and @bench is :idle
}

pub fn Sheet.practice_copy(self) -> Sheet { Sheet { ..self, pace: :practice, bench: :idle } }

// A saved sheet's plan may have been mended since. One that's been written on keeps its own steps,
// which its log refers to, and one that's busy waits until the power is off.
pub fn Sheet.updated(self, current: Plan) -> Sheet {
  claim result.log == @log and result.bench == @bench and result.pace == @pace
  claim identical(result.edited_limits, @edited_limits) and result.accession == @accession
  claim if @bench is :idle {
    result.plan == (if @log.is_empty() { current } else { @plan.as_strict_as(current) })
  }

  // It never makes a pass, or brings one back.
  claim every step in result.plan.steps {
    if result.has_passed(step) {
      @plan.steps.any(it => it.number == step.number and @has_passed(it))
    }
  }

  if @bench is not :idle { return self }
  if @log.is_empty() { return Sheet { ..self, plan: current } }
  Sheet { ..self, plan: @plan.as_strict_as(current) }
}

pub fn Sheet.has_passed(self, step: Step) -> Bool { has_passed(@log, step) }

pub fn Sheet.passed_count(self) -> Int { @plan.steps.count(step => @has_passed(step)) }

pub fn Sheet.is_finished(self) -> Bool { @plan.steps.all(step => @has_passed(step)) }

pub fn Sheet.next_step(self) -> Step? { @plan.steps.first_where(step => not @has_passed(step)) }

// The steps that still have to pass before `step` opens.
pub fn Sheet.blockers(self, step: Step) -> List<Step> {
  claim result.is_empty() == is_cleared(@plan, @log, step)

  @plan.steps.filter(other => step.needs.has(other.number) and not @has_passed(other))
}

// Whether she has to say why it's safe to go on before this power is applied again.
pub fn Sheet.needs_go_ahead(self, power: Power) -> Bool {
  claim result == owes_go_ahead(self, power)

  power != :unpowered
    and @plan.steps.any(step => step.power == power and awaits_go_ahead(@log, step))
}

pub fn Sheet.has_unmended_failure(self) -> Bool {
  claim result == any step in @plan.steps {
    any i in 0..@log.size { is_unmended(@log, i, step) }
  }

  @plan.steps.any(step => not unmended_failures(@log, step).is_empty())
}

pub fn Sheet.limits(self, gauge: Gauge) -> Limits {
  @edited_limits.get(gauge.name) else gauge.usual_limits
}

pub fn Sheet.run(self) -> Run? {
  if @bench is :running(run) { run } else { none }
}

pub fn Sheet.begin(edit self, step: Step, now: Moment) {
  claim succeeds
    == old (@bench is :idle
      and @plan.steps.has(step)
      and not @has_passed(step)
      and is_cleared(@plan, @log, step)
      and not owes_go_ahead(self, step.power))
  claim if fails { identical(self, old self) }

  claim @log == old @log

  // Nothing carries over from an earlier try, so an interrupted soak starts over.
  claim if succeeds {
    @bench is :running(run) and run.step == step and run.started == now and run.readings.is_empty()
  }

  if @bench is not :idle { fail Refusal.busy }
  if not @plan.steps.has(step) { fail Refusal.not_on_sheet }
  if @has_passed(step) { fail Refusal.already_passed }
  if not @blockers(step).is_empty() { fail Refusal.locked }
  if @needs_go_ahead(step.power) { fail Refusal.no_go_ahead }
  @bench = :running(Run(step, @pace, now))
}

// The caller names the prompt that it's answering, so a reading sent twice can't fill two boxes.
pub fn Sheet.take_reading(edit self, prompt: Prompt, value: Amount, now: Moment) {
  claim succeeds
    == (old @bench is :running(was) and was.next_prompt() == prompt and not was.is_waiting(now))
  claim if fails { identical(self, old self) }
  claim if succeeds { takes_reading(old self, self, prompt, value, now) }

  // A bad reading ends the step at once, without a pass, and calls for power off if it was on.
  claim if succeeds and old @bench is :running(was) and not @limits(prompt.gauge).allow(value) {
    @log.last() is some(entry)
      and not entry.is_pass_of(was.step)
      and (if was.step.is_powered() { @bench is :awaiting_power_off(_) } else { @bench is :idle })
  }

  claim if old @bench is :running(was) {
    every i in (old @log).size..@log.size {
      if @log[i].event is :attempt(attempt) and attempt.outcome is :passed {
        is_earned(attempt, was)
      }
    }
  }

  var run = @run_asking_for(prompt, now)
  limits = @limits(prompt.gauge)
  if limits.allow(value) and run.is_overdue(now) { return @interrupt(:reading_missed, now) }
  match run.add(prompt, value, limits, now) {
    some(attempt) => @finish(run.step, attempt, now)
    none => @bench = :running(run)
  }
}

// Text that's neither an amount nor plainly a failure is handed back to be typed again.
pub fn Sheet.enter_reading(edit self, prompt: Prompt, typed: Str, now: Moment) {
  spec is_asked =
    old @bench is :running(was) and was.next_prompt() == prompt and not was.is_waiting(now)
  claim if fails { identical(self, old self) } else { is_asked }
  claim if is_asked { enters_reading(old self, self, prompt, typed, now) }
  claim succeeds == (not identical(self, old self))

  // The harm, from the typed text on: a machine is left on after a number that's out of limits.
  claim if is_asked and is_bad_under_power(old self, prompt, typed) {
    calls_for_power_off(old self, self, now)
  }

  run = @run_asking_for(prompt, now)
  match make_out(typed, prompt.gauge, @limits(prompt.gauge), run.step.is_powered()) {
    some(:amount(value)) => @take_reading(prompt, value, now)
    some(:fault(seen)) => @report_fault(seen, now)
    none => fail Refusal.unreadable
  }
}

fn Sheet.run_asking_for(self, prompt: Prompt, now: Moment) -> Run {
  run = @run() else fail Refusal.not_asked
  if run.next_prompt() != prompt or run.is_waiting(now) { fail Refusal.not_asked }
  run
}

// Every box has a good reading, and in a real soak each was taken on time.
spec fn is_earned(pass: Attempt, run: Run) -> Bool {
  pass.readings.size == run.step.prompts().size and every i, reading in pass.readings {
    reading.prompt == run.step.prompts()[i]
      and reading.is_good()
      and (if run.step.is_soak() and run.pace == :real { is_on_time(reading, run.started) })
  }
}

// Passes a step that has only a checklist.
pub fn Sheet.sign_off(edit self, now: Moment) {
  claim succeeds == (old @bench is :running(was) and was.step.gauges.is_empty())
  claim if fails { identical(self, old self) } else { ends_run(old self, self, :passed, [], now) }
  claim if succeeds and old @bench is :running(was) { @has_passed(was.step) }

  run = @run() else fail Refusal.not_asked
  if not run.step.gauges.is_empty() { fail Refusal.not_asked }
  @finish(run.step, run.ended(:passed), now)
}

pub fn Sheet.report_fault(edit self, seen: Str, now: Moment) {
  claim succeeds == (old @bench is :running(_))
  claim if fails { identical(self, old self) }
  claim if succeeds { ends_run(old self, self, :fault(seen), [], now) }
  claim every step: Step { @has_passed(step) == old @has_passed(step) }

  run = @run() else fail Refusal.not_asked
  @finish(run.step, run.ended(:fault(seen)), now)
}

pub fn Sheet.interrupt(edit self, why: Interruption, now: Moment) {
  claim if old @bench is :running(_) { ends_run(old self, self, :interrupted(why), [], now) }
  claim if old @bench is not :running(_) { identical(self, old self) }
  claim @bench is not :running(_)
  claim every step: Step { @has_passed(step) == old @has_passed(step) }

  run = @run() else return
  @finish(run.step, run.ended(:interrupted(why)), now)
}

fn Sheet.finish(edit self, step: Step, attempt: Attempt, now: Moment) {
  proved require @bench is :running(run) and run.step == step
  proved require if attempt.outcome is :passed { are_within(attempt.readings, @edited_limits) }

  @bench = if step.is_powered() { :awaiting_power_off(attempt) } else { :idle }
  @log.push(Entry { at: now, event: :attempt(attempt) })
}

pub fn Sheet.confirm_power_off(edit self) {
  claim @bench == (if old @bench is :awaiting_power_off(_) { :idle } else { old @bench })
  claim @log == old @log

  if @bench is :awaiting_power_off(_) { @bench = :idle }
}

// The powered try that was interrupted, once the power is off and until anything else is written.
pub fn Sheet.interrupted_try(self) -> Attempt? {
  claim every step in @plan.steps {
    (result?.step == step.number) == was_just_interrupted(self, step)
  }

  some(:attempt(attempt)) = @log.last()?.event else return none
  had_power = @plan.steps.any(step => step.number == attempt.step and step.is_powered())
  if had_power and @bench is :idle and attempt.outcome is :interrupted(_) { attempt } else { none }
}

// Records what was wrong in that try. The log only grows, so the failure is an entry of its own.
pub fn Sheet.report_late_fault(edit self, seen: Str, now: Moment) {
  claim succeeds
    == (not seen.is_blank() and any step in @plan.steps { was_just_interrupted(old self, step) })
  claim if fails { identical(self, old self) } else { writes_late_fault(old self, self, seen, now) }
  claim every step: Step { @has_passed(step) == old @has_passed(step) }

  // The harm: she has said what was wrong, and the next person can switch on with no go-ahead.
  claim every step in @plan.steps {
    if succeeds and was_just_interrupted(old self, step) { owes_go_ahead(self, step.power) }
  }

  if @bench is not :idle { fail Refusal.busy }
  interrupted = @interrupted_try() else fail Refusal.not_asked
  if seen.is_blank() { fail Refusal.no_fault }
  failure = Attempt { ..interrupted, readings: [], outcome: :fault(seen.trim()) }
  @log.push(Entry { at: now, event: :attempt(failure) })
}

// Records why it's safe to go on after a failure under this power.
pub fn Sheet.go_ahead(edit self, power: Power, reason: Str, now: Moment) {
  claim succeeds == old (@bench is :idle and owes_go_ahead(self, power) and not reason.is_blank())
  claim if fails { identical(self, old self) } else { not owes_go_ahead(self, power) }
  claim if succeeds { writes(old self, self, :go_ahead(power, reason.trim()), now) }

  // It covers nothing else, mends no failure, and neither makes a pass nor strikes one.
  claim every other: Power {
    other == power or owes_go_ahead(self, other) == owes_go_ahead(old self, other)
  }

  claim every step: Step {
    every i in 0..(old @log).size { is_unmended(@log, i, step) == is_unmended(old @log, i, step) }
  }

  claim every step: Step { @has_passed(step) == old @has_passed(step) }

  if @bench is not :idle { fail Refusal.busy }
  if not @needs_go_ahead(power) { fail Refusal.not_asked }
  if reason.is_blank() { fail Refusal.no_reason }
  @log.push(Entry { at: now, event: :go_ahead(power, reason.trim()) })
}

pub fn Sheet.mark_repair(edit self, work: Work, label: Str, reason: Str, now: Moment) {
  claim succeeds
    == (old @bench is :idle and @plan.part(label) is not none and not reason.is_blank())
  claim if fails { identical(self, old self) }
  claim if succeeds { writes_repair(old self, self, work, label, reason, now) }

  // The harm: the record says that a part is gone when it's still on the board.
  claim every other: Text {
    was_replaced(@log, other)
      == (was_replaced(old @log, other) or (succeeds and work == :replaced and other == label))
  }

  // The part that failed is still there after other work, so its failure still counts.
  claim if work != :replaced {
    every step: Step {
      every i in 0..(old @log).size { is_unmended(@log, i, step) == is_unmended(old @log, i, step) }
    }
  }

  // Whatever its kind, it strikes out every pass that relied on the part, and no other.
  claim if succeeds {
    every step in @plan.steps {
      @has_passed(step) == (old @has_passed(step) and not step.relies_on.has(label))
    }
  }

  if @bench is not :idle { fail Refusal.busy }
  if @plan.part(label) is none { fail Refusal.not_on_sheet }
  if reason.is_blank() { fail Refusal.no_reason }
  @log.push(Entry { at: now, event: work.on(label, reason.trim()) })
}

// Strikes out a pass by hand, as when a reading was mistyped.
pub fn Sheet.withdraw(edit self, step: Step, reason: Str, now: Moment) {
  claim succeeds == old (@bench is :idle and @has_passed(step) and not reason.is_blank())
  claim if fails { identical(self, old self) } else { not @has_passed(step) }
  claim if succeeds {
    writes(old self, self, :withdrawal(step.number, reason.trim()), now)
  }

  // It also strikes out any check of that step's handiwork, and no other pass.
  claim every other in @plan.steps {
    if succeeds and other.number != step.number {
      @has_passed(other) == (old @has_passed(other) and not other.verifies.has(step.number))
    }
  }

  if @bench is not :idle { fail Refusal.busy }
  if not @has_passed(step) { fail Refusal.not_passed }
  if reason.is_blank() { fail Refusal.no_reason }
  @log.push(Entry { at: now, event: :withdrawal(step.number, reason.trim()) })
}

pub fn Sheet.set_limits(edit self, gauge: Gauge, limits: Limits, now: Moment) {
  claim succeeds == (old @bench is :idle and are_in_bounds(gauge, limits))
  claim if fails { identical(self, old self) } else { @limits(gauge) == limits }
  claim if succeeds { changes_limits(old self, self, gauge, limits, now) }

  // The harm: new limits take a short, or a dead or reversed rail, as good.
  claim every value: Amount {
    if succeeds and @limits(gauge).allow(value) {
      (if gauge.unit == :ohms { value >= 5 })
        and (if gauge.unit == :volts and gauge.usual_limits.low > 0 { value > 0 })
        and (if gauge.unit == :volts and gauge.usual_limits.high < 0 { value < 0 })
    }
  }

  // A pass is struck only if one of its readings breaks the new limits.
  claim every step in @plan.steps {
    every i, entry in old @log {
      if stands(old @log, i, step) and not @has_passed(step) and entry.event is :attempt(pass) {
        pass.readings.any(it => it.prompt.gauge.name == gauge.name and not limits.allow(it.value))
      }
    }
  }

  // Widening a limit never turns a failure into a pass, or brings back one that was struck.
  claim every step in @plan.steps {
    if @has_passed(step) { old @has_passed(step) }
  }

  if @bench is not :idle { fail Refusal.busy }
  if objection_to(gauge, limits) is some(refusal) { fail refusal }
  if limits == @limits(gauge) { return }
  @log.push(Entry { at: now, event: :new_limits(gauge, @limits(gauge), limits) })
  @edited_limits[gauge.name] = limits
}

// This is the harm that the sheet exists to prevent, stated from the log alone. While a step is
// running, no part that its needs rely on has been worked on without those checks passing since.
pub proof fn no_power_on_an_unchecked_repair(sheet: Sheet, needed: Step, repair: Int) {
  require sheet.bench is :running(run) and run.step.needs.has(needed.number)
  require sheet.plan.steps.has(needed) and 0 <= repair < sheet.log.size
  require worked_on(sheet.log[repair].event) is some(part) and needed.relies_on.has(part)
  claim any later in repair + 1..sheet.log.size {
    sheet.log[later].event is :attempt(it) and it.step == needed.number and it.outcome is :passed
  }
}

// No need is passed over: each one names a step of the plan, and that step's pass stands.
pub proof fn every_need_has_passed(sheet: Sheet, number: Text) {
  require sheet.bench is :running(run) and run.step.needs.has(number)
  claim sheet.plan.step(number) is some(needed) and sheet.has_passed(needed)
}

// A sheet is never called finished while a check is older than work on a part that it relies on.
pub proof fn no_finish_on_an_unchecked_repair(sheet: Sheet, step: Step, repair: Int) {
  require sheet.is_finished() and sheet.plan.steps.has(step) and 0 <= repair < sheet.log.size
  require worked_on(sheet.log[repair].event) is some(part) and step.relies_on.has(part)
  claim any later in repair + 1..sheet.log.size {
    sheet.log[later].event is :attempt(it) and it.step == step.number and it.outcome is :passed
  }
}
