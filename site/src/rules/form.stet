// Lays a sheet out as a paper form: the plan's numbered sections, and then one more for each
// repair.
import ./effects { worked_on }
import ./gauge { Gauge, Limits }
import ./log { Attempt, Entry, go_ahead_for, has_passed, struck_by, unmended_failures }
import ./plan { Section, Step }
import ./sheet { Sheet }

pub table Status | label: Str {
  locked         | "Locked"
  open           | "Open"
  running        | "Under way"
  failed         | "Failed"
  passed         | "Passed"
  struck         | "Struck out"
}

// `go_ahead` is the one that was given after it failed, if any.
pub data Try { at: Moment, attempt: Attempt, go_ahead: Entry? }

spec fn Try.entry(self) -> Entry { Entry { at: @at, event: :attempt(@attempt) } }

// A line collects the tries at a step until its pass is struck. A new line then takes over.
pub data Line {
  key number: Text,
  step: Step,
  tries: List<Try>,
  struck_by: Entry?,
  status: Status,
  // The failed tries that no pass or new part has mended, which the card warns of.
  failures: List<Attempt> = [],
}

// The parts to look at first, for every bad reading that's still unmended.
pub fn Line.suspects(self) -> List<Text> {
  var labels = List<Text>()
  for reading in @failures.flat_map(failure => failure.readings) {
    if reading.is_good() { continue }
    labels.append(reading.prompt.gauge.suspects.filter(label => not labels.has(label)))
  }

  labels
}

pub type Origin = planned(Section) | added_by(Entry)

pub data Block { key number: Int, origin: Origin, lines: List<Line> }

pub data Form { blocks: List<Block> }

pub fn Form.new(sheet: Sheet) -> Form {
  // Every repair gets a section, which lists the passes that it undid.
  claim every index, entry in sheet.log {
    if worked_on(entry.event) is not none {
      result.blocks.any(block => is_added_for(block, sheet, index))
    }
  }

  var blocks = Section.all.map(section => planned_block(sheet, section))
  for index, entry in sheet.log {
    invariant every done in 0..index {
      if sheet.log[done].event.is_repair() { blocks.any(it => is_added_for(it, sheet, done)) }
    }

    if entry.event is :attempt(_) | :go_ahead(_, _) { continue }
    block = added_block(sheet, index, blocks.size + 1)
    if entry.event.is_repair() or not block.lines.is_empty() { blocks.push(block) }
  }

  Form { blocks }
}

spec fn is_added_for(block: Block, sheet: Sheet, index: Int) -> Bool {
  require 0 <= index < sheet.log.size

  block.origin == :added_by(sheet.log[index])
    and block.lines.map(line => line.step) == undone_at(sheet, index)
}

fn planned_block(sheet: Sheet, section: Section) -> Block {
  steps = sheet.plan.steps.filter(step => step.section == section)
  lines = steps.map(step => line_from(sheet, 0, step, step.number))
  Block { number: section.number, origin: :planned(section), lines }
}

fn added_block(sheet: Sheet, index: Int, number: Int) -> Block {
  require 0 <= index < sheet.log.size
  claim result.lines.map(line => line.step) == undone_at(sheet, index)

  var lines = List<Line>()
  for i, step in undone_at(sheet, index) {
    lines.push(line_from(sheet, index, step, "{number}.{i + 1}"))
  }

  Block { number, origin: :added_by(sheet.log[index]), lines }
}

// The steps that had passed until the entry at `index` was written.
fn undone_at(sheet: Sheet, index: Int) -> List<Step> {
  require 0 <= index < sheet.log.size

  (before, after) = (sheet.log[..index], sheet.log[..index + 1])
  sheet.plan.steps.filter(step => has_passed(before, step) and not has_passed(after, step))
}

// The steps whose passes would be struck if this part were repaired now.
pub fn at_stake(sheet: Sheet, label: Str) -> List<Step> {
  sheet.plan.steps.filter(step => sheet.has_passed(step) and step.relies_on.has(label))
}

// The steps whose passes would be struck if these gauges were given these limits now.
pub fn struck_by_limits(sheet: Sheet, changes: [(Gauge, Limits)]) -> List<Step> {
  last = sheet.log.last() else return []
  after = sheet.log + changes.map(((gauge, to)) => Entry {
    at: last.at,
    event: :new_limits(gauge, sheet.limits(gauge), to),
  })

  sheet.plan.steps.filter(step => sheet.has_passed(step) and not has_passed(after, step))
}

// A repair's section has just the checks that had passed and relied on the part.
pub proof fn repair_appends_just_those_checks(sheet: Sheet, index: Int, label: Text, step: Step) {
  require 0 <= index < sheet.log.size and sheet.plan.steps.has(step)
  require worked_on(sheet.log[index].event) is some(part) and part == label
  claim undone_at(sheet, index).has(step)
    == (has_passed(sheet.log[..index], step) and step.relies_on.has(label))
}

fn line_from(sheet: Sheet, start: Size, step: Step, number: Str) -> Line {
  claim result.step == step
  claim if result.status == :passed { sheet.has_passed(step) }

  // A struck line still has its pass, and its reason is an entry that really undid that pass.
  claim if result.status == :struck {
    result.tries.last() is some(pass)
      and result.struck_by is some(reason)
      and sheet.log.has(pass.entry())
      and pass.entry().is_pass_of(step)
      and sheet.log.has(reason)
      and reason.undoes(pass.entry(), step)
  }

  // A line that has yet to pass carries every unmended failure, and is never stamped Open over one.
  claim if result.status is not (:passed | :struck) {
    result.failures == unmended_failures(sheet.log, step)
  }

  claim if result.status is :open | :failed {
    (result.status == :open) == result.failures.is_empty()
  }

  var tries = List<Try>()
  for index in start..sheet.log.size {
    entry = sheet.log[index]
    :attempt(attempt) = entry.event else continue
    if attempt.step != step.number { continue }
    tries.push(Try { at: entry.at, attempt, go_ahead: go_ahead_for(sheet.log, index, step) })
    if attempt.outcome is :passed {
      strike = struck_by(sheet.log, index, step).map(later => sheet.log[later])
      status: Status = if strike is none { :passed } else { :struck }
      return Line { number, step, tries, struck_by: strike, status }
    }
  }

  failures = unmended_failures(sheet.log, step)
  status = status_before_pass(sheet, step, failures)
  Line { number, step, tries, struck_by: none, status, failures }
}

fn status_before_pass(sheet: Sheet, step: Step, failures: [Attempt]) -> Status {
  if sheet.run()?.step.number == step.number { return :running }
  if not sheet.blockers(step).is_empty() { return :locked }
  if failures.is_empty() { :open } else { :failed }
}

pub fn Form.lines(self) -> List<Line> { @blocks.flat_map(block => block.lines) }

// The lines whose failures the card for `line` warns of: its own, and any other that powers the
// same thing.
pub fn Form.warnings(self, line: Line) -> List<Line> {
  if line.status is :passed | :struck { return [] }
  @lines().filter(other => {
    is_same_thing = line.step.is_powered() and other.step.power == line.step.power
    not other.failures.is_empty() and (is_same_thing or other.number == line.number)
  })
}

// The entry that last struck out a pass of `step`.
pub fn Form.last_strike(self, step: Step) -> Entry? {
  @lines().filter(line => line.step.number == step.number).filter_map(line => line.struck_by).last()
}

// The one line of `step` that isn't struck.
pub fn Form.line_of(self, step: Step) -> Line {
  for block in reverse @blocks {
    if block.lines.first_where(it => it.step.number == step.number) is some(line) { return line }
  }

  panic("every step of the plan has a line")
}
