// A plan is the blank form for one machine: its board, and the steps that wake it.
import json { Json }
import ./gauge { Gauge }

pub type Shape = chip | capacitor | battery | regulator | crystal | connector | coil | lead

// A rectangle on the board diagram.
pub data Place { x: Int, y: Int, width: Int, height: Int }

// `label` is what's printed beside the part on the board, such as "C3".
pub data Part { key label: Text, name: Text, shape: Shape, place: Place }

pub fn Part.new(label: Str, name: Str, shape: Shape, at: (Int, Int), size: (Int, Int)) -> Part {
  Part { label, name, shape, place: Place { x: at.0, y: at.1, width: size.0, height: size.1 } }
}

pub table Section | number: Int | title: Str               | short_title: Str {
  inspection      | 1           | "Inspect for leaks"      | "Inspect"
  shorts          | 2           | "Check for shorts"       | "Shorts"
  supply          | 3           | "Prove the bench supply" | "Supply"
  chips           | 4           | "Reseat the chips"       | "Reseat"
  first_power     | 5           | "First power"            | "Power"
  soak            | 6           | "Soak and wake"          | "Wake"
}

// Where the bench supply is connected during a step.
pub type Power = unpowered | dummy_load | board

// One box to fill in: a gauge to read, so many minutes after switching on.
pub data Prompt { gauge: Gauge, minute: u8 }

pub data Step {
  key number: Text,
  section: Section,
  title: Text,
  instructions: Text,
  power: Power = :unpowered,
  // The numbers of the steps that have to pass first.
  needs: List<Text> = [],
  // The labels of the parts that a pass vouches for.
  relies_on: List<Text> = [],
  // The numbers of the steps whose handiwork it checks. If one is withdrawn, this is repeated too.
  verifies: List<Text> = [],
  // A step either has things to see to, or gauges to read at each of `minutes`.
  checklist: List<Text> = [],
  gauges: List<Gauge> = [],
  minutes: List<u8> = [0],
}

pub fn Step.is_powered(self) -> Bool { @power != :unpowered }

pub fn Step.is_soak(self) -> Bool { @minutes.size > 1 }

pub fn Step.length_in_minutes(self) -> Int { @minutes.last() else 0 }

pub fn Step.prompts(self) -> List<Prompt> {
  // There's a box for every gauge at every one of the times.
  claim every minute in @minutes {
    every gauge in @gauges { result.has(Prompt { gauge, minute }) }
  }

  @minutes.flat_map(minute => @gauges.map(gauge => Prompt { gauge, minute }))
}

pub type Plan {
  pub readonly name: Text,
  pub readonly summary: Text,
  pub readonly parts: List<Part>,
  pub readonly steps: List<Step>,
}
  // The log knows a step only by its number, so two that shared one would share their passes.
  claim has_distinct_numbers(@steps)
  // A need that named no step would hold nothing up, and one that named a later step could leave
  // both waiting for ever.
  claim needs_only_earlier_steps(@steps)
  claim lists_indirect_needs(@steps)
  // A part that isn't on the board can't be marked, so nothing could undo a pass that relied on it.
  claim relies_only_on(@parts, @steps)

pub Plan is Json

fn has_distinct_numbers(steps: [Step]) -> Bool {
  every i, step in steps { steps[..i].all(earlier => earlier.number != step.number) }
}

fn needs_only_earlier_steps(steps: [Step]) -> Bool {
  every i, step in steps {
    step.needs.all(number => steps[..i].any(earlier => earlier.number == number))
  }
}

fn relies_only_on(parts: [Part], steps: [Step]) -> Bool {
  steps.all(step => step.relies_on.all(label => parts.any(part => part.label == label)))
}

// Whether each step also needs whatever the steps that it needs do, however long the chain.
fn lists_indirect_needs(steps: [Step]) -> Bool {
  steps.all(step => steps.all(other => {
    not step.needs.has(other.number) or other.needs.all(number => step.needs.has(number))
  }))
}

// Each of `steps` only has to name the earlier ones that it needs directly.
pub fn Plan.new(name: Str, summary: Str, parts: List<Part>, steps: List<Step>) -> Plan {
  require has_distinct_numbers(steps) and needs_only_earlier_steps(steps)
  require relies_only_on(parts, steps)

  claim result.steps.size == steps.size
  claim every i, step in steps { only_adds_needs(step, result.steps[i]) }

  var completed = List<Step>()
  for done, step in steps {
    invariant completed.size == done
    invariant every i in 0..done { only_adds_needs(steps[i], completed[i]) }

    completed.push(Step { ..step, needs: all_needs(step, completed) })
  }

  if not lists_indirect_needs(completed) { panic("an indirect need was left out") }
  Plan { name, summary, parts, steps: completed }
}

spec fn only_adds_needs(given: Step, kept: Step) -> Bool {
  kept == Step { ..given, needs: kept.needs } and given.needs.all(number => kept.needs.has(number))
}

// What `step` needs and what those steps need, in the plan's order.
fn all_needs(step: Step, earlier: [Step]) -> List<Text> {
  claim every other in earlier {
    if step.needs.has(other.number) { result.has(other.number) }
  }

  claim every number in result { earlier.any(other => other.number == number) }

  direct = earlier.filter(other => step.needs.has(other.number))
  earlier
    .map(other => other.number)
    .filter(number => step.needs.has(number) or direct.any(it => it.needs.has(number)))
}

// This plan, with each step also undone by whatever undoes it in `current`, and reading whatever it
// reads there. Nothing is taken away, since that could bring back a struck pass.
pub fn Plan.as_strict_as(self, current: Plan) -> Plan {
  claim result.steps.size == @steps.size
  claim every i, step in @steps { is_tightened(step, result.steps[i], self, current) }

  Plan { ..self, steps: @steps.map(step => @tightened(step, current)) }
}

fn Plan.tightened(self, step: Step, current: Plan) -> Step {
  claim is_tightened(step, result, self, current)

  newer = current.step(step.number) else return step
  parts =
    newer.relies_on.filter(label => @part(label) is not none and not step.relies_on.has(label))
  numbers = newer.verifies.filter(number => not step.verifies.has(number))
  gauges = newer.gauges.filter(gauge => not step.gauges.any(it => it.name == gauge.name))
  Step {
    ..step,
    relies_on: step.relies_on + parts,
    verifies: step.verifies + numbers,
    gauges: step.gauges + gauges,
    // The old instructions wouldn't mention a new gauge.
    instructions: if gauges.is_empty() { step.instructions } else { newer.instructions },
  }
}

spec fn is_tightened(before: Step, after: Step, saved: Plan, current: Plan) -> Bool {
  newer = current.step(before.number) else return after == before
  Step { relies_on, verifies, gauges, instructions, .. } = after

  after == Step { ..before, relies_on, verifies, gauges, instructions }
    and before.gauges.is_prefix_of(gauges)
    and newer.gauges.all(gauge => gauges.any(it => it.name == gauge.name))
    and gauges.all(gauge => before.gauges.has(gauge) or newer.gauges.has(gauge))
    and instructions
      == (if gauges.size == before.gauges.size { before } else { newer }).instructions
    and every name: Text {
      is_new_part = newer.relies_on.has(name) and saved.part(name) is not none
      after.relies_on.has(name) == (before.relies_on.has(name) or is_new_part)
        and after.verifies.has(name) == (before.verifies.has(name) or newer.verifies.has(name))
    }
}

pub fn Plan.step(self, number: Str) -> Step? { @steps.first_where(step => step.number == number) }

pub fn Plan.part(self, label: Str) -> Part? { @parts.first_where(part => part.label == label) }

// Each gauge is listed once, in the order that they're first read.
pub fn Plan.gauges(self) -> List<Gauge> {
  Map.of(@steps.flat_map(step => step.gauges), gauge => (gauge.name, gauge)).values()
}
