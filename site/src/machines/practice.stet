// What the machines seem to do in practice. Each hides faults, which last until their parts are
// replaced.
import ../rules/log { was_replaced }
import ../rules/plan { Prompt, Step }
import ../rules/sheet { Sheet }

type Symptom =
  | shorts(gauge: Text)
  | drifts(gauge: Text, per_minute: F64)
  | shows(step: Text, sight: Text)

data Fault { machine: Text, part: Text, symptom: Symptom }

fn Fault.new(machine: Str, part: Str, symptom: Symptom) -> Fault {
  Fault { machine, part, symptom }
}

const faults: List<Fault> = [
  Fault("Pipit 16", "C2", :shorts("+5 V to ground")),
  Fault("Pipit 16", "VR1", :drifts("VR1 warmth", 2.0)),
  Fault("Marlowe 64", "C3", :drifts("+12 V rail", -0.04)),
  Fault("Marlowe 64", "U6", :drifts("U6 warmth", 1.1)),
  Fault("Marlowe 64", "U6", :drifts("Supply current", 6.0)),
  Fault("Halcyon Folio", "B1", :shows("1.1", "B1 has a white crust at one end.")),
  Fault("Halcyon Folio", "W1", :drifts("Voltage at the plug", -0.03)),
]

const room_temperature = 21.0

fn symptoms(sheet: Sheet) -> List<Symptom> {
  faults
    .filter(it => it.machine == sheet.plan.name and not was_replaced(sheet.log, it.part))
    .map(it => it.symptom)
}

pub fn sight(sheet: Sheet, step: Step) -> Text {
  for symptom in symptoms(sheet) {
    if symptom is :shows(number, seen) and number == step.number { return seen }
  }

  "Everything looks as it should."
}

pub fn meter(sheet: Sheet, prompt: Prompt) -> Text {
  var value = healthy(prompt)
  for symptom in symptoms(sheet) {
    match symptom {
      :shorts(name) if name == prompt.gauge.name => value = 1.0
      :drifts(name, rate) if name == prompt.gauge.name => value += rate * F64(prompt.minute)
      else => {}
    }
  }

  value.to_fixed(prompt.gauge.unit.places)
}

// A sound part warms up and levels off. Anything else wavers around the middle of its usual limits.
fn healthy(prompt: Prompt) -> F64 {
  limits = prompt.gauge.usual_limits
  (low, high, minute) = (F64(limits.low), F64(limits.high), F64(prompt.minute))
  if prompt.gauge.unit == :celsius {
    room_temperature + (high - room_temperature) * 0.6 * minute / (minute + 4.0)
  } else {
    (low + high) / 2.0 + (high - low) * 0.04 * (minute + high).sin()
  }
}
