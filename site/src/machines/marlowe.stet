// A machine with three rails, which comes to the bench in the middle of a repair.
import ../rules/gauge { Amount, Gauge }
import ../rules/plan { Part, Plan }
import ../rules/sheet { Sheet }
import ./steps

const parts: List<Part> = [
  Part("W1", "power lead", :lead, (6, 42), (48, 22)),
  Part("J1", "power socket", :connector, (62, 36), (38, 34)),
  Part("C1", "inlet capacitor", :capacitor, (116, 33), (40, 40)),
  Part("VR1", "5 V regulator", :regulator, (174, 26), (62, 52)),
  Part("C2", "5 V capacitor", :capacitor, (254, 37), (32, 32)),
  Part("T1", "converter coil", :coil, (308, 30), (46, 46)),
  Part("C3", "12 V capacitor", :capacitor, (374, 37), (32, 32)),
  Part("C4", "−5 V capacitor", :capacitor, (422, 37), (32, 32)),
  Part("U1", "processor", :chip, (80, 116), (140, 36)),
  Part("X1", "crystal", :crystal, (242, 121), (48, 26)),
  Part("U2", "video chip", :chip, (312, 116), (140, 36)),
  Part("B1", "clock battery", :battery, (80, 184), (72, 34)),
  Part("U3", "system ROM", :chip, (178, 183), (104, 36)),
  Part("J2", "keyboard socket", :connector, (328, 188), (124, 26)),
  Part("U4", "first RAM chip", :chip, (80, 258), (76, 28)),
  Part("U5", "second RAM chip", :chip, (172, 258), (76, 28)),
  Part("U6", "third RAM chip", :chip, (284, 258), (76, 28)),
  Part("U7", "fourth RAM chip", :chip, (376, 258), (76, 28)),
]

const ram: List<Text> = ["U4", "U5", "U6", "U7"]
const logic: List<Text> = ["U1", "U2", "U3"]
const chips: List<Text> = logic + ram
const power_parts: List<Text> = ["W1", "J1", "C1", "VR1", "C2", "T1", "C3", "C4"]
pub const supply = steps.Supply { setting: "9.0 V with a 1.5 A limit", load: "8.2 Ω, 25 W" }

const plug = Gauge("Voltage at the plug", :volts, 8.7, 9.3, ["W1"])
const load_current = Gauge("Load current", :milliamps, 1000, 1200, ["W1"])
const plug_warmth = Gauge("Plug warmth", :celsius, 5, 40, ["W1"])
const current = Gauge("Supply current", :milliamps, 800, 1150, ram)
const rail = Gauge("+5 V rail", :volts, 4.75, 5.25, ["VR1", "C2"])
const bias = Gauge("−5 V rail", :volts, -5.5, -4.5, ["T1", "C4"])
const high_rail = Gauge("+12 V rail", :volts, 11.4, 12.6, ["T1", "C3"])
const warmth = Gauge("U6 warmth", :celsius, 5, 55, ["U6"])

const reseated: List<Gauge> = [
  Gauge("+5 V to ground, reseated", :ohms, 40, 600, chips),
  Gauge("+12 V to ground, reseated", :ohms, 200, 4000, ram),
  Gauge("−5 V to ground, reseated", :ohms, 200, 4000, ram),
]

pub fn plan() -> Plan {
  all = parts.map(part => part.label)
  Plan("Marlowe 64", "1984 · three rails · 9 V DC", parts, [
    steps.inspect_battery("B1", "U3"),
    steps.inspect_capacitors(["C1", "C2", "C3", "C4"]),
    steps.inspect_joints(["J1", "J2", "X1"]),
    steps.check_for_short(
      "2.1",
      Gauge("Inlet to ground", :ohms, 300, 5000, ["J1", "C1", "VR1", "T1"]),
      "the center pin of J1",
    ),
    steps.check_for_short(
      "2.2",
      Gauge("+5 V to ground", :ohms, 40, 600, ["VR1", "C2"]),
      "the positive leg of C2",
    ),
    steps.check_for_short(
      "2.3",
      Gauge("+12 V to ground", :ohms, 200, 4000, ram + ["T1", "C3"]),
      "the positive leg of C3",
    ),
    steps.check_for_short(
      "2.4",
      Gauge("−5 V to ground", :ohms, 200, 4000, ram + ["T1", "C4"]),
      "the negative leg of C4",
    ),
    steps.check_polarity(supply, plug),
    steps.soak_dummy_load([plug, load_current, plug_warmth]),
    steps.reseat("4.1", "the logic bank", logic, ["2.1", "2.2", "2.3", "2.4"]),
    steps.reseat("4.2", "RAM bank A", ["U4", "U5"], ["4.1"]),
    steps.reseat("4.3", "RAM bank B", ["U6", "U7"], ["4.2"]),
    steps.recheck_rails("4.4", "+5 V, +12 V and then −5 V", reseated, chips, ["4.1", "4.2", "4.3"]),
    steps.first_power(supply, [current, bias, rail, high_rail], chips + power_parts, "4.4"),
    steps.check_clock(
      Gauge("Processor clock", :megahertz, 1.98, 2.02, ["X1", "U2", "U1"]),
      "pin 37 of U1",
    ),
    steps.soak_board([high_rail, current, warmth], [0, 5, 10, 20, 30], all),
    steps.wake(
      "Connect the keyboard and a monitor, and then switch on.",
      "MARLOWE 64 READY",
      chips + ["X1", "J2"],
    ),
  ])
}

// The morning of November 14, 2026.
const last_session = Moment.from_ms(1_794_650_400_000)

// All went well until the 12 V rail sagged in the soak. C3 has been replaced, and of the checks
// that this undid, one has been repeated.
pub fn mid_repair() -> Sheet {
  var sheet = Sheet(plan())
  _ = replay_last_session(edit sheet) catch _ { panic("the example breaks the sheet's rules") }
  sheet
}

fn replay_last_session(edit sheet: Sheet) {
  for number in ["1.1", "1.2", "1.3"] { replay(edit sheet, number, []) }
  replay(edit sheet, "2.1", [2140])
  replay(edit sheet, "2.2", [212])
  replay(edit sheet, "2.3", [640])
  replay(edit sheet, "2.4", [1870])
  replay(edit sheet, "3.1", [9.02])
  replay(edit sheet, "3.2", [9.02, 1101, 19, 9.01, 1097, 21, 8.99, 1094, 23, 8.99, 1092, 24])
  for number in ["4.1", "4.2", "4.3"] { replay(edit sheet, number, []) }
  replay(edit sheet, "4.4", [208, 635, 1860])
  replay(edit sheet, "5.1", [985, -5.04, 5.02, 11.92])
  replay(edit sheet, "5.2", [2])
  replay(edit sheet, "6.1", [11.94, 982, 21, 11.83, 1015, 33, 11.61, 1088, 38, 11.12])
  sheet.mark_repair(
    :replaced,
    "C3",
    "Leaky when warm, and dragging the 12 V rail down",
    next_moment(sheet) + 25m,
  )
  replay(edit sheet, "1.2", [])
}

fn replay(edit sheet: Sheet, number: Str, values: [Amount]) {
  step = sheet.plan.step(number) else panic("the example names a step that isn't in the plan")
  start = next_moment(sheet)
  sheet.begin(step, start)
  if values.is_empty() { sheet.sign_off(start) }
  for i, value in values {
    prompt = step.prompts()[i]
    sheet.take_reading(prompt, value, start + 1m * Int(prompt.minute))
  }

  sheet.confirm_power_off()
}

fn next_moment(sheet: Sheet) -> Moment { (sheet.log.last()?.at else last_session) + 4m }
