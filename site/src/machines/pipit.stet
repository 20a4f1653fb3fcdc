// The simplest of the three machines, with a single rail.
import ../rules/gauge { Gauge }
import ../rules/plan { Part, Plan }
import ./steps

const parts: List<Part> = [
  Part("W1", "power lead", :lead, (6, 46), (48, 22)),
  Part("J1", "power socket", :connector, (62, 40), (40, 34)),
  Part("C1", "inlet capacitor", :capacitor, (124, 36), (42, 42)),
  Part("VR1", "5 V regulator", :regulator, (190, 28), (66, 54)),
  Part("C2", "5 V capacitor", :capacitor, (280, 40), (34, 34)),
  Part("B1", "clock battery", :battery, (376, 38), (76, 36)),
  Part("X1", "crystal", :crystal, (80, 130), (48, 26)),
  Part("U1", "processor", :chip, (152, 124), (150, 38)),
  Part("U3", "BASIC ROM", :chip, (348, 124), (104, 38)),
  Part("U2", "video chip", :chip, (152, 190), (150, 38)),
  Part("J2", "keyboard socket", :connector, (348, 196), (104, 26)),
  Part("U4", "low RAM chip", :chip, (152, 258), (84, 28)),
  Part("U5", "high RAM chip", :chip, (262, 258), (84, 28)),
]

const chips: List<Text> = ["U1", "U2", "U3", "U4", "U5"]
pub const supply = steps.Supply { setting: "9.0 V with a 0.8 A limit", load: "15 Ω, 10 W" }

const plug = Gauge("Voltage at the plug", :volts, 8.7, 9.3, ["W1"])
const load_current = Gauge("Load current", :milliamps, 550, 650, ["W1"])
const plug_warmth = Gauge("Plug warmth", :celsius, 5, 40, ["W1"])
const reseated = Gauge("+5 V to ground, reseated", :ohms, 60, 900, chips)
const current = Gauge("Supply current", :milliamps, 380, 620, chips + ["C2"])
const rail = Gauge("+5 V rail", :volts, 4.75, 5.25, ["VR1", "C2"])
const warmth = Gauge("VR1 warmth", :celsius, 5, 70, ["VR1"])

pub fn plan() -> Plan {
  all = parts.map(part => part.label)
  Plan("Pipit 16", "1981 · rubber keys · 9 V DC", parts, [
    steps.inspect_battery("B1", "U3"),
    steps.inspect_capacitors(["C1", "C2"]),
    steps.inspect_joints(["J1", "J2", "X1"]),
    steps.check_for_short(
      "2.1",
      Gauge("Inlet to ground", :ohms, 500, 9000, ["J1", "C1", "VR1"]),
      "the center pin of J1",
    ),
    steps.check_for_short(
      "2.2",
      Gauge("+5 V to ground", :ohms, 60, 900, ["VR1", "C2"]),
      "the positive leg of C2",
    ),
    steps.check_polarity(supply, plug),
    steps.soak_dummy_load([plug, load_current, plug_warmth]),
    steps.reseat("4.1", "the logic bank", ["U1", "U2", "U3"], ["2.1", "2.2"]),
    steps.reseat("4.2", "the RAM bank", ["U4", "U5"], ["4.1"]),
    steps.recheck_rails("4.3", "+5 V", [reseated], chips, ["4.1", "4.2"]),
    steps.first_power(supply, [current, rail], chips + ["W1", "J1", "C1", "VR1", "C2"], "4.3"),
    steps.check_clock(
      Gauge("Processor clock", :megahertz, 3.2, 3.3, ["X1", "U2", "U1"]),
      "pin 6 of U1",
    ),
    steps.soak_board([rail, current, warmth], [0, 5, 10, 15, 20], all),
    steps.wake(
      "Connect the keyboard and a monitor, and then switch on.",
      "PIPIT BASIC 16K OK",
      chips + ["X1", "J2"],
    ),
  ])
}
