// A portable, whose screen needs a negative bias.
import ../rules/gauge { Gauge }
import ../rules/plan { Part, Plan }
import ./steps

const parts: List<Part> = [
  Part("W1", "power lead", :lead, (6, 254), (48, 22)),
  Part("J1", "power socket", :connector, (62, 248), (38, 34)),
  Part("C1", "inlet capacitor", :capacitor, (120, 247), (36, 36)),
  Part("VR1", "5 V regulator", :regulator, (178, 240), (54, 48)),
  Part("C2", "5 V capacitor", :capacitor, (254, 249), (32, 32)),
  Part("T1", "bias coil", :coil, (346, 243), (44, 44)),
  Part("C3", "bias capacitor", :capacitor, (416, 249), (32, 32)),
  Part("B1", "memory battery", :battery, (80, 168), (80, 38)),
  Part("U4", "low RAM chip", :chip, (190, 170), (100, 34)),
  Part("U5", "high RAM chip", :chip, (320, 170), (100, 34)),
  Part("X1", "crystal", :crystal, (80, 105), (48, 26)),
  Part("U1", "processor", :chip, (152, 100), (146, 36)),
  Part("U3", "software ROM", :chip, (336, 100), (112, 36)),
  Part("J2", "screen and keyboard socket", :connector, (96, 36), (190, 26)),
  Part("U2", "screen driver", :chip, (336, 32), (112, 34)),
]

const chips: List<Text> = ["U1", "U2", "U3", "U4", "U5"]

// The memory battery charges from the supply, so it counts toward the current.
const power_parts: List<Text> = ["W1", "J1", "C1", "VR1", "C2", "T1", "C3", "B1"]
pub const supply = steps.Supply { setting: "6.0 V with a 0.25 A limit", load: "47 Ω, 2 W" }

const plug = Gauge("Voltage at the plug", :volts, 5.8, 6.2, ["W1"])
const load_current = Gauge("Load current", :milliamps, 115, 140, ["W1"])
const plug_warmth = Gauge("Plug warmth", :celsius, 5, 35, ["W1"])
const current = Gauge("Supply current", :milliamps, 55, 120, ["B1", "U4", "U5"])
const rail = Gauge("+5 V rail", :volts, 4.8, 5.2, ["VR1", "C2"])
const bias = Gauge("Screen bias", :volts, -7.5, -6.5, ["T1", "C3"])
const warmth = Gauge("B1 warmth", :celsius, 5, 38, ["B1"])

const reseated: List<Gauge> = [
  Gauge("+5 V to ground, reseated", :ohms, 400, 8000, chips),
  Gauge("Bias to ground, reseated", :ohms, 2000, 40_000, ["U2"]),
]

pub fn plan() -> Plan {
  all = parts.map(part => part.label)
  Plan("Halcyon Folio", "1986 · LCD portable · 6 V DC", parts, [
    steps.inspect_battery("B1", "U4"),
    steps.inspect_capacitors(["C1", "C2", "C3"]),
    steps.inspect_joints(["J1", "J2", "X1"]),
    steps.check_for_short(
      "2.1",
      Gauge("Inlet to ground", :ohms, 1000, 20_000, ["J1", "C1", "VR1"]),
      "the center pin of J1",
    ),
    steps.check_for_short(
      "2.2",
      Gauge("+5 V to ground", :ohms, 400, 8000, ["VR1", "C2"]),
      "the positive leg of C2",
    ),
    steps.check_for_short(
      "2.3",
      Gauge("Bias to ground", :ohms, 2000, 40_000, ["T1", "C3", "U2"]),
      "the negative leg of C3",
    ),
    steps.check_polarity(supply, plug),
    steps.soak_dummy_load([plug, load_current, plug_warmth]),
    steps.reseat("4.1", "the logic bank", ["U1", "U2", "U3"], ["2.1", "2.2", "2.3"]),
    steps.reseat("4.2", "the RAM bank", ["U4", "U5"], ["4.1"]),
    steps.recheck_rails("4.3", "+5 V and then the bias", reseated, chips, ["4.1", "4.2"]),
    steps.first_power(supply, [current, rail, bias], chips + power_parts, "4.3"),
    steps.check_clock(
      Gauge("Processor clock", :megahertz, 2.43, 2.49, ["X1", "U1"]),
      "pin 37 of U1",
    ),
    steps.soak_board([bias, current, warmth], [0, 5, 10, 15], all),
    steps.wake(
      "Fit the ribbon into J2, set the contrast halfway, and then switch on.",
      "Good morning. 29,382 bytes free",
      chips + ["X1", "J2", "T1", "C3"],
    ),
  ])
}
