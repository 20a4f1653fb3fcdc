// The steps that every machine goes through, written once with gaps for its own parts and gauges.
import ../rules/gauge { Gauge }
import ../rules/plan { Step }

// How the bench supply is set for a machine, and the dummy load that stands in for it.
pub data Supply { setting: Text, load: Text }

pub fn inspect_battery(battery: Str, neighbor: Str) -> Step {
  Step {
    number: "1.1",
    section: :inspection,
    title: "Battery and the board around it",
    instructions: "With everything unplugged, hold a lamp low across {battery}. A leak creeps along tracks, so follow them as far as {neighbor}. Wear gloves and eye protection.",
    relies_on: [battery, neighbor],
    checklist: [
      "No crust or fur on {battery}",
      "Nearby tracks are bright and unbroken",
      "No green on the pins of {neighbor}",
    ],
  }
}

pub fn inspect_capacitors(capacitors: List<Text>) -> Step {
  Step {
    number: "1.2",
    section: :inspection,
    title: "Capacitors",
    instructions: "Look at each capacitor from above and from the side: {capacitors.join(", ")}.",
    relies_on: capacitors,
    checklist: ["Tops are flat and sleeves are whole", "No stain or dull solder underneath"],
  }
}

pub fn inspect_joints(parts: List<Text>) -> Step {
  Step {
    number: "1.3",
    section: :inspection,
    title: "Sockets and solder joints",
    instructions: "Turn the board over, and put a magnifier on the joints that take the most strain: {parts.join(", ")}.",
    relies_on: parts,
    checklist: ["No cracked joint or solder bridge", "No loose screw or wire clipping"],
  }
}

pub fn check_for_short(number: Str, gauge: Gauge, probe_at: Str) -> Step {
  Step {
    number,
    section: :shorts,
    title: gauge.name,
    instructions: "With no supply connected, set the meter to ohms. Put the black probe on ground and the red on {probe_at}, and wait for the reading to settle.",
    needs: ["1.1", "1.2", "1.3"],
    relies_on: gauge.suspects,
    gauges: [gauge],
  }
}

pub fn check_polarity(supply: Supply, voltage: Gauge) -> Step {
  Step {
    number: "3.1",
    section: :supply,
    title: "Voltage and polarity at the plug",
    instructions: "Set the bench supply to {supply.setting}. Connect lead W1 to a dummy load of {supply.load}, and not to the machine. Put the red probe on the plug's center.",
    power: :dummy_load,
    relies_on: ["W1"],
    gauges: [voltage],
  }
}

pub fn soak_dummy_load(gauges: List<Gauge>) -> Step {
  Step {
    number: "3.2",
    section: :supply,
    title: "Ten minutes into the dummy load",
    instructions: "Stand the load on something that won't scorch. A supply or lead that sags as it warms will show it here, where no chip can be hurt.",
    power: :dummy_load,
    needs: ["3.1"],
    relies_on: ["W1"],
    gauges,
    minutes: [0, 2, 5, 10],
  }
}

pub fn reseat(number: Str, bank: Str, chips: List<Text>, needs: List<Text>) -> Step {
  Step {
    number,
    section: :chips,
    title: "Reseat {bank}",
    instructions: "With the supply unplugged and a wrist strap on, ease out and refit these chips only, one at a time: {chips.join(", ")}.",
    needs,
    relies_on: chips,
    checklist: ["Pins are clean, and none is bent under", "Each notch matches the diagram"],
  }
}

pub fn recheck_rails(
  number: Str,
  rails: Str,
  gauges: List<Gauge>,
  chips: List<Text>,
  banks: List<Text>,
) -> Step {
  Step {
    number,
    section: :chips,
    title: "No short after reseating",
    instructions: "A bent pin or a reversed chip can short the rail. With no supply connected, measure from {rails} to ground once more.",
    needs: banks,
    verifies: banks,
    relies_on: chips,
    gauges,
  }
}

pub fn first_power(
  supply: Supply,
  gauges: List<Gauge>,
  parts: List<Text>,
  last_check: Str,
) -> Step {
  Step {
    number: "5.1",
    section: :first_power,
    title: "Current and rails",
    instructions: "Set the supply to {supply.setting}, and move lead W1 to the machine. Keep one hand on the output switch, and read the current first.",
    power: :board,
    needs: ["3.2", last_check],
    relies_on: parts,
    gauges,
  }
}

pub fn check_clock(gauge: Gauge, probe_at: Str) -> Step {
  Step {
    number: "5.2",
    section: :first_power,
    title: "The clock is running",
    instructions: "Clip a frequency counter or a scope to {probe_at} before you switch on, so that the probe can't slip.",
    power: :board,
    needs: ["5.1"],
    relies_on: gauge.suspects,
    gauges: [gauge],
  }
}

pub fn soak_board(gauges: List<Gauge>, minutes: List<u8>, parts: List<Text>) -> Step {
  Step {
    number: "6.1",
    section: :soak,
    title: "Warm soak",
    instructions: "Leave the lid off and stay at the bench. Tired parts often behave when they're cold, so watch for a reading that keeps moving.",
    power: :board,
    needs: ["5.2"],
    relies_on: parts,
    gauges,
    minutes,
  }
}

pub fn wake(instructions: Str, greeting: Str, parts: List<Text>) -> Step {
  Step {
    number: "6.2",
    section: :soak,
    title: "First words",
    instructions,
    power: :board,
    needs: ["6.1"],
    relies_on: parts,
    checklist: ["The screen shows “{greeting}”", "Each key that's pressed appears once"],
  }
}
