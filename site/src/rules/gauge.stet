// What gets measured, and the limits that it's held to.
import json { Json }

pub type Number = Decimal(3)

// Nine digits is more than any bench meter shows.
pub type Amount = Number where -999_999_999 <= it <= 999_999_999

pub table Unit | symbol: Str | places: Int {
  volts        | "V"         | 2
  milliamps    | "mA"        | 0
  celsius      | "°C"        | 0
  ohms         | "Ω"         | 0
  megahertz    | "MHz"       | 2
}

// Both ends count as good.
pub data Limits is Json { low: Amount, high: Amount } where low <= high

// A gauge is known by its name, so the steps that share one share its limits too.
pub data Gauge is Json {
  name: Text,
  unit: Unit,
  usual_limits: Limits,
  // The parts to look at first when it reads badly.
  suspects: List<Text> = [],
}

pub fn Gauge.new(
  name: Str,
  unit: Unit,
  low: Amount,
  high: Amount,
  suspects: List<Text> = [],
) -> Gauge {
  require low <= high

  Gauge { name, unit, usual_limits: Limits { low, high }, suspects }
}

pub fn Limits.allow(self, value: Amount) -> Bool {
  claim result == not (value < @low or value > @high)

  @low <= value <= @high
}

// Nothing is rounded, or a reading just past a limit could look as if it were on it.
pub fn Unit.digits(self, value: Number) -> Text {
  var digits = "{value.abs()}"
  for _ in @places..3 {
    if digits.ends_with("0") { digits.truncate(digits.size - 1) }
  }

  sign = if value < 0 { "−" } else { "" }
  "{sign}{digits.strip_suffix(".") else digits}"
}

pub fn Unit.amount(self, value: Number) -> Text { "{@digits(value)} {@symbol}" }

pub fn Unit.range(self, limits: Limits) -> Text {
  "{@digits(limits.low)} to {@amount(limits.high)}"
}
