// Makes sense of what's typed for a reading or a limit.
import ./gauge { Amount, Gauge, Limits, Number, Unit }

// A number just as it was typed. It has more decimals than any meter shows.
pub type Exact = Decimal(9)

// How many of an Exact's units make one of an Amount's.
const scale = 1_000_000

const number_characters = ascii_set("+-0123456789.,e")

pub spec fn is_outside(number: Exact, limits: Limits) -> Bool {
  number.units < limits.low.units * 1_000_000 or number.units > limits.high.units * 1_000_000
}

// A fault is a bad reading that has no amount, in the words that go on the record.
pub type Meaning = amount(Amount) | fault(seen: Text)

// Most text that won't go in the box means nothing. But if the power is on and the text is plainly
// a bad reading, there's no time to type it again, so it counts as one. So does a meter's OL in a
// resistance check, since there's no number to type.
pub fn make_out(typed: Str, gauge: Gauge, limits: Limits, is_powered: Bool) -> Meaning? {
  if read_amount(typed) is some(value) { return :amount(value) }
  if gauge.unit == :ohms and is_over_range(typed) {
    return :fault("{gauge.name} read “{typed.trim()}”, over the meter's range")
  }

  if not is_powered { return none }
  if read_bad_amount(typed, limits) is some(value) { return :amount(value) }
  if not is_surely_outside(typed, gauge.unit, limits) { return none }
  :fault("{gauge.name} read “{typed.trim()}”, outside its limits of {gauge.unit.range(limits)}")
}

fn tidy(typed: Str) -> Text {
  typed.replace("\u{a0}", " ").trim().replace("−", "-").replace("–", "-").replace("- ", "-")
}

// A comma is taken as a decimal mark, unless it might be marking thousands, as in "1,200".
fn read_exact(typed: Str) -> Exact? {
  if Exact.read(typed) is some(plain) { return plain }
  text = tidy(typed)
  if text.cut(',').1?.size == 3 { none } else { Exact.read(text.replace(",", ".")) }
}

// A fourth decimal place is refused, since rounding could bring a bad reading inside its limits.
pub fn read_amount(typed: Str) -> Amount? {
  claim every amount: Amount {
    if Exact.read(typed) is some(number) {
      (result == amount) == (number.units == amount.units * 1_000_000)
    }
  }

  number = try read_exact(typed)
  if number.units % scale == 0 { Amount.of(Number.units(number.units / scale)) } else { none }
}

// For a number that's outside the limits, this is the nearest amount that's outside them too.
fn read_bad_amount(typed: Str, limits: Limits) -> Amount? {
  claim if result is some(amount) { not limits.allow(amount) }
  claim if result is some(amount) and Exact.read(typed) is some(number) {
    is_outside(number, limits) and (amount.units * 1_000_000 - number.units).abs() < 1_000_000
  }

  number = try read_exact(typed)
  nearest = try Number.from_decimal(number, :half_even)
  if number.units < limits.low.units * scale { return Amount.of(min(nearest, limits.low - 0.001)) }
  if number.units > limits.high.units * scale {
    return Amount.of(max(nearest, limits.high + 0.001))
  }

  none
}

// What may follow a number, in lower case and without spaces, and the exponent that brings it to
// the box's unit. Multiplying a float instead could tip a number that's on a limit past it.
table exponent_for(unit: Unit, ending: Str) -> Str? {
  _          | ""                                => ""
  :volts     | "v" or "vdc" or "volt" or "volts" => ""
  :volts     | "mv"                              => "e-3"
  :milliamps | "ma" or "milliamps"               => ""
  :milliamps | "a" or "amp" or "amps"            => "e3"
  :celsius   | "°c" or "c" or "°" or "degrees"   => ""
  :ohms      | "Ω" or "ohms"                     => ""
  :megahertz | "mhz"                             => ""
  :megahertz | "khz"                             => "e-3"
  :megahertz | "hz"                              => "e-6"
  _          | _                                 => none
}

// Whether this is a meter's OL, in any of the ways that displays show it.
pub fn is_over_range(typed: Str) -> Bool {
  tidy(typed).lower_ascii().replace(".", "").replace("-", "") is "ol" | "0l"
}

// Whether text that won't go in a box is outside the limits whatever it means. It may be too large,
// end with a unit, have a comma that could mark either decimals or thousands, or be what a meter
// shows when it's over its range.
fn is_surely_outside(typed: Str, unit: Unit, limits: Limits) -> Bool {
  claim if Exact.read(typed) is some(number) { result == is_outside(number, limits) }

  if read_exact(typed) is some(number) {
    return not (limits.low.units * scale <= number.units <= limits.high.units * scale)
  }

  if is_over_range(typed) { return true }

  lowered = tidy(typed).lower_ascii()
  end = lowered.skip(0, number_characters)
  text = lowered[..end]
  exponent = exponent_for(unit, lowered[end..].replace(" ", "")) else return false
  var spellings: List<Text> = [text.replace(",", ".")]
  if text.split(',').list()[1..].all(group => group.cut('.').0.size == 3) {
    spellings.push(text.replace(",", ""))
  }

  meanings = spellings.filter_map(it => "{it}{exponent}".to_float())
  not meanings.is_empty() and meanings.all(it => it < F64(limits.low) or it > F64(limits.high))
}
