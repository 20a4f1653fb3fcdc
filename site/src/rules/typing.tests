import ./toy { rail }

test "an amount is read in the ways that people type one" {
  expect read_amount(" +5.013 ") == 5.013
  expect read_amount("4,98") == 4.98
  expect read_amount(".8") == 0.8
  expect read_amount("-5") == -5
}

test "nothing doubtful is read as an amount" {
  expect read_amount(each("", "OL", "4.7k", "1,200", "1,200.5", "5.2504", "NaN", "1e99")) is none
}

test "whatever is shown reads back the same" (unit: Unit, value: Amount) {
  expect read_amount(unit.digits(value)) == value
}

test "a digit past a float's precision isn't rounded onto a limit" {
  expect read_amount("5.2500000000000000001") is none
}

fn rounded(typed: Str) -> Amount? { read_bad_amount(typed, rail.usual_limits) }

test "a bad number with extra decimals is rounded, but never onto its limit" {
  expect rounded("7.2134") == 7.213 and rounded(" 7,2136") == 7.214 and rounded("−5.0001") == -5
  expect rounded("5.2504") == 5.251 and rounded("4.749999") == 4.749
  expect rounded(each("5.2499", "4.7501", "5.0123", "7.2x")) is none
}

test "text is surely outside its limits only if it is however it's read" {
  current = Limits { low: 800, high: 1150 }
  for typed in ["1,200", "1,200.5", "1200 mA", "1200ma", "−900 mA", "1e99", "1200.00000000001"] {
    expect (typed, is_surely_outside(typed, :milliamps, current)) == (typed, true)
  }

  for typed in ["", "1500 V", "mA", "1,000", "1,000.5", "950,0001", "95,,00", "1150 mA", "0.95 A"] {
    expect (typed, is_surely_outside(typed, :milliamps, current)) == (typed, false)
  }
}

test "a meter that's over its range is outside the limits" {
  expect is_surely_outside(each("OL", "ol", "0L", "O.L", "-OL"), :volts, rail.usual_limits)
}

// Each is a way to write a unit, and how many places that moves the point from the box's own.
table Writing | unit: Unit | ending: Str | shift: Int {
  volt        | :volts     | "V"         | 0
  volts       | :volts     | " volts"    | 0
  direct      | :volts     | " V DC"     | 0
  pasted      | :volts     | "\u{a0}V"   | 0
  millivolts  | :volts     | " mV"       | 3
  milliamps   | :milliamps | " mA"       | 0
  amp         | :milliamps | " A"        | -3
  amps        | :milliamps | " Amps"     | -3
  celsius     | :celsius   | " °C"       | 0
  letter      | :celsius   | "C"         | 0
  ring        | :celsius   | "°"         | 0
  degrees     | :celsius   | " degrees"  | 0
  ohms        | :ohms      | " Ω"        | 0
  megahertz   | :megahertz | " MHz"      | 0
  kilohertz   | :megahertz | "kHz"       | 3
  hertz       | :megahertz | " Hz"       | 6
}

type Millionths = Int where -20_000_000 <= it <= 20_000_000

test "a number with its unit, however that's written, is outside just when it's past a limit" (
  distance: Millionths,
) {
  limits = Limits { low: 1.001, high: 8.13 }
  for millionths in [1_001_000, 8_130_000].flat_map(limit => [limit, limit + distance]) {
    for writing in Writing.all {
      places = 7 - writing.shift
      (digits, one) = (millionths.abs() * 10, 10.pow(places))
      for minus in ["-", "−", "–", "- "] {
        sign = if millionths < 0 { minus } else { "" }
        typed = "{sign}{digits / one}.{(digits % one).zero_pad(places)}{writing.ending}"
        is_bad = millionths < 1_001_000 or millionths > 8_130_000
        expect (typed, is_surely_outside(typed, writing.unit, limits)) == (typed, is_bad)
      }
    }
  }
}
