import ./toy { rail }

test "an amount is read in the ways that people type one" {
  expect read_amount(" +5.013 ") == 5.013
  expect read_amount("4,98") == 4.98
  expect read_amount(".8") == 0.8
  expect read_amount("-5") == -5
}

test "nothing doubtful is read as an amount" {
  expect read_amount(each("", "OL", "4.7k", "1,200", "1,200.5", "5.2504", "NaN", "1e99")) is none
}

test "whatever is shown reads back the same" (unit: Unit, value: Amount) {
  expect read_amount(unit.digits(value)) == value
}

test "a digit past a float's precision isn't rounded onto a limit" {
  expect read_amount("5.2500000000000000001") is none
}

fn rounded(typed: Str) -> Amount? { read_bad_amount(typed, rail.usual_limits) }

test "a bad number with extra decimals is rounded, but never onto its limit" {
  expect rounded("7.2134") == 7.213 and rounded(" 7,2136") == 7.214 and rounded("−5.0001") == -5
  expect rounded("5.2504") == 5.251 and rounded("4.749999") == 4.749
  expect rounded(each("5.2499", "4.7501", "5.0123", "7.2x")) is none
}

test "text is surely outside its limits only if it is however it's read" {
  current = Limits { low: 800, high: 1150 }
  for typed in ["1,200", "1,200.5", "1200 mA", "1200ma", "−900 mA", "1e99", "1200.00000000001"] {
    expect (typed, is_surely_outside(typed, :milliamps, current)) == (typed, true)
  }

  for typed in ["", "OL", "mA", "1,000", "1,000.5", "950,0001", "95,,00", "1150 mA", "0.95 A"] {
    expect (typed, is_surely_outside(typed, :milliamps, current)) == (typed, false)
  }
}
