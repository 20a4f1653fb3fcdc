test "a reading on a limit is good, and one just past it isn't" {
  limits = Limits { low: 4.75, high: 5.25 }
  expect limits.allow(4.75) and limits.allow(5.25)
  expect not limits.allow(4.749) and not limits.allow(5.251) and not limits.allow(-5)
}

test "an amount has its unit's usual places, and any more that were read" {
  expect Unit.volts.amount(5) == "5.00 V"
  expect Unit.volts.amount(5.251) == "5.251 V"
  expect Unit.milliamps.amount(600) == "600 mA"
  expect Unit.ohms.amount(0.8) == "0.8 Ω"
  expect Unit.celsius.amount(0) == "0 °C"
  expect Unit.volts.range(Limits { low: -5.25, high: -4.75 }) == "−5.25 to −4.75 V"
}
