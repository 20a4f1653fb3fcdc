import json
import ./toy { toy_plan, toy_step }

test "a step needs all that its needs do" {
  expect toy_step("look").needs.is_empty()
  expect toy_step("soak").needs == ["look", "ohms", "power"]
}

test "a soak asks for every gauge at each of its times" {
  asked = toy_step("soak").prompts().map(prompt => "{prompt.gauge.name} {prompt.minute}")
  expect asked == ["Rail 0", "Warmth 0", "Rail 5", "Warmth 5", "Rail 15", "Warmth 15"]
}

test "a gauge that two steps share is listed once" {
  expect toy_plan().gauges().map(gauge => gauge.name) == ["Resistance", "Rail", "Warmth"]
}

test "a saved plan is refused if its numbers, needs or parts don't hold together" {
  saved = json.encode(toy_plan())
  expect json.try_decode<Plan>(saved) == toy_plan()

  (sound, damaged) = each(
    (`"number":"soak"`, `"number":"look"`),
    (`"needs":["look","ohms","power"]`, `"needs":["look","ohms","powr"]`),
    (`"needs":["look","ohms","power"]`, `"needs":["look","ohms","power","soak"]`),
    (`"needs":["look","ohms","power"]`, `"needs":["power"]`),
    (`"relies_on":["U1"]`, `"relies_on":["U9"]`),
  )
  expect json.try_decode<Plan>(saved.replace(sound, damaged)) is none
}
