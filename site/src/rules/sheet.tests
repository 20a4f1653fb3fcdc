import json
import ./toy { after, pass, rail, resistance, sheet_after, toy_step, warmth }

fn soaking() -> Sheet {
  var sheet = sheet_after(["look", "ohms", "power"])
  sheet.begin(toy_step("soak"), after(0s))
  sheet.take_reading(Prompt { gauge: rail, minute: 0 }, 5, after(10s))
  sheet.take_reading(Prompt { gauge: warmth, minute: 0 }, 25, after(20s))
  sheet
}

test "a step opens once all that it needs has passed, and passes only once" {
  var sheet = sheet_after(["look"])
  expect sheet.blockers(toy_step("soak")).map(step => step.number) == ["ohms", "power"]
  expect sheet.begin(toy_step("power"), after(0s)) fails Refusal.locked
  pass(edit sheet, "ohms")
  pass(edit sheet, "power")
  expect sheet.begin(toy_step("power"), after(0s)) fails Refusal.already_passed
  expect sheet.passed_count() == 3 and not sheet.is_finished()
  pass(edit sheet, "soak")
  expect sheet.is_finished()
}

test "a step can't be opened by leaving out its needs" {
  var sheet = sheet_after([])
  expect sheet.begin(Step { ..toy_step("power"), needs: [] }, after(0s)) fails Refusal.not_on_sheet
}

test "a saved sheet is refused if the step that it's running has lost its needs" {
  saved = json.encode(soaking())
  expect json.try_decode<Sheet>(saved) == soaking()

  (plan_and_log, some(run)) = saved.cut_text("running") else panic("no run was saved")
  damaged = "{plan_and_log}running{run.replace(`["look","ohms","power"]`, "[]")}"
  expect json.try_decode<Sheet>(damaged) is none
}

test "after a bad reading, nothing can start until the power is off and a reason is given" {
  var sheet = soaking()
  sheet.take_reading(Prompt { gauge: rail, minute: 5 }, 5.6, after(5m))
  expect sheet.bench is :awaiting_power_off(Attempt { outcome: :bad_reading, .. })
  expect sheet.begin(toy_step("soak"), after(6m)) fails Refusal.busy
  expect sheet.go_ahead(:board, "Probe slipped", after(6m)) fails Refusal.busy
  sheet.confirm_power_off()
  expect sheet.begin(toy_step("soak"), after(6m)) fails Refusal.no_go_ahead
  expect sheet.go_ahead(:board, each("", " \t", "\u{a0}"), after(6m)) fails Refusal.no_reason
  expect sheet.go_ahead(:dummy_load, "Probe slipped", after(6m)) fails Refusal.not_asked
  sheet.go_ahead(:board, "Probe slipped", after(6m))
  sheet.begin(toy_step("soak"), after(6m))
}

test "a sheet that was saved during a retry with no reason still opens, and then needs one" {
  var sheet = soaking()
  sheet.report_fault("Smoke", after(1m))
  sheet.confirm_power_off()
  sheet.go_ahead(:board, "Flux", after(2m))
  sheet.begin(toy_step("soak"), after(2m))
  reason = json.encode(sheet.log[sheet.log.size - 1])

  var opened = json.decode<Sheet>(json.encode(sheet).replace(",{reason}", ""))
  opened.interrupt(:page_reopened, after(3m))
  opened.confirm_power_off()
  expect opened.begin(toy_step("soak"), after(3m)) fails Refusal.no_go_ahead
}

table Spelling | mark: Str | minus: Str | ending: Str {
  plain        | "."       | "-"        | ""
  comma        | ","       | "-"        | " "
  typeset      | "."       | "−"        | " V"
}

// In hundred-thousandths of a volt, so that most have more decimals than a box holds.
type Offset = Int where -2_000_000 <= it <= 2_000_000

test "however it's spelled, a number calls for power off just when it's past a limit" (
  offset: Offset,
  is_from_low: Bool,
  spelling: Spelling,
) {
  number = offset + (if is_from_low { 475_000 } else { 525_000 })
  sign = if number < 0 { spelling.minus } else { "" }
  (whole, decimals) = (number.abs() / 100_000, (number.abs() % 100_000).zero_pad(5))
  typed = "{sign}{whole}{spelling.mark}{decimals}{spelling.ending}"

  var sheet = sheet_after(["look", "ohms"])
  sheet.begin(toy_step("power"), after(0s))
  _ = sheet.enter_reading(Prompt { gauge: rail, minute: 0 }, typed, after(0s)) catch :unreadable {}
  expect (sheet.bench is :running(_)) == (475_000 <= number <= 525_000)
}

test "a soak takes no reading early or twice, and can't be signed off" {
  var sheet = soaking()
  prompt = Prompt { gauge: rail, minute: 5 }
  expect sheet.take_reading(prompt, 5, after(4m)) fails Refusal.not_asked
  sheet.take_reading(prompt, 5, after(5m))
  expect sheet.take_reading(prompt, 5, after(5m)) fails Refusal.not_asked
  expect sheet.sign_off(after(15m)) fails Refusal.not_asked
}

test "a late reading interrupts a soak, which then starts over" {
  var sheet = soaking()
  sheet.take_reading(Prompt { gauge: rail, minute: 5 }, 5, after(9m))
  expect sheet.bench is :awaiting_power_off(Attempt { outcome: :interrupted(:reading_missed), .. })
  sheet.confirm_power_off()
  sheet.begin(toy_step("soak"), after(10m))
  expect sheet.run()?.next_prompt() == Prompt { gauge: rail, minute: 0 }
}

test "however a soak is cut short, the log has the readings that it took" {
  var sheet = soaking()
  match each("stop", "smoke", "late") {
    "stop" => sheet.interrupt(:stopped, after(9m))
    "smoke" => sheet.report_fault("Smoke", after(9m))
    else => sheet.take_reading(Prompt { gauge: rail, minute: 5 }, 5.1, after(9m))
  }

  expect sheet.log.last() is some(Entry { at, event: :attempt(attempt) })
    and at == after(9m)
    and attempt.readings.map(it => it.value) == [5, 25]
}

fn passed(sheet: Sheet) -> List<Text> {
  sheet.plan.steps.filter(step => sheet.has_passed(step)).map(step => step.number)
}

test "a repair locks a powered step even when its direct needs still stand" {
  var sheet = sheet_after(["look", "ohms", "power"])
  sheet.mark_repair(Work.all[each(0..3)], "B1", "Leaked", after(0s))
  expect passed(sheet) == ["ohms", "power"]
  expect sheet.begin(toy_step("soak"), after(0s)) fails Refusal.locked
  pass(edit sheet, "look")
  pass(edit sheet, "soak")
  expect sheet.is_finished()
}

test "a repair needs a real part and a reason" {
  var sheet = sheet_after(["look"])
  work = Work.all[each(0..3)]
  expect sheet.mark_repair(work, "Q9", "Burnt", after(0s)) fails Refusal.not_on_sheet
  expect sheet.mark_repair(work, "B1", "  ", after(0s)) fails Refusal.no_reason
}

test "nothing is repaired, struck or given new limits under power" {
  var sheet = soaking()
  expect sheet.mark_repair(Work.all[each(0..3)], "U1", "Hot", after(1m)) fails Refusal.busy
  expect sheet.withdraw(toy_step("look"), "Mistake", after(1m)) fails Refusal.busy
  expect sheet.set_limits(rail, Limits { low: 0, high: 9 }, after(1m)) fails Refusal.busy
}

test "no kind of repair is marked during the call for power off" {
  var sheet = soaking()
  sheet.interrupt(:stopped, after(1m))
  expect sheet.mark_repair(Work.all[each(0..3)], "U1", "Hot", after(1m)) fails Refusal.busy
}

test "a pass can be struck by hand, once" {
  var sheet = sheet_after(["look", "ohms"])
  sheet.withdraw(toy_step("look"), "Poor light", after(0s))
  expect passed(sheet) == ["ohms"]
  expect sheet.withdraw(toy_step("look"), "Again", after(0s)) fails Refusal.not_passed
}

test "tighter limits strike the passes that break them, and judge the next reading" {
  var sheet = sheet_after(["look", "ohms", "power"])
  sheet.set_limits(rail, Limits { low: 4.9, high: 5.1 }, after(0s))
  expect passed(sheet) == ["look", "ohms"]
  sheet.begin(toy_step("power"), after(0s))
  sheet.take_reading(Prompt { gauge: rail, minute: 0 }, 5.2, after(0s))
  expect sheet.bench is :awaiting_power_off(_)
}

const bias = Gauge("Bias", :volts, -5.5, -4.5)

test "a voltage limit can't go past 30 V either way" {
  var sheet = sheet_after([])
  sheet.set_limits(rail, Limits { low: 0.001, high: 30 }, after(0s))
  sheet.set_limits(bias, Limits { low: -30, high: -0.001 }, after(0s))
  for limits in [Limits { low: 0, high: 30.001 }, Limits { low: -230, high: 0 }] {
    expect sheet.set_limits(rail, limits, after(0s)) fails Refusal.not_low_voltage
  }
}

test "only voltages and resistances are kept away from zero" {
  var sheet = sheet_after([])
  limits = Limits { low: -10, high: 0 }
  sheet.set_limits(warmth, limits, after(0s))
  expect sheet.set_limits(bias, limits, after(0s)) fails Refusal.zero_volts
  expect sheet.set_limits(resistance, limits, after(0s)) fails Refusal.near_short
  expect sheet.set_limits(bias, rail.usual_limits, after(0s)) fails Refusal.wrong_sign
}
