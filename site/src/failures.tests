// What a failure under power means for the steps that would power the same thing again.
import test_tabs { BrowserTab, css, open_tab, wait }
import ./helpers {
  give_go_ahead, go_ahead_field, lines, open_at_soak, put_on_bench, record, replace_part,
  report_smoke, run_powered, step_in_hand, tick_and_pass, warning,
}
import ./machines/catalog
import ./rules/toy { after, finished_sheet }

with test_tabs

const hot_chip = "Failed in 6.1: U6 warmth read 90 °C, above its limit of 55 °C."

// U6 runs hot in the soak, and then a new crystal brings the clock's check round again.
fn open_at_clock_recheck() -> BrowserTab {
  tab = open_at_soak()
  run_powered(tab, ["12", "950", "90"])
  replace_part(tab, "X1, crystal", "Cracked can")
  tick_and_pass(tab)
  expect step_in_hand(tab) == "Step 8.2 · repeats 5.2 · powers the board"
  tab
}

test "the clock's recheck warns of the chip that ran hot in the soak" {
  set_time_limit(120s)
  tab = open_at_clock_recheck()
  expect warning(tab) == "{hot_chip} Keep the power off until you know why. Look first at U6."
  expect tab.texts(css(".part.suspect")) == ["U6"]
  expect tab.texts(css(".part.relied-on")) == ["U1", "X1", "U2"]
}

test "a board that has failed can't be switched on without a reason" {
  set_time_limit(120s)
  tab = open_at_clock_recheck()
  expect tab.is_disabled("Switch on")
  give_go_ahead(tab, "   ")
  expect tab.is_visible("Give a reason, for the record.") and tab.is_disabled("Switch on")
}

test "one reason serves every step until the next failure, and is printed by the one it covers" {
  set_time_limit(5m)
  tab = open_at_clock_recheck()
  wait(10m)
  give_go_ahead(tab, "Probe was on VR1")
  tab.reload()
  run_powered(tab, ["2.00"])
  expect lines(tab, "failed") == "6.1" and warning(tab).starts_with(hot_chip)
  tab.click("Switch on")
  report_smoke(tab)
  expect warning(tab).starts_with("{hot_chip} Failed in 6.1: smoke, smell, heat or a wild meter.")
  expect tab.is_disabled("Switch on") and tab.is_visible(go_ahead_field)

  tab.set_printing(true)
  expect tab.texts(css("#section-6 :is(.outcome, .go-ahead) > span")) == [
    "Failed: +12 V rail read 11.12 V, below its limit of 11.40 V.",
    "Failed: U6 warmth read 90 °C, above its limit of 55 °C.",
    "Safe to go on: Probe was on VR1",
    "Failed: smoke, smell, heat or a wild meter.",
  ]
  [_, failed_at, go_ahead_at, _] = tab.texts(css("#section-6 time")) else panic("four times")
  expect go_ahead_at != failed_at
  expect tab.is_visible(css("#section-8")) and not tab.is_visible(css("#section-9"))
}

fn neither_warns_nor_asks(tab: BrowserTab) -> Bool {
  warning(tab) == "" and not tab.is_visible(go_ahead_field) and not tab.is_disabled("Switch on")
}

test "a failure whose suspect has been replaced needs no reason" {
  set_time_limit(120s)
  tab = open_at_soak()
  run_powered(tab, ["12", "950", "90"])
  replace_part(tab, "U6, third RAM chip", "Ran hot")
  record(tab, ["640", "1870"])
  tick_and_pass(tab)
  record(tab, ["208", "640", "1870"])
  expect neither_warns_nor_asks(tab)
  run_powered(tab, ["950", "-5", "5", "12"])
  expect step_in_hand(tab) == "Step 6.1 · powers the board" and neither_warns_nor_asks(tab)
}

test "smoke from the board holds up a new lead's rechecks only once they reach the board" {
  set_time_limit(5m)
  tab = open_at_soak()
  tab.click("Switch on")
  report_smoke(tab)
  replace_part(tab, "W1, power lead", "Scorched")
  expect neither_warns_nor_asks(tab)
  run_powered(tab, ["9"])
  expect neither_warns_nor_asks(tab)
  tab.click("Switch on")
  for gap in [0s, 2m, 3m, 5m] {
    wait(gap)
    record(tab, ["9", "1100", "22"])
  }

  tab.click("The power is off")
  expect step_in_hand(tab) == "Step 8.3 · repeats 5.1 · powers the board"
  expect warning(tab).starts_with("Failed in 6.1: smoke") and tab.is_disabled("Switch on")
}

test "whichever powered step fails, just those that power the same thing warn and ask" {
  set_time_limit(5m)
  plan = catalog.plans[2]
  powered = plan.steps.filter(step => step.is_powered())
  failed = powered[each(0..6)]
  var smoked = finished_sheet(plan)
  smoked.withdraw(failed, "Doubtful", after(0s))
  smoked.begin(failed, after(0s))
  smoked.report_fault("smoke", after(0s))
  smoked.confirm_power_off()

  tab = open_tab("/")
  for step in powered {
    var sheet = copy smoked
    if step != failed { sheet.withdraw(step, "Doubtful", after(0s)) }
    put_on_bench(tab, sheet)
    tab.click("Step {step.number}")
    is_same_thing = (step.section == :supply) == (failed.section == :supply)
    expected = if is_same_thing { ["Failed in 7.1: smoke."] } else { List<Text>() }
    expect tab.texts(css("#card .note.bad b")) == expected

    is_locked = step.needs.has(failed.number)
    expect tab.is_visible(go_ahead_field) == (is_same_thing and not is_locked)
    if is_locked { continue }
    expect tab.is_disabled("Switch on") == is_same_thing
    if is_same_thing { give_go_ahead(tab, "It was the soldering iron") }
    tab.click("Switch on")
    expect tab.is_visible("Power is on") and tab.texts(css("#card .note.bad b")) == expected
  }
}
