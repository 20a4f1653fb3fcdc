// What a failure under power means for the steps that would power the same thing again.
import test_tabs { BrowserTab, css, open_tab }
import ./helpers {
  open_at_soak, put_on_bench, replace_part, run_powered, step_in_hand, tick_and_pass, warning,
}
import ./machines/catalog
import ./rules/sheet { Sheet }
import ./rules/toy { after, pass }

with test_tabs

const hot_chip = "Failed in 6.1: U6 warmth read 90 °C, above its limit of 55 °C."

// U6 runs hot in the soak, and then a new crystal brings the clock's check round again.
fn open_at_recheck() -> BrowserTab {
  tab = open_at_soak()
  run_powered(tab, ["12", "950", "90"])
  replace_part(tab, "X1, crystal", "Cracked can")
  tick_and_pass(tab)
  expect step_in_hand(tab) == "Step 8.2 · repeats 5.2 · powers the board"
  tab
}

test "the clock's recheck warns of the chip that ran hot in the soak" {
  set_time_limit(120s)
  tab = open_at_recheck()
  expect warning(tab) == "{hot_chip} Keep the power off until you know why. Look first at U6."
  expect tab.texts(css(".part.suspect")) == ["U6"]
  expect tab.texts(css(".part.relied-on")) == ["U1", "X1", "U2"]
}

test "a board that has failed can't be switched on without a reason" {
  set_time_limit(120s)
  tab = open_at_recheck()
  expect tab.is_disabled("Switch on")
}

test "whichever powered step fails, just those that power the same thing warn of it" {
  set_time_limit(5m)
  plan = catalog.plans[2]
  powered = plan.steps.filter(step => step.is_powered())
  failed = powered[each(0..6)]
  var smoked = Sheet(plan)
  for step in plan.steps { pass(edit smoked, step.number) }
  smoked.withdraw(failed, "Doubtful", after(0s))
  smoked.begin(failed, after(0s))
  smoked.report_fault("smoke", after(0s))
  smoked.confirm_power_off()

  tab = open_tab("/")
  for step in powered {
    var sheet = copy smoked
    if step != failed { sheet.withdraw(step, "Doubtful", after(0s)) }
    put_on_bench(tab, sheet)
    tab.click("Step {step.number}")
    is_same_thing = (step.section == :supply) == (failed.section == :supply)
    expected = if is_same_thing { ["Failed in 7.1: smoke."] } else { List<Text>() }
    expect tab.texts(css("#card .note.bad b")) == expected

    if step.needs.has(failed.number) { continue }
    tab.click("Switch on")
    expect tab.is_visible("Power is on") and tab.texts(css("#card .note.bad b")) == expected
  }
}
