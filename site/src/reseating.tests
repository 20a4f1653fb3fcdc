// The check after reseating, which is the only unpowered step with more than one box.
import test_tabs { BrowserTab, css, open_tab }
import ./helpers {
  dialog_text, fault_field, lines, note, open_at_soak, put_on_bench, record, set_limit,
  step_in_hand, strike_pass, tick_and_pass, warning,
}
import ./machines/catalog
import ./rules/toy { sheet_at }

with test_tabs

fn open_at_rails_recheck() -> BrowserTab {
  tab = open_at_soak()
  strike_pass(tab, "4.2", "U4 sits proud")
  tick_and_pass(tab)
  expect step_in_hand(tab) == "Step 8.2 · repeats 4.4 · no power"
  tab
}

test "stopping part-way keeps the readings, earns no pass and starts over" {
  set_time_limit(120s)
  tab = open_at_rails_recheck()
  record(tab, ["208"])
  expect tab.value(css("#reading")) == "" and tab.is_focused(css("#reading"))
  record(tab, ["lots", "640"])
  expect note(tab) == "+5 V to ground, reseated 208 Ω · +12 V to ground, reseated 640 Ω"
  tab.click("Stop")
  expect dialog_text(tab) == "" and lines(tab, "open") == "8.2"
  expect not tab.is_visible(fault_field)
  expect tab.texts(css("#section-8 .box")) == ["208 Ω", "640 Ω"]
  expect tab.texts(css("#card label b")) == ["+5 V to ground, reseated"]
}

test "OL on a later rail fails the step, and keeps the readings before it" {
  set_time_limit(120s)
  tab = open_at_rails_recheck()
  record(tab, ["208", "OL"])
  expect warning(tab).starts_with("Failed: +12 V to ground, reseated read “OL”, over the meter's")
  expect tab.texts(css("#section-8 .box")) == ["208 Ω"] and dialog_text(tab) == ""
}

test "part-way through a retry, nothing says that the power is on or has to be switched off" {
  set_time_limit(120s)
  tab = open_at_rails_recheck()
  record(tab, ["3", "208"])
  tab.click(each("X1, crystal", "Practice clock"))
  expect tab.is_visible("Finish or stop the step in hand first.")
  expect not tab.is_visible(css(".power-bar")) and tab.title() == "First Power-Up Record"
  expect not tab.screen().lower_ascii().contains("switch off")
}

fn open_blank_at_check(machine: Int) -> BrowserTab {
  tab = open_tab("/")
  put_on_bench(tab, sheet_at(catalog.plans[machine], "4.3"))
  tab
}

test "the Pipit's check has one box" {
  tab = open_blank_at_check(0)
  record(tab, ["208"])
  expect lines(tab, "open") == "5.1"
}

test "the Halcyon's bias is checked too, by limits of its own, and points to U2" {
  tab = open_blank_at_check(2)
  set_limit(tab, "Lowest Bias to ground, reseated", "3000")
  record(tab, ["900", "2500"])
  expect warning(tab)
    == "Failed: Bias to ground, reseated read 2500 Ω, below its limit of 3000 Ω. Keep the power off until you know why. Look first at U2."
  tab.click("Limits")
  expect tab.value("Lowest Bias to ground") == "2000"
}
