// What she's told about the supply before she switches it on.
import test_tabs { BrowserTab, css, open_tab }
import ./helpers { choose_machine, old_marlowe, open_saved, run_powered, step_in_hand }

with test_tabs

fn setup(tab: BrowserTab) -> Text { tab.texts(css("#card .setup")).join("") }

test "turning from the Marlowe to the Halcyon's soak gives the Halcyon's setting" {
  set_time_limit(120s)
  tab = open_tab("/")
  choose_machine(tab, "Halcyon Folio")
  tab.click("Step 3.1")
  run_powered(tab, ["6"])
  tab.click("Step 3.2")
  expect tab.is_visible("Switch on")
  expect setup(tab)
    == "Set the supply to 6.0 V with a 0.25 A limit. Lead W1 goes to a dummy load of 47 Ω, 2 W."
}

test "a sheet that was saved with no setting on its soak gives one" {
  tab = open_saved(old_marlowe)
  expect step_in_hand(tab) == "Step 6.1 · powers the board"
  expect setup(tab) == "Set the supply to 9.0 V with a 1.5 A limit. Lead W1 goes to the machine."
}
