// What she's told about the supply before she switches it on.
import test_tabs { open_tab }
import ./helpers { choose_machine, put_on_bench, run_powered, setup, step_in_hand }
import ./machines/catalog
import ./rules/sheet { Sheet }
import ./rules/toy { after, pass }

with test_tabs

test "turning from the Marlowe to the Halcyon's soak gives the Halcyon's setting" {
  set_time_limit(120s)
  tab = open_tab("/")
  choose_machine(tab, "Halcyon Folio")
  tab.click("Step 3.1")
  run_powered(tab, ["6"])
  tab.click("Step 3.2")
  expect tab.is_visible("Switch on")
  expect setup(tab)
    == "Set the supply to 6.0 V with a 0.25 A limit. Lead W1 goes to a dummy load of 47 Ω, 2 W."
}

test "every powered step and recheck gives its own machine's setting, and says where W1 goes" {
  set_time_limit(5m)
  (machine, setting, load) = each(
    (0, "9.0 V with a 0.8 A limit", "15 Ω, 10 W"),
    (1, "9.0 V with a 1.5 A limit", "8.2 Ω, 25 W"),
    (2, "6.0 V with a 0.25 A limit", "47 Ω, 2 W"),
  )

  tab = open_tab("/")
  var sheet = Sheet(catalog.plans[machine])
  for is_recheck in [false, true] {
    for step in catalog.plans[machine].steps {
      if is_recheck and not step.is_powered() { continue }
      if is_recheck { sheet.withdraw(step, "Doubtful", after(0s)) }
      if step.is_powered() {
        put_on_bench(tab, sheet)
        place = if step.section == :supply { "a dummy load of {load}" } else { "the machine" }
        expect step_in_hand(tab).contains(step.number) and tab.is_visible("Switch on")
        expect setup(tab) == "Set the supply to {setting}. Lead W1 goes to {place}."
      }

      pass(edit sheet, step.number)
    }
  }
}
