// A sheet is saved with its plan, which may have been mended since.
import test_tabs { BrowserTab, css }
import ./helpers {
  choose_machine, lines, open_at_soak, replace_part, saved_workshop, store_workshop,
}
import ./machines/catalog

with test_tabs

fn reopen_with_edited_save(tab: BrowserTab, from: Str, to: Str) {
  saved = saved_workshop(tab) else panic("nothing was saved")
  expect saved.contains(from)
  store_workshop(tab, saved.replace(from, to))
  tab.reload()
}

test "a new processor strikes the clock's pass on a sheet that the first release saved" {
  set_time_limit(120s)
  tab = open_at_soak()
  reopen_with_edited_save(tab, `["X1","U2","U1"]`, `["X1","U2"]`)
  replace_part(tab, "U1, processor", "Dead")
  expect lines(tab, "struck") == "1.2 2.3 4.1 4.4 5.1 5.2 7.3"
}

type Left = idle | soaking | practicing

test "whatever a saved plan left out, and however it was left, each step relies on today's parts" {
  set_time_limit(5m)
  left = each(Left.idle, Left.soaking, Left.practicing)
  tab = open_at_soak()
  if left is :soaking { tab.click("Switch on") }
  if left is :practicing { tab.click("Practice clock") }
  reopen_with_edited_save(tab, `"relies_on"`, `"forgotten"`)
  if left is :soaking { tab.click("The power is off") }
  if left is :practicing { tab.click("Practice clock") }

  for sheet in catalog.first_workshop().sheets {
    choose_machine(tab, sheet.plan.name)
    for step in sheet.plan.steps {
      tab.click("Step {step.number}")
      expect tab.texts(css(".part.relied-on")).sorted() == step.relies_on.sorted()
    }
  }
}
