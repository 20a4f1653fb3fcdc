// A sheet is saved with its plan, which may have been mended since.
import test_tabs { BrowserTab, css }
import ./helpers { lines, open_at_soak, replace_part }

with test_tabs

fn reopen_with_edited_save(tab: BrowserTab, from: Str, to: Str) {
  saved = tab.stored(:unsent, "workshop") else panic("nothing was saved")
  expect saved.contains(from)
  tab.store(:unsent, "workshop", saved.replace(from, to))
  tab.reload()
}

test "a new processor strikes the clock's pass on a sheet that the first release saved" {
  set_time_limit(120s)
  tab = open_at_soak()
  reopen_with_edited_save(tab, `["X1","U2","U1"]`, `["X1","U2"]`)
  replace_part(tab, "U1, processor", "Dead")
  expect lines(tab, "struck") == "1.2 2.3 4.1 4.4 5.1 5.2 7.3"
}
