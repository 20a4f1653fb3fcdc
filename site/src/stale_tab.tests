// A tab hears of another's save only after a while, and until then it shows an old sheet.
import test_tabs { BrowserTab, open_tab }
import ./helpers { choose_machine, lines, tick_and_pass }

with test_tabs

fn saved(tab: BrowserTab) -> Text {
  tab.stored(:unsent, "workshop") else panic("nothing was saved")
}

test "a yes to erasing the Marlowe's record never erases the Pipit's" {
  (tab, other) = (open_tab("/"), open_tab("/", browser: "other"))
  choose_machine(other, "Pipit 16")
  tick_and_pass(other)

  tab.click("Blank sheet")
  tab.store(:unsent, "workshop", saved(other), is_heard: false)
  tab.click("Erase it")
  expect lines(tab, "passed") == "1.1"
}
