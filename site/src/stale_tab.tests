// A tab hears of another's save only after a while, and until then it shows an old sheet.
import test_tabs { BrowserTab, open_tab }
import ./helpers { choose_machine, lines, record, replace_part, tally, tick_and_pass }

with test_tabs

fn saved(tab: BrowserTab) -> Text {
  tab.stored(:unsent, "workshop") else panic("nothing was saved")
}

test "a yes to erasing the Marlowe's record never erases the Pipit's" {
  (tab, other) = (open_tab("/"), open_tab("/", browser: "other"))
  choose_machine(other, "Pipit 16")
  tick_and_pass(other)

  tab.click("Blank sheet")
  tab.store(:unsent, "workshop", saved(other), is_heard: false)
  tab.click("Erase it")
  expect lines(tab, "passed") == "1.1"
}

type Elsewhere = other_machine | practice | repair
type Deed = reading | repair | limits | erasure

test "nothing is done to a sheet that she wasn't looking at, and she's shown the one that's saved" {
  set_time_limit(5m)
  (tab, other) = (open_tab("/"), open_tab("/", browser: "other"))
  match each(Elsewhere.other_machine, Elsewhere.practice, Elsewhere.repair) {
    :other_machine => choose_machine(other, "Pipit 16")
    :practice => other.click("Practice clock")
    :repair => replace_part(other, "T1, converter coil", "Open winding")
  }

  tab.store(:unsent, "workshop", saved(other), is_heard: false)
  match each(Deed.reading, Deed.repair, Deed.limits, Deed.erasure) {
    :reading => record(tab, ["1900"])
    :repair => replace_part(tab, "C1, inlet capacitor", "Bulging")
    :limits => {
      tab.click("Limits")
      tab.type("Highest Supply current", "1000")
      tab.click("Save limits")
    }
    :erasure => {
      tab.click("Blank sheet")
      tab.click("Erase it")
    }
  }

  expect saved(tab) == saved(other)
  expect tally(tab) == tally(other)
  expect tab.is_visible("Another tab changed the sheet, so that wasn't done.")
}
