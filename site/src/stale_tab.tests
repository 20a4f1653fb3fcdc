// A tab hears of another's save only after a while, and until then it shows an old sheet.
import test_tabs { open_tab }
import ./helpers {
  choose_machine, copy_workshop, erase_record, give_number, last_toast, lines, new_record, on_bench,
  record, remove_record, replace_part, saved_workshop, set_limit, tally, tick_and_pass,
}

with test_tabs

test "a yes to erasing the Marlowe's record never erases the Pipit's" {
  (tab, other) = (open_tab("/"), open_tab("/", browser: "other"))
  choose_machine(other, "Pipit 16")
  tick_and_pass(other)

  tab.click("Blank sheet")
  copy_workshop(tab, other, is_heard: false)
  tab.click("Erase it")
  expect lines(tab, "passed") == "1.1"
}

type Elsewhere = other_machine | practice | repair
type Deed = reading | repair | limits | erasure | numbering | removal

test "nothing is done to a sheet that she wasn't looking at, and she's shown the one that's saved" {
  set_time_limit(5m)
  (tab, other) = (open_tab("/"), open_tab("/", browser: "other"))
  match each(Elsewhere.other_machine, Elsewhere.practice, Elsewhere.repair) {
    :other_machine => choose_machine(other, "Pipit 16")
    :practice => other.click("Practice clock")
    :repair => replace_part(other, "T1, converter coil", "Open winding")
  }

  copy_workshop(tab, other, is_heard: false)
  match each(Deed.reading, Deed.repair, Deed.limits, Deed.erasure, Deed.numbering, Deed.removal) {
    :reading => record(tab, ["1900"])
    :repair => replace_part(tab, "C1, inlet capacitor", "Bulging")
    :limits => set_limit(tab, "Highest Supply current", "1000")
    :erasure => erase_record(tab)
    :numbering => give_number(tab, "M/7")
    :removal => remove_record(tab)
  }

  expect saved_workshop(tab) == saved_workshop(other)
  expect tally(tab) == tally(other)
  expect tab.is_visible("Another tab changed the sheet, so that wasn't done.")
}

test "a pick never brings up the record that has moved into its row" {
  (tab, other) = (open_tab("/"), open_tab("/", browser: "other"))
  new_record(other, "Halcyon Folio", "H/2")
  choose_machine(other, "Pipit 16")
  remove_record(other)

  copy_workshop(tab, other, is_heard: false)
  choose_machine(tab, "Halcyon Folio")
  expect on_bench(tab) == "Marlowe 64 No number"
  expect last_toast(tab) == "Another tab changed the sheet, so that wasn't done."
}

test "a tab that hasn't heard of a repair saves no file without it" {
  (tab, other) = (open_tab("/"), open_tab("/", browser: "other"))
  give_number(tab, "M/7")
  give_number(other, "M/7")
  replace_part(other, "T1, converter coil", "Open winding")

  copy_workshop(tab, other, is_heard: false)
  tab.click("Save to file")
  expect tab.downloads().is_empty()
  tab.click("Save to file")
  expect tab.downloads()[0].text().contains("Open winding")
}
