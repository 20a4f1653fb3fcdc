// What a refused file's list means for the power.
import test_tabs { BrowserTab, css, open_tab }
import ./helpers {
  choose_machine, give_number, lines, mark_part, only_in_file, open_at_soak, open_file, record,
  save_file, step_in_hand, tally, tick_and_pass, warning,
}

with test_tabs

const dry_joint = "Resoldered C3, the 12 V capacitor: Dry joint"

// Returns a browser whose Marlowe has this number, and a file of M/7 that has gone its own way.
fn parted_benches(number: Str) -> (BrowserTab, Text) {
  (first, second) = (open_at_soak(), open_tab("/", browser: "second"))
  second.store(:unsent, "workshop", first.stored(:unsent, "workshop"))
  give_number(first, number)
  give_number(second, "M/7")
  mark_part(second, "C3, 12 V capacitor", "Resoldered", "Dry joint")
  for button in ["Switch on", "Stop", "The power is off"] { first.click(button) }
  (first, save_file(second))
}

fn is_held(tab: BrowserTab) -> Bool {
  tab.is_disabled("Switch on") and warning(tab).starts_with("A file for this record was refused.")
}

test "a refused file's list holds up its record's power, in every tab and after a reload" {
  set_time_limit(5m)
  (tab, file) = parted_benches(each("M/7", "m/7"))
  already_open = open_tab("/")
  open_file(tab, file)
  expect only_in_file(tab) == [dry_joint] and tally(tab).contains(" 15 of 17 ")
  expect step_in_hand(tab) == "Step 6.1 · powers the board"
  expect is_held(tab) and is_held(already_open)
  tab.reload()
  expect is_held(tab)

  choose_machine(tab, "Pipit 16")
  tab.click("Step 3.1")
  tab.click("Switch on")
  expect lines(tab, "running") == "3.1"
}

test "a list is put away in practice, and then holds up a recheck until it's dismissed" {
  set_time_limit(5m)
  (tab, file) = parted_benches("M/7")
  open_file(tab, file)
  tab.click("Practice clock")
  expect not tab.is_visible(css(".refused-file")) and warning(tab) == ""
  tab.click("Switch on")
  expect lines(tab, "running") == "6.1"
  for button in ["Stop", "The power is off", "Practice clock"] { tab.click(button) }
  expect only_in_file(tab) == [dry_joint] and is_held(tab)

  mark_part(tab, "C3, 12 V capacitor", "Resoldered", "Dry joint")
  expect tally(tab).contains(" 12 of 17 ")
  tick_and_pass(tab)
  record(tab, ["1900"])
  expect step_in_hand(tab) == "Step 8.3 · repeats 5.1 · powers the board" and is_held(tab)
  tab.click("Dismiss this list")
  tab.click("Switch on")
  expect lines(tab, "running") == "8.3" and warning(tab) == ""
}
