// What a refused file's list means for the power.
import test_tabs { BrowserTab, css, open_tab }
import ./helpers {
  choose_machine, copy_workshop, erase_record, give_go_ahead, give_number, is_held, lines,
  mark_part, new_record, only_in_file, open_at_soak, open_file, record, remove_record, replace_part,
  save_file, say_what_was_wrong, start_and_stop, step_in_hand, stop_and_switch_off, tally,
  tick_and_pass, warning,
}

with test_tabs

const dry_joint = "Resoldered C3, the 12 V capacitor: Dry joint"

// Returns a browser whose Marlowe has this number, and a file of M/7 that has gone its own way.
fn parted_benches(number: Str) -> (BrowserTab, Text) {
  (first, second) = (open_at_soak(), open_tab("/", browser: "second"))
  copy_workshop(second, first)
  give_number(first, number)
  give_number(second, "M/7")
  mark_part(second, "C3, 12 V capacitor", "Resoldered", "Dry joint")
  start_and_stop(first)
  (first, save_file(second))
}

test "a refused file's list holds up its record's power, in every tab and after a reload" {
  set_time_limit(5m)
  (tab, file) = parted_benches(each("M/7", "m/7"))
  already_open = open_tab("/")
  open_file(tab, file)
  expect only_in_file(tab) == [dry_joint] and tally(tab).contains(" 15 of 17 ")
  expect step_in_hand(tab) == "Step 6.1 · powers the board"
  expect is_held(tab) and is_held(already_open)
  tab.reload()
  expect is_held(tab)

  choose_machine(tab, "Pipit 16")
  tab.click("Step 3.1")
  tab.click("Switch on")
  expect lines(tab, "running") == "3.1"
}

test "a list is put away in practice, and then holds up a recheck until it's dismissed" {
  set_time_limit(5m)
  (tab, file) = parted_benches("M/7")
  open_file(tab, file)
  tab.click("Practice clock")
  expect not tab.is_visible(css(".refused-file")) and warning(tab) == ""
  tab.click("Switch on")
  expect lines(tab, "running") == "6.1"
  stop_and_switch_off(tab)
  tab.click("Practice clock")
  expect only_in_file(tab) == [dry_joint] and is_held(tab)

  mark_part(tab, "C3, 12 V capacitor", "Resoldered", "Dry joint")
  expect tally(tab).contains(" 12 of 17 ")
  tick_and_pass(tab)
  record(tab, ["1900"])
  expect step_in_hand(tab) == "Step 8.3 · repeats 5.1 · powers the board" and is_held(tab)
  tab.click("Dismiss this list")
  tab.click("Switch on")
  expect lines(tab, "running") == "8.3" and warning(tab) == ""
}

test "a list and a failure each hold up the power, and dealing with one leaves the other" {
  set_time_limit(120s)
  (tab, file) = parted_benches("M/7")
  open_file(tab, file)
  say_what_was_wrong(tab, "Smelled hot")
  failure = "Failed in 6.1: Smelled hot. Keep the power off until you know why."
  expect tab.texts(css("#card .note.bad")) == [
    failure,
    "A file for this record was refused. Deal with its list at the top of the page, and dismiss it, before you switch on.",
  ]

  give_go_ahead(tab, "It was the soldering iron")
  expect tab.is_disabled("Switch on")
  tab.click("Dismiss this list")
  expect not tab.is_disabled("Switch on") and warning(tab) == failure
}

test "a list outlasts its record, and holds up a new one only of the same model and number" {
  set_time_limit(120s)
  (tab, file) = parted_benches("M/7")
  open_file(tab, file)
  remove_record(tab)
  expect only_in_file(tab) == [dry_joint]

  new_record(tab, "Pipit 16", "m/7")
  tab.click("Step 3.1")
  tab.click("Switch on")
  expect lines(tab, "running") == "3.1"
  stop_and_switch_off(tab)
  remove_record(tab)

  new_record(tab, "Marlowe 64", "m/7")
  tab.click("Step 3.1")
  expect is_held(tab)
}

// Returns a browser that has refused a file for its blank Pipit, P/1, and the browser that saved
// it.
fn refuse_pipit_file() -> (BrowserTab, BrowserTab) {
  (tab, other) = (open_tab("/"), open_tab("/", browser: "other"))
  new_record(tab, "Pipit 16", "P/1")
  new_record(other, "Pipit 16", "p/1")
  tick_and_pass(tab)
  replace_part(other, "W1, power lead", "Frayed")
  open_file(tab, save_file(other))
  tab.click("Step 3.1")
  (tab, other)
}

test "the dummy load is held up too, until each of a record's lists has gone" {
  set_time_limit(120s)
  (tab, other) = refuse_pipit_file()
  replace_part(other, "X1, crystal", "Cracked can")
  open_file(tab, save_file(other))
  expect tab.count(css(".refused-file")) == 2
  for list in [".refused-file + .refused-file", ".refused-file"] {
    expect is_held(tab)
    tab.click(css("{list} button"))
  }

  tab.click("Switch on")
  expect lines(tab, "running") == "3.1"
}

test "a list goes when its entries come in, however the files spell the number" {
  set_time_limit(120s)
  (tab, other) = refuse_pipit_file()
  third = open_tab("/", browser: "third")
  new_record(third, "Pipit 16", "P/1")
  open_file(third, save_file(other))
  erase_record(tab)
  tab.click("Step 3.1")
  expect is_held(tab)

  open_file(tab, save_file(third))
  tab.click("Step 3.1")
  expect only_in_file(tab) == [] and not tab.is_disabled("Switch on")
}

test "a list that a full browser couldn't store holds up the power all the same" {
  set_time_limit(120s)
  (tab, file) = parted_benches("M/7")
  tab.set_storage_full(true)
  open_file(tab, file)
  replace_part(tab, "J2, keyboard socket", "Cracked")
  tick_and_pass(tab)
  expect tab.stored(:local, "divergences") is none
  expect only_in_file(tab) == [dry_joint] and is_held(tab)
}
