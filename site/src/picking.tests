// How long a step that's picked out of turn stays on the card.
import test_tabs { BrowserTab, open_tab }
import ./helpers {
  choose_machine, erase_record, give_number, last_toast, new_record, open_file, remove_record,
  replace_part, save_file, step_in_hand, stop_and_switch_off,
}

with test_tabs

fn shows(tab: BrowserTab, line: Str) -> Bool { step_in_hand(tab).starts_with("Step {line} ") }

test "a pick outlasts numbering, saving and a no, but not practice or a new record" {
  set_time_limit(120s)
  tab = open_tab("/")
  tab.click("Step 2.1")
  give_number(tab, "M/7")
  expect shows(tab, "2.1")
  _ = save_file(tab)
  expect shows(tab, "2.1")
  for button in ["Blank sheet", "Remove"] {
    tab.click(button)
    tab.click("Cancel")
    expect shows(tab, "2.1")
  }

  for _ in ["on", "off"] {
    tab.click("Practice clock")
    expect shows(tab, "7.2")
    tab.click("Step 2.1")
  }

  new_record(tab, "Pipit 16", "P/1")
  expect shows(tab, "1.1")
}

test "a pick goes with a blank sheet, a removal or a choice from the list, even of the same record" {
  tab = open_tab("/")
  tab.click("Step 2.1")
  choose_machine(tab, "Marlowe 64")
  expect shows(tab, "7.2")
  tab.click("Step 2.1")
  erase_record(tab)
  expect shows(tab, "1.1")
  tab.click("Step 2.1")
  remove_record(tab)
  expect shows(tab, "1.1")
}

test "a pick outlasts a refused number or file, and goes when a file's entries come in" {
  set_time_limit(120s)
  (tab, other) = (open_tab("/"), open_tab("/", browser: "other"))
  for page in [tab, other] { give_number(page, "M/7") }
  tab.click("Step 2.1")
  new_record(tab, "Pipit 16", "M/7")
  tab.click("Cancel")
  open_file(tab, "Not a record")
  open_file(tab, save_file(other))
  expect shows(tab, "2.1")

  replace_part(other, "C3, 12 V capacitor", "Fitted backward")
  open_file(tab, save_file(other))
  expect shows(tab, "8.1")
}

test "a pick outlasts a stopped try, unless she has asked for another sheet meanwhile" {
  set_time_limit(120s)
  tab = open_tab("/")
  choose_machine(tab, "Pipit 16")
  tab.click("Step 3.1")
  tab.click("Switch on")
  has_asked = each(false, true)
  if has_asked {
    choose_machine(tab, "Marlowe 64")
    expect last_toast(tab) == "Finish the step in hand and switch off first."
  }

  stop_and_switch_off(tab)
  expect shows(tab, if has_asked { "1.1" } else { "3.1" })
}

test "a pick outlasts another tab's choice of record" {
  (first, second) = (open_tab("/"), open_tab("/"))
  first.click("Step 2.1")
  choose_machine(second, "Pipit 16")
  expect shows(first, "2.1")
}

test "a picked step that the next machine lacks doesn't make that one look finished" {
  (first, second) = (open_tab("/"), open_tab("/"))
  first.click("Step 2.4")
  choose_machine(second, "Pipit 16")
  expect step_in_hand(first) == "Step 1.1 · no power"
}
