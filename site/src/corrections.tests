import test_tabs { css, open_tab }
import ./helpers {
  choose_machine, doubt_field, erase_record, last_toast, lines, open_at_soak, record, step_in_hand,
  strike_pass, tally, tick_and_pass,
}

with test_tabs

test "a doubtful pass is struck by hand, with its reason, and comes round again" {
  tab = open_tab("/")
  strike_pass(tab, "2.1", "Meter was on the wrong range")
  expect lines(tab, "struck") == "1.2 2.1 2.3 5.1"
  expect tab.texts(css(".strike > span"))[1]
    == "Withdrew the pass of 2.1: Meter was on the wrong range"
  expect step_in_hand(tab) == "Step 8.1 · repeats 2.1 · no power"
}

test "a doubt stays with its own step, can't be blank, and is trimmed" {
  tab = open_tab("/")
  tab.click("Step 2.1")
  tab.type(doubt_field, "Wrong range")
  tab.click("Step 2.2")
  expect tab.value(doubt_field) == ""
  strike_pass(tab, "2.2", "   ")
  expect last_toast(tab) == "Give a reason, for the record." and tally(tab).contains(" 13 of 17 ")

  strike_pass(tab, "2.2", "  Probe slipped  ")
  expect tab.texts(css("#section-2 .strike > span"))[0] == "Withdrew the pass of 2.2: Probe slipped"
  expect tally(tab).contains(" 12 of 17 ") and step_in_hand(tab).starts_with("Step 8.1 ")
}

test "a bank that's reseated after a doubt is checked for a short before it gets power" {
  set_time_limit(120s)
  tab = open_at_soak()
  strike_pass(tab, "4.2", "U4 sits proud")
  tick_and_pass(tab)
  expect step_in_hand(tab) == "Step 8.2 · repeats 4.4 · no power"
  record(tab, ["200", "640", "1870"])
  expect step_in_hand(tab) == "Step 6.1 · powers the board"
}

test "a record is erased only after a yes" {
  tab = open_tab("/")
  tab.click("Blank sheet")
  tab.press("escape")
  expect lines(tab, "struck") == "1.2 2.3 5.1"
  erase_record(tab)
  expect tally(tab) == "Not finished · 0 of 17 passed · 0 repairs · 0 passes struck out"
}

test "a yes doesn't erase a machine that another tab has put on the bench since" {
  (first, second) = (open_tab("/"), open_tab("/"))
  choose_machine(first, "Pipit 16")
  first.click("Blank sheet")
  choose_machine(second, "Marlowe 64")
  first.click("Erase it")
  expect lines(first, "struck") == "1.2 2.3 5.1"
}
