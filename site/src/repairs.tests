import test_tabs { css, open_tab }
import ./helpers {
  choose_machine, lines, note, open_at_soak, record, replace_part, step_in_hand, tally,
}

with test_tabs

test "a new crystal strikes the two passes that relied on it, and appends just those" {
  tab = open_at_soak()
  tab.click("X1, crystal")
  expect tab.texts(css(".at-stake li"))
    == ["1.3 Sockets and solder joints", "5.2 The clock is running"]
  tab.type("Why was it replaced?", "Cracked can")
  tab.click("Mark as replaced")

  expect lines(tab, "struck") == "1.2 1.3 2.3 5.1 5.2"
  expect tab.texts(css("#section-8 h4"))
    == ["Sockets and solder joints repeats 1.3", "The clock is running repeats 5.2"]
  expect tab.count(css(".strike"), showing: "Replaced X1, the crystal: Cracked can") == 2
  expect tab.texts(css(".part.replaced")) == ["C3", "X1"]
  expect tally(tab) == "Not finished · 13 of 17 passed · 2 repairs · 5 passes struck out"
  expect step_in_hand(tab) == "Step 8.1 · repeats 1.3 · no power"
  expect tab.is_visible("Its earlier pass was struck out. Replaced X1, the crystal.")
  tab.click("Step 6.1")
  expect note(tab) == "Locked until these have passed: 8.1 (repeats 1.3), 8.2 (repeats 5.2)."
}

test "the panel says which undone checks are left, and the diagram what the step relies on" {
  tab = open_tab("/")
  expect tab.texts(css(".repair li")) == [
    "1.2 Capacitors passed again",
    "2.3 +12 V to ground to repeat",
    "5.1 Current and rails to repeat",
  ]
  expect tab.texts(css(".strip .undone")) == ["2.3", "5.1"]
  expect tab.texts(css(".part.relied-on")) == ["T1", "C3", "U4", "U5", "U6", "U7"]
  record(tab, ["1900"])
  tab.click("Switch on")
  record(tab, ["950", "0"])
  tab.click("The power is off")
  expect tab.texts(css(".part.suspect")) == ["T1", "C4"]
}

test "a recheck that a second repair undoes is no longer listed as passed" {
  tab = open_tab("/")
  replace_part(tab, "C3, 12 V capacitor", "Fitted backward")
  expect tab.texts(css(".repair li"))[..2]
    == ["1.2 Capacitors to repeat", "1.2 Capacitors struck again"]
}

test "a repair that's canceled, or has no reason, strikes nothing" {
  tab = open_tab("/")
  tab.press_in("X1, crystal", "enter")
  tab.type("Why was it replaced?", "   ")
  tab.click("Mark as replaced")
  expect tab.is_visible("Give a reason, for the record.")
  tab.click("Cancel")
  expect lines(tab, "struck") == "1.2 2.3 5.1"
}

test "no part is marked while the power is on" {
  tab = open_at_soak()
  tab.click("Switch on")
  tab.click("X1, crystal")
  expect tab.is_visible("Switch off before you touch the board.")
  expect not tab.is_visible("Mark as replaced")
}

test "ticks made on the old part don't count for the new one" {
  tab = open_tab("/")
  choose_machine(tab, "Pipit 16")
  tab.click("No crust or fur on B1")
  replace_part(tab, "B1, clock battery", "Forty years old")
  expect not tab.is_checked("No crust or fur on B1")
  expect tab.is_visible("No standing pass relied on it, so nothing is added.")
}
