// Cleaning and resoldering, which are repairs that leave the part on the board.
import test_tabs { BrowserTab, css, open_tab, role, wait }
import ./helpers {
  added_sections, choose_machine, describe_repair, last_toast, lines, mark_part, open_at_soak,
  replace_part, run_powered, tally, tick_and_pass, warning,
}

with test_tabs

const c3_section = "7 Replaced C3, the 12 V capacitor"

fn repeated_in(tab: BrowserTab, section: Int) -> List<Text> {
  tab.texts(css("#section-{section} h4 small"))
}

// The parts that have a dot, and those that have a diamond.
fn marks(tab: BrowserTab) -> (Text, Text) {
  (tab.texts(css(".part:has(.dot)")).join(" "), tab.texts(css(".part:has(.diamond)")).join(" "))
}

fn chosen(tab: BrowserTab) -> List<Text> { tab.texts(css("dialog label:has(:checked)")) }

fn expect_cleaned_battery(tab: BrowserTab) {
  cleaned = "Cleaned B1, the clock battery"
  expect added_sections(tab) == [c3_section, "8 {cleaned}"]
  expect tab.texts(css("#section-8 .line-number")) == ["8.1"]
    and repeated_in(tab, 8) == ["repeats 1.1"]
  expect tab.texts(css("#section-1 .strike > span"))[0] == "{cleaned}: Wiped off a trace of crust"
  expect lines(tab, "struck") == "1.1 1.2 2.3 5.1"
  expect tally(tab) == "Not finished · 14 of 17 passed · 2 repairs · 4 passes struck out"
  expect tab.texts(css("#section-6 .waits"))[0] == "Waits for 8.1 (repeats 1.1)"
  expect tab.texts(css(".repair a"))[0] == "8. {cleaned}"
  expect marks(tab) == ("C3", "B1")
  expect tab.is_visible("Last entry · {cleaned} · Wiped off a trace of crust")
}

test "a cleaned battery strikes the pass that relied on it, and is never called replaced" {
  set_time_limit(120s)
  tab = open_at_soak()
  expect tab.is_visible("Replaced, cleaned or resoldered a part? Press it on the diagram.")
  tab.click("B1, clock battery")
  tab.click(role(:radio, "Cleaned"))
  expect tab.texts(css("dialog :is(h2, .primary)"))
    == ["Clean B1, the clock battery", "Mark as cleaned"]
  expect tab.texts(css(".at-stake li")) == ["1.1 Battery and the board around it"]
  tab.type("Why was it cleaned?", "Wiped off a trace of crust")
  tab.click("Mark as cleaned")

  expect_cleaned_battery(tab)
  tab.reload()
  expect_cleaned_battery(tab)
  tick_and_pass(tab)
  expect lines(tab, "open") == "6.1"
}

test "a resoldered socket gets its rechecks, and still says Resoldered once it's replaced" {
  set_time_limit(120s)
  tab = open_at_soak()
  mark_part(tab, "J1, power socket", "Resoldered", "Loose center pin")
  expect repeated_in(tab, 8) == ["repeats 1.3", "repeats 2.1", "repeats 5.1"]
  expect tally(tab).contains(" 12 of 17 ") and marks(tab) == ("C3", "J1")
  expect tab.is_visible("Its earlier pass was struck out. Resoldered J1, the power socket.")

  // With no time between them, two presses on J1 would be a double click, which zooms.
  wait(1s)
  replace_part(tab, "J1, power socket", "Still loose")
  expect not tab.is_visible(css("#section-9 .line")) and marks(tab) == ("J1 C3", "")
  mark_part(tab, "C3, 12 V capacitor", "Cleaned", "Flux on its legs")
  expect repeated_in(tab, 10) == ["repeats 1.2", "repeats 2.3"]
  expect tally(tab).contains(" 10 of 17 passed · 4 repairs ") and marks(tab) == ("J1 C3", "")
  expect added_sections(tab) == [
    c3_section,
    "8 Resoldered J1, the power socket",
    "9 Replaced J1, the power socket",
    "10 Cleaned C3, the 12 V capacitor",
  ]
}

test "Replaced is chosen each time that the dialog opens, and a new choice keeps the reason" {
  tab = open_tab("/")
  mark_part(tab, "J1, power socket", "Resoldered", "Loose center pin")
  for _ in 0..2 {
    wait(1s)
    tab.click("J1, power socket")
    expect chosen(tab) == ["Replaced"] and tab.is_visible("Mark as replaced")
    tab.type("Why was it replaced?", "Green pins")
    tab.click(role(:radio, "Cleaned"))
    expect chosen(tab) == ["Cleaned"] and tab.value("Why was it cleaned?") == "Green pins"
    tab.click("Cancel")
  }
}

test "a cleaning needs a reason, and gets a section even if it strikes nothing" {
  tab = open_tab("/")
  choose_machine(tab, "Pipit 16")
  mark_part(tab, "U1, processor", "Cleaned", "   ")
  expect last_toast(tab) == "Give a reason, for the record." and added_sections(tab) == []
  tab.type("Why was it cleaned?", "Black pins")
  tab.click("Mark as cleaned")
  expect added_sections(tab) == ["7 Cleaned U1, the processor"]
  expect not tab.is_visible(css("#section-7 .line"))
}

test "a dialog that was left open marks nothing once another tab has switched on" {
  set_time_limit(5m)
  done = each("Replaced", "Cleaned", "Resoldered")
  (tab, other) = (open_at_soak(), open_tab("/"))
  describe_repair(tab, "B1, clock battery", done, "Crust")
  other.click("Switch on")
  tab.click("Mark as {done.lower_ascii()}")
  expect last_toast(tab) == "Finish the step in hand and switch off first."
  expect added_sections(other) == [c3_section]
}

test "the printout has both marks, and both in its legend" {
  tab = open_tab("/")
  mark_part(tab, "B1, clock battery", "Cleaned", "Crust")
  tab.set_printing(true)
  expect tab.is_visible(css(".part circle.dot")) and tab.is_visible(css(".part path.diamond"))
  expect tab.texts(css(".legend li")) == ["Replaced", "Cleaned or resoldered"]
}

test "a cleaning in practice is gone when practice ends" {
  tab = open_tab("/")
  tab.click("Practice clock")
  mark_part(tab, "B1, clock battery", "Cleaned", "Crust")
  expect added_sections(tab) == [c3_section, "8 Cleaned B1, the clock battery"]
  tab.click("Practice clock")
  expect added_sections(tab) == [c3_section] and marks(tab) == ("C3", "")
}

test "a chip that ran hot is still warned of after it's cleaned or resoldered" {
  set_time_limit(120s)
  tab = open_at_soak()
  run_powered(tab, ["12", "950", "90"])
  mark_part(tab, "U6, third RAM chip", each("Cleaned", "Resoldered"), "Ran hot")
  tab.click("Step 5.1")
  expect warning(tab).ends_with("Look first at U6.")
}
