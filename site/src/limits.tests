import test_tabs { css, open_tab }
import ./helpers { choose_machine, lines, note, record, set_limit }

with test_tabs

test "a tighter limit warns of the passes that it breaks, and then strikes just those" {
  tab = open_tab("/")
  tab.click("Limits")

  // Step 3.1 read 9.02 V, and the soak in 3.2 sagged to 8.99 V.
  tab.type("Lowest Voltage at the plug", "9")
  expect tab.is_visible("Saving will strike out 3.2.")
  tab.click("Save limits")
  expect lines(tab, "struck") == "1.2 2.3 3.2 5.1" and lines(tab, "open") == "7.2 8.1"
  expect tab.texts(css("#section-3 .strike > span"))
    == ["New limits for Voltage at the plug: Now 9.00 to 9.30 V, in place of 8.70 to 9.30 V"]
  expect tab.texts(css("#section-3 .gauge"))[0] == "Voltage at the plug 8.70 to 9.30 V"

  choose_machine(tab, "Pipit 16")
  tab.click("Step 3.1")
  expect tab.texts(css(".expected dd")) == ["8.70 to 9.30 V"]
}

test "a wider limit goes on the record, and leaves a failure to be tried again" {
  tab = open_tab("/")
  record(tab, ["150"])
  set_limit(tab, "Lowest +12 V to ground", "100")
  tab.reload()
  expect lines(tab, "failed") == "7.2"
  expect tab.texts(css(".limit-changes .ink"))
    == ["+12 V to ground: Now 100 to 4000 Ω, in place of 200 to 4000 Ω"]
  record(tab, ["150"])
  expect lines(tab, "open") == "7.3"
}

test "limits that are blank, crossed or too high aren't saved, and nor are the others beside them" {
  tab = open_tab("/")
  tab.click("Limits")
  tab.type("Lowest Voltage at the plug", "9")
  for mistake in ["", "11"] {
    tab.type("Highest +12 V rail", mistake)
    expect tab.is_visible("+12 V rail needs two numbers, the lowest first.")
    expect tab.is_disabled("Save limits")
  }

  tab.type("Highest +12 V rail", "240")
  tab.press("enter")
  expect tab.is_visible("+12 V rail: This sheet is for low voltages, up to 30 V.")
  tab.press_in("Cancel", "enter")
  expect lines(tab, "struck") == "1.2 2.3 5.1"
}

test "edited limits are the ones shown before, during and after a reading" {
  tab = open_tab("/")
  record(tab, ["1900"])
  set_limit(tab, "Highest Supply current", "1000")
  expect tab.texts(css(".expected dd"))[0] == "800 to 1000 mA"
  tab.click("Switch on")
  expect tab.is_visible("Good from 800 to 1000 mA")
  record(tab, ["950", "-5"])
  expect note(tab) == "Supply current 950 mA · −5 V rail −5.00 V"
  record(tab, ["5", "12"])
  tab.click("The power is off")
  expect tab.texts(css("#section-7 .reading"))[1] == "Supply current 950 mA 800 to 1000 mA"
  expect tab.texts(css("#section-5 .reading"))[0] == "Supply current 985 mA 800 to 1150 mA"
  tab.click("Switch on")
  expect tab.texts(css("#card .gauge"))[1] == "Supply current 800 to 1000 mA"
}

test "saving one limit doesn't undo what another tab has done to a second" {
  (first, second) = (open_tab("/"), open_tab("/"))
  first.click("Limits")
  second.click("Limits")
  first.type("Highest Supply current", "1000")
  second.type("Lowest +12 V to ground", "500")
  second.click("Save limits")
  first.click("Save limits")
  expect first.texts(css(".limit-changes .ink")) == [
    "+12 V to ground: Now 500 to 4000 Ω, in place of 200 to 4000 Ω",
    "Supply current: Now 800 to 1000 mA, in place of 800 to 1150 mA",
  ]
}

test "a limit that's out of bounds is refused by name, and so is a good change beside it" {
  wrong_sign = "A limit on the wrong side of zero would pass a dead or reversed rail."
  (end, gauge, typed, why) = each(
    ("Highest", "−5 V rail", "4.5", wrong_sign),
    ("Highest", "−5 V rail", "0", "A limit of 0 V would pass a dead rail."),
    ("Lowest", "Voltage at the plug", "−9.3", wrong_sign),
    ("Lowest", "+12 V to ground", "4.999", "A limit below 5 Ω would pass a short."),
    ("Highest", "+12 V rail", "31", "This sheet is for low voltages, up to 30 V."),
    ("Lowest", "−5 V rail", "-30.001", "This sheet is for low voltages, up to 30 V."),
  )

  tab = open_tab("/")
  tab.click("Limits")
  tab.type("Highest Supply current", "1000")
  tab.type("{end} {gauge}", typed)
  tab.press("enter")
  expect tab.is_visible("{gauge}: {why}") and tab.is_disabled("Save limits")
  tab.reload()
  expect not tab.is_visible(css(".limit-changes"))
}
