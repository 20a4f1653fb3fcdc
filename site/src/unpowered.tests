import test_tabs { css, open_tab }
import ./helpers { choose_machine, dialog_text, lines, note, record, step_in_hand, tick_and_pass }

with test_tabs

test "an inspection passes only with every point ticked, and the card moves on" {
  tab = open_tab("/")
  choose_machine(tab, "Pipit 16")
  tab.click("No crust or fur on B1")
  tab.click("No green on the pins of U3")
  expect tab.is_disabled("Pass this step")
  tab.click("Fail what's unticked")
  expect lines(tab, "failed") == "1.1"
  expect note(tab).starts_with("Failed: couldn't confirm “Nearby tracks are bright and unbroken”.")

  tick_and_pass(tab)
  expect lines(tab, "passed") == "1.1"
  expect step_in_hand(tab) == "Step 1.2 · no power"
}

test "a short fails its check, names the suspects and keeps the power locked" {
  tab = open_tab("/")
  expect step_in_hand(tab) == "Step 7.2 · repeats 2.3 · no power"
  record(tab, ["0.8"])
  expect note(tab)
    == "Failed: +12 V to ground read 0.8 Ω, below its limit of 200 Ω. Keep the power off until you know why. Look first at U4, U5, U6, U7, T1, C3."
  tab.click("Step 5.1")
  expect note(tab) == "Locked until these have passed: 7.2 (repeats 2.3)."
}

test "the card warns of the latest failure, and the record keeps them all beside the pass" {
  tab = open_tab("/")
  record(tab, ["0.8", "9000"])
  expect note(tab).starts_with("Failed: +12 V to ground read 9000 Ω, above its limit of 4000 Ω.")
  record(tab, ["640"])
  expect tab.texts(css("#section-7 .box")) == ["0.8 Ω", "9000 Ω", "640 Ω"]
  expect tab.texts(css("#section-7 .box.bad")) == ["0.8 Ω", "9000 Ω"]
}

test "what isn't a number is never recorded" {
  tab = open_tab("/")
  record(tab, [each("", "lots", "6 4 0x", "99999999999999999999")])
  expect lines(tab, "open") == "7.2" and tab.has_text(css(".refused"), "Type just a number, in Ω")
  record(tab, ["640"])
  expect lines(tab, "open") == "7.3"
}

test "a meter's OL fails a resistance check and is quoted, but other text gets only the hint" {
  tab = open_tab("/")
  expect tab.attribute(css("#reading"), "inputmode") == "text"
  typed = each("OL", "ol", "0.L")
  record(tab, [" {typed} "])
  expect lines(tab, "failed") == "7.2" and dialog_text(tab) == ""
  expect not tab.is_visible(css(".refused"))

  record(tab, ["1.9k"])
  expect tab.has_text(css(".refused"), "Type just a number, in Ω")
  expect tab.texts(css("#section-7 .outcome.bad > span"))
    == ["Failed: +12 V to ground read “{typed}”, over the meter's range."]
  record(tab, ["1900"])
  expect lines(tab, "open") == "7.3" and not tab.is_disabled("Switch on")
}
