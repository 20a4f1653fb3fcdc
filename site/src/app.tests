import test_tabs { css, open_tab }
import ./helpers { choose_machine, lines, listed, open_saved, tally }

with test_tabs

test "the page opens on the machine that's mid-repair" {
  tab = open_tab("/")
  expect listed(tab) == [
    "Pipit 16 No number 0 of 14 passed · No entries",
    "Marlowe 64 No number 13 of 17 passed · Last entry Nov 14, 2026",
    "Halcyon Folio No number 0 of 15 passed · No entries",
  ]
  expect tally(tab) == "Not finished · 13 of 17 passed · 1 repair · 3 passes struck out"
  expect lines(tab, "struck") == "1.2 2.3 5.1"
  expect lines(tab, "open") == "7.2"
  expect lines(tab, "locked") == "6.1 6.2 7.3"
  expect tab.texts(css(".waits")) == [
    "Waits for 7.2 (repeats 2.3), 7.3 (repeats 5.1)",
    "Waits for 7.2 (repeats 2.3), 7.3 (repeats 5.1), 6.1",
    "Waits for 7.2 (repeats 2.3)",
  ]
}

test "each machine has its own sheet, and the choice outlasts a reload" {
  tab = open_tab("/")
  choose_machine(tab, "Pipit 16")
  tab.reload()
  expect tally(tab) == "Not finished · 0 of 14 passed · 0 repairs · 0 passes struck out"
  expect lines(tab, "open") == "1.1 1.2 1.3 3.1"
  expect tab.texts(css(".waits")).last() == "Waits for 1.1, 1.2, 1.3, 2.1, 2.2 and 8 more"
}

test "the printout keeps each struck entry, with its readings and its reason" {
  tab = open_tab("/")
  tab.set_printing(true)
  expect not tab.is_visible(css(".masthead"))
  expect tab.texts(css("del .box")) == ["640 Ω", "985 mA", "−5.04 V", "5.02 V", "11.92 V"]
  expect tab.texts(css("#section-2 .is-struck > span")) == ["2.3", "Struck out"]
  reason = "Replaced C3, the 12 V capacitor: Leaky when warm, and dragging the 12 V rail down"
  expect tab.texts(css(".strike > span")) == [reason, reason, reason]
}

test "the failed soak shows its readings, and plots their drift beside them" {
  tab = open_tab("/")
  expect tab.texts(css("#section-6 tr")) == [
    "Reading 0 min 5 min 10 min 20 min 30 min Drift",
    "+12 V rail 11.40 to 12.60 V 11.94 11.83 11.61 11.12 −0.82 V",
    "Supply current 800 to 1150 mA 982 1015 1088 +106 mA",
    "U6 warmth 5 to 55 °C 21 33 38 +17 °C",
  ]
  expect tab.texts(css(".box.bad")) == ["11.12"]

  // The plot is 96 wide for 30 minutes, and 36 high from 12.60 V down to 11.12 V.
  plot = `#section-6 [aria-label="Plot of +12 V rail"]`
  expect tab.attribute(css("{plot} polyline"), "points") == "4.0,20.1 20.0,22.7 36.0,28.1 68.0,40.0"
  expect tab.attribute(css("{plot} circle.bad"), "cx") == "68"
}

test "records that can't be read are reported, and aren't passed off as fresh sheets" {
  tab = open_saved(`{"sheets": [], "selected": 4}`)
  expect tab.has_text(css(".alert"), "couldn't be read")
}

test "random use never breaks the page" {
  set_time_limit(5m)
  tab = open_tab("/")
  if each(true, false) { tab.click("Practice clock") }
  tab.run_random_steps(80)
}
