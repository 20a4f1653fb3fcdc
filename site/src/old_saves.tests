// Records, files and lists that an earlier page saved, which all have to go on opening.
import json
import test_tabs { BrowserTab, css, open_tab }
import ./helpers {
  added_sections, choose_machine, dialog_text, erase_record, give_go_ahead, give_number, is_held,
  last_toast, lines, mark_part, on_bench, only_in_file, open_at_soak, open_file, open_saved,
  printout, record, replace_part, save_file, saved_workshop, say_what_was_wrong, set_limit, setup,
  start_and_stop, step_in_hand, store_workshop, strike_pass, tally, tick_and_pass, warning,
}
import ./machines/catalog
import ./rules/record_file
import ./rules/sheet { Sheet }

with test_tabs

// What the page saved of a Marlowe at its soak, back when 4.4 read only +5 V.
const old_marlowe: Str = embed "old_marlowe.json"

// What Save to file gave for a Marlowe at its soak, back when every repair was a replacement.
const old_m7: Str = embed "old_m7.txt"

// What the page saved of a list, back when it held nothing up.
const old_list = `[{"record":"Marlowe 64 M/7","only_in_file":[{"at":"2027-03-01T09:00:00.000252Z","text":"Resoldered C3, the 12 V capacitor: Dry joint","is_repair":true}]}]`

// A sheet is saved with its plan, which may have been mended since.
fn reopen_with_edited_save(tab: BrowserTab, from: Str, to: Str) {
  saved = saved_workshop(tab) else panic("nothing was saved")
  expect saved.contains(from)
  store_workshop(tab, saved.replace(from, to))
  tab.reload()
}

test "a new processor strikes the clock's pass on a sheet that the first release saved" {
  set_time_limit(120s)
  tab = open_at_soak()
  reopen_with_edited_save(tab, `["X1","U2","U1"]`, `["X1","U2"]`)
  replace_part(tab, "U1, processor", "Dead")
  expect lines(tab, "struck") == "1.2 2.3 4.1 4.4 5.1 5.2 7.3"
}

type Left = idle | soaking | practicing

test "whatever a saved plan left out, and however it was left, each step relies on today's parts" {
  set_time_limit(5m)
  left = each(Left.idle, Left.soaking, Left.practicing)
  tab = open_at_soak()
  if left is :soaking { tab.click("Switch on") }
  if left is :practicing { tab.click("Practice clock") }
  reopen_with_edited_save(tab, `"relies_on"`, `"forgotten"`)
  if left is :soaking { tab.click("The power is off") }
  if left is :practicing { tab.click("Practice clock") }

  for sheet in catalog.first_workshop().sheets {
    choose_machine(tab, sheet.plan.name)
    for step in sheet.plan.steps {
      tab.click("Step {step.number}")
      expect tab.texts(css(".part.relied-on")).sorted() == step.relies_on.sorted()
    }
  }
}

test "a saved pass with +5 V alone stands" {
  tab = open_saved(old_marlowe)
  expect tally(tab) == "Not finished · 15 of 17 passed · 1 repair · 3 passes struck out"
  expect tab.texts(css("#section-4 .box")) == ["208 Ω"] and lines(tab, "open") == "6.1"
}

test "a new try on a saved sheet passes only with a good reading of every rail" {
  set_time_limit(120s)
  tab = open_saved(old_marlowe)
  strike_pass(tab, "4.2", "U4 sits proud")
  tick_and_pass(tab)
  expect step_in_hand(tab) == "Step 8.2 · repeats 4.4 · no power"
  expect tab.has_text(css("#card"), "measure from +5 V, +12 V and then −5 V to ground")
  record(tab, ["208", "3"])
  expect warning(tab)
    == "Failed: +12 V to ground, reseated read 3 Ω, below its limit of 200 Ω. Keep the power off until you know why. Look first at U4, U5, U6, U7."
  expect tab.texts(css("#section-8 .box")) == ["208 Ω", "3 Ω"]
  expect dialog_text(tab) == "" and lines(tab, "locked") == "6.1 6.2"

  record(tab, ["208"])
  tab.reload()
  expect dialog_text(tab) == "" and lines(tab, "failed") == "8.2"

  record(tab, ["208", "640"])
  expect lines(tab, "locked") == "6.1 6.2"
  record(tab, ["1870"])
  expect lines(tab, "open") == "6.1" and not tab.is_disabled("Switch on")
}

test "a sheet that was saved with no setting on its soak gives one" {
  tab = open_saved(old_marlowe)
  expect step_in_hand(tab) == "Step 6.1 · powers the board"
  expect setup(tab) == "Set the supply to 9.0 V with a 1.5 A limit. Lead W1 goes to the machine."
}

test "a saved limit of 0 Ω stays while other rows are edited, and its own row then takes 5 Ω" {
  edited = `"edited_limits":{"+12 V to ground":{"low":0,"high":4000}}`
  tab = open_saved(old_marlowe.replace(`"edited_limits":{}`, edited))
  set_limit(tab, "Highest Supply current", "1000")

  tab.click("Limits")
  tab.type("Highest +12 V to ground", "5000")
  expect tab.is_disabled("Save limits")
  tab.type("Lowest +12 V to ground", "5")
  tab.click("Save limits")
  expect tab.texts(css(".limit-changes .ink")) == [
    "Supply current: Now 800 to 1000 mA, in place of 800 to 1150 mA",
    "+12 V to ground: Now 5 to 5000 Ω, in place of 0 to 4000 Ω",
  ]
}

test "an old save has no number until it's given one, which then shows wherever it matters" {
  tab = open_saved(old_marlowe)
  expect on_bench(tab) == "Marlowe 64 No number"
  give_number(tab, " M/7 ")
  tab.reload()
  expect tally(tab) == "Not finished · 15 of 17 passed · 1 repair · 3 passes struck out"
  expect not tab.is_visible("Give it a number")
  expect tab.texts(css(".switch-on + .record-name")) == ["Marlowe 64 M/7"]
  tab.click("X1, crystal")
  expect tab.texts(css("dialog .record-name")) == ["Marlowe 64 M/7"]
  tab.click("Cancel")
  tab.set_printing(true)
  expect on_bench(tab) == "Marlowe 64 M/7"
}

test "an old save takes a stopped soak, what was wrong in it and a reason for going on" {
  set_time_limit(120s)
  tab = open_saved(old_marlowe)
  start_and_stop(tab)
  say_what_was_wrong(tab, "Hot")
  give_go_ahead(tab, "It has a heat sink now")
  tab.reload()
  expect warning(tab).starts_with("Failed in 6.1: Hot.") and not tab.is_disabled("Switch on")
}

test "a record travels with a 4.4 that read +5 V alone, or with a limit of 0 Ω" {
  set_time_limit(120s)
  (edited, lowest) = each((`{}`, "200"), (`{"+12 V to ground":{"low":0,"high":4000}}`, "0"))
  first = open_saved(old_marlowe.replace(`"edited_limits":{}`, `"edited_limits":` + edited))
  give_number(first, "M/7")
  second = open_tab("/", browser: "second")
  open_file(second, save_file(first))
  expect printout(second) == printout(first) and lines(second, "open") == "6.1"
  expect second.texts(css("#section-4 .box")) == ["208 Ω"]
  second.click("Limits")
  expect second.value("Lowest +12 V to ground") == lowest
}

test "a file is held to today's plan, so a new processor strikes its clock's pass" {
  saved = json.encode(catalog.first_workshop().sheet().numbered("M/7"))
  older = saved.replace(`["X1","U2","U1"]`, `["X1","U2"]`)
  expect older != saved

  tab = open_tab("/")
  open_file(tab, record_file.encode(json.decode<Sheet>(older)))
  replace_part(tab, "U1, processor", "Dead")
  expect on_bench(tab) == "Marlowe 64 M/7" and lines(tab, "struck") == "1.2 2.3 4.1 4.4 5.1 5.2"
}

test "a file from before the kinds of repair has the same entries and passes, and saves as it was" {
  tab = open_tab("/")
  open_file(tab, old_m7)
  expect last_toast(tab).starts_with("Marlowe 64 M/7: 20 entries came in.")
  expect tally(tab) == "Not finished · 15 of 17 passed · 1 repair · 3 passes struck out"
  expect added_sections(tab) == ["7 Replaced C3, the 12 V capacitor"]
  expect save_file(tab) == old_m7
}

test "a file carries a cleaning, and a resoldering is never taken for a replacement" {
  set_time_limit(5m)
  (first, second) = (open_tab("/"), open_tab("/", browser: "second"))
  for tab in [first, second] {
    open_file(tab, old_m7)
    expect tally(tab).contains(" 15 of 17 ")
    expect added_sections(tab) == ["7 Replaced C3, the 12 V capacitor"]
  }

  mark_part(first, "B1, clock battery", "Cleaned", "Wiped off a trace of crust")
  open_file(second, save_file(first))
  expect last_toast(second).starts_with("Marlowe 64 M/7: 1 entry came in.")
  expect added_sections(second)[1..] == ["8 Cleaned B1, the clock battery"]
  for tab in [first, second] {
    open_file(tab, old_m7)
    expect last_toast(tab)
      == "That file has nothing new for Marlowe 64 M/7, so nothing has changed."
    expect tally(tab).contains(" 14 of 17 ")
    tab.reload()
  }

  mark_part(first, "J1, power socket", "Resoldered", "Loose center pin")
  replace_part(second, "J1, power socket", "Loose center pin")
  before = printout(second)
  open_file(second, save_file(first))
  expect only_in_file(second) == ["Resoldered J1, the power socket: Loose center pin"]
  expect second.count(css(".refused-file .is-repair")) == 1 and printout(second) == before

  erase_record(second)
  open_file(second, old_m7)
  expect tally(second) == "Not finished · 15 of 17 passed · 1 repair · 3 passes struck out"
}

test "a list that's already saved holds up the power, even in a tab that hasn't heard of it" {
  set_time_limit(120s)
  tab = open_saved(old_marlowe)
  give_number(tab, "m/7")
  tab.store(:local, "divergences", old_list, is_heard: false)
  if each(true, false) {
    tab.reload()
  } else {
    tab.click("Switch on")
    expect last_toast(tab) == "A file for this record was refused. Deal with its list first."
  }

  expect only_in_file(tab) == ["Resoldered C3, the 12 V capacitor: Dry joint"] and is_held(tab)
  expect lines(tab, "open") == "6.1" and tally(tab).contains(" 15 of 17 ")
}
