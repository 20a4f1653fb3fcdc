import test_tabs { BrowserTab, css, open_tab }
import ./helpers {
  choose_machine, copy_workshop, dialog_text, erase_record, give_number, go_ahead_field, last_toast,
  lines, listed, new_record, on_bench, only_in_file, open_at_soak, open_file, open_with_records,
  printout, record, remove_record, replace_part, run_powered, save_file, saved_workshop, set_limit,
  strike_pass, tally, tick_and_pass, warning,
}
import ./machines/catalog
import ./rules/record_file
import ./rules/sheet { Sheet }

with test_tabs

fn blank_pipit_file() -> Text { record_file.encode(Sheet(catalog.plans[0]).numbered("P/1")) }

test "a record gives no file until it has a number, and then one that's named for it" {
  set_time_limit(120s)
  tab = open_at_soak()
  tab.click("Save to file")
  expect last_toast(tab) == "Give this record a number first." and tab.downloads().is_empty()

  give_number(tab, "1984.7")
  tab.click("Save to file")
  expect tab.downloads().map(file => file.name) == ["Marlowe 64 1984.7.txt"]
  expect record_file.decode(tab.downloads()[0].text(), catalog.plans).passed_count() == 15
}

// Returns a browser with M/7 at its soak, a second that has just opened its file, and that file.
fn two_benches() -> (BrowserTab, BrowserTab, Text) {
  (first, second) = (open_at_soak(), open_tab("/", browser: "second"))
  give_number(first, "M/7")
  file = save_file(first)
  open_file(second, file)
  (first, second, file)
}

// Tightens U6's limit, fails the soak on it, and returns the file.
fn save_failed_soak(tab: BrowserTab) -> Text {
  set_limit(tab, "Highest U6 warmth", "50")
  run_powered(tab, ["12", "950", "90"])
  save_file(tab)
}

test "a record goes to a second bench as it is" {
  set_time_limit(120s)
  (first, second, _) = two_benches()
  expect last_toast(second).starts_with("Marlowe 64 M/7: 20 entries came in.")
  expect listed(second).size == 4 and printout(second) == printout(first)
  expect lines(second, "open") == "6.1"
  expect second.texts(css(".switch-on + .record-name")) == ["Marlowe 64 M/7"]
}

test "a later file brings its record up to date, with its limits and its failure" {
  set_time_limit(120s)
  (first, second, _) = two_benches()
  choose_machine(first, "Pipit 16")
  open_file(first, save_failed_soak(second))
  expect last_toast(first)
    == "Marlowe 64 M/7: 2 entries came in. The last is dated Mar 1, 2027, 9:00 AM."
  expect listed(first) == [
    "Pipit 16 No number 0 of 14 passed · No entries",
    "Marlowe 64 M/7 15 of 17 passed · Last entry Mar 1, 2027 Failure",
    "Halcyon Folio No number 0 of 15 passed · No entries",
  ]
  expect first.texts(css(".expected dd"))[2] == "5 to 50 °C"
  expect warning(first).ends_with("Look first at U6.")
  expect first.is_visible(go_ahead_field) and first.is_disabled("Switch on")
}

test "no earlier file undoes a repair" {
  set_time_limit(120s)
  (tab, second, at_soak) = two_benches()
  after_failure = save_failed_soak(second)
  open_file(tab, after_failure)
  replace_part(tab, "U6, third RAM chip", "Ran hot")
  for file in [at_soak, after_failure] {
    tab.reload()
    open_file(tab, file)
    expect last_toast(tab)
      == "That file has nothing new for Marlowe 64 M/7, so nothing has changed."
    expect tally(tab).contains(" 10 of 17 ") and lines(tab, "locked").starts_with("6.1 ")
  }
}

// The benches share a failed soak, and then each replaces a different part. The file is the
// second's.
fn two_repairs() -> (BrowserTab, BrowserTab, Text) {
  (first, second, _) = two_benches()
  open_file(first, save_failed_soak(second))
  replace_part(first, "U6, third RAM chip", "Ran hot")
  replace_part(second, "X1, crystal", "Cracked can")
  (first, second, save_file(second))
}

test "a file that has gone its own way is listed, and nothing is merged" {
  set_time_limit(120s)
  (tab, _, file) = two_repairs()
  before = printout(tab)
  open_file(tab, file)
  expect only_in_file(tab) == ["Replaced X1, the crystal: Cracked can"]
  tab.click("Remove")
  tab.click("Cancel")
  expect printout(tab) == before
}

test "after Remove or Blank sheet, a file that was refused comes back as it was saved" {
  set_time_limit(5m)
  (first, second, file) = two_repairs()
  open_file(first, file)
  others = listed(first).filter(row => not row.contains("M/7"))
  remove_record(first)
  expect listed(first) == others and only_in_file(first).size == 1
  open_file(first, file)
  expect tally(first).contains(" 13 of 17 ") and only_in_file(first) == []

  erase_record(first)
  expect on_bench(first) == "Marlowe 64 M/7" and tally(first).contains(" 0 of 17 ")
  open_file(first, file)
  expect printout(first) == printout(second)
}

test "a file that's unsound, or for another model, is refused and changes nothing" {
  set_time_limit(120s)
  first = open_at_soak()
  give_number(first, "M/7")
  a = save_file(first)
  not_a_record = "That file isn't a record that this page can read."
  damaged = "That file is cut short, or has been changed since it was saved."
  files: List<(List<u8>, Text)> = [
    ([], not_a_record),
    ([0x89, 'P', 'N', 'G', 0x0d, 0x0a, 0x1a, 0x0a], not_a_record),
    (a.first_bytes(a.size / 2).bytes, damaged),
    (a.replace(`"value":1900`, `"value":1901`).bytes, damaged),
  ]

  second = open_tab("/", browser: "second")
  for (contents, why) in files {
    second.reload()
    open_file(second, contents)
    expect last_toast(second) == why
    expect listed(second).size == 3 and saved_workshop(second) is none
  }

  new_record(second, "Pipit 16", "m/7")
  open_file(second, a)
  expect last_toast(second) == "That file's number belongs to another model here."
  expect listed(second)[3..] == ["Pipit 16 m/7 0 of 14 passed · No entries"]
}

test "with 50 records, a file can bring one up to date but can't add another" {
  set_time_limit(5m)
  (full, other) = (open_with_records(50), open_tab("/", browser: "other"))
  new_record(other, "Pipit 16", "P/51")
  open_file(full, save_file(other))
  expect last_toast(full) == "The list already has 50 records. Remove one first."

  new_record(other, "Pipit 16", "p/20")
  tick_and_pass(other)
  open_file(full, save_file(other))
  expect on_bench(full) == "Pipit 16 P/20" and tally(full).contains(" 1 of 14 ")
  expect listed(full).size == 50
}

test "a refused file's entries outlast a repair, another file and a reload, until dismissed" {
  set_time_limit(120s)
  (first, second) = (open_tab("/"), open_tab("/", browser: "second"))
  for tab in [first, second] { give_number(tab, "M/7") }
  earlier = save_file(second)
  record(first, ["1900"])
  record(second, ["3"])
  replace_part(second, "T1, converter coil", "Shorted")

  later = save_file(second)
  for file in [later, later, earlier] { open_file(first, file) }
  replace_part(first, "T1, converter coil", "At the other bench")
  choose_machine(first, "Pipit 16")
  first.reload()
  expect only_in_file(first) == [
    "Step 2.3: Failed: +12 V to ground read 3 Ω, below its limit of 200 Ω.",
    "Replaced T1, the converter coil: Shorted",
  ]
  first.click("Dismiss this list")
  expect not first.is_visible(css(".refused-file"))
}

type Doing = soak | rails | practice

test "no record is made, numbered, removed, saved or opened during a step, or in practice" {
  set_time_limit(5m)
  tab = open_at_soak()
  why = match each(Doing.soak, Doing.rails, Doing.practice) {
    :soak => {
      tab.click("Switch on")
      "Finish the step in hand and switch off first."
    }
    :rails => {
      strike_pass(tab, "4.4", "A probe slipped")
      record(tab, ["208"])
      "Finish or stop the step in hand first."
    }
    :practice => {
      tab.click("Practice clock")
      "That can't be done in practice. Turn off the practice clock first."
    }
  }

  before = saved_workshop(tab)
  for button in ["New record", "Give it a number", "Remove", "Save to file", "Open a file"] {
    tab.click(button)
    expect last_toast(tab) == why and dialog_text(tab) == ""
    tab.click(css(".toast button"))
    expect last_toast(tab) == ""
  }

  open_file(tab, blank_pipit_file())
  expect last_toast(tab) == why
  expect saved_workshop(tab) == before and tab.downloads().is_empty()
}

test "a record that's asked for just as another tab calls for power off isn't made" {
  set_time_limit(120s)
  (tab, other) = (open_tab("/", browser: "behind"), open_at_soak())
  other.click("Switch on")
  other.click("Stop")
  copy_workshop(tab, other, is_heard: false)
  if each(true, false) {
    new_record(tab, "Pipit 16", "P/1")
  } else {
    open_file(tab, blank_pipit_file())
  }

  expect saved_workshop(tab) == saved_workshop(other) and tab.is_visible("The power is off")
}

test "a blank record comes in with no entries and no date" {
  tab = open_tab("/")
  open_file(tab, blank_pipit_file())
  expect last_toast(tab) == "Pipit 16 P/1: 0 entries came in."
}

test "work that a full browser couldn't store still goes in the file" {
  tab = open_tab("/")
  give_number(tab, "M/7")
  tab.set_storage_full(true)
  replace_part(tab, "X1, crystal", "Cracked can")
  expect tab.screen().contains("couldn't be saved") and save_file(tab).contains("Cracked can")
}
