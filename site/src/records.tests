import test_tabs { css, open_tab }
import ./helpers {
  choose_machine, dialog_text, give_number, last_toast, lines, listed, new_record, on_bench,
  open_at_soak, open_with_records, put_on_bench, record, remove_record, replace_part, set_limit,
  tally, tick_and_pass,
}
import ./machines/catalog
import ./rules/sheet { Sheet }

with test_tabs

test "the list marks a record for as long as its failure counts" {
  tab = open_tab("/")
  record(tab, ["3"])
  expect listed(tab).map(row => row.ends_with("Failure")) == [false, true, false]
  record(tab, ["1900"])
  expect listed(tab, ".badge") == []
}

test "a blank sheet keeps its number, which no other record can then take" {
  tab = open_tab("/")
  give_number(tab, "M/7")
  tab.click("Blank sheet")
  expect dialog_text(tab).starts_with("Erase the Marlowe 64 M/7's record?")
  tab.click("Erase it")
  choose_machine(tab, "Pipit 16")
  give_number(tab, "m/7")
  expect tab.texts(css("dialog [role=alert]")) == ["Another record already has that number."]
  tab.click("Cancel")
  expect listed(tab, ".accession") == ["No number", "M/7", "No number"]
}

test "a number that's being typed is dropped if another tab picks another record" {
  (tab, other) = (open_tab("/"), open_tab("/"))
  tab.click("Give it a number")
  tab.type("Accession number", "M/7")
  choose_machine(other, "Pipit 16")
  expect not tab.is_visible("Accession number")
}

test "two Pipits each have their own passes, limits and repairs" {
  set_time_limit(120s)
  tab = open_tab("/")
  new_record(tab, "Pipit 16", " 1998.12a ")
  new_record(tab, "Pipit 16", "1998.12b")
  expect on_bench(tab) == "Pipit 16 1998.12b"
  expect listed(tab, ".accession")
    == ["No number", "No number", "No number", "1998.12a", "1998.12b"]

  choose_machine(tab, "1998.12a")
  for _ in 0..3 { tick_and_pass(tab) }
  set_limit(tab, "Highest VR1 warmth", "60")
  choose_machine(tab, "1998.12b")
  expect tally(tab) == "Not finished · 0 of 14 passed · 0 repairs · 0 passes struck out"
  expect lines(tab, "locked").starts_with("2.1 ")
  tab.click("Limits")
  expect tab.value("Highest VR1 warmth") == "70"
  tab.click("Cancel")

  replace_part(tab, "C1, inlet capacitor", "Bulging")
  tab.reload()
  choose_machine(tab, "1998.12a")
  expect tally(tab) == "Not finished · 3 of 14 passed · 0 repairs · 0 passes struck out"
}

test "a new record needs a number of its own, whatever its model" {
  bad_length = "A number needs 1 to 40 characters, apart from spaces at its ends."
  tab = open_tab("/")
  new_record(tab, "Pipit 16", "1998.12a")
  (number, why) = each(
    ("1998.12A", "Another record already has that number."),
    ("   ", bad_length),
    ("12345678901234567890123456789012345678901", bad_length),
  )

  new_record(tab, "Halcyon Folio", number)
  expect tab.texts(css("dialog [role=alert]")) == [why]
  tab.type("Accession number", "H/1")
  tab.press("enter")
  expect listed(tab, ".record-name")[3..] == ["Pipit 16 1998.12a", "Halcyon Folio H/1"]
}

test "a 50th record is made, and a 51st is refused" {
  set_time_limit(120s)
  tab = open_with_records(49)
  new_record(tab, "Marlowe 64", "M/50")
  expect listed(tab)[49..] == ["Marlowe 64 M/50 0 of 17 passed · No entries"]
  tab.click("New record")
  expect last_toast(tab) == "The list already has 50 records. Remove one first."
  expect dialog_text(tab) == ""
}

test "a record is removed only after a yes, and the list's first takes its place" {
  tab = open_tab("/")
  before = listed(tab)
  new_record(tab, "Marlowe 64", "M/8")
  tab.click("Remove")
  expect dialog_text(tab).starts_with("Remove the record of Marlowe 64 M/8?")
  tab.click("Cancel")
  expect on_bench(tab) == "Marlowe 64 M/8"

  remove_record(tab)
  tab.reload()
  expect on_bench(tab) == "Pipit 16 No number" and listed(tab) == before
}

test "ticks don't carry over to the record that takes a removed one's place" {
  tab = open_tab("/")
  tab.click("Remove")
  expect dialog_text(tab).starts_with("Remove the record of the Marlowe 64 with no number?")
  tab.click("Remove it")
  tab.click("No crust or fur on B1")
  remove_record(tab)
  expect on_bench(tab) == "Halcyon Folio No number" and not tab.is_checked("No crust or fur on B1")
}

test "the only record can't be removed" {
  tab = open_tab("/")
  put_on_bench(tab, Sheet(catalog.plans[0]))
  tab.click("Remove")
  expect last_toast(tab) == "The only record can't be removed." and dialog_text(tab) == ""
}

test "a yes removes nothing once another tab has switched on" {
  set_time_limit(120s)
  (tab, other) = (open_at_soak(), open_tab("/"))
  tab.click("Remove")
  other.click("Switch on")
  tab.click("Remove it")
  expect last_toast(tab) == "Another tab changed the sheet, so that wasn't done."
  expect listed(tab).size == 3 and other.is_visible("Power is on")
}

test "two tabs that are typing the same number make one record" {
  tabs = [open_tab("/"), open_tab("/")]
  for tab in tabs {
    tab.click("New record")
    tab.type("Accession number", "P/1")
  }

  for tab in tabs { tab.click("Make the record") }
  expect tabs[1].is_visible("Another record already has that number.") and listed(tabs[0]).size == 4
}
