import test_tabs { css, open_tab }
import ./helpers {
  choose_machine, dialog_text, give_number, listed, old_marlowe, on_bench, open_saved, record,
  tally,
}

with test_tabs

test "the list marks a record for as long as its failure counts" {
  tab = open_tab("/")
  record(tab, ["3"])
  expect listed(tab).map(row => row.ends_with("Failure")) == [false, true, false]
  record(tab, ["1900"])
  expect listed(tab, ".badge") == []
}

test "an old save has no number until it's given one, which then shows wherever it matters" {
  tab = open_saved(old_marlowe)
  expect on_bench(tab) == "Marlowe 64 No number"
  give_number(tab, " M/7 ")
  tab.reload()
  expect tally(tab) == "Not finished · 15 of 17 passed · 1 repair · 3 passes struck out"
  expect not tab.is_visible("Give it a number")
  expect tab.texts(css(".switch-on + .machine")) == ["Marlowe 64 M/7"]
  tab.click("X1, crystal")
  expect tab.texts(css("dialog .machine")) == ["Marlowe 64 M/7"]
  tab.click("Cancel")
  tab.set_printing(true)
  expect on_bench(tab) == "Marlowe 64 M/7"
}

test "a blank sheet keeps its number, which no other record can then take" {
  tab = open_tab("/")
  give_number(tab, "M/7")
  tab.click("Blank sheet")
  expect dialog_text(tab).starts_with("Erase the Marlowe 64 M/7's record?")
  tab.click("Erase it")
  choose_machine(tab, "Pipit 16")
  give_number(tab, "m/7")
  expect tab.texts(css("dialog [role=alert]")) == ["Another record already has that number."]
  tab.click("Cancel")
  expect listed(tab, ".accession") == ["No number", "M/7", "No number"]
}

test "a number that's being typed is dropped if another tab picks another record" {
  (tab, other) = (open_tab("/"), open_tab("/"))
  tab.click("Give it a number")
  tab.type("Accession number", "M/7")
  choose_machine(other, "Pipit 16")
  expect not tab.is_visible("Accession number")
}
