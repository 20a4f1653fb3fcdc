import test_tabs { BrowserTab, css, open_tab }
import ./helpers { give_number, last_toast, old_marlowe, open_saved }
import ./machines/catalog
import ./rules/record_file

with test_tabs

test "a record gives no file until it has a number, and then one that's named for it" {
  tab = open_saved(old_marlowe)
  tab.click("Save to file")
  expect last_toast(tab) == "Give this record a number first." and tab.downloads().is_empty()

  give_number(tab, "1984.7")
  tab.click("Save to file")
  expect tab.downloads().map(file => file.name) == ["Marlowe 64 1984.7.txt"]
  expect record_file.decode(tab.downloads()[0].text(), catalog.plans).passed_count() == 15
}
