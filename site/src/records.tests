import test_tabs { open_tab }
import ./helpers { listed, record }

with test_tabs

test "the list marks a record for as long as its failure counts" {
  tab = open_tab("/")
  record(tab, ["3"])
  expect listed(tab).map(row => row.ends_with("Failure")) == [false, true, false]
  record(tab, ["1900"])
  expect listed(tab, ".badge") == []
}
