import test_tabs { css, open_tab, role, wait }
import ./helpers { choose_machine, lines, open_at_soak, record, replace_part }

with test_tabs

test "a half-hour soak takes half a minute in practice, and doesn't count for real" {
  set_time_limit(120s)
  tab = open_at_soak()
  tab.click("Practice clock")
  expect tab.is_visible("Practice copy. Not a record of real tests.")
  tab.click("Switch on")
  record(tab, ["12", "950", "22"])
  for minutes in [5, 5, 10, 10] {
    wait(1s * (minutes - 2))
    expect tab.texts(role(:timer)) == ["2:00"]
    wait(2s)
    record(tab, ["12", "950", "30"])
  }

  tab.click("The power is off")
  expect lines(tab, "open") == "6.2"
  tab.click("Practice clock")
  expect lines(tab, "open") == "6.1" and not tab.is_visible(css(".practice"))
}

test "a real soak can't be hurried by changing clocks" {
  tab = open_at_soak()
  tab.click("Switch on")
  record(tab, ["12", "950", "22"])
  tab.click("Practice clock")
  wait(10s)
  expect not tab.is_checked("Practice clock") and tab.texts(role(:timer)) == ["4:50"]
}

test "the pretend meter fills in the box only in practice" {
  tab = open_tab("/")
  tab.click("Practice clock")
  expect tab.value(css("#reading")) != ""
  tab.click("Record")
  expect lines(tab, "open") == "7.3"
  tab.click("Practice clock")
  expect tab.value(css("#reading")) == ""
}

test "the Halcyon's battery looks bad until it's replaced" {
  tab = open_tab("/")
  tab.click("Practice clock")
  choose_machine(tab, "Halcyon Folio")
  expect tab.is_visible("On the pretend machine: B1 has a white crust at one end.")
  replace_part(tab, "B1, memory battery", "Leaking")
  expect tab.is_visible("On the pretend machine: Everything looks as it should.")
}

test "the title says when readings are due, and when to switch off" {
  tab = open_at_soak()
  tab.click("Practice clock")
  tab.click("Switch on")
  record(tab, ["12", "950", "22"])
  expect tab.title() == "First Power-Up Record"
  wait(5s)
  expect tab.title() == "Readings due · First Power-Up Record"
  record(tab, ["15"])
  expect tab.title() == "Power off · First Power-Up Record"
}
