// The example in README.md, press by press. Change the two together.
import test_tabs { BrowserTab, css, open_tab, role, wait }
import ./helpers { dialog_text, replace_part, step_in_hand, tally, tick_and_pass }

with test_tabs

fn offers(tab: BrowserTab, label: Str) -> Bool { tab.is_visible(role(:button, label)) }

// Does what the card says, taking the pretend meter's word, until a step fails or none is left.
fn follow_card(tab: BrowserTab) {
  while not (tab.is_visible("Power off now") or offers(tab, "Print the record")) {
    if ["The power is off", "Switch on", "Record"].first_where(it => offers(tab, it))
        is some(label) {
      tab.click(label)
    } else if offers(tab, "Pass this step") {
      tick_and_pass(tab)
    } else {
      wait(5s)
    }
  }
}

test "a newcomer finds the Marlowe's hot chip in practice, replaces it and prints the record" {
  set_time_limit(5m)
  tab = open_tab("/")
  tab.click("Practice clock")
  follow_card(tab)
  expect dialog_text(tab)
    == "Power off now | Failed: U6 warmth read 60 °C, above its limit of 55 °C."
  tab.click("The power is off")
  expect tab.texts(css("#section-6 .try:last-child td:nth-child(5) .box.bad")) == ["60"]
  expect tab.texts(css("#section-6 .try:last-child th:nth-child(5)")) == ["20 min"]

  replace_part(tab, "U6, third RAM chip", "Ran hot")
  expect tab.texts(css("#section-8 h4 small"))
    == ["repeats 2.3", "repeats 2.4", "repeats 4.3", "repeats 4.4", "repeats 5.1"]
  expect tally(tab).contains(" 10 of 17 ")

  follow_card(tab)
  tab.set_printing(true)
  expect tally(tab) == "Finished · 17 of 17 passed · 2 repairs · 8 passes struck out"
  expect tab.count(css(".strike"), showing: "Replaced U6, the third RAM chip: Ran hot") == 5
  tab.set_printing(false)

  tab.click("Practice clock")
  expect step_in_hand(tab).starts_with("Step 7.2 ") and tally(tab).contains(" 13 of 17 ")
}
