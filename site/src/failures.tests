// What a failure under power means for the steps that would power the same thing again.
import test_tabs { BrowserTab, css }
import ./helpers { open_at_soak, replace_part, run_powered, step_in_hand, tick_and_pass, warning }

with test_tabs

const hot_chip = "Failed in 6.1: U6 warmth read 90 °C, above its limit of 55 °C."

// U6 runs hot in the soak, and then a new crystal brings the clock's check round again.
fn open_at_recheck() -> BrowserTab {
  tab = open_at_soak()
  run_powered(tab, ["12", "950", "90"])
  replace_part(tab, "X1, crystal", "Cracked can")
  tick_and_pass(tab)
  expect step_in_hand(tab) == "Step 8.2 · repeats 5.2 · powers the board"
  tab
}

test "the clock's recheck warns of the chip that ran hot in the soak" {
  set_time_limit(120s)
  tab = open_at_recheck()
  expect warning(tab) == "{hot_chip} Keep the power off until you know why. Look first at U6."
  expect tab.texts(css(".part.suspect")) == ["U6"]
  expect tab.texts(css(".part.relied-on")) == ["U1", "X1", "U2"]
}
