import test_tabs { BrowserTab, css, open_tab, role, wait }
import ./helpers {
  choose_machine, dialog_text, give_go_ahead, lines, note, open_at_soak, record, replace_part,
  report_smoke, run_powered, saved_workshop, start_and_stop, step_in_hand, store_workshop, tally,
  tick_and_pass, warning,
}

with test_tabs

fn start_soak() -> BrowserTab {
  tab = open_at_soak()
  tab.click("Switch on")
  record(tab, ["12", "950", "22"])
  tab
}

fn boxes(tab: BrowserTab) -> List<Text> {
  tab.texts(css("#card .box")).filter(it => not it.is_empty())
}

test "there's no way to switch on until the undone check has passed again" {
  tab = open_tab("/")
  tab.click("Step 5.1")
  expect not tab.is_visible("Switch on")
  tab.click("Step 2.3")
  record(tab, ["1900"])
  expect step_in_hand(tab) == "Step 7.3 · repeats 5.1 · powers the board"
  expect tab.texts(css(".expected dd"))
    == ["800 to 1150 mA", "−5.50 to −4.50 V", "4.75 to 5.25 V", "11.40 to 12.60 V"]
  tab.click("Switch on")
  expect tab.is_visible("Power is on") and tab.is_focused(css("#reading"))
}

test "a bad reading calls for power off at once, and only saying that it's off ends the call" {
  tab = open_tab("/")
  record(tab, ["1900"])
  tab.click("Switch on")
  record(tab, ["950", "-0.4"])
  call = "Power off now | Failed: −5 V rail read −0.40 V, above its limit of −4.50 V."
  expect dialog_text(tab) == call
  for key in ["enter", "escape", "escape"] { tab.press(key) }
  expect dialog_text(tab) == call
  tab.reload()
  expect dialog_text(tab) == call
  tab.click("The power is off")
  expect lines(tab, "failed") == "7.3" and lines(tab, "locked") == "6.1 6.2"
}

// Switches the Marlowe on, and takes good readings as far as its +5 V rail.
fn open_at_rail() -> BrowserTab {
  tab = open_tab("/")
  record(tab, ["1900"])
  tab.click("Switch on")
  record(tab, ["950", "-5"])
  tab
}

test "a bad reading with a fourth decimal calls for power off, and names its suspects" {
  tab = open_at_rail()
  record(tab, ["7.2134"])
  expect dialog_text(tab)
    == "Power off now | Failed: +5 V rail read 7.213 V, above its limit of 5.25 V."
  tab.click("The power is off")
  expect tab.texts(css(".part.suspect")) == ["VR1", "C2"]
}

test "a bad reading that won't go in its box calls for power off, and is quoted as it was typed" {
  tab = open_at_rail()
  typed = each("7.2 V", "7,213", "99999999999999999999")
  record(tab, [typed])
  expect dialog_text(tab)
    == "Power off now | Failed: +5 V rail read “{typed}”, outside its limits of 4.75 to 5.25 V."
}

test "too much current calls for power off when it's typed as the supply or the meter shows it" {
  set_time_limit(120s)
  tab = open_tab("/")
  record(tab, ["1900"])
  tab.click("Switch on")
  typed = each("1.5 A", "OL")
  record(tab, [typed])
  expect dialog_text(tab)
    == "Power off now | Failed: Supply current read “{typed}”, outside its limits of 800 to 1150 mA."
}

test "a slip of typing that may be a good reading gets a hint, and the step goes on" {
  tab = open_at_rail()
  for typed in ["5.0123", "5,013", "5.o1", ""] {
    record(tab, [typed])
    expect tab.has_text(css(".refused"), "switch off and press “Something's wrong”")
    expect lines(tab, "running") == "7.3"
  }

  record(tab, ["5.012"])
  expect note(tab).ends_with("+5 V rail 5.012 V") and not tab.is_visible(css(".refused"))
}

test "a soak prompts on time, and the last step finishes the sheet" {
  set_time_limit(5m)
  tab = start_soak()
  for gap in [5m, 5m, 10m, 10m] {
    wait(gap - 70s)
    expect tab.texts(role(:timer)) == ["1:10"] and not tab.is_visible(css("#reading"))
    wait(70s)
    expect tab.is_visible("Read now: +12 V rail")
    record(tab, ["11.9", "960", "40"])
  }

  expect dialog_text(tab) == "Switch the supply off | Passed."
  tab.click("The power is off")
  tab.click("Switch on")
  tick_and_pass(tab)
  tab.click("The power is off")
  expect tab.is_visible("The Marlowe 64 is awake")
  expect tally(tab) == "Finished · 17 of 17 passed · 1 repair · 3 passes struck out"
}

table Mishap | cause: Str {
  stop       | "it was stopped by hand"
  reload     | "the page was closed or opened again"
  second_tab | "the page was closed or opened again"
  walk_away  | "a reading was missed"
}

test "an interrupted soak starts over, and what it had read stays on the record" {
  set_time_limit(5m)
  mishap = each(Mishap.stop, Mishap.reload, Mishap.second_tab, Mishap.walk_away)
  tab = start_soak()
  expect boxes(tab) == ["12.00", "950", "22"]
  match mishap {
    :stop => tab.click("Stop")
    :reload => tab.reload()
    :second_tab => _ = open_tab("/")
    :walk_away => wait(8m + 2s)
  }

  expect dialog_text(tab)
    == "Switch the supply off | Interrupted: {mishap.cause}. This step will start over."
  tab.click("The power is off")
  expect note(tab).starts_with("The last soak was interrupted")
  expect tab.texts(css("#section-6 tr")).has("+12 V rail 11.40 to 12.60 V 12.00")
  tab.click("Switch on")
  expect boxes(tab).is_empty() and tab.is_visible("+12 V rail at 0 min")
}

test "a bad reading that's a moment too late still fails the soak, and goes on the record" {
  set_time_limit(120s)
  tab = open_at_soak()
  tab.click("Switch on")
  wait(3m + 400ms)
  record(tab, ["15"])
  expect dialog_text(tab)
    == "Power off now | Failed: +12 V rail read 15.00 V, above its limit of 12.60 V."
  tab.click("The power is off")
  expect lines(tab, "failed") == "6.1" and tab.texts(css(".box.bad")) == ["11.12", "15.00"]
}

test "a reload interrupts a powered step that isn't a soak too" {
  tab = open_at_rail()
  tab.reload()
  expect dialog_text(tab).starts_with("Switch the supply off | Interrupted: the page was closed")
}

test "a soak whose save comes back only after the page has opened, as after a crash, is interrupted" {
  tab = open_at_soak()
  idle = saved_workshop(tab) else panic("nothing was saved")
  tab.click("Switch on")
  soaking = saved_workshop(tab) else panic("nothing was saved")
  store_workshop(tab, idle)
  wait(2s)
  tab.reload()
  expect dialog_text(tab) == ""

  store_workshop(tab, soaking)
  expect dialog_text(tab).starts_with("Switch the supply off | Interrupted: the page was closed")
}

test "a reversed lead on the dummy load calls for power off" {
  tab = open_tab("/")
  choose_machine(tab, "Pipit 16")
  tab.click("Step 3.1")
  tab.click("Switch on")
  record(tab, ["-9"])
  expect dialog_text(tab)
    == "Power off now | Failed: Voltage at the plug read −9.00 V, below its limit of 8.70 V."
}

test "smoke between readings calls for power off" {
  tab = start_soak()
  tab.click("Something's wrong")
  expect dialog_text(tab) == "Power off now | Failed: smoke, smell, heat or a wild meter."
}

test "a failure's warning, suspect and stamp outlast a retry that's cut short by a reload" {
  tab = open_at_soak()
  run_powered(tab, ["12", "950", "90"])
  failure = "Failed in 6.1: U6 warmth read 90 °C, above its limit of 55 °C."
  give_go_ahead(tab, "Probe slipped")
  tab.click("Switch on")
  expect warning(tab)
    == "{failure} That was an earlier try, so be ready to switch off. Look first at U6."

  tab.reload()
  tab.click("The power is off")
  expect warning(tab) == "{failure} Keep the power off until you know why. Look first at U6."
  expect tab.texts(css(".part.suspect")) == ["U6"] and lines(tab, "failed") == "6.1"

  replace_part(tab, "U6, third RAM chip", "Ran hot")
  tab.click("Step 6.1")
  expect warning(tab) == "" and tab.count(css(".part.suspect")) == 0
}

test "a new keyboard socket doesn't clear the warning of a chip that ran hot" {
  set_time_limit(120s)
  tab = open_at_soak()
  run_powered(tab, ["12", "950", "90"])
  replace_part(tab, "J2, keyboard socket", "Cracked")
  tick_and_pass(tab)
  expect warning(tab).starts_with("Failed in 6.1: U6 warmth read 90 °C")
  expect tab.texts(css(".part.suspect")) == ["U6"] and lines(tab, "failed") == "6.1"
}

test "a report of smoke outlasts a retry that's stopped" {
  tab = start_soak()
  report_smoke(tab)
  give_go_ahead(tab, "It was the soldering iron")
  start_and_stop(tab)

  expect warning(tab)
    == "Failed in 6.1: smoke, smell, heat or a wild meter. Keep the power off until you know why."
  expect lines(tab, "failed") == "6.1"
}

test "a powered machine stays on the bench" {
  tab = start_soak()
  choose_machine(tab, "Pipit 16")
  expect tab.is_visible("Finish the step in hand and switch off first.")
  expect lines(tab, "running") == "6.1"
}

test "two tabs share one run, and what's half typed in one doesn't land in the next box" {
  first = open_at_soak()
  second = open_tab("/")
  first.click("Switch on")
  second.type(css("#reading"), "12.1")
  record(first, ["12"])
  expect second.value(css("#reading")) == "" and boxes(second) == ["12.00"]
  record(first, ["2000"])
  expect dialog_text(second).starts_with("Power off now")
}

test "the box that's lit is the one that the next reading goes in" {
  tab = open_at_soak()
  tab.click("Switch on")
  record(tab, ["12"])
  expect tab.count(css(".asked")) == 1
  expect tab.texts(css("tr:has(td:nth-child(2) .asked) .gauge"))
    == ["Supply current 800 to 1150 mA"]
}

test "a bad reading calls for power off even when it can't be saved" {
  tab = open_at_soak()
  tab.click("Switch on")
  tab.set_storage_full(true)
  record(tab, ["15"])
  expect dialog_text(tab).starts_with("Power off now")
}
