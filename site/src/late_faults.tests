// Recording what was wrong, once a powered try has been interrupted.
import test_tabs { css, open_tab, wait }
import ./helpers {
  choose_machine, copy_workshop, dialog_text, fault_field, give_go_ahead, give_number,
  go_ahead_field, lines, listed, mark_part, open_at_soak, open_file, put_on_bench, record,
  replace_part, run_powered, save_file, say_what_was_wrong, start_and_stop, step_in_hand,
  stop_and_switch_off, tally, tick_and_pass, warning,
}
import ./machines/catalog
import ./rules/log { Interruption }
import ./rules/sheet { Sheet }
import ./rules/toy { after, pass }

with test_tabs

test "what was wrong in a stopped soak is a failure under power, here and in a file" {
  set_time_limit(5m)
  tab = open_at_soak()
  tab.click("Switch on")
  record(tab, ["12", "950", "30"])
  wait(5m)
  record(tab, ["12", "950"])
  stop_and_switch_off(tab)
  tab.reload()
  expect tab.is_visible(fault_field)
  say_what_was_wrong(tab, "   ")
  expect tab.is_visible("Say what was wrong, for the record.") and lines(tab, "open") == "6.1"

  say_what_was_wrong(tab, "U6 too hot to touch")
  give_number(tab, "M/7")
  elsewhere = open_tab("/", browser: "elsewhere")
  open_file(elsewhere, save_file(tab))
  for page in [tab, elsewhere] {
    expect page.texts(css("#section-6 .outcome > span"))[1..]
      == ["Interrupted: it was stopped by hand.", "Failed: U6 too hot to touch."]
    expect page.texts(css("#section-6 .try:nth-child(n + 2) .box")).filter(it => it != "")
      == ["12.00", "12.00", "950", "950", "30"]
    expect tally(page).contains(" 15 of 17 ") and listed(page, ".badge") == ["Failure"]
    expect warning(page)
      == "Failed in 6.1: U6 too hot to touch. Keep the power off until you know why."
    expect page.is_disabled("Switch on") and page.is_visible(go_ahead_field)
    expect dialog_text(page) == "" and not page.is_visible(fault_field)
  }

  give_go_ahead(tab, "It has a heat sink now")
  tab.click("Switch on")
  expect lines(tab, "running") == "6.1"
}

test "however a step is interrupted, its card takes what was wrong just when it had power" {
  set_time_limit(5m)
  why = each(Interruption.stopped, Interruption.reading_missed, Interruption.page_reopened)
  var sheet = Sheet(catalog.plans[2])
  tab = open_tab("/")
  for step in copy sheet.plan.steps {
    if step.is_powered() or step.gauges.size > 1 {
      var interrupted = copy sheet
      interrupted.begin(step, after(0s))
      interrupted.interrupt(why, after(0s))
      interrupted.confirm_power_off()
      put_on_bench(tab, interrupted)
      expect step_in_hand(tab).starts_with("Step {step.number} ") and warning(tab) == ""
      expect tab.is_visible(fault_field) == step.is_powered()
    }

    if step.is_powered() {
      say_what_was_wrong(tab, "Hot")
      expect warning(tab) == "Failed in {step.number}: Hot. Keep the power off until you know why."
      expect lines(tab, "failed") == step.number and tab.is_disabled("Switch on")
    }

    pass(edit sheet, step.number)
  }
}

test "after a missed reading or a reload, the offer can be ignored, and then no reason is needed" {
  set_time_limit(120s)
  tab = open_tab("/")
  record(tab, ["1900"])
  tab.click("Switch on")
  tab.reload()
  expect not tab.is_visible(fault_field)
  tab.click("The power is off")
  expect step_in_hand(tab).starts_with("Step 7.3 ") and tab.is_visible(fault_field)
  run_powered(tab, ["950", "-5", "5", "12"])
  expect not tab.is_visible(fault_field)

  tab.click("Switch on")
  wait(3m + 2s)
  tab.click("The power is off")
  expect tab.is_visible(fault_field) and not tab.is_visible(go_ahead_field)
  tab.click("Switch on")
  expect lines(tab, "running") == "6.1" and not tab.is_visible(fault_field)
}

test "there's no offer on another step's card, or once anything else is on the record" {
  set_time_limit(120s)
  tab = open_at_soak()
  start_and_stop(tab)
  tab.click("Step 6.2")
  expect not tab.is_visible(fault_field)
  tab.click("Step 6.1")
  expect tab.is_visible(fault_field)
  if each(true, false) {
    mark_part(tab, "B1, clock battery", "Cleaned", "Dusty")
  } else {
    run_powered(tab, ["12", "950", "90"])
  }

  tab.click("Step 6.1")
  expect not tab.is_visible(fault_field)
}

test "what was wrong with the dummy load needs a reason, and keeps its own period" {
  set_time_limit(120s)
  tab = open_tab("/")
  choose_machine(tab, "Pipit 16")
  tab.click("Step 3.1")
  start_and_stop(tab)
  say_what_was_wrong(tab, each("Plug smelled hot", "Plug smelled hot."))
  expect warning(tab) == "Failed in 3.1: Plug smelled hot. Keep the power off until you know why."
  expect tab.is_visible(go_ahead_field) and tab.is_disabled("Switch on")
}

test "what was wrong names no suspect, so a new part leaves its warning and a reason owed" {
  set_time_limit(120s)
  tab = open_at_soak()
  start_and_stop(tab)
  say_what_was_wrong(tab, "Is U6 too hot?")
  expected = "Failed in 6.1: Is U6 too hot? Keep the power off until you know why."
  expect warning(tab) == expected

  replace_part(tab, "U6, third RAM chip", "Ran hot")
  record(tab, ["640", "1870"])
  tick_and_pass(tab)
  record(tab, ["208", "640", "1870"])
  expect step_in_hand(tab).starts_with("Step 8.5 ") and warning(tab) == expected
  expect tab.is_disabled("Switch on") and tab.is_visible(go_ahead_field)
}

test "what's said to be wrong in practice goes with it, and the real card asks again" {
  set_time_limit(120s)
  tab = open_at_soak()
  start_and_stop(tab)
  tab.click("Practice clock")
  say_what_was_wrong(tab, "Smoke!")
  expect warning(tab) == "Failed in 6.1: Smoke! Keep the power off until you know why."
  tab.click("Practice clock")
  expect warning(tab) == "" and not tab.is_disabled("Switch on") and tab.is_visible(fault_field)
}

test "a tab that hasn't heard what was wrong doesn't switch on" {
  set_time_limit(120s)
  tab = open_at_soak()
  start_and_stop(tab)
  other = open_tab("/", browser: "other")
  copy_workshop(other, tab)
  say_what_was_wrong(other, "Hot")
  copy_workshop(tab, other, is_heard: false)
  tab.click("Switch on")
  expect lines(tab, "failed") == "6.1" and tab.is_disabled("Switch on")
}
