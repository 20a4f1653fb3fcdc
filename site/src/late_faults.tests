// Recording what was wrong, once a powered try has been interrupted.
import test_tabs { BrowserTab, css, open_tab, wait }
import ./helpers {
  dialog_text, give_number, give_reason, lines, listed, open_at_soak, open_file, reason_field,
  put_on_bench, record, save_file, step_in_hand, tally, warning,
}
import ./machines/catalog
import ./rules/log { Interruption }
import ./rules/sheet { Sheet }
import ./rules/toy { after, pass }

with test_tabs

const fault_field = "If something was wrong in the interrupted try, say what"

fn say_what_was_wrong(tab: BrowserTab, seen: Str) {
  tab.type(fault_field, seen)
  tab.click("Record the failure")
}

test "what was wrong in a stopped soak is a failure under power, here and in a file" {
  set_time_limit(5m)
  tab = open_at_soak()
  tab.click("Switch on")
  record(tab, ["12", "950", "30"])
  wait(5m)
  record(tab, ["12", "950"])
  for button in ["Stop", "The power is off"] { tab.click(button) }
  tab.reload()
  expect tab.is_visible(fault_field)
  say_what_was_wrong(tab, "   ")
  expect tab.is_visible("Say what was wrong, for the record.") and lines(tab, "open") == "6.1"

  say_what_was_wrong(tab, "U6 too hot to touch")
  give_number(tab, "M/7")
  elsewhere = open_tab("/", browser: "elsewhere")
  open_file(elsewhere, save_file(tab))
  for page in [tab, elsewhere] {
    expect page.texts(css("#section-6 .outcome > span"))[1..]
      == ["Interrupted: it was stopped by hand.", "Failed: U6 too hot to touch."]
    expect page.texts(css("#section-6 .try:nth-child(n + 2) .box")).filter(it => it != "")
      == ["12.00", "12.00", "950", "950", "30"]
    expect tally(page).contains(" 15 of 17 ") and listed(page, ".badge") == ["Failure"]
    expect warning(page)
      == "Failed in 6.1: U6 too hot to touch. Keep the power off until you know why."
    expect page.is_disabled("Switch on") and page.is_visible(reason_field)
    expect dialog_text(page) == "" and not page.is_visible(fault_field)
  }

  give_reason(tab, "It has a heat sink now")
  tab.click("Switch on")
  expect lines(tab, "running") == "6.1"
}

test "however a step is interrupted, its card takes what was wrong just when it had power" {
  set_time_limit(5m)
  why = each(Interruption.stopped, Interruption.reading_missed, Interruption.page_reopened)
  var sheet = Sheet(catalog.plans[2])
  tab = open_tab("/")
  for step in copy sheet.plan.steps {
    if step.is_powered() or step.gauges.size > 1 {
      var interrupted = copy sheet
      interrupted.begin(step, after(0s))
      interrupted.interrupt(why, after(0s))
      interrupted.confirm_power_off()
      put_on_bench(tab, interrupted)
      expect step_in_hand(tab).starts_with("Step {step.number} ") and warning(tab) == ""
      expect tab.is_visible(fault_field) == step.is_powered()
    }

    if step.is_powered() {
      say_what_was_wrong(tab, "Hot")
      expect warning(tab) == "Failed in {step.number}: Hot. Keep the power off until you know why."
      expect lines(tab, "failed") == step.number and tab.is_disabled("Switch on")
    }

    pass(edit sheet, step.number)
  }
}
