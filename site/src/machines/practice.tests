import ../rules/form { Form }
import ../rules/toy { after }
import ./catalog { first_workshop }

fn follow_meter(edit sheet: Sheet, step: Step) {
  sheet.begin(step, after(0s))
  if step.gauges.is_empty() { sheet.sign_off(after(0s)) }
  while sheet.run()?.next_prompt() is some(prompt) {
    sheet.enter_reading(prompt, meter(sheet, prompt), after(1s * Int(prompt.minute)))
  }

  sheet.confirm_power_off()
}

test "following the meter and replacing a suspect after each failure wakes every machine" {
  index = each(0..3)
  var sheet = first_workshop().sheets[index].practice_copy()
  var found = List<Text>()
  while sheet.next_step() is some(step) {
    follow_meter(edit sheet, step)
    suspect = Form(sheet).line_of(step).suspects().last() else continue
    found.push("{suspect} at {step.number}")
    expect found.size <= 2
    sheet.mark_repair(:replaced, suspect, "Suspect", after(0s))
  }

  expect found.join(", ") == ["C2 at 2.2, VR1 at 6.1", "U6 at 6.1", "W1 at 3.2"][index]
}
