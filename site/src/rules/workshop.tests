import ./toy { after, sheet_after, toy_step }

fn two_machines() -> Workshop {
  Workshop([sheet_after(["look", "ohms"]), sheet_after(["look"])], 0)
}

test "practice starts from the real record, and leaves it as it was" {
  var workshop = two_machines()
  workshop.start_practice()
  expect workshop.sheet().pace == :practice and workshop.sheet().passed_count() == 2
  workshop.start_blank_sheet()
  workshop.start_practice()
  expect workshop.sheet().pace == :practice and workshop.sheet().passed_count() == 0
  workshop.end_practice()
  expect workshop == two_machines()
}

test "a powered machine can't be put away, wiped or moved to another clock" {
  var workshop = two_machines()
  workshop.apply(:begin(toy_step("power")), after(0s))
  expect workshop.select(1) fails Refusal.busy
  expect workshop.start_blank_sheet() fails Refusal.busy
  expect workshop.start_practice() fails Refusal.busy
}

test "a blank sheet replaces only the one on the bench" {
  var workshop = two_machines()
  workshop.start_blank_sheet()
  expect workshop.sheets.map(sheet => sheet.passed_count()) == [0, 1]
}

test "a number is given once" {
  var workshop = two_machines()
  workshop.give_number("A")
  expect workshop.give_number("B") fails Refusal.has_number
}
