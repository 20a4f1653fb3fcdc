import json
import ./toy { after, pass, sheet_after, toy_plan, toy_step }

fn two_machines() -> Workshop {
  Workshop([sheet_after(["look", "ohms"]), sheet_after(["look"])], 0)
}

test "practice starts from the real record, and leaves it as it was" {
  var workshop = two_machines()
  workshop.start_practice()
  expect workshop.sheet().pace == :practice and workshop.sheet().passed_count() == 2
  workshop.start_blank_sheet()
  workshop.start_practice()
  expect workshop.sheet().pace == :practice and workshop.sheet().passed_count() == 0
  workshop.end_practice()
  expect workshop == two_machines()
}

test "a powered machine can't be put away, wiped or moved to another clock" {
  var workshop = two_machines()
  workshop.apply(:begin(toy_step("power")), [], after(0s))
  expect workshop.select(1) fails Refusal.busy
  expect workshop.start_blank_sheet() fails Refusal.busy
  expect workshop.start_practice() fails Refusal.busy
}

test "a blank sheet replaces only the one on the bench" {
  var workshop = two_machines()
  workshop.start_blank_sheet()
  expect workshop.sheets.map(sheet => sheet.passed_count()) == [0, 1]
}

test "a number is given once" {
  var workshop = two_machines()
  workshop.give_number("A")
  expect workshop.give_number("B") fails Refusal.has_number
}

test "a file whose plan strikes less brings back no pass that's struck here" {
  var workshop = two_machines()
  workshop.give_number("T/1")
  workshop.apply(:mark_repair(:replaced, "C1", "Leaky"), [], after(1m))
  var file = json.decode<Sheet>(
    json.encode(workshop.sheet()).replace(`"relies_on":["C1"]`, `"relies_on":[]`)
  )
  pass(edit file, "power")

  expect workshop.open_file(file) == :came_in(1)
  expect workshop.sheet().next_step()?.number == "ohms"
  expect workshop.apply(:begin(toy_step("soak")), [], after(2m)) fails Refusal.locked
}

test "an entry that both have isn't listed as the file's, even after they've parted" {
  var here = sheet_after(["look"]).numbered(read_accession("T/1"))
  var file = copy here
  file.mark_repair(:replaced, "X1", "Cracked", after(1m))
  file.mark_repair(:replaced, "C1", "Leaky", after(2m))
  here.mark_repair(:replaced, "C1", "Leaky", after(2m))

  var workshop = Workshop([here], 0)
  expect workshop.open_file(file) == :diverged([file.log[1]])
  expect workshop == Workshop([here], 0)
}

test "repairs that differ only in kind are different entries" {
  (ours, theirs) = (Work.all[each(0..3)], Work.all[each(0..3)])
  var here = sheet_after(["look"]).numbered(read_accession("T/1"))
  var file = copy here
  here.mark_repair(ours, "B1", "Crust", after(1m))
  file.mark_repair(theirs, "B1", "Crust", after(1m))

  var workshop = Workshop([here], 0)
  expected: Opened = if ours == theirs { :nothing_new } else { :diverged([file.log[1]]) }
  expect workshop.open_file(file) == expected
}

fn refusal_of(deed: fn() fails Refusal) -> Refusal? {
  deed() catch refusal { return refusal }
  none
}

test "whole records wait for the step, the call for power off and practice to end" {
  var workshop = two_machines()
  workshop.give_number("T/1")
  file = workshop.sheet_to_file().numbered("T/2")
  why = each(Refusal.busy, Refusal.practicing)
  if why == :practicing {
    workshop.start_practice()
  } else {
    workshop.apply(:begin(toy_step("power")), [], after(0s))
    if each(true, false) { workshop.apply(:interrupt(:stopped), [], after(0s)) }
  }

  expect refusal_of(() => workshop.add_record(toy_plan(), "T/2")) == why
  expect refusal_of(() => workshop.give_number("T/2")) == why
  expect refusal_of(() => workshop.remove_record()) == why
  expect refusal_of(() => { _ = workshop.sheet_to_file() }) == why
  expect refusal_of(() => { _ = workshop.open_file(file) }) == why
}

test "even an empty list holds up a powered step, but only on the record that it names" {
  var workshop = two_machines()
  workshop.give_number("T/1")
  (record, is_ours) =
    each(("Toy T/1", true), ("Toy t/1", true), ("Toy T/10", false), ("Pipit 16 T/1", false))
  refused = json.decode<RefusedFile>(json.fill(`{"record": ?, "only_in_file": []}`, record))
  refusal = refusal_of(() => workshop.apply(:begin(toy_step("power")), [refused], after(0s)))
  expect refusal == (if is_ours { some(Refusal.file_refused) } else { none })
}
