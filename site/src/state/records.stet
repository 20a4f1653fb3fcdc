// What's done to a whole record: choosing, making, numbering, erasing and removing it, and
// practicing on a copy.
import widgets/dialog
import ../rules/plan { Plan }
import ../rules/refusal { Refusal }
import ../rules/sheet { Sheet }
import ../rules/workshop { Workshop }
import ../wording
import ./bench
import ./explanations { explain }
import ./picking

// Puts another sheet on the bench in place of the one that she has `seen`, or else says why not.
fn swap_sheet(seen: Sheet, make_change: pure fn(edit Workshop) fails Refusal) {
  picking.drop_pick()
  bench.change(seen, make_change) catch refusal { explain(refusal) }
}

pub fn select(index: Int) {
  wanted = wording.name(bench.workshop.sheets[index])
  swap_sheet(bench.sheet, it => {
    it.select(index)

    // The rows have moved if another tab has removed one.
    if wording.name(it.sheet()) != wanted { fail Refusal.out_of_date }
  })
}

pub fn set_practice(is_wanted: Bool) {
  swap_sheet(bench.sheet, it => if is_wanted { it.start_practice() } else { it.end_practice() })
}

pub fn give_number(typed: Str) { bench.change(bench.sheet, it => it.give_number(typed)) }

pub fn add_record(plan: Plan, typed: Str) {
  bench.change(bench.sheet, it => it.add_record(plan, typed))
  picking.drop_pick()
}

pub action ask_for_blank_sheet() {
  skip if running

  seen = copy bench.sheet
  whose = if bench.is_practice { "practice record" } else { "record" }
  is_sure = await dialog.confirm(
    "Erase the {wording.name(seen)}'s {whose}?",
    detail: "Its readings, repairs and edited limits will be gone for good, so print it first if you need it.",
    accept: "Erase it",
    is_destructive: true,
  )

  if is_sure { swap_sheet(seen, it => it.start_blank_sheet()) }
}

pub action ask_to_remove() {
  skip if running

  if not bench.allows(it => it.refuse_unless_removable()) { return }
  seen = copy bench.sheet
  which = if seen.accession is none {
    "the {seen.plan.name} with no number"
  } else {
    wording.name(seen)
  }

  is_sure = await dialog.confirm(
    "Remove the record of {which}?",
    detail: "It will be gone from this browser for good, so save it to a file first if you need it.",
    accept: "Remove it",
    is_destructive: true,
  )

  if is_sure { swap_sheet(seen, it => it.remove_record()) }
}
