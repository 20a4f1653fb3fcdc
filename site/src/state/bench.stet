// The saved workshop, and the sheet that's on the bench. Every change to it goes through `change`.
import storage
import ../machines/catalog
import ../rules/form { Form }
import ../rules/refusal { Refusal }
import ../rules/sheet { Sheet }
import ../rules/workshop { Action, Workshop }
import ../wording
import ./explanations { explain }
import ./picking
import ./refused_files
import ./timers

// The area `:unsent` outlasts a crash, which would otherwise lose a repair that was just marked.
live saved = storage.slot(
  "workshop",
  catalog.first_workshop(),
  area: :unsent,
  on.outside_change: timers.catch_up(),
)

pub live workshop = @saved.value.updated(catalog.plans)
pub live is_unreadable = @saved.is_unreadable
pub live sheet = @workshop.sheet()
pub live form = Form(@sheet)
pub live is_practice = @sheet.pace == :practice
pub live is_busy = @sheet.bench is not :idle

// What was begun on one sheet is dropped when this changes, as when another tab picks a record.
pub live sheet_key = "{@workshop.selected} {@is_practice} {wording.name(@sheet)}"

// The newest save may be another tab's, which this one hasn't heard of yet. So a change is made
// only if the sheet on the bench is still the one that she has `seen`.
pub fn change<R: Owned>(seen: Sheet, make_change: pure fn(edit Workshop) -> R fails Refusal) -> R {
  @saved.change(it => {
    it = it.updated(catalog.plans)
    if it.sheet() != seen { fail Refusal.out_of_date }
    make_change(edit it)
  })
}

// Explains a refusal before she's asked for anything.
pub fn allows(check: fn(Workshop) fails Refusal) -> Bool {
  check(@workshop) catch refusal {
    explain(refusal)
    return false
  }

  true
}

// Takes all of the actions, or else none of them and says why.
pub fn perform(actions: List<Action>) -> ignorable Bool {
  time = timers.read_clock()
  passed_before = @sheet.passed_count()
  refused = refused_files.newest()
  change(@sheet, it => {
    for action in actions { it.apply(action, refused, time) }
  }) catch refusal {
    // The reading's box has its own hint.
    if refusal != :unreadable { explain(refusal) }
    return false
  }

  if @sheet.passed_count() != passed_before { picking.drop_pick() }
  true
}
