// The page's state: the saved workshop, and the only functions that change it.
import browser
import locale
import storage
import widgets/dialog
import widgets/toasts
import ./refused_files
import ./machines/catalog
import ./rules/form { Form }
import ./rules/plan { Plan, Step }
import ./rules/record_file
import ./rules/sheet { Refusal, Sheet }
import ./rules/workshop { Action, Workshop }
import ./wording

// The area `:unsent` outlasts a crash, which would otherwise lose a repair that was just marked.
live saved =
  storage.slot("workshop", catalog.first_workshop(), area: :unsent, on.outside_change: catch_up())

pub live workshop = @saved.value.updated(catalog.plans)
pub live is_unreadable = @saved.is_unreadable
pub live sheet = @workshop.sheet()
pub live form = Form(@sheet)
pub live is_practice = @sheet.pace == :practice
pub live is_busy = @sheet.bench is not :idle
pub live is_busy_without_power = @sheet.run()?.step.is_powered() == false

// What was begun on one sheet is dropped when this changes, as when another tab picks a record.
pub live sheet_key = "{@workshop.selected} {@is_practice} {wording.name(@sheet)}"

// It's kept up to date only while a soak is running.
pub var now = Clock.now()
var opened_at = Clock.now()

// The number of a step that was chosen out of turn.
var picked: Text? = none

// This is none once every step has passed, unless one is picked.
pub live step_in_hand: Step? = match @sheet.bench {
  :running(run) => run.step
  :awaiting_power_off(attempt) => @sheet.plan.step(attempt.step)
  :idle => if @picked is some(number) and @sheet.plan.step(number) is some(step) {
    step
  } else {
    @sheet.next_step()
  }
}

pub fn pick(step: Step) { @picked = step.number }

pub fn explain(refusal: Refusal) {
  message = if refusal == :busy and @is_busy_without_power {
    "Finish or stop the step in hand first."
  } else {
    refusal.message
  }

  toasts.show(message, kind: :warning)
}

// The newest save may be another tab's, which this one hasn't heard of yet. So a change is made
// only if the sheet on the bench is still the one that she has `seen`.
fn change<R: Owned>(seen: Sheet, make_change: pure fn(edit Workshop) -> R fails Refusal) -> R {
  @saved.change(it => {
    it = it.updated(catalog.plans)
    if it.sheet() != seen { fail Refusal.out_of_date }
    make_change(edit it)
  })
}

pub fn select(index: Int) {
  @picked = none
  wanted = wording.name(@workshop.sheets[index])
  change(@sheet, it => {
    it.select(index)

    // The rows have moved if another tab has removed one.
    if wording.name(it.sheet()) != wanted { fail Refusal.out_of_date }
  }) catch refusal {
    explain(refusal)
  }
}

pub fn set_practice(is_wanted: Bool) {
  @picked = none
  change(@sheet, it => if is_wanted {
    it.start_practice()
  } else {
    it.end_practice()
  }) catch refusal {
    explain(refusal)
  }
}

// Explains a refusal before she's asked for anything.
pub fn allows(check: fn(Workshop) fails Refusal) -> Bool {
  check(@workshop) catch refusal {
    explain(refusal)
    return false
  }

  true
}

pub fn give_number(typed: Str) { change(@sheet, it => it.give_number(typed)) }

pub fn add_record(plan: Plan, typed: Str) {
  change(@sheet, it => it.add_record(plan, typed))
  @picked = none
}

pub action ask_for_blank_sheet() {
  skip if running

  seen = copy @sheet
  whose = if @is_practice { "practice record" } else { "record" }
  is_sure = await dialog.confirm(
    "Erase the {wording.name(seen)}'s {whose}?",
    detail: "Its readings, repairs and edited limits will be gone for good, so print it first if you need it.",
    accept: "Erase it",
    is_destructive: true,
  )

  if not is_sure { return }
  @picked = none
  change(seen, it => it.start_blank_sheet()) catch refusal { explain(refusal) }
}

pub action ask_to_remove() {
  skip if running

  if not allows(it => it.refuse_unless_removable()) { return }
  seen = copy @sheet
  which = if seen.accession is none {
    "the {seen.plan.name} with no number"
  } else {
    wording.name(seen)
  }

  is_sure = await dialog.confirm(
    "Remove the record of {which}?",
    detail: "It will be gone from this browser for good, so save it to a file first if you need it.",
    accept: "Remove it",
    is_destructive: true,
  )

  if not is_sure { return }
  @picked = none
  change(seen, it => it.remove_record()) catch refusal { explain(refusal) }
}

pub fn save_file() {
  // It goes through `change`, so that a tab that's behind can't save an old state.
  newest = change(@sheet, it => it.sheet_to_file()) catch refusal { return explain(refusal) }
  name = "{wording.name(newest)}.txt"
  Files.download(Files.from_bytes(name, "text/plain", record_file.encode(newest)))
}

pub action open_file(file: File) {
  queue if running

  text = await Files.read_text(file)
  take_in(text) catch refusal { explain(refusal) }
}

fn take_in(text: Str?) {
  @workshop.refuse_unless_at_rest()
  file = record_file.decode(text else fail Refusal.not_a_record, catalog.plans)
  name = wording.name(file)
  match change(@sheet, it => it.open_file(file)) {
    :came_in(count) => {
      @picked = none
      refused_files.settle(file)
      last = (file.log.last()?.at).map(at => " The last is dated {locale.date_time(at)}.")
      news = "{name}: {count.with_noun("entry", "entries")} came in.{last else ""}"
      toasts.show(news, kind: :success, duration: 15s)
    }
    :nothing_new => toasts.show("That file has nothing new for {name}, so nothing has changed.")
    :diverged(only_in_file) => {
      refused_files.add(file, only_in_file)
      toasts.show("That file and {name} have each gone their own way.", kind: :warning)
    }
  }
}

// Takes all of the actions, or else none of them and says why.
pub fn perform(actions: List<Action>) -> ignorable Bool {
  time = Clock.now()
  @now = time
  passed_before = @sheet.passed_count()
  refused = refused_files.newest()
  change(@sheet, it => {
    for action in actions { it.apply(action, refused, time) }
  }) catch refusal {
    // The reading's box has its own hint.
    if refusal != :unreadable { explain(refusal) }
    return false
  }

  // After a pass or a strike, the card goes to whichever step is next.
  if @sheet.passed_count() != passed_before { @picked = none }
  true
}

task keep_time {
  run while @sheet.run()?.step.is_soak() == true

  loop {
    @now = Clock.now()
    await sleep(if @is_practice { 100ms } else { 1s })
  }
}

task end_unattended_soak {
  restart on @now

  if @sheet.run()?.is_overdue(@now) == true { perform([:interrupt(:reading_missed)]) }
}

// There's no knowing what happened on the bench while the page was closed.
task end_abandoned_run {
  if @sheet.run() is not none { perform([:interrupt(:page_reopened)]) }
}

// After a crash, the latest save comes back a moment after the page has opened.
fn catch_up() {
  if @sheet.run() is some(run) and run.started < @opened_at {
    perform([:interrupt(:page_reopened)])
  }
}
