// The workshop is the list of records: a sheet for each machine, and which is on the bench. The
// page saves it as one value, and the refused files as another.
import json { Json }
import ./accession { Accession, is_same_number, read_accession }
import ./effects { does, has_refused_file, is_allowed, is_held, worked_on }
import ./gauge { Gauge, Limits }
import ./log { Entry, Interruption, Work, stands }
import ./plan { Plan, Power, Prompt, Step }
import ./refusal { Refusal }
import ./refused_file { RefusedFile, holds_up }
import ./sheet { Sheet }

const max_records = 50

pub type Action =
  | begin(Step)
  | enter_reading(prompt: Prompt, typed: Text)
  | sign_off
  | report_fault(seen: Text)
  | interrupt(Interruption)
  | confirm_power_off
  | report_late_fault(seen: Text)
  | go_ahead(power: Power, reason: Text)
  | mark_repair(work: Work, label: Text, reason: Text)
  | withdraw(step: Step, reason: Text)
  | set_limits(Gauge, Limits)

// What came of opening a sound file.
pub type Opened = came_in(count: Int) | nothing_new | diverged(only_in_file: List<Entry>)

pub type Workshop {
  pub readonly sheets: List<Sheet>,
  pub readonly selected: Int,
  // Practice is done on copies, while the real sheets wait here.
  put_aside: List<Sheet>? = none,
}
  claim 0 <= @selected < @sheets.size
  // A machine is never left powered out of sight.
  claim every i, sheet in @sheets { i == @selected or sheet.bench is :idle }
  claim if @put_aside is some(real) {
    real.size == @sheets.size and every sheet in real { sheet.bench is :idle }
  }
  // A real sheet never runs on the fast clock, and nothing that's done in practice changes one.
  claim every sheet in (@put_aside else @sheets) { sheet.pace == :real }
  claim every method {
    if old @put_aside is some(real) { identical(@put_aside else @sheets, real) }
  }
  // Nor is a practice sheet ever shown as a real one.
  claim if @put_aside is not none {
    every sheet in @sheets { sheet.pace == :practice }
  }
  // While a step is in hand, only an action on its own sheet changes anything.
  claim every method except [apply] {
    if old @sheet().bench is not :idle { identical(self, old self) }
  }
  // Nor does anything else begin a step, since only an action is held to the refused files.
  claim every method except [apply] {
    if old @sheet().bench is :idle { @sheet().bench is :idle }
  }
  // Only a blank sheet, a removal or the end of practice discards anything from a log.
  claim every method except [start_blank_sheet, remove_record, end_practice] {
    @sheets.size >= (old @sheets).size
      and every i, sheet in old @sheets { sheet.log.is_prefix_of(@sheets[i].log) }
  }
  claim every method except [add_record, remove_record, open_file] {
    @sheets.size == (old @sheets).size
  }
  // No two records share a number, and a practice copy has its real sheet's.
  claim has_distinct_numbers(@sheets)
  claim if @put_aside is some(real) {
    every i, sheet in real { @sheets.get(i)?.accession == sheet.accession }
  }
  // A number is never changed, even by a blank sheet.
  claim every method except [remove_record] {
    every i, sheet in old @sheets {
      sheet.accession is none or @sheets.get(i)?.accession == sheet.accession
    }
  }

pub Workshop is Json

fn has_distinct_numbers(sheets: [Sheet]) -> Bool {
  every i, sheet in sheets {
    sheets[..i].all(earlier => not is_same_number(earlier.accession, sheet.accession))
  }
}

pub fn Workshop.new(sheets: List<Sheet>, selected: Int) -> Workshop {
  require 0 <= selected < sheets.size
  require sheets.all(sheet => sheet.pace == :real and sheet.bench is :idle)
  require has_distinct_numbers(sheets)

  Workshop { sheets, selected }
}

// Brings each sheet into line with the plan that has its machine's name.
pub fn Workshop.updated(take self, plans: [Plan]) -> Workshop {
  claim result.selected == @selected and identical(result.put_aside, @put_aside)
  claim result.sheets.map(sheet => sheet.log) == @sheets.map(sheet => sheet.log)
  claim result.sheets.map(sheet => sheet.accession) == @sheets.map(sheet => sheet.accession)

  sheets = @sheets.map(sheet => {
    current = plans.first_where(plan => plan.name == sheet.plan.name) else return sheet
    sheet.updated(current)
  })

  Workshop { ..self, sheets }
}

pub fn Workshop.sheet(self) -> Sheet { @sheets[@selected] }

pub fn Workshop.is_practicing(self) -> Bool { @put_aside is not none }

fn Workshop.refuse_if_busy(self) {
  if @sheets[@selected].bench is not :idle { fail Refusal.busy }
}

// Whole records are dealt with only between steps, with the power off, and on the real clock.
spec fn Workshop.is_at_rest(self) -> Bool { @sheet().bench is :idle and @put_aside is none }

pub fn Workshop.refuse_unless_at_rest(self) {
  claim succeeds == @is_at_rest()

  @refuse_if_busy()
  if @is_practicing() { fail Refusal.practicing }
}

spec fn Workshop.is_free(self, typed: Str) -> Bool {
  read_accession(typed) is some(number)
    and every sheet in @sheets { not is_same_number(sheet.accession, number) }
}

fn Workshop.free_number(self, typed: Str) -> Accession {
  number = read_accession(typed) else fail Refusal.bad_number
  if @sheets.any(sheet => is_same_number(sheet.accession, number)) { fail Refusal.number_taken }
  number
}

pub fn Workshop.give_number(edit self, typed: Str) {
  claim succeeds == old (@is_at_rest() and @sheet().accession is none and @is_free(typed))
  claim if fails { identical(self, old self) }
  claim if succeeds {
    identical(@sheet(), (old @sheet()).numbered(read_accession(typed)))
  }

  claim changes_only_its_sheet(old self, self)

  @refuse_unless_at_rest()
  if @sheet().accession is not none { fail Refusal.has_number }
  @sheets[@selected] = @sheet().numbered(@free_number(typed))
}

pub fn Workshop.add_record(edit self, plan: Plan, typed: Str) {
  claim succeeds == old (@is_at_rest() and @sheets.size < 50 and @is_free(typed))
  claim if fails { identical(self, old self) }
  claim if succeeds {
    only_adds(old self, self, Sheet(plan).numbered(read_accession(typed)))
  }

  @refuse_unless_room()
  @sheets.push(Sheet(plan).numbered(@free_number(typed)))
  @selected = @sheets.size - 1
}

pub fn Workshop.refuse_unless_room(self) {
  @refuse_unless_at_rest()
  if @sheets.size >= max_records { fail Refusal.no_room }
}

// Throws away the record that's on the bench.
pub fn Workshop.remove_record(edit self) {
  claim succeeds == old (@is_at_rest() and @sheets.size > 1)
  claim if fails { identical(self, old self) } else { @selected == 0 and @put_aside is none }
  claim if succeeds {
    identical(@sheets, old (@sheets[..@selected] + @sheets[@selected + 1..]))
  }

  @refuse_unless_removable()
  _ = @sheets.remove(@selected)
  @selected = 0
}

pub fn Workshop.refuse_unless_removable(self) {
  @refuse_unless_at_rest()
  if @sheets.size == 1 { fail Refusal.only_record }
}

pub fn Workshop.sheet_to_file(self) -> Sheet {
  claim succeeds == (@is_at_rest() and @sheet().accession is not none)
  claim if succeeds { identical(result, @sheet()) and result.can_be_filed() }

  @refuse_unless_at_rest()
  if @sheet().accession is none { fail Refusal.no_number }
  @sheet()
}

pub fn Workshop.open_file(edit self, file: Sheet) -> Opened {
  require file.can_be_filed()
  claim if not old @is_at_rest() { fails }
  claim if fails or result is not :came_in(_) { identical(self, old self) }

  // A new number adds the record just as it was saved, if there's room.
  claim if old (@is_at_rest()
      and @sheets.all(it => not is_same_number(it.accession, file.accession))) {
    succeeds == ((old @sheets).size < 50)
      and (if succeeds {
        result == :came_in(file.log.size) and only_adds(old self, self, file)
      })
  }

  claim every i, here in old @sheets {
    if not is_same_number(here.accession, file.accession) {
      identical(@sheets[i], here)
    } else if old @is_at_rest() {
      succeeds == is_same_model(here, file)
        and @sheets.size == (old @sheets).size
        and (if succeeds { compares(here, file, result) })
        and (if succeeds and result is :came_in(_) {
          @selected == i and identical(@sheet(), file.updated(here.plan).numbered(here.accession))
        })
    }
  }

  // The harm: a file brings back a pass that's struck here.
  claim every i, here in old @sheets { keeps_strikes(here, @sheets[i]) }

  @refuse_unless_at_rest()
  index = @sheets.find_where(sheet => is_same_number(sheet.accession, file.accession)) else {
    @refuse_unless_room()
    @sheets.push(file)
    @selected = @sheets.size - 1
    return :came_in(file.log.size)
  }

  here = @sheets[index]
  if not is_same_model(here, file) { fail Refusal.other_model }
  if here.log.starts_with(file.log) { return :nothing_new }
  if not file.log.starts_with(here.log) {
    return :diverged(file.log.filter(entry => not here.log.has(entry)))
  }

  // The file's plan may be older than this record's, and strike less.
  @sheets[index] = file.updated(here.plan).numbered(here.accession)
  @selected = index
  :came_in(file.log.size - here.log.size)
}

// If the file's board lacked a part that was repaired here, that repair would strike nothing.
fn is_same_model(here: Sheet, file: Sheet) -> Bool {
  claim result
    == (here.plan.name == file.plan.name and every entry in here.log {
      if worked_on(entry.event) is some(label) { file.plan.parts.any(part => part.label == label) }
    })

  here.plan.name == file.plan.name
    and here.log.all(
      it => not (it.event.repaired_part() is some(part) and file.plan.part(part) is none)
    )
}

pub fn Workshop.select(edit self, index: Int) {
  claim succeeds == (old @sheet().bench is :idle and 0 <= index < @sheets.size)
  claim @selected == (if succeeds { index } else { old @selected })
  claim identical(@sheets, old @sheets) and identical(@put_aside, old @put_aside)

  @refuse_if_busy()
  if not (0 <= index < @sheets.size) { fail Refusal.not_on_sheet }
  @selected = index
}

pub fn Workshop.start_practice(edit self) {
  claim succeeds == (old @sheet().bench is :idle)
  claim if succeeds {
    @put_aside is some(real) and identical(real, old (@put_aside else @sheets))
  }

  @refuse_if_busy()
  if @is_practicing() { return }
  @put_aside = @sheets
  @sheets = @sheets.map(sheet => sheet.practice_copy())
}

pub fn Workshop.end_practice(edit self) {
  claim succeeds == (old @sheet().bench is :idle)
  claim if succeeds {
    @put_aside is none and identical(@sheets, old (@put_aside else @sheets))
  }

  @refuse_if_busy()
  @sheets = @put_aside.take() else return
}

// Throws away all that's written about the machine on the bench, apart from its number.
pub fn Workshop.start_blank_sheet(edit self) {
  claim succeeds == (old @sheet().bench is :idle)
  claim if succeeds {
    @sheet().log.is_empty() and @sheet().plan == old @sheet().plan
  }

  claim changes_only_its_sheet(old self, self)

  @refuse_if_busy()
  blank = Sheet(@sheet().plan).numbered(@sheet().accession)
  @sheets[@selected] = if @is_practicing() { blank.practice_copy() } else { blank }
}

// This is the page's only way to write on a sheet. `refused_files` are those of every record.
pub fn Workshop.apply(edit self, action: Action, refused_files: [RefusedFile], now: Moment) {
  spec may_act =
    is_allowed(old @sheet(), action, now) and not is_held(old @sheet(), action, refused_files)
  claim if may_act { does(old @sheet(), @sheet(), action, now) } else { fails }

  // Text that can't be read is the only reason to refuse an action that's allowed.
  claim if fails and may_act { action is :enter_reading(_, _) }
  claim if fails { identical(self, old self) }
  claim changes_only_its_sheet(old self, self)

  // The harm: a real machine is switched on while a refused file's list stands for it.
  claim if @sheet().bench is :running(run) and run.step.power != :unpowered {
    (old @sheet().bench is :running(was) and was.step == run.step)
      or @sheet().pace == :practice
      or not has_refused_file(@sheet(), refused_files)
  }

  edit sheet = @sheets[@selected]
  match action {
    :begin(step) if holds_up(refused_files, sheet, step) => fail Refusal.file_refused
    :begin(step) => sheet.begin(step, now)
    :enter_reading(prompt, typed) => sheet.enter_reading(prompt, typed, now)
    :sign_off => sheet.sign_off(now)
    :report_fault(seen) => sheet.report_fault(seen, now)
    :interrupt(why) => sheet.interrupt(why, now)
    :confirm_power_off => sheet.confirm_power_off()
    :report_late_fault(seen) => sheet.report_late_fault(seen, now)
    :go_ahead(power, reason) => sheet.go_ahead(power, reason, now)
    :mark_repair(work, label, reason) => sheet.mark_repair(work, label, reason, now)
    :withdraw(step, reason) => sheet.withdraw(step, reason, now)
    :set_limits(gauge, limits) => sheet.set_limits(gauge, limits, now)
  }
}

spec fn changes_only_its_sheet(before: Workshop, after: Workshop) -> Bool {
  after.selected == before.selected
    and identical(after.put_aside, before.put_aside)
    and after.sheets.size == before.sheets.size
    and every i, sheet in before.sheets {
      i == before.selected or identical(after.sheets[i], sheet)
    }
}

spec fn only_adds(before: Workshop, after: Workshop, added: Sheet) -> Bool {
  identical(after.sheets, before.sheets + [added])
    and after.selected == before.sheets.size
    and after.put_aside is none
}

spec fn compares(here: Sheet, file: Sheet, opened: Opened) -> Bool {
  match opened {
    :came_in(count) =>
      here.log.is_prefix_of(file.log) and count == file.log.size - here.log.size and count > 0
    :nothing_new => file.log.is_prefix_of(here.log)
    :diverged(listed) => not here.log.is_prefix_of(file.log)
      and not file.log.is_prefix_of(here.log)
      and every entry: Entry {
        listed.has(entry) == (file.log.has(entry) and not here.log.has(entry))
      }
  }
}

spec fn keeps_strikes(before: Sheet, after: Sheet) -> Bool {
  before.log.is_prefix_of(after.log) and every i, entry in before.log {
    every step in before.plan.steps {
      if entry.is_pass_of(step) and not stands(before.log, i, step) {
        every later in after.plan.steps { not stands(after.log, i, later) }
      }
    }
  }
}
