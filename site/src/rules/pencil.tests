// Compares the rules with a volunteer who keeps the toy plan's sheet in pencil: she ticks lines,
// crosses them out and writes new ones at the bottom. She shares no code with the rules.
import json
import ./form { Form, Line, at_stake, struck_by_limits }
import ./gauge { Limits }
import ./log { Work }
import ./sheet { Sheet }
import ./toy { after, pass, rail, sheet_after, toy_step }

type Check = look | ohms | power | soak

table Spare | label: Str {
  battery   | "B1"
  capacitor | "C1"
  chip      | "U1"
  crystal   | "X1"
}

table relies_on(task: Check, spare: Spare) -> Bool {
  :look           | :battery   => true
  :ohms or :power | :capacitor => true
  :power or :soak | :chip      => true
  _               | _          => false
}

type Ending = good | bad | stopped

type Move =
  | pass_up_to(Check)
  | try_next(Ending)
  | try_out_of_turn(Check, Ending)
  | say_what_was_wrong
  | give_go_ahead
  | repair(Work, Spare)
  | doubt(Check)
  | tighten_rail
  | widen_rail

type Mark = blank | ticked | crossed(why: Text)

data Row {
  task: Check,
  mark: Mark = :blank,
  tries: List<Ending> = [],
  has_warning: Bool = false,
  // The reason in each go-ahead, with the position of the try that it's written by.
  go_aheads: List<(Int, Text)> = [],
}

data Pencil {
  rows: List<Row>,
  is_rail_tight: Bool = false,
  read_high: List<Check> = [],
  // The powered check whose failure she has yet to explain, and whether that named any parts.
  unexplained: Check? = none,
  names_parts: Bool = true,
  // The powered check that she stopped, if she has written nothing since.
  just_stopped: Check? = none,
  // What she says was wrong after a stop names no part, so no new part takes it away.
  said_wrong: List<Check> = [],
}

fn Pencil.is_ticked(self, task: Check) -> Bool {
  @rows.any(row => row.task == task and row.mark is :ticked)
}

// The toy plan is a chain, so only its first unticked step is ever open.
fn Pencil.next(self) -> Check? { Check.all.first_where(it => not @is_ticked(it)) }

fn Pencil.write(edit self, task: Check, ending: Ending) {
  for edit row in @rows {
    if row.task != task or row.mark is not :blank { continue }
    row.tries.push(ending)
    if ending != :stopped { row.has_warning = ending == :bad }
    if ending == :good { row.mark = :ticked }
  }

  if ending == :bad and task is :power | :soak {
    @unexplained = task
    @names_parts = true
  }

  @just_stopped = if ending == :stopped and task is :power | :soak { task } else { none }

  // A pass reads the rail at its highest limit, so one on the usual limits breaks the tight ones.
  if ending != :good { return }
  @said_wrong.retain(it => it != task)
  @read_high.retain(it => it != task)
  if task is :power | :soak and not @is_rail_tight { @read_high.push(task) }
}

// Returns the names of those that had a tick to cross out.
fn Pencil.cross_out(edit self, tasks: [Check], why: Str) -> List<Text> {
  struck = Check.all.filter(task => tasks.has(task) and @is_ticked(task))
  for edit row in @rows {
    if struck.has(row.task) and row.mark is :ticked { row.mark = :crossed(why) }
  }

  @rows.append(struck.map(task => Row { task }))
  struck.map(task => Text(task.name))
}

fn Pencil.stamp(self, row: Row) -> Text {
  match row.mark {
    :ticked => "Passed"
    :crossed(_) => "Struck out"
    :blank if @next() != row.task => "Locked"
    :blank => if row.has_warning { "Failed" } else { "Open" }
  }
}

fn give_go_ahead(edit sheet: Sheet, edit pencil: Pencil, why: Str) {
  task = pencil.unexplained.take() else {
    expect sheet.go_ahead(:board, why, after(0s)) fails _
    return
  }

  sheet.go_ahead(:board, why, after(0s))
  for edit row in pencil.rows {
    if row.task == task and row.mark is :blank { row.go_aheads.push((row.tries.size - 1, why)) }
  }
}

fn try_step(edit sheet: Sheet, edit pencil: Pencil, task: Check, ending: Ending) {
  (step, now) = (toy_step(task.name), after(0s))
  if pencil.next() != task {
    expect sheet.begin(step, now) fails _
    return
  }

  if task is :power | :soak and pencil.unexplained is not none {
    expect sheet.begin(step, now) fails _
    give_go_ahead(edit sheet, edit pencil, "To try {task.name}")
  }

  pencil.write(task, ending)
  if ending == :good { return pass(edit sheet, task.name) }
  sheet.begin(step, now)
  match (ending, step.prompts().first()) {
    (:stopped, _) => sheet.interrupt(:stopped, now)
    (_, some(prompt)) => sheet.enter_reading(prompt, "0", now)
    (_, none) => sheet.report_fault("Crust", now)
  }

  sheet.confirm_power_off()
}

fn make_move(edit sheet: Sheet, edit pencil: Pencil, move: Move, why: Str) {
  match move {
    :pass_up_to(last) => while pencil.next() is some(task) and Int(task) <= Int(last) {
      try_step(edit sheet, edit pencil, task, :good)
    }
    :try_next(ending) => try_step(edit sheet, edit pencil, pencil.next() else return, ending)
    :try_out_of_turn(task, ending) => try_step(edit sheet, edit pencil, task, ending)
    :say_what_was_wrong => if pencil.just_stopped is some(task) {
      sheet.report_late_fault(why, after(0s))
      pencil.write(task, :bad)
      pencil.said_wrong.push(task)
      pencil.names_parts = false
    } else {
      expect sheet.report_late_fault(why, after(0s)) fails _
    }
    :give_go_ahead => give_go_ahead(edit sheet, edit pencil, why)
    :repair(work, spare) => {
      tasks = Check.all.filter(task => relies_on(task, spare))
      expect at_stake(sheet, spare.label).map(it => it.number)
        == pencil.cross_out(tasks, "{work.name}: {why}")
      sheet.mark_repair(work, spare.label, why, after(0s))
      pencil.just_stopped = none

      // Only a new part takes a warning away.
      if work != :replaced { return }
      if pencil.unexplained is some(task) and tasks.has(task) and pencil.names_parts {
        pencil.unexplained = none
      }

      for edit row in pencil.rows {
        if tasks.has(row.task) and not pencil.said_wrong.has(row.task) { row.has_warning = false }
      }
    }
    :doubt(task) => if pencil.cross_out([task], why).is_empty() {
      expect sheet.withdraw(toy_step(task.name), why, after(0s)) fails _
    } else {
      sheet.withdraw(toy_step(task.name), why, after(0s))
      pencil.just_stopped = none
    }
    :tighten_rail | :widen_rail => {
      if pencil.is_rail_tight != (move is :tighten_rail) { pencil.just_stopped = none }
      pencil.is_rail_tight = move is :tighten_rail
      limits = Limits { low: 4.75, high: if pencil.is_rail_tight { 5.1 } else { 5.25 } }
      broken = pencil.read_high.filter(_ => pencil.is_rail_tight)
      warned_of = struck_by_limits(sheet, [(rail, limits)]).map(it => it.number)
      expect warned_of == pencil.cross_out(broken, "Rail")
      sheet.set_limits(rail, limits, after(0s))
    }
  }
}

fn as_row(line: Line) -> Row {
  mark: Mark = match line.struck_by?.event {
    some(:replacement(_, why)) => :crossed("replaced: {why}")
    some(:cleaning(_, why)) => :crossed("cleaned: {why}")
    some(:resoldering(_, why)) => :crossed("resoldered: {why}")
    some(:withdrawal(_, why)) => :crossed(why)
    some(:new_limits(gauge, _, _)) => :crossed(gauge.name)
    else => if line.status == :passed { :ticked } else { :blank }
  }

  tries = line.tries.map(it => match it.attempt.outcome {
    :passed => Ending.good
    :bad_reading | :fault(_) => Ending.bad
    :interrupted(_) => Ending.stopped
  })

  var go_aheads = List<(Int, Text)>()
  for i, tried in line.tries {
    if tried.go_ahead?.event is some(:go_ahead(_, why)) { go_aheads.push((i, why)) }
  }

  task = Check.from_name(line.step.number) else panic("not a step of the toy plan")
  Row { task, mark, tries, has_warning: not line.failures.is_empty(), go_aheads }
}

fn compare_after_each(moves: [Move]) {
  var sheet = sheet_after([])
  var pencil = Pencil { rows: Check.all.map(task => Row { task }) }
  for i, move in moves {
    make_move(edit sheet, edit pencil, move, "Reason {i}")
    lines = Form(sheet).lines()
    expect lines.map(as_row) == pencil.rows
    expect lines.map(line => Text(line.status.label)) == pencil.rows.map(row => pencil.stamp(row))
    expect sheet.is_finished() == (pencil.next() is none)
  }

  expect json.try_decode<Sheet>(json.encode(sheet)) == sheet
}

test "the form agrees with a sheet kept in pencil, and survives being saved" (moves: List<Move>) {
  compare_after_each(moves)
}

// Random moves seldom stop a powered step and then say what was wrong.
test "they also agree around a stopped soak" (between: Move?, later: List<Move>) {
  var moves: List<Move> = [:pass_up_to(:power), :try_next(:stopped)]
  if between is some(move) { moves.push(move) }
  compare_after_each(moves + [:say_what_was_wrong] + later)
}
