// Compares the rules with a volunteer who keeps the toy plan's sheet in pencil: she ticks lines,
// crosses them out and writes new ones at the bottom. She shares no code with the rules.
import json
import ./form { Form }
import ./sheet { Sheet }
import ./toy { after, pass, sheet_after, toy_step }

type Check = look | ohms | power | soak

table Spare | label: Str {
  battery   | "B1"
  capacitor | "C1"
  chip      | "U1"
  crystal   | "X1"
}

table relies_on(task: Check, spare: Spare) -> Bool {
  :look           | :battery   => true
  :ohms or :power | :capacitor => true
  :power or :soak | :chip      => true
  _               | _          => false
}

type Move = pass_next | try_to_pass(Check) | give_up(Check) | replace(Spare)
type Mark = blank | ticked | crossed

data Pencil { lines: List<(Check, Mark)> }

fn Pencil.next(self) -> Check? { Check.all.first_where(it => not @lines.has((it, :ticked))) }

fn Pencil.tick(edit self, task: Check) {
  for edit line in @lines {
    if line == (task, :blank) { line.1 = :ticked }
  }
}

fn Pencil.replace(edit self, spare: Spare) {
  for task in Check.all.filter(it => relies_on(it, spare)) {
    at = @lines.find((task, :ticked)) else continue
    @lines[at].1 = :crossed
    @lines.push((task, :blank))
  }
}

// The toy plan is a chain, so only its first unticked step is ever open.
fn try_step(edit sheet: Sheet, edit pencil: Pencil, task: Check, passes: Bool) {
  if pencil.next() != task {
    expect sheet.begin(toy_step(task.name), after(0s)) fails _
  } else if passes {
    pass(edit sheet, task.name)
    pencil.tick(task)
  } else {
    sheet.begin(toy_step(task.name), after(0s))
    sheet.interrupt(:stopped, after(0s))
    sheet.confirm_power_off()
  }
}

test "the form agrees with a sheet kept in pencil, and survives being saved" (moves: List<Move>) {
  var sheet = sheet_after([])
  var pencil = Pencil { lines: Check.all.map(it => (it, Mark.blank)) }
  for move in moves {
    match move {
      :pass_next => try_step(edit sheet, edit pencil, pencil.next() else continue, true)
      :try_to_pass(task) => try_step(edit sheet, edit pencil, task, true)
      :give_up(task) => try_step(edit sheet, edit pencil, task, false)
      :replace(spare) => {
        sheet.replace_part(spare.label, "Bad", after(0s))
        pencil.replace(spare)
      }
    }

    shown =
      Form(sheet).lines().map(it => (it.step.number, it.status == :passed, it.status == :struck))
    expect shown
      == pencil.lines.map(((task, mark)) => (Text(task.name), mark == :ticked, mark == :crossed))
  }

  expect json.try_decode<Sheet>(json.encode(sheet)) == sheet
}
