// What each new part undoes, on each of the three machines. The tables give it part by part. The
// tests after them go by the kind of part, so a slip that's copied into a table is still caught.
import ../rules/plan { Part, Step }
import ../rules/sheet { Sheet }
import ../rules/toy { after, finished_sheet, pass }
import ./catalog { first_workshop }

table pipit_rechecks(label: Str) -> Str {
  "W1"         => "3.1 3.2 5.1 6.1"
  "J1"         => "1.3 2.1 5.1 6.1"
  "C1"         => "1.2 2.1 5.1 6.1"
  "VR1"        => "2.1 2.2 5.1 6.1"
  "C2"         => "1.2 2.2 5.1 6.1"
  "B1"         => "1.1 6.1"
  "X1"         => "1.3 5.2 6.1 6.2"
  "J2"         => "1.3 6.1 6.2"
  "U1" or "U2" => "4.1 4.3 5.1 5.2 6.1 6.2"
  "U3"         => "1.1 4.1 4.3 5.1 6.1 6.2"
  "U4" or "U5" => "4.2 4.3 5.1 6.1 6.2"
  else         => "no such part"
}

table marlowe_rechecks(label: Str) -> Str {
  "W1"         => "3.1 3.2 5.1 6.1"
  "J1"         => "1.3 2.1 5.1 6.1"
  "C1"         => "1.2 2.1 5.1 6.1"
  "VR1"        => "2.1 2.2 5.1 6.1"
  "C2"         => "1.2 2.2 5.1 6.1"
  "T1"         => "2.1 2.3 2.4 5.1 6.1"
  "C3"         => "1.2 2.3 5.1 6.1"
  "C4"         => "1.2 2.4 5.1 6.1"
  "B1"         => "1.1 6.1"
  "X1"         => "1.3 5.2 6.1 6.2"
  "J2"         => "1.3 6.1 6.2"
  "U1" or "U2" => "4.1 4.4 5.1 5.2 6.1 6.2"
  "U3"         => "1.1 4.1 4.4 5.1 6.1 6.2"
  "U4" or "U5" => "2.3 2.4 4.2 4.4 5.1 6.1 6.2"
  "U6" or "U7" => "2.3 2.4 4.3 4.4 5.1 6.1 6.2"
  else         => "no such part"
}

table halcyon_rechecks(label: Str) -> Str {
  "W1"  => "3.1 3.2 5.1 6.1"
  "J1"  => "1.3 2.1 5.1 6.1"
  "C1"  => "1.2 2.1 5.1 6.1"
  "VR1" => "2.1 2.2 5.1 6.1"
  "C2"  => "1.2 2.2 5.1 6.1"
  "T1"  => "2.3 5.1 6.1 6.2"
  "C3"  => "1.2 2.3 5.1 6.1 6.2"
  "B1"  => "1.1 5.1 6.1"
  "X1"  => "1.3 5.2 6.1 6.2"
  "J2"  => "1.3 6.1 6.2"
  "U1"  => "4.1 4.3 5.1 5.2 6.1 6.2"
  "U2"  => "2.3 4.1 4.3 5.1 6.1 6.2"
  "U3"  => "4.1 4.3 5.1 6.1 6.2"
  "U4"  => "1.1 4.2 4.3 5.1 6.1 6.2"
  "U5"  => "4.2 4.3 5.1 6.1 6.2"
  else  => "no such part"
}

// `before_power` are the steps that have to pass again before the board gets any power.
data Repair { part: Part, undone: List<Step>, before_power: List<Step> }

// Replaces each part of a machine in turn, each time on a finished sheet.
fn repairs(machine: Int) -> List<Repair> {
  plan = first_workshop().sheets[machine].plan
  powered = plan.steps.filter(step => step.power == :board)
  finished = finished_sheet(plan)

  var found = List<Repair>()
  for part in plan.parts {
    var sheet = copy finished
    sheet.mark_repair(:replaced, part.label, "Worn", after(0s))
    undone = plan.steps.filter(step => not sheet.has_passed(step))
    before_power = undone.filter(step => powered.all(it => sheet.blockers(it).has(step)))
    found.push(Repair { part, undone, before_power })
  }

  found
}

test "each part undoes just the passes that its machine's table lists" {
  machine = each(0..3)
  for repair in repairs(machine) {
    label = repair.part.label
    listed = [pipit_rechecks(label), marlowe_rechecks(label), halcyon_rechecks(label)][machine]
    expect "{label}: {repair.undone.map(step => step.number).join(" ")}" == "{label}: {listed}"
  }
}

test "a new capacitor, regulator, coil or chip gets no power until it's checked for a short" {
  for repair in repairs(each(0..3)) {
    if repair.part.shape is :capacitor | :regulator | :coil | :chip {
      is_checked = repair.before_power.any(step => step.gauges.any(gauge => gauge.unit == :ohms))
      expect (repair.part.label, is_checked) == (repair.part.label, true)
    }
  }
}

test "a new lead has its polarity checked, and soaks on the dummy load, before it feeds a board" {
  [lead] = repairs(each(0..3)).filter(it => it.part.shape == :lead) else panic("one lead each")
  expect lead.before_power.map(step => step.title)
    == ["Voltage and polarity at the plug", "Ten minutes into the dummy load"]
}

test "no machine is finished with a new part that hasn't been through a warm soak" {
  for repair in repairs(each(0..3)) {
    is_soaked = repair.undone.any(step => step.is_soak() and step.power == :board)
    expect (repair.part.label, is_soaked) == (repair.part.label, true)
  }
}

// The steps that are done again to finish the sheet, in order.
fn finish(take sheet: Sheet) -> List<Step> {
  var done = List<Step>()
  while sheet.next_step() is some(step) {
    pass(edit sheet, step.number)
    done.push(step)
  }

  done
}

test "whatever has her reseat chips again, a check for a short comes before power or the end" {
  plan = first_workshop().sheets[each(0..3)].plan
  finished = finished_sheet(plan)

  var doubted = List.filled(plan.steps.size, finished)
  var repaired = List.filled(plan.parts.size, finished)
  for i, step in plan.steps { doubted[i].withdraw(step, "Doubtful", after(0s)) }
  for i, part in plan.parts {
    repaired[i].mark_repair(:replaced, part.label, "Worn", after(0s))
  }

  for sheet in doubted + repaired {
    var unchecked = List<Text>()
    for step in finish(sheet) {
      if step.title.starts_with("Reseat") { unchecked.push(step.number) }
      if step.gauges.any(gauge => gauge.unit == :ohms) { unchecked.clear() }
      if step.power == :board { break }
    }

    expect unchecked == []
  }
}
