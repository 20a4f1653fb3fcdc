// The list of what only a refused file has. It may tell of a repair that isn't marked here.
import json { Json }
import ./plan { Step }
import ./sheet { Sheet }

pub data Mention { at: Moment, text: Text, is_repair: Bool }

// `record` is the model and then the number, as the file spelled it.
pub data Divergence is Json { record: Text, only_in_file: List<Mention> }

pub fn Divergence.is_for(self, sheet: Sheet) -> Bool {
  sheet.accession is some(number)
    and @record.lower_ascii() == "{sheet.plan.name} {number}".lower_ascii()
}

// Whether `step` has to wait until a list is dismissed. Practice powers no real machine.
pub fn holds_up(lists: [Divergence], sheet: Sheet, step: Step) -> Bool {
  step.is_powered() and sheet.pace == :real and lists.any(list => list.is_for(sheet))
}
