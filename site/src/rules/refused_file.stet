// A file that was refused for having gone its own way, with its list of the entries that only it
// has. One of them may be a repair that isn't marked here, so it holds up its record's power.
import json { Json }
import ./accession { Accession, is_same_number, without_case }
import ./effects { has_refused_file }
import ./plan { Step }
import ./sheet { Sheet }

pub data ListedEntry { at: Moment, text: Text, is_repair: Bool }

pub type RefusedFile { pub readonly record_key: Text, pub readonly only_in_file: List<ListedEntry> }

pub RefusedFile is Json { record_key as "record" }

// Browsers have saved keys in this form. If it changed, their lists would hold nothing up.
fn key_for(model: Str, number: Accession) -> Text { "{model} {number}" }

pub fn RefusedFile.new(file: Sheet, only_in_file: List<ListedEntry>) -> RefusedFile {
  require file.can_be_filed()
  claim result.only_in_file == only_in_file

  // It's for the record that refused it, however that spells the number.
  claim every here: Sheet {
    if here.plan.name == file.plan.name and is_same_number(here.accession, file.accession) {
      has_refused_file(here, [result])
    }
  }

  number = file.accession else panic("a file always has a number")
  RefusedFile { record_key: key_for(file.plan.name, number), only_in_file }
}

pub fn RefusedFile.is_for(self, sheet: Sheet) -> Bool {
  sheet.accession is some(number)
    and without_case(@record_key) == without_case(key_for(sheet.plan.name, number))
}

// Whether `step` has to wait until a refused file is dismissed. Practice powers no real machine.
pub fn holds_up(refused_files: [RefusedFile], sheet: Sheet, step: Step) -> Bool {
  step.is_powered() and sheet.pace == :real and refused_files.any(it => it.is_for(sheet))
}
