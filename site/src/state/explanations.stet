// What she's told when something is refused.
import widgets/toasts
import ../rules/refusal { Refusal }
import ./bench

// A busy bench never speaks of switching off during a step that has no power.
table sentence(refusal: Refusal, is_in_unpowered_step: Bool) -> Str {
  :busy or :board_in_use | true  => "Finish or stop the step in hand first."
  :busy                  | false => "Finish the step in hand and switch off first."
  :board_in_use          | false => "Switch off before you touch the board."
  :not_on_sheet          | _     => "That isn't on this sheet."
  :already_passed        | _     => "That step has already passed."
  :locked                | _     => "That step is still waiting for others to pass."
  :no_go_ahead           | _     => "Say why it's safe to go on first."
  :file_refused          | _     => "A file for this record was refused. Deal with its list first."
  :not_asked             | _     => "The sheet isn't asking for that now."
  :unreadable            | _     => "That isn't a number that will go in the box."
  :no_reason             | _     => "Give a reason, for the record."
  :no_fault              | _     => "Say what was wrong, for the record."
  :not_passed            | _     => "That step has no pass to strike out."
  :not_low_voltage       | _     => "This sheet is for low voltages, up to 30 V."
  :zero_volts            | _     => "A limit of 0 V would pass a dead rail."
  :wrong_sign            | _     => "A limit on the wrong side of zero would pass a dead or reversed rail."
  :near_short            | _     => "A limit below 5 Ω would pass a short."
  :practicing            | _     => "That can't be done in practice. Turn off the practice clock first."
  :bad_number            | _     => "A number needs 1 to 40 characters, apart from spaces at its ends."
  :number_taken          | _     => "Another record already has that number."
  :has_number            | _     => "A record's number can't be changed."
  :no_room               | _     => "The list already has 50 records. Remove one first."
  :only_record           | _     => "The only record can't be removed."
  :no_number             | _     => "Give this record a number first."
  :not_a_record          | _     => "That file isn't a record that this page can read."
  :damaged_file          | _     => "That file is cut short, or has been changed since it was saved."
  :other_model           | _     => "That file's number belongs to another model here."
  :out_of_date           | _     => "Another tab changed the sheet, so that wasn't done."
}

pub fn explanation(refusal: Refusal) -> Text {
  sentence(refusal, bench.sheet.run()?.step.is_powered() == false)
}

pub fn explain(refusal: Refusal) { toasts.show(explanation(refusal), kind: :warning) }
