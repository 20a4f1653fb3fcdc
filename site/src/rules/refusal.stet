// Every way in which the page can say no. Their sentences are in state/explanations.stet.
pub type Refusal =
  // An action on a sheet.
  | busy
  | board_in_use
  | not_on_sheet
  | already_passed
  | locked
  | no_go_ahead
  | file_refused
  | not_asked
  | unreadable
  | no_reason
  | no_fault
  | not_passed
  // Limits that are out of bounds.
  | not_low_voltage
  | zero_volts
  | wrong_sign
  | near_short
  // A change to the list of records.
  | practicing
  | bad_number
  | number_taken
  | has_number
  | no_room
  | only_record
  // Saving or opening a file.
  | no_number
  | not_a_record
  | damaged_file
  | other_model
  // Anything, from a tab that's behind.
  | out_of_date
