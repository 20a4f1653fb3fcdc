expect read_accession(" 1998.12a ") == "1998.12a"
expect read_accession("\u{a0}M 7\t") == "M 7"
expect read_accession("") is none and read_accession(" \u{a0} ") is none

test "a number's length is counted in characters" {
  character = each("x", "é", "𝔐")
  expect read_accession(" {character.repeat(40)} ") is not none
  expect read_accession(character.repeat(41)) is none
}

test "only the case of A to Z is ignored" {
  expect is_same_number(read_accession("m/7z"), read_accession("M/7Z"))
  expect not is_same_number(read_accession("é"), read_accession("É"))
  expect not is_same_number(none, none)
}
