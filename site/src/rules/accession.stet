// The museum's number for a machine, by which its record is known here and in a file.
import unicode

pub type Accession = Text where 1 <= it.char_count() <= 40

pub fn read_accession(typed: Str) -> Accession? { Accession.of(unicode.trim(typed)) }

// Two records that have no number don't share one.
pub fn is_same_number(first: Accession?, second: Accession?) -> Bool {
  first is some(one) and second is some(other) and without_case(one) == without_case(other)
}

// Only the case of A to Z is ignored.
pub fn without_case(text: Str) -> Text { text.lower_ascii() }
