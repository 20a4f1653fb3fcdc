// A record as a text file: a heading with a checksum, and then the sheet as one line of JSON. The
// checksum is of that text, so a file stays sound whatever the rules or the plans later become.
import codec
import json
import sha256
import ./plan { Plan }
import ./refusal { Refusal }
import ./sheet { Sheet }

const title = "First Power-Up Record, SHA-256 "

// Space at the ends is left out, since mail and editors change line endings.
fn heading_for(body: Str) -> Text { title + codec.hex(sha256.sha256(body.trim())) }

pub fn encode(sheet: Sheet) -> Text {
  body = json.encode(sheet)
  "{heading_for(body)}\n{body}"
}

pub fn decode(text: Str, models: [Plan]) -> Sheet {
  claim if succeeds { result.can_be_filed() }

  // Whatever the page saved is sound, and reads back as it was.
  claim every saved: Sheet {
    if text == encode(saved)
        and saved.can_be_filed()
        and models.any(it => it.name == saved.plan.name) {
      succeeds and result == saved
    }
  }

  if not text.starts_with(title) { fail Refusal.not_a_record }
  (heading, some(body)) = text.cut('\n') else fail Refusal.damaged_file
  if heading.trim() != heading_for(body) { fail Refusal.damaged_file }

  sheet = json.try_decode<Sheet>(body) else fail Refusal.not_a_record
  is_known = models.any(plan => plan.name == sheet.plan.name)
  if not (is_known and sheet.can_be_filed()) { fail Refusal.not_a_record }
  sheet
}
