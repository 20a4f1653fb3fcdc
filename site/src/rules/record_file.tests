import ./accession { read_accession }
import ./log { Work }
import ./toy { after, sheet_after, toy_plan, toy_step }

fn numbered() -> Sheet {
  sheet_after(["look", "ohms"]).numbered(read_accession("T/1"))
}

test "a record reads back as it was, whatever was typed in it" (work: Work, typed: Text) {
  var sheet = numbered().numbered(read_accession(typed) else "T/1")
  sheet.mark_repair(work, "C1", "Leaky\n{typed}", after(1m))
  expect decode(encode(sheet), [toy_plan()]) == sheet
}

// Files that are already saved depend on this.
expect heading_for("abc")
  == "First Power-Up Record, SHA-256 ba7816bf8f01cfea414140de5dae2223b00361a396177a9cb410ff61f20015ad"

test "new line endings do a file no harm" {
  expect decode("{encode(numbered())}\n".replace("\n", "\r\n"), [toy_plan()]) == numbered()
}

test "a file that's cut short anywhere is refused" {
  text = encode(numbered())
  for size in 0..text.size {
    why: Refusal = if size < title.size { :not_a_record } else { :damaged_file }
    _ = decode(text.first_bytes(size), [toy_plan()]) catch refusal {
      expect refusal == why
      continue
    }

    panic("{size} bytes were taken for a record")
  }
}

test "a file is refused if its number, an entry, a limit or a step has changed" {
  (from, to) = each(
    ("T/1", "T/2"),
    (`"value":900`, `"value":899`),
    (`"edited_limits":{}`, `"edited_limits":{"Rail":{"low":1,"high":9}}`),
    (`"needs":["look"]`, `"needs":[]`),
  )

  expect decode(encode(numbered()).replace(from, to), [toy_plan()]) fails Refusal.damaged_file
}

test "a good checksum isn't enough for a sheet that the page would never save" {
  var powered = numbered()
  powered.begin(toy_step("power"), after(0s))
  for sheet in [powered, numbered().practice_copy(), numbered().numbered(none)] {
    expect decode(encode(sheet), [toy_plan()]) fails Refusal.not_a_record
  }

  expect decode(encode(numbered()), []) fails Refusal.not_a_record
  expect decode("{heading_for("[]")}\n[]", [toy_plan()]) fails Refusal.not_a_record
}
