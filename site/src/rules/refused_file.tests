import json
import ./toy { after, sheet_after }

// Lists that are already saved depend on this.
test "a refused file is saved under its model and its number, as the file spelled it" {
  entry = ListedEntry { at: after(0s), text: "Cleaned B1", is_repair: true }
  expect json.encode(RefusedFile(sheet_after([]).numbered("t/1"), [entry]))
    == `{"record":"Toy t/1","only_in_file":[{"at":"1970-01-01T00:00:00.000Z","text":"Cleaned B1","is_repair":true}]}`
}
