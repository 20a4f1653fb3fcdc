// Steps and questions that the page tests share.
import json
import test_tabs { BoundingBox, BrowserTab, css, open_tab, role }
import ./machines/catalog
import ./rules/sheet { Sheet }
import ./rules/workshop { Workshop }

pub fn choose_machine(tab: BrowserTab, name: Str) {
  tab.click("Record on the bench")
  tab.click(css("[role=option]", showing: name))
}

// Opens the list of records, reads this part of each row, and closes it.
pub fn listed(tab: BrowserTab, part: Str = "") -> List<Text> {
  tab.click("Record on the bench")
  rows = tab.texts(css("[role=option] {part}"))
  tab.press("escape")
  rows
}

// The model and number at the head of the record.
pub fn on_bench(tab: BrowserTab) -> Text { tab.texts(css(".record .record-name")).join("") }

pub fn last_toast(tab: BrowserTab) -> Text {
  (tab.texts(css(".toast")).first() else "").replace(" ×", "")
}

pub fn give_number(tab: BrowserTab, number: Str) {
  tab.click("Give it a number")
  tab.type("Accession number", number)
  tab.click("Save the number")
}

pub fn new_record(tab: BrowserTab, model: Str, number: Str) {
  tab.click("New record")
  tab.type("Model", model)
  tab.type("Accession number", number)
  tab.click("Make the record")
}

pub fn erase_record(tab: BrowserTab) {
  tab.click("Blank sheet")
  tab.click("Erase it")
}

pub fn remove_record(tab: BrowserTab) {
  tab.click("Remove")
  tab.click("Remove it")
}

pub fn set_limit(tab: BrowserTab, field: Str, typed: Str) {
  tab.click("Limits")
  tab.type(field, typed)
  tab.click("Save limits")
}

pub fn tally(tab: BrowserTab) -> Text { tab.texts(css(".tally")).join("") }

// The numbers of the record's lines that have this status.
pub fn lines(tab: BrowserTab, status: Str) -> Text {
  tab.texts(css(".line.is-{status} .line-number")).join(" ")
}

pub fn step_in_hand(tab: BrowserTab) -> Text { tab.texts(css("#card .eyebrow")).join("") }

pub fn note(tab: BrowserTab) -> Text { tab.texts(css("#card .note")).join(" ") }

pub fn warning(tab: BrowserTab) -> Text { tab.texts(css("#card .note.bad")).join(" ") }

pub fn setup(tab: BrowserTab) -> Text { tab.texts(css("#card .setup")).join("") }

pub fn record(tab: BrowserTab, readings: [Str]) {
  for reading in readings {
    tab.type(css("#reading"), reading)
    tab.press("enter")
  }
}

pub fn tick_and_pass(tab: BrowserTab) {
  for point in tab.texts(css(".checklist label")) { tab.click(point) }
  tab.click("Pass this step")
}

pub fn dialog_text(tab: BrowserTab) -> Text { tab.texts(css("dialog :is(h2, p)")).join(" | ") }

pub fn run_powered(tab: BrowserTab, readings: [Str]) {
  tab.click("Switch on")
  record(tab, readings)
  tab.click("The power is off")
}

pub fn stop_and_switch_off(tab: BrowserTab) {
  tab.click("Stop")
  tab.click("The power is off")
}

pub fn start_and_stop(tab: BrowserTab) {
  tab.click("Switch on")
  stop_and_switch_off(tab)
}

pub fn report_smoke(tab: BrowserTab) {
  tab.click("Something's wrong")
  tab.click("The power is off")
}

pub const doubt_field = "If you doubt that pass, say why"

pub fn strike_pass(tab: BrowserTab, step: Str, reason: Str) {
  tab.click("Step {step}")
  tab.type(doubt_field, reason)
  tab.click("Strike it out")
}

pub const go_ahead_field = "Before you switch on, say why it's safe to go on"

pub fn give_go_ahead(tab: BrowserTab, reason: Str) {
  tab.type(go_ahead_field, reason)
  tab.click("Record the reason")
}

pub const fault_field = "If something was wrong in the interrupted try, say what"

pub fn say_what_was_wrong(tab: BrowserTab, seen: Str) {
  tab.type(fault_field, seen)
  tab.click("Record the failure")
}

// Opens the page, and repeats the Marlowe's two remaining checks, which brings it to its soak.
pub fn open_at_soak() -> BrowserTab {
  tab = open_tab("/")
  record(tab, ["1900"])
  run_powered(tab, ["950", "-5", "5", "12"])
  tab
}

// Fills in a part's dialog, and leaves it open. `done` is "Replaced", "Cleaned" or "Resoldered".
pub fn describe_repair(tab: BrowserTab, part: Str, done: Str, reason: Str) {
  tab.click(part)

  // That's what the dialog opens with.
  if done != "Replaced" { tab.click(role(:radio, done)) }
  tab.type("Why was it {done.lower_ascii()}?", reason)
}

pub fn mark_part(tab: BrowserTab, part: Str, done: Str, reason: Str) {
  describe_repair(tab, part, done, reason)
  tab.click("Mark as {done.lower_ascii()}")
}

pub fn replace_part(tab: BrowserTab, part: Str, reason: Str) {
  mark_part(tab, part, "Replaced", reason)
}

// The headings of the sections that have been added to the record.
pub fn added_sections(tab: BrowserTab) -> List<Text> { tab.texts(css(".added h3")) }

// The record and the board's panel, as they'd be printed.
pub fn printout(tab: BrowserTab) -> List<Text> { tab.texts(css(".record, aside")) }

pub fn save_file(tab: BrowserTab) -> Text {
  count = tab.downloads().size
  tab.click("Save to file")
  tab.downloads()[count].text()
}

pub fn open_file(tab: BrowserTab, contents: [u8]) {
  tab.add_file("chosen.txt", "text/plain", contents)
  tab.type(css("input[type=file]"), "chosen.txt")
}

// The entries on the lists of refused files.
pub fn only_in_file(tab: BrowserTab) -> List<Text> { tab.texts(css(".refused-file li > span")) }

// Whether a refused file holds up the step on the card.
pub fn is_held(tab: BrowserTab) -> Bool {
  tab.is_disabled("Switch on") and warning(tab).starts_with("A file for this record was refused.")
}

// It allows half a pixel for rounding.
pub fn is_inside(inner: BoundingBox, outer: BoundingBox) -> Bool {
  inner.x >= outer.x - 0.5
    and inner.y >= outer.y - 0.5
    and inner.x + inner.width <= outer.x + outer.width + 0.5
    and inner.y + inner.height <= outer.y + outer.height + 0.5
}

// The text that this tab's browser has saved of the workshop. It's none until the first change.
pub fn saved_workshop(tab: BrowserTab) -> Text? { tab.stored(:unsent, "workshop") }

// The page takes this as another tab's save. If that isn't heard, the page goes on showing the old.
pub fn store_workshop(tab: BrowserTab, saved: Str, is_heard: Bool = true) {
  tab.store(:unsent, "workshop", saved, is_heard: is_heard)
}

// Hands `tab` what another browser has saved.
pub fn copy_workshop(tab: BrowserTab, from: BrowserTab, is_heard: Bool = true) {
  store_workshop(tab, saved_workshop(from) else panic("nothing was saved"), is_heard: is_heard)
}

pub fn open_saved(saved: Str) -> BrowserTab {
  tab = open_tab("/")
  store_workshop(tab, saved)
  tab.reload()
  tab
}

// Makes this sheet the only record.
pub fn put_on_bench(tab: BrowserTab, sheet: Sheet) {
  store_workshop(tab, json.encode(Workshop([sheet], 0)))
}

// Opens the first three records, and then Pipits that are numbered from P/4 on.
pub fn open_with_records(count: Int) -> BrowserTab {
  var workshop = catalog.first_workshop()
  for number in 4..=count {
    _ = workshop.add_record(catalog.plans[0], "P/{number}") catch _ { panic("no room") }
  }

  open_saved(json.encode(workshop))
}
