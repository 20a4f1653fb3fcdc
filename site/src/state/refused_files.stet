// The refused files, which are saved apart from the workshop until she dismisses them.
import storage
import ../rules/log { Entry }
import ../rules/refused_file { ListedEntry, RefusedFile }
import ../rules/sheet { Sheet }
import ../wording

// The slot keeps the name that browsers already have it under.
live saved = storage.slot("divergences", List<RefusedFile>())

pub live all = @saved.value

// Another tab may have refused a file that this one hasn't heard of yet.
pub fn newest() -> List<RefusedFile> {
  @saved.read_again()
  @all
}

// `settle` goes by these words, so a list in older ones stays until it's dismissed.
fn as_listed(file: Sheet, entries: [Entry]) -> List<ListedEntry> {
  entries.map(entry => ListedEntry {
    at: entry.at,
    text: "{wording.headline(entry.event, file.plan)}: {wording.reason(entry.event)}",
    is_repair: entry.event.is_repair(),
  })
}

pub fn add(file: Sheet, only_in_file: [Entry]) {
  refused = RefusedFile(file, as_listed(file, only_in_file))
  @saved.change(it => if not it.has(refused) { it.insert(0, refused) })
}

pub fn dismiss(refused: RefusedFile) { @saved.change(it => it.retain(other => other != refused)) }

// Once a refused file's entries have come in after all, its list would have her mark a repair
// twice.
pub fn settle(taken_in: Sheet) {
  held = as_listed(taken_in, taken_in.log)
  for refused in copy @all {
    if refused.is_for(taken_in) and refused.only_in_file.all(it => held.has(it)) {
      dismiss(refused)
    }
  }
}
