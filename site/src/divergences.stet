// The files that were refused for having gone their own way. Their lists are saved until she
// dismisses them.
import storage
import ./rules/divergence { Divergence, Mention }
import ./rules/log { Entry }
import ./rules/sheet { Sheet }
import ./wording

live saved = storage.slot("divergences", List<Divergence>())

pub live all = @saved.value

// Another tab may have refused a file that this one hasn't heard of yet.
pub fn newest() -> List<Divergence> {
  @saved.read_again()
  @all
}

fn mentions(file: Sheet, entries: [Entry]) -> List<Mention> {
  entries.map(entry => Mention {
    at: entry.at,
    text: "{wording.headline(entry.event, file.plan)}: {wording.reason(entry.event)}",
    is_repair: entry.event.is_repair(),
  })
}

pub fn add(file: Sheet, only_in_file: [Entry]) {
  found = Divergence { record: wording.name(file), only_in_file: mentions(file, only_in_file) }
  @saved.change(it => if not it.has(found) { it.insert(0, found) })
}

pub fn dismiss(divergence: Divergence) {
  @saved.change(it => it.retain(other => other != divergence))
}

// Once a list's entries have all come in after all, it would have her mark a repair twice.
pub fn settle(taken_in: Sheet) {
  held = mentions(taken_in, taken_in.log)
  for divergence in copy @all {
    if divergence.is_for(taken_in) and divergence.only_in_file.all(it => held.has(it)) {
      dismiss(divergence)
    }
  }
}
