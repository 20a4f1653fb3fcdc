// Saving the bench's record to a file, and opening one.
import locale
import widgets/toasts
import ../machines/catalog
import ../rules/record_file
import ../rules/refusal { Refusal }
import ../rules/sheet { Sheet }
import ../wording
import ./bench
import ./explanations { explain }
import ./picking
import ./refused_files

pub fn save() {
  // It goes through `change`, so that a tab that's behind can't save an old state.
  newest = bench.change(bench.sheet, it => it.sheet_to_file()) catch refusal {
    return explain(refusal)
  }

  name = "{wording.name(newest)}.txt"
  Files.download(Files.from_bytes(name, "text/plain", record_file.encode(newest)))
}

pub action open(file: File) {
  queue if running

  text = await Files.read_text(file)
  take_in(text) catch refusal { explain(refusal) }
}

fn take_in(text: Str?) {
  bench.workshop.refuse_unless_at_rest()
  file = record_file.decode(text else fail Refusal.not_a_record, catalog.plans)
  name = wording.name(file)
  match bench.change(bench.sheet, it => it.open_file(file)) {
    :came_in(count) => {
      picking.drop_pick()
      refused_files.settle(file)
      toasts.show(what_came_in(file, count), kind: :success, duration: 15s)
    }
    :nothing_new => toasts.show("That file has nothing new for {name}, so nothing has changed.")
    :diverged(only_in_file) => {
      refused_files.add(file, only_in_file)
      toasts.show("That file and {name} have each gone their own way.", kind: :warning)
    }
  }
}

fn what_came_in(file: Sheet, count: Int) -> Text {
  last = (file.log.last()?.at).map(at => " The last is dated {locale.date_time(at)}.")
  "{wording.name(file)}: {count.with_noun("entry", "entries")} came in.{last else ""}"
}
