// What only a refused file has. It's no dialog, so that she can mark a repair while it shows.
import locale
import ../rules/refused_file { RefusedFile }
import ../state/bench
import ../state/refused_files

pub view RefusedFiles() {
  // A repair that she marked in practice would be thrown away, but dismissing a list is for good.
  if bench.is_practice { return }
  for index, refused in refused_files.all key index { <Notice refused={refused}/> }
}

view Notice(refused: RefusedFile) {
  <section class="refused-file screen-only">
    <h2>"A file for {refused.record_key} was refused"</h2>
    <p>
      "The file and the record here have each gone their own way, and nothing was merged. "
      if refused.only_in_file.is_empty() {
        "It has no entry that the record lacks."
      } else {
        "Only the file has these entries, so mark any repair among them on {refused.record_key}."
      }
      " That record can't be powered until you dismiss this list."
    </p>
    <ul>
      for index, entry in refused.only_in_file key index {
        <li class.is-repair={entry.is_repair}>
          <span>{entry.text}</span> " " <time>{locale.date_time(entry.at)}</time>
        </li>
      }
    </ul>
    <button
      on.click={
        refused_files.dismiss(refused)
        Window.focus("card")
      }
    >
      "Dismiss this list"
    </button>
  </section>
}
