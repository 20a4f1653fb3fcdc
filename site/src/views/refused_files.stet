// What only a refused file has. It's no dialog, so that she can mark a repair while it shows.
import locale
import ../bench
import ../divergences
import ../rules/divergence { Divergence }

pub view RefusedFiles() {
  // A repair that she marked in practice would be thrown away, but dismissing a list is for good.
  if bench.is_practice { return }
  for index, divergence in divergences.all key index { <RefusedFile divergence={divergence}/> }
}

view RefusedFile(divergence: Divergence) {
  <section class="refused-file screen-only">
    <h2>"A file for {divergence.record} was refused"</h2>
    <p>
      "The file and the record here have each gone their own way, and nothing was merged. "
      if divergence.only_in_file.is_empty() {
        "It has no entry that the record lacks."
      } else {
        "Only the file has these entries, so mark any repair among them on {divergence.record}."
      }
      " That record can't be powered until you dismiss this list."
    </p>
    <ul>
      for index, entry in divergence.only_in_file key index {
        <li class.is-repair={entry.is_repair}>
          <span>{entry.text}</span> " " <time>{locale.date_time(entry.at)}</time>
        </li>
      }
    </ul>
    <button
      on.click={
        divergences.dismiss(divergence)
        Window.focus("card")
      }
    >
      "Dismiss this list"
    </button>
  </section>
}
