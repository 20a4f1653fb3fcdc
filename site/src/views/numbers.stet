// Showing a record's accession number, and asking for one.
import widgets/dialog
import ../bench
import ../rules/sheet { Refusal, Sheet }
import ../wording

pub view Machine(sheet: Sheet) {
  <span class="machine">
    <b>{sheet.plan.name}</b>
    " "
    <bdi class="accession" class.missing={sheet.accession is none}>{wording.accession(sheet)}</bdi>
  </span>
}

pub view GiveNumber() {
  var is_asking = false

  <button on.click={@is_asking = bench.check_at_rest()}>"Give it a number"</button>
  if @is_asking { <NumberDialog on.close={@is_asking = false}/> }
}

view NumberDialog(on.close) {
  var typed = ""
  var mistake: Refusal? = none

  fn save() {
    bench.give_number(@typed) catch refusal {
      if refusal is :bad_number | :number_taken { @mistake = refusal } else { bench.explain(refusal) }
      return
    }

    on.close()
    Window.focus("card")
  }

  <dialog.Dialog aria-labelledby="number" on.close={on.close()}>
    <form on.submit={save()}>
      <h2 id="number">"Number this {bench.sheet.plan.name}"</h2>
      <label>
        "Accession number"
        <input autofocus autocomplete="off" value={edit @typed} on.input={@mistake = none}/>
      </label>
      <p>"Check it against the machine's label, since it can't be changed."</p>
      if @mistake is some(refusal) { <p class="note bad" role="alert">{refusal.message}</p> }
      <footer>
        <button type="button" on.click={on.close()}>"Cancel"</button>
        <button class="primary">"Save the number"</button>
      </footer>
    </form>
  </dialog.Dialog>
}
