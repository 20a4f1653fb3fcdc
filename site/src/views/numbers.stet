// Showing a record's accession number, and asking for one.
import icons { Icon }
import widgets/dialog
import ../machines/catalog
import ../rules/refusal { Refusal }
import ../rules/sheet { Sheet }
import ../state/bench
import ../state/explanations { explain, explanation }
import ../state/records
import ../wording

pub view Machine(sheet: Sheet) {
  <span class="machine">
    <b>{sheet.plan.name}</b>
    " "
    <bdi class="accession" class.missing={sheet.accession is none}>{wording.accession(sheet)}</bdi>
  </span>
}

pub view GiveNumber() {
  var is_asking = false

  <button on.click={@is_asking = bench.allows(it => it.refuse_unless_at_rest())}>
    "Give it a number"
  </button>
  if @is_asking {
    <NumberDialog is_new={false} on.close={@is_asking = false}/>
  }
}

pub view NewRecord() {
  var is_asking = false

  <button on.click={@is_asking = bench.allows(it => it.refuse_unless_room())}>
    <Icon name={icons.plus}/>"New record"
  </button>
  if @is_asking {
    <NumberDialog is_new={true} on.close={@is_asking = false}/>
  }
}

view NumberDialog(is_new: Bool, on.close) {
  var model = 0
  var typed = ""
  var mistake: Refusal? = none

  fn save() {
    (if is_new {
      records.add_record(catalog.plans[@model], @typed)
    } else {
      records.give_number(@typed)
    }) catch refusal {
      if refusal is :bad_number | :number_taken { @mistake = refusal } else { explain(refusal) }

      return
    }

    on.close()

    // Once a record has its number, the button that had the focus is gone.
    if not is_new { Window.focus("card") }
  }

  <dialog.Dialog aria-labelledby="number" on.close={on.close()}>
    <form on.submit={save()}>
      <h2 id="number">
        if is_new { "New record" } else { "Number this {bench.sheet.plan.name}" }
      </h2>
      if is_new {
        <label>
          "Model"
          <select value={edit @model}>
            for index, plan in catalog.plans key index {
              <option value="{index}">{plan.name}</option>
            }
          </select>
        </label>
      }
      <label>
        "Accession number"
        <input autocomplete="off" value={edit @typed} on.input={@mistake = none}/>
      </label>
      <p>"Check it against the machine's label, since it can't be changed."</p>
      if @mistake is some(refusal) {
        <p class="note bad" role="alert">{explanation(refusal)}</p>
      }
      <footer>
        <button type="button" on.click={on.close()}>"Cancel"</button>
        <button class="primary">
          if is_new { "Make the record" } else { "Save the number" }
        </button>
      </footer>
    </form>
  </dialog.Dialog>
}
