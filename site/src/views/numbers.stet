// Asking for an accession number, for the bench's record or for a new one.
import icons { Icon }
import widgets/dialog
import ../machines/catalog
import ../rules/refusal { Refusal }
import ../state/bench
import ../state/explanations { explain, explanation }
import ../state/records

pub view GiveNumber() {
  var is_asking = false

  <button on.click={@is_asking = bench.allows(it => it.refuse_unless_at_rest())}>
    "Give it a number"
  </button>
  if @is_asking {
    <GiveNumberDialog on.close={@is_asking = false}/>
  }
}

pub view NewRecord() {
  var is_asking = false

  <button on.click={@is_asking = bench.allows(it => it.refuse_unless_room())}>
    <Icon name={icons.plus}/>"New record"
  </button>
  if @is_asking {
    <NewRecordDialog on.close={@is_asking = false}/>
  }
}

view GiveNumberDialog(on.close) {
  var typed = ""
  var mistake: Refusal? = none

  fn save() {
    records.give_number(@typed) catch refusal {
      if is_mistake(refusal) { @mistake = refusal } else { explain(refusal) }
      return
    }

    on.close()

    // The button that had the focus is gone, now that the record has its number.
    Window.focus("card")
  }

  <dialog.Dialog aria-labelledby="number" on.close={on.close()}>
    <form on.submit={save()}>
      <h2 id="number">"Number this {bench.sheet.plan.name}"</h2>
      <NumberField typed={edit @typed} mistake={edit @mistake}/>
      <footer>
        <button type="button" on.click={on.close()}>"Cancel"</button>
        <button class="primary">"Save the number"</button>
      </footer>
    </form>
  </dialog.Dialog>
}

view NewRecordDialog(on.close) {
  var model = 0
  var typed = ""
  var mistake: Refusal? = none

  fn save() {
    records.add_record(catalog.plans[@model], @typed) catch refusal {
      if is_mistake(refusal) { @mistake = refusal } else { explain(refusal) }
      return
    }

    on.close()
  }

  <dialog.Dialog aria-labelledby="number" on.close={on.close()}>
    <form on.submit={save()}>
      <h2 id="number">"New record"</h2>
      <label>
        "Model"
        <select value={edit @model}>
          for index, plan in catalog.plans key index {
            <option value="{index}">{plan.name}</option>
          }
        </select>
      </label>
      <NumberField typed={edit @typed} mistake={edit @mistake}/>
      <footer>
        <button type="button" on.click={on.close()}>"Cancel"</button>
        <button class="primary">"Make the record"</button>
      </footer>
    </form>
  </dialog.Dialog>
}

// A mistake in the number is shown by its field, and any other refusal in a toast.
fn is_mistake(refusal: Refusal) -> Bool { refusal is :bad_number | :number_taken }

view NumberField(edit typed: Text, edit mistake: Refusal?) {
  <label>
    "Accession number"
    <input autocomplete="off" value={edit @typed} on.input={@mistake = none}/>
  </label>
  <p>"Check it against the machine's label, since it can't be changed."</p>
  if @mistake is some(refusal) {
    <p class="note bad" role="alert">{explanation(refusal)}</p>
  }
}
