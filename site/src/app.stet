import icons { Icon }
import widgets/dialog
import widgets/toasts
import widgets/tooltips
import ./rules/workshop { Workshop }
import ./state/bench
import ./state/records
import ./views/attention { Attention }
import ./views/card { Card }
import ./views/powered { PowerBar, PowerOffCall }
import ./views/record { Record }
import ./views/refused_files { RefusedFiles }
import ./views/repairs { Repairs }
import ./views/shelf { Shelf }

// No handler starts a blank sheet, or removes a record, without a yes.
claim before Workshop.start_blank_sheet() { dialog.confirm returned true }
claim before Workshop.remove_record() { dialog.confirm returned true }

// Nor does one write on a sheet except by `perform`, which hands the rules the refused files.
claim never uses Workshop.apply except [bench.perform]

view Page() {
  <div class="page light">
    <Attention/>
    <Masthead/>
    <Shelf/>
    if bench.is_practice {
      <p class="practice-banner screen-only">
        "A minute passes in a second, and each machine hides a fault. These sheets are copies, which are thrown away when you turn practice off."
      </p>
    }
    if bench.is_unreadable {
      <p class="alert danger" role="alert">
        "The records saved in this browser couldn't be read, so these are fresh sheets."
      </p>
    }
    match bench.sheet.bench {
      :idle => {}
      :running(run) => if run.step.is_powered() { <PowerBar run={run}/> }
      :awaiting_power_off(attempt) => <PowerOffCall attempt={attempt}/>
    }
    <RefusedFiles/>
    <main class="bench" key={bench.sheet_key}>
      <Card/>
      <Record/>
      <Repairs/>
    </main>
    <dialog.ConfirmDialog/>
    <toasts.ToastList/>
    <tooltips.Tooltips/>
  </div>
}

view Masthead() {
  <header class="masthead screen-only">
    <hgroup>
      <h1><Icon name={icons.power}/>"First Power-Up Record"</h1>
      <p>"Wake a long-stored computer, one checked step at a time."</p>
    </hgroup>
    <label class="practice-switch">
      <input
        type="checkbox"
        role="switch"
        aria-label="Practice clock"
        checked={bench.is_practice}
        on.change={records.set_practice(checked)}
      />
      <span><b>"Practice clock"</b> " " <small>"Try it without a machine"</small></span>
    </label>
  </header>
}
