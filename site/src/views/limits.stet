// The dialog in which a machine's limits are edited.
import fields
import extra/data_table
import widgets/dialog
import ../rules/bounds { objection_to }
import ../rules/form { struck_by_limits }
import ../rules/gauge { Gauge, Limits }
import ../rules/typing { read_amount }
import ../rules/workshop { Action }
import ../state/bench
import ../state/explanations { explanation }

data Draft { gauge: Gauge, first: Limits, low: Text, high: Text }

fn Draft.new(gauge: Gauge, limits: Limits) -> Draft {
  Draft {
    gauge,
    first: limits,
    low: gauge.unit.digits(limits.low),
    high: gauge.unit.digits(limits.high),
  }
}

fn Draft.limits(self) -> Limits? {
  (low, high) = (try read_amount(@low), try read_amount(@high))
  if low <= high { Limits { low, high } } else { none }
}

// A row that's untouched isn't saved, so it can't undo what another tab has done meanwhile.
fn Draft.change(self) -> (Gauge, Limits)? {
  limits = try @limits()
  if limits == @first { none } else { (@gauge, limits) }
}

fn Draft.mistake(self) -> Text? {
  if @limits() is none { return "{@gauge.name} needs two numbers, the lowest first." }
  (gauge, limits) = try @change()
  refusal = try objection_to(gauge, limits)
  "{gauge.name}: {explanation(refusal)}"
}

data Row { position: Int }
Row is fields.Fields

pub view LimitsDialog(on.close) {
  var drafts = bench.sheet.plan.gauges().map(gauge => Draft(gauge, bench.sheet.limits(gauge)))
  live changes = @drafts.filter_map(draft => draft.change())
  live mistake = @drafts.filter_map(draft => draft.mistake()).first()
  live struck = struck_by_limits(bench.sheet, @changes).map(step => step.number)

  fn save() {
    if @mistake is not none { return }
    if bench.perform(@changes.map(((gauge, limits)) => Action.set_limits(gauge, limits))) {
      on.close()
    }
  }

  <dialog.AlertDialog class="limits" aria-labelledby="limits" on.close={on.close()}>
    <form on.submit={save()}>
      <h2 id="limits" tabindex="-1" autofocus>"Limits for the {bench.sheet.plan.name}"</h2>
      <p>"Each change goes on the record. A pass that breaks the new limits is struck out."</p>
      <LimitsTable drafts={edit @drafts}/>
      <footer>
        <p role="status">
          if @mistake is some(mistake) {
            {mistake}
          } else if not @struck.is_empty() {
            "Saving will strike out {@struck.join(", ")}."
          }
        </p>
        <button type="button" on.click={on.close()}>"Cancel"</button>
        <button class="primary" disabled={@mistake is not none}>"Save limits"</button>
      </footer>
    </form>
  </dialog.AlertDialog>
}

view LimitsTable(edit drafts: List<Draft>) {
  live rows = List.filled_by(@drafts.size, position => Row { position })
  live columns = ["Reading", "Lowest", "Highest"].map(
    it => data_table.column(it, it, cell_class: "wrap", has_data: false)
  )
  live grid = data_table.table(@rows, row => "{row.position}", @columns)

  <data_table.Table table={@grid} label="Limits" cards={false}>
    view cell(row, field) {
      gauge = @drafts[row.position].gauge
      match field {
        "Lowest" => <input aria-label="Lowest {gauge.name}" value={edit @drafts[row.position].low}/>
        "Highest" => <input
          aria-label="Highest {gauge.name}"
          value={edit @drafts[row.position].high}
        />
        else => <span>
          "{gauge.name} " <small>"usually {gauge.unit.range(gauge.usual_limits)}"</small>
        </span>
      }
    }
  </data_table.Table>
}
