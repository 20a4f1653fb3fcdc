// A soak's boxes: a row for each gauge, a column for each time, and the drift plotted beside them.
import fields
import extra/data_table
import ../rules/drift { Plot }
import ../rules/gauge { Gauge, Limits }
import ../rules/log { Reading }
import ../rules/plan { Prompt, Step }
import ../state/bench

data Row { position: Int }
Row is fields.Fields

fn columns_for(step: Step) -> List<data_table.Column> {
  times = step.minutes.map(minute => data_table.column("{minute}", "{minute} min", has_data: false))
  [data_table.column("gauge", "Reading", has_data: false)]
    + times
    + [data_table.column("drift", "Drift", has_data: false)]
}

// `asked` is the box that's waiting for its reading, if any.
pub view SoakBoxes(step: Step, readings: List<Reading>, asked: Prompt? = none) {
  live rows = List.filled_by(step.gauges.size, position => Row { position })
  live columns = columns_for(step)
  live grid = data_table.table(@rows, row => "{row.position}", @columns)

  <data_table.Table table={@grid} label="Readings for {step.title}" class="soak" cards={false}>
    view cell(row, field) {
      if step.gauges.get(row.position) is some(gauge) {
        <Cell
          step={step}
          gauge={gauge}
          readings={readings.filter(it => it.prompt.gauge == gauge)}
          field={field}
          asked={asked}
        />
      }
    }
  </data_table.Table>
}

view Cell(step: Step, gauge: Gauge, readings: List<Reading>, field: Str, asked: Prompt?) {
  live limits = readings.first()?.limits else bench.sheet.limits(gauge)

  if step.minutes.first_where(it => "{it}" == field) is some(minute) {
    reading: read Reading? = readings.first_where(it => it.prompt.minute == minute)
    <span
      class="box"
      class.bad={reading?.is_good() == false}
      class.asked={asked == Prompt { gauge, minute }}
    >
      if reading is some(taken) { {gauge.unit.digits(taken.value)} }
    </span>
  } else if field == "gauge" {
    <span class="gauge">{gauge.name} " " <small>{gauge.unit.range(@limits)}</small></span>
  } else {
    <Drift gauge={gauge} readings={readings} limits={@limits} minutes={step.length_in_minutes()}/>
  }
}

view Drift(gauge: Gauge, readings: List<Reading>, limits: Limits, minutes: Int) {
  live plot = Plot(readings, limits, minutes)
  live path = @plot.points.map(it => "{it.x.to_fixed(1)},{it.y.to_fixed(1)}").join(" ")

  <span class="drift">
    <svg viewBox="0 0 {drift.width} {drift.height}" role="img" aria-label="Plot of {gauge.name}">
      <rect y={@plot.high_y} width={drift.width} height={@plot.low_y - @plot.high_y}/>
      <polyline points={@path}/>
      for i, point in @plot.points key i {
        <circle cx={point.x} cy={point.y} r="2.6" class.bad={not point.is_good}/>
      }
    </svg>
    <small>
      if drift.drift(readings) is some(change) {
        "{if change > 0 { "+" } else { "" }}{gauge.unit.amount(change)}"
      }
    </small>
  </span>
}
