// The paper record. The same markup is what gets printed.
import icons { Icon }
import locale
import ../rules/form { Block, Line, Try }
import ../rules/log { Entry, Reading }
import ../state/bench
import ../state/records
import ../wording
import ./limits { LimitsDialog }
import ./record_name { RecordName }
import ./soak_boxes { SoakBoxes }

pub view Record() {
  <article class="record" aria-label="The record">
    <Heading/>
    for block in bench.form.blocks { <BlockOfLines block={block}/> }
    <LimitChanges/>
    <footer>
      <p class="signatures"><span>"Tested by"</span><span>"Checked by"</span><span>"Date"</span></p>
      <p>
        "For low-voltage work only. Nothing inside a mains supply is covered, so leave the machine's own supply closed and unplugged."
      </p>
    </footer>
  </article>
}

view Heading() {
  live plan = bench.sheet.plan
  live repairs = bench.sheet.log.count(entry => entry.event.is_repair())
  live struck = bench.form.lines().count(line => line.status == :struck)

  <header>
    <hgroup>
      <p class="eyebrow">"First power-up record"</p>
      <h2><RecordName sheet={bench.sheet}/></h2>
      <p>{@plan.summary}</p>
    </hgroup>
    <Tools/>
    if bench.is_practice {
      <p class="practice">"Practice copy. Not a record of real tests."</p>
    }
    <p class="tally">
      <b>
        if bench.sheet.is_finished() { "Finished" } else { "Not finished" }
      </b>
      " · {wording.progress(bench.sheet)} · {@repairs.with_noun("repair", "repairs")}"
      " · {@struck.with_noun("pass", "passes")} struck out"
    </p>
  </header>
}

view Tools() {
  var is_editing_limits = false

  <div class="row screen-only">
    <button class="ghost" disabled={bench.is_busy} on.click={records.ask_for_blank_sheet()}>
      "Blank sheet"
    </button>
    <button disabled={bench.is_busy} on.click={@is_editing_limits = true}>
      <Icon name={icons.sliders_horizontal}/>"Limits"
    </button>
    <button on.click={Window.print()}><Icon name={icons.printer}/>"Print"</button>
  </div>
  if @is_editing_limits { <LimitsDialog on.close={@is_editing_limits = false}/> }
}

view LimitChanges() {
  live changes = bench.sheet.log.filter(entry => entry.event is :new_limits(_, _, _))

  if @changes.is_empty() { return }
  <section class="limit-changes">
    <h3><span>"±"</span>"Changes to the limits"</h3>
    for i, entry in @changes key i {
      :new_limits(gauge, _, _) = entry.event else continue
      <p class="why">
        <span class="ink">"{gauge.name}: {wording.reason(entry.event)}"</span><When at={entry.at}/>
      </p>
    }
  </section>
}

view BlockOfLines(block: Block) {
  <section id="section-{block.number}" class.added={block.origin is :added_by(_)}>
    match block.origin {
      :planned(section) => <h3><span>"{block.number}"</span>{section.title}</h3>
      :added_by(entry) => {
        <h3><span>"{block.number}"</span>{wording.headline(entry.event, bench.sheet.plan)}</h3>
        <p class="why">
          <span class="ink">{wording.reason(entry.event)}</span><When at={entry.at}/>
        </p>
        if block.lines.is_empty() {
          <p class="why muted">"No standing pass relied on it, so nothing is added."</p>
        }
      }
    }
    <ol>
      for line in block.lines { <LineOfForm line={line}/> }
    </ol>
  </section>
}

view LineOfForm(line: Line) {
  <li class="line is-{line.status.name}">
    <span class="line-number">{line.number}</span>
    <h4>
      {line.step.title}
      if line.number != line.step.number { " " <small>"repeats {line.step.number}"</small> }
      if line.step.is_powered() { <Icon name={icons.zap}/> }
    </h4>
    <span class="stamp">{line.status.label}</span>
    <div class="entries">
      for i, tried in line.tries key i {
        if tried.attempt.outcome is :passed and line.struck_by is not none {
          <del><WrittenTry tried={tried} line={line}/></del>
        } else {
          <WrittenTry tried={tried} line={line}/>
        }
      }
      if line.struck_by is some(entry) {
        <p class="strike"><Remark entry={entry}/></p>
      }
      if line.status == :locked {
        <p class="waits">
          "Waits for {wording.live_lines(bench.sheet.blockers(line.step), bench.form)}"
        </p>
      }
    </div>
  </li>
}

view WrittenTry(tried: Try, line: Line) {
  live has_passed = tried.attempt.outcome is :passed

  <div class="try">
    <p class="outcome" class.bad={not @has_passed}>
      <span>
        {wording.outcome(tried.attempt)}
        if @has_passed {
          for point in line.step.checklist { " {point}." }
        }
      </span>
      <When at={tried.at}/>
    </p>
    if line.step.is_soak() and not tried.attempt.readings.is_empty() {
      <SoakBoxes step={line.step} readings={tried.attempt.readings}/>
    } else {
      for i, reading in tried.attempt.readings key i { <WrittenReading reading={reading}/> }
    }
    if tried.go_ahead is some(entry) { <p class="go-ahead"><Remark entry={entry}/></p> }
  </div>
}

view WrittenReading(reading: Reading) {
  gauge = reading.prompt.gauge

  <p class="reading">
    <span>{gauge.name}</span>
    <span class="box" class.bad={not reading.is_good()}>{gauge.unit.amount(reading.value)}</span>
    <small>{gauge.unit.range(reading.limits)}</small>
  </p>
}

view Remark(entry: Entry) {
  <span>
    <b>"{wording.headline(entry.event, bench.sheet.plan)}: "</b>
    {wording.reason(entry.event)}
  </span>
  <When at={entry.at}/>
}

view When(at: Moment) { <time>{locale.date_time(at)}</time> }
