// The card above the record, on which the work is done, one step at a time.
import icons { Icon }
import ../rules/form { Line }
import ../rules/plan { Step }
import ../rules/workshop { Action }
import ../state/bench
import ../state/picking
import ../wording
import ./findings { Checklist, ReadingForm, Taken }
import ./powered { Powered }
import ./reason_form { ReasonForm }
import ./step_strip { StepStrip }

pub view Card() {
  <section id="card" class="work screen-only" aria-label="The step in hand" tabindex="-1">
    <StepStrip/>
    if picking.step_in_hand is some(step) {
      line = bench.form.line_of(step)
      // Ticks and typing never carry over to another line, another try or a repaired part.
      <StepInHand line={line} key="{line.number} {bench.sheet.log.size}"/>
    } else {
      <Finished/>
    }
    <p class="last-entry" role="status">
      if bench.sheet.log.last() is some(entry) {
        "Last entry · {wording.headline(entry.event, bench.sheet.plan)} · {wording.reason(entry.event)}"
      } else {
        "Nothing is recorded yet. Leave the machine's own mains supply closed and unplugged."
      }
    </p>
  </section>
}

view StepInHand(line: Line) {
  live step = line.step

  <div class="body">
    <hgroup>
      <p class="eyebrow">
        "Step {line.number}"
        if line.number != @step.number { " · repeats {@step.number}" }
        " · {wording.power(@step.power)}"
      </p>
      <h2>{@step.title}</h2>
    </hgroup>
    if line.status != :passed and bench.form.last_strike(@step) is some(entry) {
      <p class="again">
        "Its earlier pass was struck out. {wording.headline(entry.event, bench.sheet.plan)}."
      </p>
    }
    <p>{@step.instructions}</p>
    for failed in bench.form.warnings(line) {
      <Warning failed={failed} is_power_on={line.status == :running and @step.is_powered()}/>
    }
    if bench.sheet.interrupted_try()?.step == @step.number { <LateFault/> }
    match line.status {
      :locked => <p class="note">
        <Icon name={icons.lock}/>
        "Locked until these have passed: {wording.live_lines(bench.sheet.blockers(@step), bench.form)}."
      </p>
      :passed | :struck => <Passed step={@step}/>
      :open | :failed | :running => if @step.is_powered() {
        <Powered line={line}/>
      } else {
        <Unpowered step={@step}/>
      }
    }
  </div>
}

view Passed(step: Step) {
  <p class="note good"><Icon name={icons.check}/>"This step has passed."</p>
  <ReasonForm
    question="If you doubt that pass, say why"
    button="Strike it out"
    on.record={bench.perform([:withdraw(step, value)])}
  />
}

view LateFault() {
  <ReasonForm
    question="If something was wrong in the interrupted try, say what"
    button="Record the failure"
    on.record={if bench.perform([:report_late_fault(value)]) { Window.focus("card") }}
  />
}

view Warning(failed: Line, is_power_on: Bool) {
  <p class="note bad" role="alert">
    <Icon name={icons.triangle_alert}/>
    <span>
      if failed.step.is_powered() {
        <b>
          {failed.failures.map(it => wording.outcome(it, line_number: failed.number)).join(" ")}
        </b>
      } else if failed.failures.last() is some(latest) {
        <b>{wording.outcome(latest)}</b>
      }
      if is_power_on {
        " That was an earlier try, so be ready to switch off."
      } else {
        " Keep the power off until you know why."
      }
      if not failed.suspects().is_empty() { " Look first at {failed.suspects().join(", ")}." }
    </span>
  </p>
}

// With no power to switch on, a step begins with its first finding.
view Unpowered(step: Step) {
  live run = bench.sheet.run()
  live filled = @run?.readings.size else 0

  fn record(finding: Action) {
    bench.perform(if @run is none { [:begin(step), finding] } else { [finding] })
    next = picking.step_in_hand else return
    if not next.is_powered() and not next.gauges.is_empty() { Window.focus("reading") }
  }

  if step.prompts().get(@filled) is some(prompt) {
    <ReadingForm step={step} prompt={prompt} key={@filled} on.record={record(value)}/>
  } else {
    <Checklist step={step} on.record={record(value)}/>
  }
  if @run is some(run) {
    <Taken readings={run.readings}/>
    <div class="row">
      <button on.click={record(:interrupt(:stopped))}>"Stop"</button>
      <small class="muted">"If you stop or reload the page, this step starts over."</small>
    </div>
  }
}

view Finished() {
  <div class="body">
    <hgroup>
      <p class="eyebrow">"Every step has passed"</p>
      <h2>"The {bench.sheet.plan.name} is awake"</h2>
    </hgroup>
    <p class="screen" aria-hidden="true">"{bench.sheet.plan.name.upper_ascii()}\nREADY\n"</p>
    <p>
      "Print the record and keep it with the machine. It has every failure and every struck entry, for whoever opens the case next."
    </p>
    <div class="row">
      <button class="primary" on.click={Window.print()}>
        <Icon name={icons.printer}/>"Print the record"
      </button>
    </div>
  </div>
}
