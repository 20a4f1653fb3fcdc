// A step that applies power: switching on, the readings while it's on, and switching off.
import icons { Icon }
import widgets/dialog
import ../machines/catalog
import ../rules/form { Line }
import ../rules/log { Attempt }
import ../rules/plan { Power }
import ../rules/refused_file { holds_up }
import ../rules/run { Run, grace }
import ../state/bench
import ../state/refused_files
import ../state/timers
import ../wording
import ./findings { Checklist, ReadingForm, Taken }
import ./reason_form { ReasonForm }
import ./record_name { RecordName }
import ./soak_boxes { SoakBoxes }

pub view Powered(line: Line) {
  if bench.sheet.run() is some(under_way) {
    <Running run={under_way}/>
  } else {
    <SwitchOn line={line}/>
  }
}

view SwitchOn(line: Line) {
  step = line.step
  supply = catalog.supply_for(bench.sheet.plan)
  needs_go_ahead = bench.sheet.needs_go_ahead(step.power)
  is_held = holds_up(refused_files.all, bench.sheet, step)

  if is_held {
    <p class="note bad" role="alert">
      <Icon name={icons.lock}/>
      "A file for this record was refused. Deal with its list at the top of the page, and dismiss it, before you switch on."
    </p>
  }
  if needs_go_ahead { <GoAhead power={step.power}/> }
  if step.is_soak() {
    <p class="note">
      <Icon name={icons.timer}/>
      <span>
        if line.tries.last()?.attempt.outcome is some(:interrupted(_)) {
          <b>"The last soak was interrupted, so this one starts from zero. "</b>
        }
        "It takes {step.length_in_minutes()} minutes. It starts over if you stop it, reload the page or leave a round of readings for more than {grace / 1m} minutes."
      </span>
    </p>
  }

  // The limits are given first, so that she knows a bad reading the moment that she sees one.
  if not step.gauges.is_empty() {
    <dl class="expected">
      for gauge in step.gauges key gauge.name {
        <div><dt>{gauge.name}</dt><dd>{gauge.unit.range(bench.sheet.limits(gauge))}</dd></div>
      }
    </dl>
  }
  <p class="setup">
    "Set the supply to " <b>{supply.setting}</b> ". Lead W1 goes to "
    <b>
      if step.power == :board { "the machine" } else { "a dummy load of {supply.load}" }
    </b>
    "."
  </p>
  <div class="row">
    <button
      class="switch-on"
      disabled={is_held or needs_go_ahead}
      on.click={bench.perform([:begin(step)])}
    >
      <Icon name={icons.zap}/>"Switch on"
    </button>
    <RecordName sheet={bench.sheet}/>
    <small class="muted">"Press this as you turn on the supply's output."</small>
  </div>
}

view GoAhead(power: Power) {
  <ReasonForm
    question="Before you switch on, say why it's safe to go on"
    button="Record the reason"
    on.record={if bench.perform([:go_ahead(power, value)]) { Window.focus("card") }}
  />
}

view Running(run: Run) {
  live asked = if run.is_waiting(timers.now) { none } else { run.next_prompt() }

  if run.step.is_soak() {
    <SoakBoxes step={run.step} readings={run.readings} asked={@asked}/>
  }
  if @asked is some(prompt) {
    <ReadingForm
      step={run.step}
      prompt={prompt}
      key={run.readings.size}
      on.record={bench.perform([value])}
    />
  } else if run.step.is_soak() {
    <p class="countdown">
      "Next readings in " <b role="timer">{wording.countdown(run.time_to_wait(timers.now))}</b>
    </p>
  } else {
    <Checklist step={run.step} on.record={bench.perform([value])}/>
  }
  if not run.step.is_soak() and not run.readings.is_empty() {
    <Taken readings={run.readings}/>
  }
}

// This stays at the top of the window for as long as power is on.
pub view PowerBar(run: Run) {
  <div class="power-bar screen-only">
    <b><Icon name={icons.zap}/>"Power is on"</b>
    <button class="link" on.click={Window.scroll_to("card")}>
      if run.is_waiting(timers.now) {
        "Soaking, {wording.countdown(run.time_to_wait(timers.now))} to the next readings"
      } else if run.next_prompt() is some(prompt) {
        "Read now: {prompt.gauge.name}"
      } else {
        {run.step.title}
      }
    </button>
    <span class="row end">
      <button
        class="panic"
        on.click={bench.perform([:report_fault("smoke, smell, heat or a wild meter")])}
      >
        "Something's wrong"
      </button>
      <button class="stop" on.click={bench.perform([:interrupt(:stopped)])}>"Stop"</button>
    </span>
  </div>
}

// Escape doesn't close this, and the focus starts on its heading, so a stray Enter can't either.
pub view PowerOffCall(attempt: Attempt) {
  live is_urgent = attempt.has_failed()

  <dialog.AlertDialog
    class="power-off"
    class.urgent={@is_urgent}
    aria-labelledby="power-off"
    on.close={}
  >
    <Icon name={icons.power}/>
    <h2 id="power-off" tabindex="-1" autofocus>
      if @is_urgent { "Power off now" } else { "Switch the supply off" }
    </h2>
    <p role="alert">
      {wording.outcome(attempt)}
      if attempt.outcome is :interrupted(_) { " This step will start over." }
    </p>
    <button
      class="primary"
      on.click={
        bench.perform([:confirm_power_off])
        Window.focus("card")
      }
    >
      "The power is off"
    </button>
  </dialog.AlertDialog>
}
