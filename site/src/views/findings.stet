// The two ways of writing down what a step finds. Each hands its caller the action to record.
import browser
import icons { Icon }
import ../machines/practice
import ../rules/log { Reading }
import ../rules/plan { Prompt, Step }
import ../rules/typing { read_amount }
import ../rules/workshop { Action }
import ../state/bench

pub view ReadingForm(step: Step, prompt: Prompt, on.record: Action) {
  var typed = if bench.is_practice { practice.meter(bench.sheet, prompt) } else { "" }
  var was_refused = false
  live gauge = prompt.gauge
  live limits = bench.sheet.limits(@gauge)
  live name = if step.is_soak() { "{@gauge.name} at {prompt.minute} min" } else { @gauge.name }

  // The sheet sees all that's typed, since even text that won't go in the box may be a bad reading.
  fn record() {
    @was_refused = read_amount(@typed) is none
    on.record(:enter_reading(prompt, @typed))
  }

  <form on.submit={record()}>
    <label for="reading">
      <b>{@name}</b> " " <small>"Good from {@gauge.unit.range(@limits)}"</small>
    </label>
    <span class="meter">
      // A phone's keypad for decimals may have no minus sign for a reversed supply, and has no OL.
      <input
        id="reading"
        inputmode={if @gauge.unit is :volts | :ohms { "text" } else { "decimal" }}
        autocomplete="off"
        autofocus={step.is_powered()}
        placeholder="----"
        value={edit @typed}
        on.focus={document.element("input#reading").select()}
      />
      {@gauge.unit.symbol}
    </span>
    <button class="primary">"Record"</button>
    if @was_refused {
      <p class="refused" role="alert">
        "Type just a number, in {@gauge.unit.symbol}, with no thousands mark and up to three decimals."
        if step.is_powered() {
          " If the meter is over its range or won't settle, switch off and press “Something's wrong”."
        }
      </p>
    } else if bench.is_practice {
      <p class="pretend">"A pretend meter read this. Record it, or type your own."</p>
    }
  </form>
}

// The good readings that a try has had so far.
pub view Taken(readings: List<Reading>) {
  taken = readings.map(it => "{it.prompt.gauge.name} {it.prompt.gauge.unit.amount(it.value)}")

  <p class="note good"><Icon name={icons.check}/>{taken.join(" · ")}</p>
}

pub view Checklist(step: Step, on.record: Action) {
  var ticked = Set<Text>()
  live unticked = step.checklist.filter(point => not @ticked.has(point))
  live fault = "couldn't confirm {@unticked.map(point => "“{point}”").join(", ")}"

  fn tick(point: Str, is_ticked: Bool) {
    if is_ticked { @ticked.add(point) } else { @ticked.swap_remove(point) }
  }

  if bench.is_practice {
    <p class="pretend">"On the pretend machine: {practice.sight(bench.sheet, step)}"</p>
  }
  <div class="checklist">
    for point in step.checklist {
      <label>
        <input type="checkbox" checked={@ticked.has(point)} on.change={tick(point, checked)}/>
        {point}
      </label>
    }
  </div>
  <div class="row">
    <button class="primary" disabled={not @unticked.is_empty()} on.click={on.record(:sign_off)}>
      "Pass this step"
    </button>
    <button disabled={@unticked.is_empty()} on.click={on.record(:report_fault(@fault))}>
      "Fail what's unticked"
    </button>
  </div>
}
