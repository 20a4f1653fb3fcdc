// Which step is on the card. That's the one under way, or else one that she has picked out of turn,
// or else the next that's due.
import ../rules/plan { Step }
import ./bench

// The picked step's number.
var picked: Text? = none

// This is none once every step has passed, unless one is picked.
pub live step_in_hand: Step? = match bench.sheet.bench {
  :running(run) => run.step
  :awaiting_power_off(attempt) => bench.sheet.plan.step(attempt.step)
  :idle => if @picked is some(number) and bench.sheet.plan.step(number) is some(step) {
    step
  } else {
    bench.sheet.next_step()
  }
}

pub fn pick(step: Step) { @picked = step.number }

// A pick lasts until she does one of these in this tab, each of which may change what's due next:
// - asks for another sheet in place of this one, even if that's refused (`swap_sheet`)
// - brings a record onto the bench, new or from a file (`add_record` and `take_in`)
// - earns a pass, or strikes one (`perform`)
pub fn drop_pick() { @picked = none }
