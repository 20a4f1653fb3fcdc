// Every step at a glance, each as a button that brings it onto the card.
import markup
import ../rules/plan { Section, Step }
import ../state/bench
import ../state/picking

pub view StepStrip() {
  <div class="strip" role="group" aria-label="Steps">
    for section in Section.all {
      <div>
        <small>{section.short_title}</small>
        for step in bench.sheet.plan.steps if step.section == section { <StepButton step={step}/> }
      </div>
    }
  </div>
}

view StepButton(step: Step) {
  live line = bench.form.line_of(step)
  live is_undone = @line.number != step.number and @line.status != :passed
  live tip = "{step.title}: {@line.status.label}{if @is_undone { ", to be repeated" } else { "" }}"

  <button
    class="plain is-{@line.status.name}"
    class.undone={@is_undone}
    aria-label="Step {step.number}"
    aria-current={if picking.step_in_hand?.number == step.number { "step" } else { "false" }}
    data-tip={markup.attribute_text(@tip)}
    disabled={bench.is_busy}
    on.click={picking.pick(step)}
  >
    {step.number}
  </button>
}
