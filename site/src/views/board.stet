// The board diagram, on which a part is marked as repaired.
import markup
import extra/zoomable { Zoomable }
import ../rules/form { Line }
import ../rules/log { was_repaired, was_replaced }
import ../rules/plan { Part }
import ../state/bench
import ../state/picking
import ./shapes { Drawing }

pub view Board(on.choose: Part) {
  live line = picking.step_in_hand.map(step => bench.form.line_of(step))

  // Once this line has suspects, the outlines go, so that those stand out from the many other parts
  // that it relies on. Another line's suspects leave them, since they say nothing about this step.
  live relied_on: List<Text> = if @line is some(it) and it.suspects().is_empty() {
    it.step.relies_on
  } else {
    []
  }

  live warnings: List<Line> = @line.map(it => bench.form.warnings(it)) else []
  live suspects = @warnings.flat_map(failed => failed.suspects())

  <Zoomable label="Board diagram" most={3.0}>
    <svg viewBox="0 0 480 372" role="group" aria-label="Parts of the {bench.sheet.plan.name}">
      <rect class="laminate" x="56" y="8" width="416" height="308" rx="10"/>
      for part in bench.sheet.plan.parts if part.shape != :lead { <Tracks part={part}/> }
      for part in bench.sheet.plan.parts {
        <Fitted
          part={part}
          is_relied_on={@relied_on.has(part.label)}
          is_suspect={@suspects.has(part.label)}
          on.choose={on.choose(part)}
        />
      }
    </svg>
  </Zoomable>
  <ul class="legend">
    <li class="relied-on screen-only">"This step relies on it"</li>
    <li class="suspect screen-only">"Suspect"</li>
    <li class="replaced">"Replaced"</li>
    <li class="reworked">"Cleaned or resoldered"</li>
  </ul>
}

// These are only decoration, and aren't the circuit.
view Tracks(part: Part) {
  (x, y) = (part.place.x + part.place.width / 2, part.place.y + part.place.height / 2)
  (across, down) = (if x < 264 { 1 } else { -1 }, if y < 160 { 1 } else { -1 })

  for lane in 0..3 {
    <path
      class="track"
      d="M{x + across * lane * 6} {y}v{down * (36 - lane * 4)}l{across * 10} {down * 10}h{across * 64}"
    />
  }
}

view Fitted(part: Part, is_relied_on: Bool, is_suspect: Bool, on.choose) {
  live place = part.place
  live is_replaced = was_replaced(bench.sheet.log, part.label)
  live is_reworked = not @is_replaced and was_repaired(bench.sheet.log, part.label)

  <g
    class="part"
    class.relied-on={is_relied_on}
    class.suspect={is_suspect}
    class.replaced={@is_replaced}
    transform="translate({@place.x} {@place.y})"
    role="button"
    tabindex="0"
    aria-label="{part.label}, {part.name}"
    data-tip={markup.attribute_text("{part.label}, {part.name}")}
    on.click={on.choose()}
    on.keydown.enter.prevent={on.choose()}
    on.keydown.space.prevent={on.choose()}
  >
    <rect class="halo" x="-5" y="-5" width={@place.width + 10} height={@place.height + 10} rx="7"/>
    <Drawing shape={part.shape} width={@place.width} height={@place.height}/>
    <text
      class.off-board={part.shape == :lead}
      x={@place.width / 2}
      y={if part.shape == :chip { @place.height / 2 + 4 } else { @place.height + 18 }}
    >
      {part.label}
    </text>
    if @is_replaced { <circle class="dot" cx={@place.width} r="7"/> }
    if @is_reworked {
      <path class="diamond" d="M{@place.width} -9l9 9l-9 9l-9 -9z"/>
    }
  </g>
}
