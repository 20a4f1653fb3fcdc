// The panel beside the record: the board, and which checks each repair has undone.
import widgets/dialog
import ../rules/form { Block, at_stake }
import ../rules/log { Work }
import ../rules/plan { Part }
import ../state/bench
import ../state/explanations { explain }
import ../wording
import ./board { Board }
import ./record_name { RecordName }

pub view Repairs() {
  var chosen: Part? = none
  live added = bench.form.blocks.filter(block => block.origin is :added_by(_))

  fn choose(part: Part) {
    if bench.is_busy { explain(:board_in_use) } else { @chosen = part }
  }

  <aside aria-label="Board and repairs">
    <h2>"The board"</h2>
    <p class="muted screen-only">
      "Replaced, cleaned or resoldered a part? Press it on the diagram."
    </p>
    <Board on.choose={choose(value)}/>
    <h3>"What has been undone"</h3>
    if @added.is_empty() {
      <p class="muted">"Nothing yet. No part has been replaced, cleaned or resoldered."</p>
    }
    for block in @added.reversed() { <Undone block={block}/> }
  </aside>
  if @chosen is some(part) { <RepairDialog part={part} on.close={@chosen = none}/> }
}

view Undone(block: Block) {
  :added_by(entry) = block.origin else return

  <div class="repair">
    <a href="#section-{block.number}">
      "{block.number}. {wording.headline(entry.event, bench.sheet.plan)}"
    </a>
    if block.lines.is_empty() { <p class="muted">"No pass was undone."</p> }
    <ul>
      for line in block.lines {
        <li>
          <span>"{line.step.number} {line.step.title} "</span>
          match line.status {
            :passed => <b class="redone">"passed again"</b>
            :struck => <b class="muted">"struck again"</b>
            else => <b class="to-do">"to repeat"</b>
          }
        </li>
      }
    </ul>
  </div>
}

view RepairDialog(part: Part, on.close) {
  var work = Work.replaced
  var reason = ""
  live steps = at_stake(bench.sheet, part.label)

  <dialog.Dialog aria-labelledby="repair" on.close={on.close()}>
    <form on.submit={if bench.perform([:mark_repair(@work, part.label, @reason)]) { on.close() }}>
      <h2 id="repair">"{@work.verb} {part.label}, the {part.name}"</h2>
      <div><RecordName sheet={bench.sheet}/></div>
      <fieldset>
        <legend>"What was done?"</legend>
        for choice in Work.all {
          <label>
            <input type="radio" name="work" checked={@work == choice} on.change={@work = choice}/>
            {choice.label}
          </label>
        }
      </fieldset>
      if @steps.is_empty() {
        <p class="note">"No standing pass relies on it, so nothing will be struck out."</p>
      } else {
        <div class="at-stake">
          <p>"This strikes out {@steps.size.with_noun("pass", "passes")}, to be done again:"</p>
          <ul>
            for step in @steps { <li>"{step.number} {step.title}"</li> }
          </ul>
        </div>
      }
      <label>
        "Why was it {@work.name}?"
        <input autofocus required autocomplete="off" value={edit @reason}/>
      </label>
      <footer>
        <button type="button" on.click={on.close()}>"Cancel"</button>
        <button class="primary">"Mark as {@work.name}"</button>
      </footer>
    </form>
  </dialog.Dialog>
}
