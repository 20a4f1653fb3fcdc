# First Power-Up Record

A bench form for waking a long-stored computer. It leads you through leaks, shorts, a dummy load, reseating and timed soaks, and keeps track of which tests each repair has undone. It has three invented low-voltage machines, and opens on the Marlowe 64, which is mid-repair. Work inside mains supplies is out of scope.

It's written in Stet, whose pages are experimental, and has been tried only in Chromium. There's no server, and the records stay in your browser.

    stet run --watch    # serves the page
    stet prove --thorough && stet test --thorough --scripts

## Using it

- **Do what the top card says.** The numbered buttons pick another step. On one that has passed, you can strike out a pass that you doubt.
- **When you've fitted a new part, press it on the board diagram.** You'll see which passes it undoes before you confirm.
- **Limits** edits what counts as a good reading. **Print** prints the record, with the board. **Blank sheet** erases that machine's record.
- **With no machine to hand, turn on the practice clock.** A minute passes in a second, the clock waits while you take readings, and a pretend meter fills in the boxes. Each machine hides faults to find. Practice is done on copies, which are thrown away when you turn it off.

The page can't see or switch the supply. It knows only what you tell it, and goes by the device's clock.

## The rules, and what's proved

These are proved of the code in site/src/rules, for any plan and any history.

- **A step runs only when all that it needs has passed** since the last repair of any part that those checks rely on. A step that's cleared and hasn't yet passed can always begin, if the bench is idle.
- **A repair strikes every standing pass that relied on the part, and no other.** Its new section lists just those checks. No part can be marked during a step.
- **A bad reading ends its step at once, without a pass.** However a powered step ends, the sheet calls for power off, and takes nothing else until you say that it's off.
- **An interrupted soak earns no pass, and the next one starts empty.** A soak passes only with a good reading in every box. On the real clock, each has to be taken within three minutes after it's due.
- **A sheet's log only grows,** so a struck entry is never altered or dropped. Only a blank sheet, or the end of practice, discards a log.
- **No standing pass has a reading outside the current limits.** Changing a limit never makes a pass, or brings one back.
- **Practice never changes a real sheet,** and a real sheet never runs on the fast clock.

That a step's needs include all its indirect ones is checked whenever a plan is made or loaded.

## What's only tested

- That the three plans name the right needs and parts. One test replaces each part in turn, and sees that the board's power locks.
- Noticing an interruption: Stop, a missed reading, a reload or a newly opened tab.
- Putting the sections together, numbering the lines, and giving each strike its reason. The lines and strikes are also compared with a separate model, over random sessions.
- Reading typed numbers, the 30 V ceiling on limits, the practice clock's speed and the pretend meter.
- What the page shows: readings, drift plots, warnings, the printout and the layout on a phone.
- Saving, and two tabs at once.

The chime's sound, the page breaks on paper and recovery from a browser's crash aren't tested.

## Where the brief was silent

- A repair strikes only the passes that relied on that part. Later passes stand, but no step that needs a struck one opens, however indirectly it needs it.
- A failed step can be tried again without a repair, since a probe may have slipped. The failure stays on the record, and the card warns of it.
- Each change of limits goes on the record, and strikes any pass that breaks the new ones.
- Opening the page, even in a second tab, interrupts a powered step, since the page can't tell that someone was watching.
- A repair can't be unmarked. One that was marked by mistake costs its rechecks.
- A saved sheet keeps the plan that it began with, so changing a machine's file affects only new visitors.

## The code

| In site/src | |
|-|-|
| rules/ | The rules and their claims, with no vars or views. Start at sheet.stet |
| machines/ | The three plans, and their practice faults |
| bench.stet | The saved state and the soak's timer |
| wording.stet | The record's sentences |
| app.stet, views/ | The page |

It uses Stet's look, icons, data tables, zoomable frame, tabs, dialogs, toasts and tooltips. It leaves out the data table's editable grid, because limits are saved together after a warning and not cell by cell. It also leaves out panes, because the record scrolls and prints as one page, and menus and shortcuts, because there are only a few commands.
