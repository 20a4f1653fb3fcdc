# First Power-Up Record

A bench form for waking a long-stored computer. It leads you through leaks, shorts, a dummy load, reseating and timed soaks, and keeps track of which tests each repair has undone. It has three invented low-voltage machines, and opens on the Marlowe 64, which is mid-repair. Work inside mains supplies is out of scope.

It's written in Stet, whose pages are experimental, and has been tried only in Chromium. There's no server, and the records stay in your browser.

**A record's only backup is the file that you save.** The page can't otherwise recover records that it reports as unreadable. A browser has room for 50 records of about 100 entries, or half that in practice. Past that, the page says that it couldn't save, and Save to file still works.

**A page from before the kinds of repair can't read a cleaning or a resoldering.** It refuses such a file, and reports the browser's records as unreadable, so close old tabs and don't roll back.

    stet run --watch    # serves the page
    stet prove --thorough && stet test --thorough --scripts

## Using it

- **Do what the top card says.** The numbered buttons pick another step. On one that has passed, you can strike out a pass that you doubt.
- **Before you switch on, set the supply as the card says.** Every powered step and recheck gives its machine's setting, and says where lead W1 goes.
- **If a powered step is interrupted, say on its card what was wrong, if anything was.** The card asks once the power is off, for as long as that try is the record's last entry. Your words go on its line as a failure under power, as if you'd pressed “Something's wrong”.
- **When you've replaced, cleaned or resoldered a part, press it on the board diagram,** and choose which. Each is a repair, and undoes the same passes, which you'll see before you confirm. The record always says which it was.
- **On the diagram, a dot marks a part that has ever been replaced,** and a diamond one that has only been cleaned or resoldered.
- **After reseating, you measure every rail that the chips sit on,** one box at a time, each with its own limits. Leaving part-way earns no pass.
- **If the meter shows `OL` in a resistance check, type that.** It fails the step, and is quoted on the record as over the meter's range.
- **Limits** edits what counts as a good reading. **Print**, like the browser's own, prints the record with the whole board, however it's zoomed. **Blank sheet** erases that machine's record, and keeps its number.
- **With no machine to hand, turn on the practice clock.** A minute passes in a second, the clock waits while you take readings, and a pretend meter fills in the boxes. Each machine hides faults to find, which only a new part cures. Practice is done on copies, which are thrown away when you turn it off.

The page can't see or switch the supply. It knows only what you tell it, and goes by the device's clock.

## Records and files

- **Each machine has its own record,** up to 50. The list at the top picks the one for the bench, and marks any with a failure that counts.
- **New record** takes a model and an accession number. A number is trimmed, has 1 to 40 characters, and can't be changed. No two records share one, ignoring the case of A to Z. The first three records have none until you give them one.
- **Remove** discards the bench's record after a yes, and the list's first takes its place. The only record can't be removed.
- **Save to file** downloads the bench's record, once it has a number.
- **Open a file** goes by the number inside it. A new number adds a record, and a later state of a record brings it up to date. The same state, or an earlier one, changes nothing. If each has gone its own way, the file is refused, and the entries that only it has are listed until you dismiss them. Nothing is merged.
- **While a refused file's list stands, nothing is powered on its record,** and the card says why. That goes for every list, even one with no repair on it. Unpowered steps, repairs and other records go on as usual. In practice the lists are hidden and hold nothing up, and they come back afterward.
- **Dismissing a list is your word that you've dealt with it. The page can't check that.** The list itself strikes nothing, so mark its repairs here first.
- Every repair in a record or a file from before there were three kinds is a replacement. Repairs of different kinds are different entries.
- A file is also refused if its number is another model's here, or if it isn't a record, is cut short or has been changed.
- Making, numbering, removing, saving and opening are refused during a step, during the call for power off, and in practice.

A file's checksum catches damage and casual edits. **The page can't detect a deliberate forgery, or know of work that was done after a file was saved.**

## The rules, and what's proved

These rules are proved of the code in site/src/rules, for any history. They hold for any plan, which is a model's list of steps and parts. An action on a sheet is taken just when it's allowed, changes nothing if it's refused, and touches no other sheet.

**Three things that they all depend on are only tested:** that each plan names the right needs, parts and limits; that the page sends what you entered and shows the right answer; and that the browser keeps the record. So work that couldn't be saved is gone after a reload, and the passes that it struck stand again.

### Steps and repairs

- **A step runs only when all that it needs has passed** since the last repair, of any kind, of any part that those checks rely on. It can then always begin, unless it has passed, another is in hand, a reason is owed or a refused file's list holds it up. No sheet is finished with a check that's older than work on a part it relies on.
- **A repair of any kind strikes every standing pass that relied on the part, and no other.** It gets a new section, which lists just those checks. No part can be marked during a step.
- **A part that was only cleaned or resoldered is never recorded as replaced.** The log gets the kind that was given, and an entry's headline (in wording.stet) begins with "Replaced" just when it's a replacement.
- **A sheet's log only grows,** so a struck entry is never altered or dropped. A struck line keeps its pass, and gives as its reason an entry that undid it. The only actions that discard a log are Blank sheet, Remove and ending practice. The first two need a yes, which is proved on Stet's experimental model of a page.
- **Practice never changes a real sheet,** and a real sheet never runs on the fast clock.

### Readings and soaks

- **A bad reading fails its step at once.** That's proved for a plain number, such as `-7.213`, of up to nine digits and three decimals, or nine decimals with the power on. Other text is only tested, and some, such as `90 deg`, gets only a hint.
- **However a powered step ends, the sheet calls for power off,** and takes nothing else until you say that it's off.
- **A plain number of up to three decimals is logged exactly,** with its time and its limits. A failed or interrupted try keeps the readings that it had, and a good reading in the last box earns the pass.
- **A soak passes only with a good reading in every box.** On the real clock, each has to be recorded within three minutes after it's due. Past that, the page interrupts the soak and takes no more readings, so a bad one is a failure only if you then say what was wrong.
- **An interrupted soak earns no pass, and the next one starts empty.** Noticing the interruption is only tested.

### Failures

- **A failure counts until its step passes, or a part that may have caused it is replaced.** For a powered step, that's any one suspect of the bad reading. For an unpowered step, it's any part that the step relies on. Cleaning or resoldering doesn't clear a failure, since the part that failed is still on the board. While it counts, the step's line carries it, and is never stamped Open.
- **While a failure under power counts, no step that powers the same thing begins until you've recorded why it's safe.** The board is one thing, and the dummy load another. One reason covers all of that thing's failures so far, and a blank one is refused. A reason clears no failure, changes no pass and opens no locked step. An unpowered failure needs none, and nor does an interruption, such as Stop, by itself.
- **What was wrong in an interrupted powered try can be recorded just while it's the last entry and the power is off.** A blank is refused. All of your words, less the spaces at their ends, are logged as a failure of that step with no suspects, and a reason is then owed. The interrupted try and every pass stay as they were, and there's no second call for power off.

### Limits and updates

- **No standing pass has a reading outside the current limits.** Changing a limit strikes only the passes that break it, and never makes a pass or brings one back.
- **Some new limits are refused:** a voltage that's past 30 V, zero, or on the other side of zero from the usual limits, and a resistance below 5 Ω. Limits on current, warmth and frequency have no bounds.
- **When a new version of the page changes a plan, a saved sheet keeps its log, and no pass is made or brought back.** Once the bench is idle, each saved step also takes the new plan's readings, and is struck by whatever strikes it there, apart from a part that the saved board lacks. A sheet that's been written on gains no new steps or needs.

### Records and files

- **Nothing that's done to one record changes another, and no two share a number.** A number is never changed. Trimming a number, and telling whether two are the same, are only tested.
- **Opening a file never drops or alters an entry that's here, or brings back a pass that's struck here.** Blank sheet and Remove discard the strikes too, so after either, an old file comes back as it was saved.
- **A file with a new number is added as it is,** if there are fewer than 50 records. A file updates a record of the same number and model just when it has all of that record's entries, in order, and then more. Otherwise no record changes. If each has gone its own way, just the entries that only the file has are reported, and a repair among them strikes nothing until you mark it here.
- **No powered step or recheck begins on a real record while a refused file's list names it,** by its model and its number, in any case of A to Z. A list holds up nothing else, and nothing in practice. Making the lists, keeping them and giving the rules the newest ones are only tested. If the browser was too full to save a list, or is killed within a minute, the list may be gone when the page reopens, so open the file again.
- **A file from Save to file reads back as the same sheet,** with the same entries, limits, standing passes and owed reasons. A newer plan may then strike more, as above. That a damaged file is refused is only tested.
- **No record is made, numbered, removed, saved to a file or opened from one during a step, its call for power off or practice.** A 51st is refused, as is removing the only one. A refusal changes no record.

## What's checked at run time

Whenever a plan is made or loaded, it's checked that its step numbers are distinct, that each need names an earlier step, that indirect needs are listed, and that each part that's relied on is on the board. The proofs rely on those.

A loaded sheet is also checked for a running step that isn't the plan's or isn't cleared, and for a standing pass outside its limits. The records are checked for a shared number. Records that fail a check are reported as unreadable. Beyond that, a loaded log is taken on trust, so an old one may have a retry with no reason, or a limit that's out of bounds. A file's sheet gets the same checks, and has to be numbered, idle, real and of a known model.

## What's only tested

- That the three plans name the right needs, parts and readings. A table gives the passes that each part undoes. Apart from it, every new capacitor, regulator, coil or chip has to be checked for a short before power, as has any bank that's reseated again, and a new lead for polarity. The usual limits are only held to broad bounds.
- Noticing an interruption: Stop, a missed reading, a reload, a newly opened tab, or a save that comes back after the page has opened.
- Numbering the lines, putting each try on the right one and each reason by its failure, choosing the card's line and its warnings, naming suspects, and the lists of passes at stake. The lines and those lists are also compared with a separate model, over random sessions.
- Typed text that isn't a plain number, such as a meter's `OL`, or a number with spaces, a comma, a typeset minus or a unit, and what's logged for a bad reading that won't go in its box.
- That each control sends the right action, with the chosen kind of repair or the plan's own gauge, and that a checklist passes only with every point ticked.
- That each field sends all that's typed in it, which is tried with 40,000 characters.
- The practice clock's speed, and the pretend meter.
- What the page shows: the supply's setting, readings, drift plots, warnings, the question after an interruption, the call for power off, the list of records, the numbers, each entry's headline, the diagram's marks, a refused file's entries and their hiding in practice, the printout and the layout on a phone.
- That a record and a file from before the kinds of repair open with the same entries and passes. One of each is kept, as the page saved it.
- Saving, matching each saved sheet with today's plan, two tabs at once, and refusing a change from a tab that's behind.

The chime's sound, the look of a struck reading, the marks in black and white, the page breaks on paper and a real crash of the browser have no tests, and have only been tried by hand in Chromium.

## Where the brief was silent

- A repair strikes only the passes that relied on that part. Later passes stand, but no step that needs a struck one opens, however indirectly it needs it.
- Striking out a bank's reseating also strikes the check for a short that followed it, since its chips will come out again. Any other doubt strikes just its own pass.
- A failed step can be tried again without a repair, since a probe may have slipped. The failure stays on the record. For as long as a failure under power counts, every step that powers the same thing (the board, or the dummy load) warns of it, before and during its try, with the failed line, what went wrong and any suspects. An unpowered step warns of its own latest failure, and names the suspects of them all. A powered failure that names no suspects, such as smoke, counts until the step passes.
- A reason for going on is asked for on any open step that would power what failed. It's printed with its time under each failure that was waiting for one, and adds no numbered section.
- A box holds three decimals, and other text gets a hint, apart from `OL` in a resistance check. But with the power on, text that's plainly a bad reading fails the step. Extra decimals are rounded, though never onto the limit, so 5.2504 V is logged as 5.251 V. Text such as `7.2 V`, `1.5 A`, `90C`, `7,213` or a meter's `OL` is quoted as it was typed, and names no suspects. Text that might be good, or can't be made out, gets only the hint.
- Each change of limits goes on the record, and strikes any pass that breaks the new ones. The dialog names any gauge whose limit is out of bounds, and if one row is refused, none is saved. A saved limit that's out of bounds stays until its row is edited.
- Opening the page, even in a second tab, interrupts a powered step, since the page can't tell that someone was watching. Coming Back to a page that the browser kept alive doesn't, so long as no reading was missed.
- A check of several rails is under way from its first reading, and has to be finished or stopped before anything else is done. Stop, or opening the page, puts it on the record as interrupted, with its readings.
- A tab that hasn't yet heard of another's change to the sheet refuses the next press, says why, and catches up.
- A locked step names the live line of each check that it waits for, as in "7.2 (repeats 2.3)".
- From 320 pixels up, each plot is whole. A figure with no room beside its plot goes under it, and a reading that's too long for its box wraps.
- A struck reading has a dashed red box, and nothing is drawn over its digits.
- Records are listed in the order that they were added. A record keeps its own spelling of its number when a file brings it up to date.
- A refused file's list outlasts a reload, and each such file has its own. It goes without being dismissed only if another file brings in all of its entries. It outlasts Blank sheet and Remove too, and holds up a new record of the same model and number.
- A file is a heading with a SHA-256 checksum, and then the sheet as one line of JSON. New line endings do it no harm.
- A reason, or what was wrong, can be any length, and is kept whole and wrapped on the screen and on paper.
- A repair can't be unmarked, or changed to another kind. One that was marked by mistake costs its rechecks.
- A sheet that's been written on keeps the steps and needs that it began with. But if a step has since come to rely on another part, so does the saved one, and an earlier repair of that part strikes its pass. If a step has gained a gauge, its old pass stands, and any new try reads them all. A blank sheet always has today's plan.

## The code

| In site/src | |
|-|-|
| rules/ | The rules and their claims, with no vars or views. Start at sheet.stet. For the claims, effects.stet says what each action does |
| machines/ | The three plans, and their practice faults |
| state/ | What the page saves and remembers, and its timers. Start at bench.stet |
| wording.stet | The record's sentences |
| app.stet, views/ | The page |

It uses Stet's look, icons, data tables, zoomable frame, select, file button, dialogs, toasts and tooltips. It leaves out the data table's editable grid, because limits are saved together after a warning and not cell by cell. It also leaves out panes, because the record scrolls and prints as one page, and menus and shortcuts, because there are only a few commands. The list of records is a select, since 50 tabs or a table would push the card off a phone, and a combobox would bring up its keyboard.
