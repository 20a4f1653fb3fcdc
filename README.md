# First Power-Up Record

This page is a bench form for waking a long-stored computer. It leads you through checks for leaks and shorts, a dummy load, reseating the chips and timed soaks. When you repair a part, it strikes out the passes that relied on it, and has you repeat just those. At the end you print the record.

It has three invented low-voltage machines: the Pipit 16, the Marlowe 64 and the Halcyon Folio. Work inside mains supplies is out of scope. There's no server, so the records stay in your browser.

## Try it

This takes a few minutes, and needs no machine. Run this in the project's folder, and open http://127.0.0.1:8080.

    stet run --watch

1. A first visit opens on the Marlowe 64, which is mid-repair, with 13 of 17 steps passed. Turn on **Practice clock**.
2. Do what the top card says. Press **Record** to take each reading of the pretend meter, and **Switch on** and **The power is off** when you're asked to.
3. The soak fails at 20 minutes, with "U6 warmth read 60 °C, above its limit of 55 °C." Press **The power is off**.
4. Press **U6** on the board diagram, give "Ran hot" as the reason, and press **Mark as replaced**. That strikes out 2.3, 2.4, 4.3, 4.4 and 5.1, and leaves 10 of 17.
5. Follow the card to the end. Where it has a checklist, tick each point and press **Pass this step**. The record then says "Finished · 17 of 17 passed · 2 repairs · 8 passes struck out".
6. Press **Print the record**. Each struck entry is on it, with its reason.
7. Turn practice off. The real record is as it was, at step 7.2, with 13 of 17.

## With a real machine

Leave practice off, press **New record**, and give the model and its accession number. Then follow the card, and type in what your meter reads. Before you switch on, set the supply and connect lead W1 as the card says. If you see or smell trouble, switch off and press **Something's wrong**. Whenever you replace, clean or resolder a part, press it on the diagram.

The numbered buttons pick another step, and let you strike out a pass that you doubt. **Limits** edits what counts as a good reading. Press **Save to file** before you leave, since **that file is the record's only backup**. **Open a file** brings it back, here or at another bench.

## The rules

A *plan* is a model's steps and parts. A *sheet* is one machine's record, and its *log* is all that has been done to it.

In this section, each rule that begins in bold is proved, for any plan and any history. It's also proved that an action on a sheet is taken just when it's allowed, changes nothing if it's refused, and touches no other sheet. What comes after "Only tested" isn't proved, and the few things that have only been tried by hand are named under "For programmers".

Every proof depends on three things that are only tested: that each plan names the right needs, parts and limits; that the page sends what you entered and shows the right answer; and that the browser keeps the record.

### Steps and repairs

- **A step runs only when all that it needs has passed,** however indirectly, since the last repair of any part that those checks rely on. It can then always begin, unless it has passed, another is in hand, a go-ahead is owed or a refused file holds it up. No sheet is finished with a check that's older than work on a part it relies on.
- **A repair strikes every standing pass that relied on the part, and no other.** It gets a new section, which lists just those checks. Replacing, cleaning and resoldering are all repairs. No part can be marked during a step.
- **A part that was only cleaned or resoldered is never recorded as replaced.** The log gets the kind that you gave, and an entry's headline begins with "Replaced" just when it's a replacement.
- **A doubt strikes its own pass, any check of that step's work, and nothing else.** So striking a bank's reseating also strikes the check for a short that followed it.
- **A log only grows,** so a repair can't be unmarked or changed. A struck line keeps its pass, and gives as its reason an entry that undid it. Only Blank sheet, Remove and ending practice discard a log. The first two need a yes, which is proved on Stet's experimental model of a page.

Only tested:
- A checklist passes only with every point ticked.
- The card shows the next step that's due. One that you pick stays until you earn or strike a pass, make a record, bring in a file, or ask for another record, a blank sheet, a removal or the other clock.
- Before a repair, you see the passes that it will strike. A locked step names the live line of each check that it waits for, as in "7.2 (repeats 2.3)".
- On the diagram, a dot marks a part that has ever been replaced, and a diamond one that has only been cleaned or resoldered.
- A reason, or what was wrong, can be any length, and is kept whole. It's tried with 40,000 characters.

### Readings and soaks

- **A bad reading fails its step at once.** That's proved for a plain number, such as `-7.213`, of up to nine digits and three decimals, or nine decimals with the power on.
- **However a powered step ends, the sheet calls for power off,** and takes nothing else until you say that it's off.
- **A plain number of up to three decimals is logged exactly,** with its time and its limits. A failed or interrupted try keeps the readings that it had, and a good reading in the last box earns the pass.
- **A soak passes only with a good reading in every box.** On the real clock, each has to be recorded within three minutes after it's due.
- **An interrupted soak earns no pass, and the next one starts empty.**

Only tested:
- Every powered step and recheck gives its machine's supply setting, and says where lead W1 goes.
- A step is interrupted by Stop, by a missed reading, or by opening the page, even in a second tab or after a crash. Coming Back to a page that the browser kept alive doesn't interrupt it. Once a reading is missed, the soak takes no more, so a bad one is a failure only if you then say what was wrong.
- After reseating, you measure every rail that the chips sit on, each with its own limits. That check is under way from its first reading, and has to be finished or stopped before anything else. Leaving part-way earns no pass.
- A box holds three decimals. Text that won't go in it gets a hint, with two exceptions. A meter's `OL` fails a resistance check, and is quoted as over the meter's range. And with the power on, text that's plainly a bad reading fails the step.
- Such a reading's extra decimals are rounded, though never onto the limit, so 5.2504 V is logged as 5.251 V. Text such as `7.2 V`, `1.5 A`, `90C`, `7,213` or `OL` is quoted as it was typed, and names no suspects.

### Failures

A *go-ahead* is your reason why it's safe to go on after a failure under power.

- **A failure counts until its step passes, or a part that may have caused it is replaced.** For a powered step, that's any one suspect of the bad reading, so smoke counts until the step passes. For an unpowered step, it's any part that the step relies on. Cleaning or resoldering doesn't clear a failure. While it counts, the step's line carries it, and is never stamped Open. The step can be tried again without a repair.
- **While a failure under power counts, no step that powers the same thing begins without a go-ahead.** The board is one thing, and the dummy load another. One go-ahead covers all of that thing's failures so far, and a blank one is refused. It clears no failure, changes no pass and opens no locked step. An unpowered failure needs none, and nor does an interruption by itself.
- **You can say what was wrong in an interrupted powered try just while it's the last entry and the power is off.** A blank is refused. Your words, less the spaces at their ends, are logged as a failure of that step with no suspects, so a go-ahead is then owed. The interrupted try and every pass stay as they were, and there's no second call for power off.

Only tested:
- While a failure under power counts, every step that powers the same thing warns of it, before and during its try, with the failed line, what went wrong and any suspects. An unpowered step warns of its own latest failure, and names the suspects of them all.
- A go-ahead is asked for on any open step that would power what failed. It's printed with its time under each failure that was waiting for one, and adds no section.

### Limits on readings

- **No standing pass has a reading outside the current limits.** A change of limits goes on the record, and strikes only the passes that break it. It never makes a pass or brings one back.
- **Some new limits are refused:** a voltage that's past 30 V, zero, or on the other side of zero from the usual limits, and a resistance below 5 Ω.

Only tested: the dialog names a gauge whose limit is out of bounds, and then saves none of its rows. A saved limit that's out of bounds stays until its row is edited.

### Practice

- **Practice never changes a real sheet, and a real sheet never runs on the fast clock.** Practice is done on copies, which are thrown away when you turn it off.

Only tested: a minute passes in a second, the clock waits while you take readings, and a pretend meter fills in the boxes. Each machine hides faults, which only a new part cures.

### Records and files

- **Nothing that's done to one record changes another, and no two share a number.** A number is never changed, even by Blank sheet. There can be 50 records. Remove puts the list's first on the bench, and the only record can't be removed.
- **No record is made, numbered, removed, saved to a file or opened from one during a step, its call for power off or practice.** A refusal changes no record.
- **A file from Save to file reads back as the same sheet,** with the same entries, limits, standing passes and owed go-aheads. A record needs a number to be saved.
- **Opening a file goes by the number inside it.** A new number is added as it is, if there's room. A file updates a record of the same number and model just when it has all of that record's entries, in order, and then more. The record keeps its own spelling of the number. Any other file changes no record, and one whose number is another model's is refused.
- **Opening a file never drops or alters an entry that's here, or brings back a pass that's struck here.** Blank sheet and Remove discard the strikes too, so after either, an old file comes back as it was saved.

Only tested:
- A number is trimmed, and has 1 to 40 characters. Two are the same if they differ only in the case of A to Z. The first three records have none until you give them one.
- The list at the top picks the record for the bench. It has them in the order that they were added, and marks any with a failure that counts.
- A file is a heading with a SHA-256 checksum, and then the sheet as one line of JSON. It's refused if it isn't a record, is cut short or has been changed. New line endings do it no harm.
- Tabs share the records. One that hasn't yet heard of another's change to the sheet refuses the next press, says why, and catches up.

### A refused file's list

If a file and its record have each gone their own way, the file is refused, and nothing is merged. Mark any repairs on its list, and then dismiss the list.

- **The list has just the entries that only the file has.** A repair among them strikes nothing until you mark it here.
- **No powered step or recheck begins on a real record while a list names it,** by its model and its number, in any case of A to Z. A list names the record that refused its file, and holds it up even if it has no repair on it. It holds up nothing else, and nothing in practice.

Only tested:
- Each such file gets its own list, which is worded, shown, saved and heeded in every tab. The card says why it can't switch on. Repairs of different kinds count as different entries.
- A list stays until you dismiss it, or another file brings in all of its entries. So it outlasts a reload, Blank sheet and Remove, and holds up a new record of the same model and number. It's hidden during practice.

### Older records

- **When a new version of the page changes a plan, a saved sheet keeps its log, and no pass is made or brought back.** A blank sheet takes the new plan. One that's been written on gains no steps or needs. But once the bench is idle, each of its steps takes the new plan's readings, and is struck by whatever strikes it there, apart from a part that the saved board lacks. So an earlier repair may then strike more.

Only tested: each saved sheet and opened file is matched with today's plan. If a step has gained a gauge, its old pass stands, and any new try reads them all. Every repair from before there were three kinds is a replacement.

### The screen and the printout

Only tested:
- Print, like the browser's own, prints the record with the whole board, however it's zoomed.
- A struck reading has a dashed red box, and nothing is drawn over its digits.
- From 320 pixels up, each drift plot is whole. A figure with no room beside its plot goes under it, and long readings and reasons wrap.

## Known limits

The page can't see or switch the supply. It knows only what you tell it, and goes by the device's clock. Stet's pages are experimental, and this one has been tried only in Chromium.

At the bench:
- A second tap, half a second after Record, can land on "The power is off".
- A powered step that isn't a soak has no deadline.
- A clock that's set back stretches a soak, and a hidden tab can call for readings up to a minute late.
- A bad reading in a spelling that the page doesn't know, such as `90 deg`, gets only the hint.
- Limits on current, warmth and frequency have no bounds.
- Only a printout's first page names the machine, or says that it's practice.
- Numbers that differ only by an invisible character count as different.

In what's kept:
- A browser has room for 50 records of about 100 entries, or half that in practice. Past that, the page says that it couldn't save, and Save to file still works. Work that couldn't be saved is gone after a reload, and the passes that it struck stand again.
- The page can't recover records that it reports as unreadable. The next save puts fresh sheets in their place, and the warning goes.
- A page from before the kinds of repair can't read a cleaning or a resoldering. It refuses such a file, and reports the browser's records as unreadable, so close old tabs and don't roll back.
- A refused file's list may be lost if the browser is full, or is killed within a minute. Nothing then holds up the power until you open the file again. Nor can the page check that you've dealt with a list that you dismiss.
- A checksum catches damage and casual edits. The page can't detect a forgery, or know of work that was done after a file was saved.

## For programmers

The page is written in Stet. These commands prove the claims and run the tests:

    stet prove --thorough && stet test --thorough --scripts

| In site/src | What it holds |
|-|-|
| rules/ | The rules and their claims, with no vars or views. Start at sheet.stet. For the claims, effects.stet says what each action does |
| machines/ | The three plans, and their practice faults |
| state/ | What the page saves and remembers, its timers and its refusals' sentences. Start at bench.stet |
| wording.stet | The record's sentences |
| app.stet, views/ | The page |
| *.tests | The page's tests, which share helpers.tests. example.tests follows "Try it", and old_saves.tests opens what earlier pages saved |

The plans are only tested. A table gives the passes that each part undoes. Apart from it, every new capacitor, regulator, coil or chip has to be checked for a short before power, as has any bank that's reseated again, and a new lead for polarity. The usual limits are only held to broad bounds.

So is the layout of the form: numbering the lines, putting each try and go-ahead on the right one, and the lists of passes at stake. rules/pencil.tests compares those with a separate model, over random sessions. Never merge that model, or a spec function, with the code that it checks.

Some things are checked at run time, and the proofs rely on them. Whenever a plan is made or loaded, its step numbers have to be distinct, each need has to name an earlier step, indirect needs have to be listed, and each part that's relied on has to be on the board. Saved records are reported as unreadable if two share a number, a running step isn't the plan's or isn't cleared, or a standing pass is outside its limits. A file's sheet gets the same checks, and has to be numbered, idle, real and of a known model. Beyond that, a loaded log is taken on trust, so an old one may have a retry with no go-ahead.

A few things have no tests, and have only been tried by hand: the chime's sound, the look of a struck reading, the marks in black and white, page breaks on paper, coming Back and a real crash of the browser.

The page uses Stet's look, icons, data tables, zoomable frame, select, file button, dialogs, toasts and tooltips. It leaves out the data table's editable grid, because limits are saved together after a warning and not cell by cell. It also leaves out panes, because the record scrolls and prints as one page, and menus and shortcuts, because there are only a few commands. The list of records is a select, since 50 tabs or a table would push the card off a phone, and a combobox would bring up its keyboard.
