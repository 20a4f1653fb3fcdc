# Reviews

## 2027-01-08, of 1f681e3

"At the soak" means a first visit's Marlowe, with 7.2 passed at 1900 Ω, 7.3 passed at 950 mA, −5, 5 and 12 V, and the power off.

### What was tried

All of it was on the built page, in Chromium, with the device's clock moved on to get through soaks.

- A random session on each machine, from blank to finished, with 22 repairs of random kinds in all, readings on and just past their limits, and reloads. The passes, locks, warnings and owed reasons matched a separate model.
- 26 odd spellings of a reading under power, a reason of Unicode spaces, and narrowing a limit and widening it again.
- Double presses at desktop, tablet and phone sizes, and Escape, Enter and the backdrop on the call for power off.
- Files between two browsers: opened twice, gone their own way, restored after Blank sheet, cut short, doubled, edited, and with a byte order mark, CRLF or odd text.
- Records that four earlier builds saved while idle, soaking and calling for power off. Also a rollback, two tabs in one soak, a killed browser, full storage, and 50 records, one with 368 entries.
- Printing to PDF, on A4 and Letter.

### Bug

**1. A zoomed diagram is printed cropped, without most of the board or its repair marks.**
- **Input:** On a first visit, mark U7 as resoldered and B1 as cleaned. Press Zoom in once on the diagram, and print.
- **Right answer:** The whole board, with C3's dot and the diamonds of B1 and U7. README.md says that Print "prints the record, with the board", and the ticket wants the marks "on paper too". Zooming is a way to reach a small part, and shouldn't change the museum's record.
- **What it did:** It printed only the middle quarter of the board, at twice the size. C3 and U7 are missing with their marks, as are the lead, the power socket and the regulator. The legend still has "Replaced", but no part has a dot, and nothing says that the picture is partial. The written sections are complete.

### Gaps for the owner to decide

Each was seen, may be deliberate, and could hurt a user.

1. **A bad reading can't be recorded once a soak is interrupted.** At the soak, switch on and read 12, 950 and 30. At 5 minutes read 12 and 950, and type 90 for U6 without pressing Record. At 8 minutes the page calls for power off, drops the 90, and logs only "a reading was missed". Switch on is then offered with no warning of U6 and no reason asked. Nor can a failure be added after Stop. README.md said that a late bad reading "still fails it", which the page's timer forestalls, so that's been corrected.
2. **A refused file's repair doesn't hold up the power.** Take a record at the soak to two benches. Resolder C3 at one, start and stop the soak at the other, and open the first's file there. The list shows "Resoldered C3", but 6.1 stays open and switches on with C3 unchecked.
3. **Work that couldn't be saved is gone after a reload, and its struck passes return.** With the browser's storage full, replace C3 at the soak. The page says that it couldn't save, and shows 12 of 17. After a reload it shows 15 of 17, with 6.1 open and no notice.
4. **One save by an earlier build replaces every record with fresh sheets,** once any has a cleaning. Back on today's build, nothing says so. The old text is still in the browser, under `workshop.unread`, but the page offers no way to get it back.
5. **Current and warmth limits have no bounds.** Highests of 11500 mA and 550 °C, each a slip of one digit, are saved with no warning. The soak then takes 5000 mA and 200 °C as good.
6. **A bad reading in an unknown spelling gets only the hint, and the power stays on:** `90 deg`, `90ºC` or `90℃` for U6, and `1 500` or `>1500` for the current.
7. **A slow second tap can dismiss "Power off now".** At 768 × 1024, "The power is off" appears just where Record was in 7.3. A second tap after 0.35 s did nothing, but one after 0.5 s confirmed it.

## 2027-01-08, a second look, of 12d623f

The code is as it was for the review above, whose findings weren't tried again. "At the soak" means the same.

### What was tried

All of it was on the built page, in Chromium. Apart from what's listed further down, it behaved.

- Practice on all three machines to the finish, with the pretend meter, finding and curing the faults.
- A soak on the real clock in a hidden tab, with its title and chime. Also a clock that's set back, and a section's link and Back during a soak.
- Readings and limits around nine digits, and around the edges of 53-bit and 64-bit numbers, through a reload and a file.
- Fast typing on a slowed processor, marking a repair by keyboard, striking a reseating, and a reload part-way through its rails.
- Touch screens from 320 to 390 pixels wide and on their side, where a press on each part lands, dark mode and forced colors.
- Control characters and half an emoji in a reason, a number that's no legal file name, files between time zones, and wrong files of up to 3 GB.
- Storage that's blocked, or cleared while in use, and coming Back after another tab's repair.
- Printing in practice, with long readings, and with a toast showing.

### Bug

**1. On a narrow phone, the drift plots lose their first readings, or are empty.** It's a small one, since the boxes and the figure for the drift are right.
- **Input:** At the soak, in a window 360 pixels wide, switch on and read 12.012, 950.2 and 21.4. At 5 minutes read 11.874, 1063.6 and 38.9. Then look again at 320 pixels.
- **Right answer:** Each plot has both of its points, and the line between them. SPEC.md says that soaks "plot any drift beside the boxes", and README.md lists the layout on a phone as tested.
- **What it did:** It cut off the plots' left ends. At 360 pixels, the current's plot has lost its first point and most of its climb of 113.4 mA, and at 375 the point is still missing. At 320, all three plots are bare green bands with no points, and on a first visit each of the example's six plots lacks its first point. At 390 they're whole.

### Gaps for the owner to decide

Each was seen, may be deliberate, and could hurt a user.

1. **A repair's reason is cut at 200 characters, with no word of a limit.** Typed or pasted, a reason of 223 that ended "It is not the original type." went on the record ending "It is". A repair can't be edited afterward.
2. **A powered step that isn't a soak can be left on for any time.** Switch on in 7.3, and move the clock on ten hours. The title doesn't change, nothing calls for power off, and the step then passes with no sign of the wait.
3. **A refused file's repair can be lost in practice.** Its list stays up in practice, and still says to mark its repairs. Mark "Replaced C4" there, dismiss the list, and turn practice off. The repair is gone, as is the list, and C4's old passes stand until she opens the file again.
4. **Only a printout's first page names the machine, or says that it's practice.** In a finished practice Marlowe, pages 2 to 4 look just like a real record's, and they have the soaks, the repair and the lines for signatures.
5. **A clock that's set back stretches a soak unnoticed.** After the first readings, set it back an hour. The card says "Next readings in 64:58", and the soak goes on to pass, with readings 65 minutes apart shown as 0 and 5 min.
6. **In a hidden tab, the call for readings can come a minute late.** The chime and the title for the 5-minute readings came at 5:59. The soak was still interrupted at 8:01, which left two of the three minutes.
7. **Numbers that look the same can be different.** With "M 7" in the list, a new record takes "M 7" with a no-break space, as may be pasted from a catalog. A zero-width space alone is also taken as a number, and neither can be changed.
