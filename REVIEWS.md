# Reviews

## 2027-01-08, of 1f681e3

"At the soak" means a first visit's Marlowe, with 7.2 passed at 1900 Ω, 7.3 passed at 950 mA, −5, 5 and 12 V, and the power off.

### What was tried

All of it was on the built page, in Chromium, with the device's clock moved on to get through soaks.

- A random session on each machine, from blank to finished, with 22 repairs of random kinds in all, readings on and just past their limits, and reloads. The passes, locks, warnings and owed reasons matched a separate model.
- 26 odd spellings of a reading under power, a reason of Unicode spaces, and narrowing a limit and widening it again.
- Double presses at desktop, tablet and phone sizes, and Escape, Enter and the backdrop on the call for power off.
- Files between two browsers: opened twice, gone their own way, restored after Blank sheet, cut short, doubled, edited, and with a byte order mark, CRLF or odd text.
- Records that four earlier builds saved while idle, soaking and calling for power off. Also a rollback, two tabs in one soak, a killed browser, full storage, and 50 records, one with 368 entries.
- Printing to PDF, on A4 and Letter.

### Bug

**1. A zoomed diagram is printed cropped, without most of the board or its repair marks.**
- **Input:** On a first visit, mark U7 as resoldered and B1 as cleaned. Press Zoom in once on the diagram, and print.
- **Right answer:** The whole board, with C3's dot and the diamonds of B1 and U7. README.md says that Print "prints the record, with the board", and the ticket wants the marks "on paper too". Zooming is a way to reach a small part, and shouldn't change the museum's record.
- **What it did:** It printed only the middle quarter of the board, at twice the size. C3 and U7 are missing with their marks, as are the lead, the power socket and the regulator. The legend still has "Replaced", but no part has a dot, and nothing says that the picture is partial. The written sections are complete.

### Gaps for the owner to decide

Each was seen, may be deliberate, and could hurt a user.

1. **A bad reading can't be recorded once a soak is interrupted.** At the soak, switch on and read 12, 950 and 30. At 5 minutes read 12 and 950, and type 90 for U6 without pressing Record. At 8 minutes the page calls for power off, drops the 90, and logs only "a reading was missed". Switch on is then offered with no warning of U6 and no reason asked. Nor can a failure be added after Stop. README.md said that a late bad reading "still fails it", which the page's timer forestalls, so that's been corrected.
2. **A refused file's repair doesn't hold up the power.** Take a record at the soak to two benches. Resolder C3 at one, start and stop the soak at the other, and open the first's file there. The list shows "Resoldered C3", but 6.1 stays open and switches on with C3 unchecked.
3. **Work that couldn't be saved is gone after a reload, and its struck passes return.** With the browser's storage full, replace C3 at the soak. The page says that it couldn't save, and shows 12 of 17. After a reload it shows 15 of 17, with 6.1 open and no notice.
4. **One save by an earlier build replaces every record with fresh sheets,** once any has a cleaning. Back on today's build, nothing says so. The old text is still in the browser, under `workshop.unread`, but the page offers no way to get it back.
5. **Current and warmth limits have no bounds.** Highests of 11500 mA and 550 °C, each a slip of one digit, are saved with no warning. The soak then takes 5000 mA and 200 °C as good.
6. **A bad reading in an unknown spelling gets only the hint, and the power stays on:** `90 deg`, `90ºC` or `90℃` for U6, and `1 500` or `>1500` for the current.
7. **A slow second tap can dismiss "Power off now".** At 768 × 1024, "The power is off" appears just where Record was in 7.3. A second tap after 0.35 s did nothing, but one after 0.5 s confirmed it.
