# Reviews

## 2027-01-09, at 80cf65c
I tried the built page in Chromium, with real clicks, keys and pastes:
- The log ticket's eight cases, and logs with other line endings, odd spaces, 10,000 steps or 100,000 lines of noise.
- 150 random tables with awkward names, and 261 logs on them, against a separate model. The problems, their shortest lengths, the steps, the number dropped and the step shown all agreed. For 50 of the tables, a rename and a reload changed no sequence.
- Edits, deletions and Undo during a drive, pasted blocks, damaged files, a download opened again, replacing a table and getting it back, two tabs, full storage and five phone screens.

### Bugs, worst first
Each starts from the example. In a log, "/" stands for a line break.

**1. A drive shows an event that was never in the log, or sent.**
- *Input:* Run the log `New order / Obstacle / Path clear / Arrived`. Delete the event Obstacle, which leaves the drive one step. Add an event called Fire alarm. Then type `Halted` in Fire alarm in To shelf.
- *Right:* Fire alarm is never a step. TICKET.md and README.md say that a log's steps are its own events.
- *Seen:* Once Fire alarm is added, it's step 2: "Fire alarm comes in To shelf, and the table doesn't say what to do." Once the cell is filled, the drive is New order, Fire alarm, Path clear, Arrived, and takes the robot through Halted to Idle. Nothing says that this isn't the log.
- Fire alarm also becomes a step if New order and Obstacle were sent by hand, or if the drive's event was removed by undoing its addition.

**2. On a small phone, a test drive leaves no row of the grid in view.**
- *Input:* On a touch screen of 360 × 640, run the ticket's case 4: `New order → Arrived → Lift done → Battery low → Obstacle → Path clear → Arrived / Charged`.
- *Right:* At least the step's own cell can be seen, since a drive is shown as a path through the grid.
- *Seen:* The column headings fill all but 5 pixels of the grid, so no cell can be read or scrolled to. Case 6 leaves 7 pixels, and a warning with a dropped event cuts off the headings too. At 375 × 667, case 6 leaves less than one row. At 375 × 740, about two rows show.

### For the owner to decide
README.md names each of these gaps, and I saw each one.
- **After an edit, a log's drive can look clean when the log isn't.** Run `Obstacle / New order`, and then add the rule "To shelf, after Obstacle, until Path clear". The drive has no warning, though running the log again gives one. Or run case 4, and limit Obstacle to when `low` isn't set: the drive shrinks from eight steps to four, and its warning goes. The page only says "Run it again" if the log had stopped early. Should it always?
- **Not all noise is dropped,** though the ticket says so. An ignored event that puts a rule in force or lifts it is kept, and so is an unhandled one. Dropping them would hide a broken rule or a blank.
- **A robot that comes back to Idle still loaded gets "No problems",** unless a rule forbids that. So does one that could get back, but might circle for ever.
- **Two tabs can lose an edit without a word.** With Enter pressed in both at once, one edit was lost in 6 tries of 10. An edit in one tab also closes the other's half-filled form, and empties its Undo.
- **A state can look just like another.** Charging with a zero-width space after it is accepted, and the rule about Charging doesn't cover it.
- **A copied problem is refused as a log if one of its events has "→" in its name,** as in `Go → A→B`.

## 2027-01-09, second look, at f788313
The code is the same as above, so those two bugs are still open. I tried what that review didn't, in Chromium:
- About 3,100 random actions in the forms, the cells, Order, replays, Undo and Redo. After each, the grid, the count of problems, those in view and the drive's steps agreed with a separate model. Undo and Redo always gave back the right table.
- The forms' lists of names, completions, typing faster than the check, AltGr, Caps Lock, double clicks, and keys pressed under a dialog.
- Pastes with blank rows or quotes, the CSV with semicolons, the copied problems, a file opened twice, two unreadable saves in a row, and 205 edits undone as far as they go.
- A table of 100 states and 40 events, a list of 180 problems, sequences of 5,100 events, long limits, and nine window sizes. Nothing that I timed took over 1.5 s.

### Bugs, worst first
Each starts from the example.

**1. Typing a state's or an event's whole name in a form can pick a different one.**
- *Input:* Type `ignore` in the two unhandled cells, and rename Charging to Loading. Add a rule, with `loaded` not set. Type `Loading` under "The robot must never be in". Press Enter to pick it, and Enter again to save.
- *Right:* The rule is "Loading while not loaded", which is broken in 2 events. A name that's typed in full means that state, as it does in a cell.
- *Seen:* The rule is "Unloading while not loaded", and reads "Never reached", in green. The form and the list do show the other name, but nothing points it out.
- It happens when an earlier name contains the typed one. `Ładowanie` picks Rozładowanie, and `Obstacle` under After picks an earlier event Obstacle gone. An event's limit is picked in the same way, so the check then skips the state that was meant.

**2. An event that's limited to many states hides every row of the grid, on a laptop.**
- *Input:* In a window of 1366 × 650, add 16 states, Waiting at gate 1 to Waiting at gate 16. Add an event Bump, and limit it to every state but Charging. That's the only way to say that it can't happen there.
- *Right:* The cells can be seen and clicked. README.md gives times for a table of 40 states, and this has 25.
- *Seen:* Bump's heading lists all 24 states, so the headings are 463 pixels high in a grid of 392. They stay in place as it scrolls, so no cell or state's name can be seen. Closing the replay frees 84 pixels. With 21 such states, nothing shows even then.

**3. With Caps Lock on, Ctrl+C doesn't copy a cell, but Ctrl+V still pastes.**
- *Input:* Have `ignore` on the clipboard. With Caps Lock on, press Ctrl+C in Battery low in Idle, and Ctrl+V in Battery low in Lifting. I stood in for Caps Lock by sending capital letters without Shift.
- *Right:* The cell gets `To dock +low`. The copy works with Caps Lock off, and Ctrl+Z works either way.
- *Seen:* The cell gets `ignore`, and its problem leaves the list. Nothing says that the copy failed.

### For the owner to decide
- **A drive goes on from an unhandled event by erasing it.** Send New order, Arrived, Battery low and Lift done. Battery low is step 3, and unhandled, until Lift done takes its place without a word. The drive then looks clean, as if the blank meant "ignore". README.md says that an unhandled event "doesn't count", but also that events sent by hand "are never dropped". Should Send be off at that step?
- **A log's notes outlast its steps.** Run `New order / Path clear / Charged / Arrived`, step back, and send Battery low. No step of the log is left, but the drive still says that Charged "can't happen in To shelf, so the log stops there".
- **An event can have an invisible name,** as README.md says. One that's a zero-width space gives the problem "in Idle", with a sequence that looks empty.

The first review's bug 2 isn't only on phones. In a window of 911 × 430, about that of a small laptop zoomed to 150%, a test drive leaves 7 pixels for the rows.
