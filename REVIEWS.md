# Reviews

## 2027-01-09, at 80cf65c
I tried the built page in Chromium, with real clicks, keys and pastes:
- The log ticket's eight cases, and logs with other line endings, odd spaces, 10,000 steps or 100,000 lines of noise.
- 150 random tables with awkward names, and 261 logs on them, against a separate model. The problems, their shortest lengths, the steps, the number dropped and the step shown all agreed. For 50 of the tables, a rename and a reload changed no sequence.
- Edits, deletions and Undo during a drive, pasted blocks, damaged files, a download opened again, replacing a table and getting it back, two tabs, full storage and five phone screens.

### Bugs, worst first
Each starts from the example. In a log, "/" stands for a line break.

**1. A drive shows an event that was never in the log, or sent.**
- *Input:* Run the log `New order / Obstacle / Path clear / Arrived`. Delete the event Obstacle, which leaves the drive one step. Add an event called Fire alarm. Then type `Halted` in Fire alarm in To shelf.
- *Right:* Fire alarm is never a step. TICKET.md and README.md say that a log's steps are its own events.
- *Seen:* Once Fire alarm is added, it's step 2: "Fire alarm comes in To shelf, and the table doesn't say what to do." Once the cell is filled, the drive is New order, Fire alarm, Path clear, Arrived, and takes the robot through Halted to Idle. Nothing says that this isn't the log.
- Fire alarm also becomes a step if New order and Obstacle were sent by hand, or if the drive's event was removed by undoing its addition.

**2. On a small phone, a test drive leaves no row of the grid in view.**
- *Input:* On a touch screen of 360 × 640, run the ticket's case 4: `New order → Arrived → Lift done → Battery low → Obstacle → Path clear → Arrived / Charged`.
- *Right:* At least the step's own cell can be seen, since a drive is shown as a path through the grid.
- *Seen:* The column headings fill all but 5 pixels of the grid, so no cell can be read or scrolled to. Case 6 leaves 7 pixels, and a warning with a dropped event cuts off the headings too. At 375 × 667, case 6 leaves less than one row. At 375 × 740, about two rows show.

### For the owner to decide
README.md names each of these gaps, and I saw each one.
- **After an edit, a log's drive can look clean when the log isn't.** Run `Obstacle / New order`, and then add the rule "To shelf, after Obstacle, until Path clear". The drive has no warning, though running the log again gives one. Or run case 4, and limit Obstacle to when `low` isn't set: the drive shrinks from eight steps to four, and its warning goes. The page only says "Run it again" if the log had stopped early. Should it always?
- **Not all noise is dropped,** though the ticket says so. An ignored event that puts a rule in force or lifts it is kept, and so is an unhandled one. Dropping them would hide a broken rule or a blank.
- **A robot that comes back to Idle still loaded gets "No problems",** unless a rule forbids that. So does one that could get back, but might circle for ever.
- **Two tabs can lose an edit without a word.** With Enter pressed in both at once, one edit was lost in 6 tries of 10. An edit in one tab also closes the other's half-filled form, and empties its Undo.
- **A state can look just like another.** Charging with a zero-width space after it is accepted, and the rule about Charging doesn't cover it.
- **A copied problem is refused as a log if one of its events has "→" in its name,** as in `Go → A→B`.
