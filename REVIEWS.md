# Reviews

## 2027-01-07, at f564f91
**No bug found.**

### What was tried
All of it was run from programs that import the package.
- 200,000 random runs of about 150 calls each agreed with a new model, at every step. They mixed `file`, `replace`, `withdraw`, `tie`, `work` and `settle`, with pauses, many equal priorities and deadlines, waits of zero and less, and a clock that went back. The values were optional lists, which the proofs don't cover.
- The largest and smallest priorities, waits and times, and settling just before a deadline and at it.
- Large loads, changing one thing at a time to compare their times. Memory stayed flat over ten million rounds of filing, overtaking, replacing and settling.
- The gaps that README.md and NOTES.md name, as below.

### For the owner to decide
Each of these was seen. They look deliberate, but could hurt a user. The lanes are the tickets' slow, middle and fast.

1. **Save can still wait for an unrelated filter.** File a filter to 100,000 rows under slow, and one update to a note under middle. Settling the note at 4.999 s shows one cell, in 3 ms. At 5 s it shows all 100,001, in 240 ms, which is the delay that the ticket set out to remove. This is NOTES.md's open question. It takes as long at any time if the note's update is under the filter's lane.
2. **A keystroke waits for less urgent work that's tied to a third lane.** File to 100,000 rows under slow and to one cell under fast, and tie those two lanes. A keystroke under middle then appears only after all the rows, 250 ms later. NOTES.md asks for that where it gives tied lanes their highest priority, but its rule 4 has no such exception. Should rule 4 gain one?
3. **`apply` can be given a value that issue order never makes.** To an empty list, file "add an item" under slow, and "change the first item" under fast. `work` applies the second to the empty list, and an `apply` that indexes it stops the program. Skipping updates needs this, but README.md didn't warn of it. It now does.
4. **A cell or a lane from another scheduler can lose updates without warning.** Withdrawing another scheduler's first lane dropped what waited in this one's first lane. Settling its first cell settled this one's. The owner has accepted this rule.
5. **Withdrawing a tied lane also pays for keystrokes that were already shown.** File once to a cell under slow, and tie slow to middle. Then, 100,000 times, show a keystroke there under fast, withdraw middle, and file under middle, with the clock stopped. That takes 12 to 16 s, though only two updates wait in the tie, against 24 ms without the tie. README.md names only the cost of what waits. Each call is still under 1 ms, and slow's deadline would end it.
6. **Settling can be what overtakes a keystroke,** with the quadratic cost that README.md describes. While slow waits in cell b, file to b under fast, file to a and b under middle, settle a, and work. 10,000 rounds take 0.6 s, and 20,000 take 3 s.
7. **Thousands of lanes make settling slow.** README.md advises both a lane for each saved field, and few lanes. Settling 1,000 fields with a lane each takes 5 ms, and 30,000 take 6 s. Settling one cell with a million updates takes 0.2 s if they're interleaved in 30 lanes, and 8 s in 3,000.
8. **Some work can't be paused, or is done again.** The slice that shows a million cells took 48 ms. A tie threw away 999 paused updates of 1,000, in cells that the other lane doesn't touch. Replacing under slow and middle by turns, between a million keystrokes in one cell, kept all the keystrokes and replayed them at the end.

### What README.md called proved
Three sentences said too much, and the next commit corrects them.
- "A keystroke doesn't wait for less urgent work, unless that's overdue or tied to it" is false in case 2 above.
- "If the lane that it last paused is overdue, it's that one" holds only until the next slice. Pause slow, let `work` show a keystroke, and work at 6 s: a lane that was due at 2 s goes first. Without the keystroke, slow does. NOTES.md has this right.
- "A call that breaks those conditions panics" isn't claimed. In a copy where `withdraw` returned no cells for an unknown lane, every proof passed. tests/strangers.tests caught it.
