# Reviews

## 2027-01-07, at f564f91
**No bug found.**

### What was tried
All of it was run from programs that import the package.
- 200,000 random runs of about 150 calls each agreed with a new model, at every step. They mixed `file`, `replace`, `withdraw`, `tie`, `work` and `settle`, with pauses, many equal priorities and deadlines, waits of zero and less, and a clock that went back. The values were optional lists, which the proofs don't cover.
- The largest and smallest priorities, waits and times, and settling just before a deadline and at it.
- Large loads, changing one thing at a time to compare their times. Memory stayed flat over ten million rounds of filing, overtaking, replacing and settling.
- The gaps that README.md and NOTES.md name, as below.

### For the owner to decide
Each of these was seen. They look deliberate, but could hurt a user. The lanes are the tickets' slow, middle and fast.

1. **Save can still wait for an unrelated filter.** File a filter to 100,000 rows under slow, and one update to a note under middle. Settling the note at 4.999 s shows one cell, in 3 ms. At 5 s it shows all 100,001, in 240 ms, which is the delay that the ticket set out to remove. This is NOTES.md's open question. It takes as long at any time if the note's update is under the filter's lane.
2. **A keystroke waits for less urgent work that's tied to a third lane.** File to 100,000 rows under slow and to one cell under fast, and tie those two lanes. A keystroke under middle then appears only after all the rows, 250 ms later. NOTES.md asks for that where it gives tied lanes their highest priority, but its rule 4 has no such exception. Should rule 4 gain one?
3. **`apply` can be given a value that issue order never makes.** To an empty list, file "add an item" under slow, and "change the first item" under fast. `work` applies the second to the empty list, and an `apply` that indexes it stops the program. Skipping updates needs this, but README.md didn't warn of it. It now does.
4. **A cell or a lane from another scheduler can lose updates without warning.** Withdrawing another scheduler's first lane dropped what waited in this one's first lane. Settling its first cell settled this one's. The owner has accepted this rule.
5. **Withdrawing a tied lane also pays for keystrokes that were already shown.** File once to a cell under slow, and tie slow to middle. Then, 100,000 times, show a keystroke there under fast, withdraw middle, and file under middle, with the clock stopped. That takes 12 to 16 s, though only two updates wait in the tie, against 24 ms without the tie. README.md names only the cost of what waits. Each call is still under 1 ms, and slow's deadline would end it.
6. **Settling can be what overtakes a keystroke,** with the quadratic cost that README.md describes. While slow waits in cell b, file to b under fast, file to a and b under middle, settle a, and work. 10,000 rounds take 0.6 s, and 20,000 take 3 s.
7. **Thousands of lanes make settling slow.** README.md advises both a lane for each saved field, and few lanes. Settling 1,000 fields with a lane each takes 5 ms, and 30,000 take 6 s. Settling one cell with a million updates takes 0.2 s if they're interleaved in 30 lanes, and 8 s in 3,000.
8. **Some work can't be paused, or is done again.** The slice that shows a million cells took 48 ms. A tie threw away 999 paused updates of 1,000, in cells that the other lane doesn't touch. Replacing under slow and middle by turns, between a million keystrokes in one cell, kept all the keystrokes and replayed them at the end.

### What README.md called proved
Three sentences said too much, and the next commit corrects them.
- "A keystroke doesn't wait for less urgent work, unless that's overdue or tied to it" is false in case 2 above.
- "If the lane that it last paused is overdue, it's that one" holds only until the next slice. Pause slow, let `work` show a keystroke, and work at 6 s: a lane that was due at 2 s goes first. Without the keystroke, slow does. NOTES.md has this right.
- "A call that breaks those conditions panics" isn't claimed. In a copy where `withdraw` returned no cells for an unknown lane, every proof passed. tests/strangers.tests caught it.

## 2027-01-07, at 804d5a2
**One bug found.** This review looked where the one above didn't.

### Bug: a program with a claim of its own can't release if it uses the package
**Input.** In an empty folder, run `stet new . tool empty` and `stet add DIR local/deferred`, and delete any src/*.tests. Put README.md's example in src/main.stet, and add this function, which has nothing to do with the package. Then run `stet release`.

```stet
pub fn larger(a: Int, b: Int) -> Int {
  claim result >= a

  max(a, b)
}
```

**The right answer** is a released program that prints 3 and 12. SPEC.md asks for a package that other programs import, and README.md says that an importer can release a program. It warns only of `must not panic`. The example releases without this function, and the function releases without the example.

**What it did.** After about 20 s it built no release, and said:

```
deps/local.deferred/cell.stet:64: not proved: `Cell.show` couldn't be proved to preserve it. The search reached its limit …
  This is for `Cell.show<Int, Change>`.
release: FAILED: the claim at deps/local.deferred/cell.stet:64 isn't proved.
```

- The importer's `stet prove` fails too, with or without `--thorough`. Its `stet build` works, and that program prints 3 and 12.
- Every importer with a claim that was tried failed at that line. The claim was on `apply`, on the value's type or on an unrelated function. The values were Ints, floats, texts, maps, records, trees and frozen lists, and one scheduler was a plain `Scheduler<Int, Int>`.
- The starter from `stet new . tool` comes with a claim, so calling the example from it is enough to fail `stet prove`.
- The package's own `stet prove --thorough` passes, and so does the importer's `stet prove deps`. The release still fails after that, and after copying in the package's proofs/found/.
- With the same toolchain, this input releases against the package at d3713e2, and fails at b8ff1fc.

### What else was tried
All of it was run from programs that import the package, and gave the right answers.
- Releases with no claim, for values that are NaN, maps, frozen lists, trees, large arrays, ranged Ints, optional Bools and other schedulers. The updates included unique types, empty records and stored functions, and one `apply` had an argument bound.
- 20,000 random runs of 120 calls that logged each call of `apply`. No dropped update was applied, and no call applied an update twice. A call that made a version worked only in that version's cells. `settle` carried on from paused work in all 21,721 cells where that was checked.
- 2,000 such runs built as JavaScript and natively, which gave the same checksum of every step's values.
- Thirty tasks filing, working and settling on one shared scheduler, and copying a scheduler while its work was paused.
- A million rounds of replacing and withdrawing behind a million waiting updates, and a million of replacing in a tied lane between slices. Each took about 0.1 s.

### For the owner to decide
1. **A tie can put a newcomer ahead of overdue work, though neither lane could go ahead alone.** At 0 s, file to a under slow and twice to b under middle, and pause middle after one update. At 6 s, file to c under fast, and tie fast to middle. Work at 7 s shows b and c, and a still waits, though it was due at 5 s. Without the tie, or without the filing under fast, a goes first. NOTES.md's rules on tied and paused lanes ask for this, but rule 6 excuses only a tie "to one that can". Which should give way?
2. **A cell keeps the room of its longest queue after it's all shown.** For each of 1,000 Int cells in turn, file 10,000 updates and show them. Memory reaches 490 MB, though no more than 10,000 updates ever wait. The same filings in one cell stay within 13 MB. README.md's costs don't mention it.
