# Notes

## Open questions about the spec
None.

## Rules that must always hold
1. When all lanes finish, every cell equals its updates applied in the order that I issued them, leaving out those that I replaced or withdrew.
2. An update that I've been shown is in every later version. Replacing or withdrawing never takes one back.
3. I never see interrupted work. A lane's waiting updates appear all at once, in all of their cells.
4. My keystroke doesn't wait for less urgent work, unless that's overdue, it's tied to a lane at least as urgent as my keystroke, or I settle a cell that needs it.
5. Lanes that I tied appear in the same version.
6. Overdue work goes first, and is never interrupted. A lane that only gets something to show later can't go ahead of it, unless I tie that lane to one that can, or to the paused lane. A tie to the paused lane can put it ahead for that one version only.
7. If I stop filing and keep calling `work`, all lanes finish.
8. An update that I replaced or withdrew is in no version, ever, and is never applied again.
9. However often I replace an update, its lane is overdue no later than if I had only filed.
10. Once I've settled a cell, it equals its updates in issue order, and stays so until I file to it or replace in it.
11. Settling loses no update, and brings back none that I dropped.
12. Having claims of my own doesn't stop me from releasing a program that uses the package.
13. Paused work that's kept through a tie gives just the values that starting over would.

## Other rules
- The caller makes ties. Lanes aren't tied just because they update the same cell.
- A tie ends when a version shows its lanes, and not before, even if they have nothing waiting or it's all withdrawn.
- A tie keeps both lanes' paused work, except in a cell where that work skipped an update that's now to appear with it.
- Overdue work goes ahead of a keystroke.
- A cell or a lane from another scheduler is refused only if this one has none with its number. Otherwise it means the one that has.
- A keystroke that was overtaken in its cell may replay that cell's queue before it's shown.
- An update that's filed to a lane whose work is paused joins that work, and appears with it.
- Of two lanes with the same priority, the one with the oldest waiting update goes first.
- Tied lanes have the highest priority among those of them that have an update waiting.
- A lane is overdue from the moment that any of its updates has waited for `max_wait`. A wait of less than zero counts as zero. Tied lanes are overdue if any of them is.
- Among overdue lanes, the one that the last slice paused goes first, and then the earliest deadline, whatever their priorities.
- Only the `now` that `work` or `settle` is given says what's overdue. A deadline that passes during a slice takes effect in the next one.
- Replacing and withdrawing drop only updates that were filed under the lane that's named, even if it's tied. Neither applies an update, makes a version or changes a cell's value.
- A replacement is the latest in issue order. Its lane keeps the deadline and the age of what it replaced until that lane is shown or withdrawn, even if a lane that's tied to it is withdrawn first.
- Withdrawing drops even overdue updates, and their priority, deadline and age go with them. A later filing starts a fresh wait.
- After a withdrawal, paused work is still the work last paused only if something waits in its lane, or in one that's tied to it by then.
- Replacing and withdrawing keep paused work in every cell that neither loses nor gains an update. In a cell that loses one, any lane's paused work starts over.
- Neither memory nor the time of later calls grows with how many updates were dropped.
- Tied or not, withdrawing takes no longer for keystrokes that were filed and shown before the updates that it drops, or for those in a cell where it drops nothing.
- A cell's memory goes by the updates that it still has to keep, and not by its busiest moment.
- Settling shows each lane that waits in the cell, and those tied to it, in all of their cells (rules 3 and 5). Other lanes that wait in those other cells go on waiting.
- It also shows each overdue lane that `work` would have taken before one of the cell's lanes (rule 6). That's all of them, unless the cell's lanes are all overdue too. If the cell is settled already, it shows nothing, whatever is overdue.
- Settling leaves no new tie. If it doesn't show the paused lane, that's still the work last paused.
- Settling carries on from the paused work of the lanes that it shows, except in a cell where that work skipped an update that's now to be shown.
