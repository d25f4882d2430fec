# Notes

## Open questions about the spec
None.

## Rules that must always hold
1. When all lanes finish, every cell equals its updates applied in the order that I issued them, leaving out those that I replaced or withdrew.
2. An update that I've been shown is in every later version, whatever I replace or withdraw.
3. I never see interrupted work. A lane's waiting updates appear all at once, in all of their cells.
4. My keystroke doesn't wait for less urgent work, unless that's overdue, it's tied to a lane at least as urgent as my keystroke, or I settle a cell that needs it.
5. Lanes that I tied appear in the same version.
6. Overdue work goes first, and is never interrupted. A lane that only gets something to show later can't go ahead of it, unless I tie that lane to one that can, or to the paused lane. A tie to the paused lane can put it ahead for that one version only.
7. If I stop filing and keep calling `work`, all lanes finish.
8. An update that I replaced or withdrew is in no version, ever, and is never applied again. No other update is lost. Both hold when I settle a cell, too.
9. However often I replace an update, its lane is overdue no later than if I had only filed.
10. Once I've settled a cell, it equals its updates in issue order, and stays so until I file to it or replace in it.
11. A tie keeps both lanes' paused work, except in a cell where that work skipped an update that's now to appear with it. Work that's kept gives just the values that starting over would.
12. Having claims of my own doesn't stop me from releasing a program that uses the package.

## Other rules
- Lanes aren't tied just because they update the same cell.
- An update that's filed to a lane whose work is paused joins that work, and appears with it.
- Only the `now` that `work` or `settle` is given says what's overdue. A deadline that passes during a slice takes effect in the next one.
- Neither memory nor the time of later calls grows with how many updates were dropped.
