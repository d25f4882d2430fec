# Notes

## Open questions about the spec
- **Who decides that lanes must appear at once?** Here the caller does, by `tie`. Lanes aren't tied just because they update the same cell, since a keystroke would then wait for the filter.
- **How long does a tie last?** Here it ends when the tied lanes are shown, so that one tie doesn't slow a lane down for good. Lanes that must always appear together should be one lane.
- **Does overdue work go ahead of a keystroke?** Here it does, since otherwise steady typing could hold it back forever.
- **Should a cell or a lane from another scheduler always be refused?** Here it's refused only if this scheduler has none with its number. Otherwise the call silently reads or updates the one that has. Refusing them all would need an id for each scheduler, either from the caller or from `Random`, which importers would have to grant.
- **Must a keystroke show at once even after a more urgent or overdue update overtook it in its cell?** Here it first replays all that's been shown of the cell's queue, which goes back to its oldest waiting update. Saving a value for each waiting lane would avoid most of that, at the cost of more copies.

## Rules that must always hold
1. When all lanes finish, every cell equals its updates applied in the order that I issued them.
2. An update that I've been shown is in every later version.
3. I never see interrupted work. A lane's waiting updates appear all at once, in all of their cells.
4. My keystroke doesn't wait for less urgent work, unless that's overdue or I tied them together.
5. Lanes that I tied appear in the same version.
6. Overdue work goes first, and is never interrupted. A lane that only gets something to show later can't go ahead of it, unless I tie that lane to one that can.
7. If I stop filing and keep calling `work`, all lanes finish.

## Other rules
- An update that's filed to a lane whose work is paused joins that work, and appears with it.
- Of two lanes with the same priority, the one with the oldest waiting update goes first.
- Tied lanes have the highest priority among those of them that have an update waiting.
- A tie between lanes that have nothing waiting lasts until one of them has had an update shown.
- A lane is overdue from the moment that any of its updates has waited for `max_wait`. A wait of less than zero counts as zero. Tied lanes are overdue if any of them is.
- Among overdue lanes, the one that the last slice paused goes first, and then the earliest deadline, whatever their priorities.
- Only the `now` that `work` is given says what's overdue. A deadline that passes during a slice takes effect in the next one.
