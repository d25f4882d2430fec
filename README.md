# deferred
This Stet package lets an urgent change to your program's state appear ahead of earlier, slower ones, while the final state still honors the order in which they were issued. A keystroke can show at once, for example, even though a heavy filter was queued before it.

A *cell* holds one value, such as the text of a search box or one row of a list. You change it by filing an *update*, which waits until the package applies it. Each update is filed under a *lane*, which is a group of updates that appear together, such as "typing" or "filtering". A *version* is the state of all the cells that you can see at one time. The package builds the next one out of sight, in slices that you can interrupt, and *shows* it all at once when it's whole.

An urgent lane's version skips the updates that wait in other lanes. When their turn comes, the updates that overtook them are replayed on top, so every cell ends up as if its updates had been applied in the order that you issued them.

## An example
These commands make a program that has the package, where DIR is this folder.

```sh
stet new example tool empty
cd example
stet add DIR local/deferred
```

Put this in src/main.stet, and run it with `stet run`.

```stet
import local/deferred { Scheduler }

type Change = add(Int) | times(Int)

fn apply(edit value: Int, change: Change) {
  match change {
    :add(n) => value += n
    :times(n) => value *= n
  }
}

fn main() {
  var state = Scheduler<Int, Change>.new(apply)
  urgent = state.add_lane(priority: 2, max_wait: 250ms)
  slow = state.add_lane(priority: 1, max_wait: 5s)
  total = state.add_cell(1)

  state.file(total, slow, :times(10), Clock.monotonic())
  state.file(total, urgent, :add(2), Clock.monotonic())

  // Each slice ends when a version is shown, or after 5 ms.
  loop {
    now = Clock.monotonic()
    match state.work(now, () => Clock.monotonic() - now >= 5ms) {
      :idle => break
      :paused => {}  // Take input here.
      :shown(_) => Console.print("{state.get(total)}")
    }
  }
}
```

It prints 3 and then 12. The first version has only the urgent update, so it's 1 + 2. The second has both in issue order, so it's 1 × 10 + 2.

For a larger example, run `stet run demo/main.stet` in this folder. It types three keys into a search box above 300,000 rows. Each key appears at once and replaces the filter that's waiting, so only the last filter is shown.

## The calls
| Call | What it does |
|-|-|
| `Scheduler<Value, Update>.new(apply)` | Makes a scheduler. `apply` is a named function that says what an update does to a value. |
| `add_cell(initial)` | Adds a cell. For cells of several kinds, make Value a variant. |
| `add_lane(priority, max_wait)` | Adds a lane. A higher priority goes first. Once an update has waited for `max_wait`, its lane is *overdue*: it goes ahead of those that aren't, and can't be interrupted. |
| `file(cell, lane, update, now)` | Queues an update. |
| `work(now, should_pause)` | Does one slice, asking `should_pause` between updates. Returns `:idle`, `:paused` or `:shown(version)`, which lists the `lanes` shown and the `cells` to redraw. |
| `get(cell)` | Returns the value in the latest version. |
| `replace(cell, lane, update, now)` | Files the update, and drops those that were filed to that cell under that lane and still wait. The lane keeps its deadline and its turn. |
| `withdraw(lane)` | Drops every update that was filed under the lane and still waits, even if it's overdue, and returns the cells that lost one. Its ties stay, and so do the tied lanes' updates. |
| `tie(a, b)` | Makes two lanes appear in the same version. The tie ends when they're shown, and not before, even if nothing waits in them. |
| `settle(cell, now)` | Shows all that waits in the cell, in one version and without pausing. Returns that version, or none if the cell was settled already. Lanes appear whole, so it has the cell's lanes and those tied to them, in all of their cells. It also has any overdue lane that `work` would have taken before one of those. |
| `is_settled(cell)` | Says whether all of the cell's updates have been shown or dropped. |
| `is_waiting(lane)` | Says whether the lane, or one tied to it, has anything left to show. |

The package reads no clock and starts no tasks, so nothing happens until you call `work` or `settle`.

## Using it well
- **Write `apply` so that it can be replayed.** It may be called several times for one update, and without earlier updates that were skipped or dropped. So it has to cope with a change to an item that hasn't been added, for example.
- **Spread heavy work over many updates,** since a single update is never interrupted.
- **Use a few lanes, one for each kind of work, and reuse them.** Every slice and every settling looks at every lane. Settling shows lanes whole, so let the fields that you settle share a lane that has no heavy work.
- **Hold the large parts of a value in a `Frozen`,** since a version copies the value of each cell that it changes.
- **Use a cell or a lane only with the scheduler that returned it.** Another scheduler takes it for its own one with the same number, and panics if it has none. Neither a cell nor a lane can be removed.

## What it costs
Showing a keystroke applies just that update, however much is waiting in other lanes, as long as nothing has overtaken it. These times were measured, mostly by test/large.stet.

| Job | Time |
|-|-|
| Showing a million keystrokes | About 0.1 s |
| Replacing a million times in one cell, however much else waits there | About 0.1 s |
| Filing and settling a million times, beside 100,000 cells that go on waiting | About 0.1 s |
| Showing a finished version of a million cells | About 25 ms |
| Withdrawing from a million cells | About 0.1 s |
| Settling a cell whose two lanes wait in a million cells | About 0.15 s |

**What can't be paused.** Showing a finished version is one pass that applies no updates and isn't sliced. Withdrawing isn't sliced either. Settling takes as long as the lanes that it shows, and if a large lane is overdue, it waits for that too. One call of `settle` applies each update at most once, however many lanes it shows.

**What can be slow.**
- A lane that was overtaken in a cell replays all that's been shown there since the cell's oldest waiting update. If that keeps happening while a slow lane waits there, the total time is quadratic: 10,000 keystrokes that were each overtaken took 0.5 s, and 20,000 took 2 s. A shorter `max_wait` on the slow lane limits it.
- Many lanes are slow too. It took 3 s to finish 10,000 that all overtook each other in one cell.
- Withdrawing a tied lane looks through all that waits in the lanes that it's tied to. Tied or not, it takes no longer for keystrokes that came before the updates that it drops, or for those in a cell where it drops nothing.

**What's done again.** Paused work is kept, and both `work` and `settle` carry on from it. It starts over only in a cell that another lane works on meanwhile, in one that loses an update to `replace` or `withdraw`, and in one where it skipped an update that's now to appear with it, because you tied or settled.

**Memory.** A cell's memory goes by the updates that it still has to keep. It gives back its spare room once over half of them have gone, unless it had no more than 8. A dropped update is freed at once. Dropping lets go of the cell's shown updates only if none of them has overtaken an update that still waits. Otherwise they're all kept, and replayed when that update's lane is worked on.

## What's proved
These are the main guarantees, and the sections below give each call's in full.
- A cell always shows just the updates that have been shown, applied in issue order. When `work` is idle, that's every update that was filed and not dropped.
- An update that has been shown is in every later version, and a dropped one is in none.
- Unfinished work is never visible. Filing, replacing, withdrawing, tying and paused work change no cell's value.
- Overdue work goes first, and is never interrupted.
- If you do nothing but keep calling `work`, it becomes idle. That holds whatever `now` and `should_pause` say, even if the clock stops or goes back. `settle` always comes to an end too.
- `is_settled` and `is_waiting` give the answers that the table describes.
- No call panics, if it's given the scheduler's own cells and lanes, and fewer than 2^56 updates have been filed.

### Which lane goes next
An update has the priority that its lane was added with. It's overdue once it has waited for that lane's `max_wait`, and no sooner. A wait of less than zero counts as zero. Tied lanes take their turn together, by the highest priority, the earliest deadline and the oldest of their waiting updates. A replaced update's deadline and age count until its lane is shown or withdrawn.

The *paused lane* is the one that the latest call of `work` left unfinished. If that call showed a version, even of another lane, there's none.

- If nothing is overdue, `work` takes the lane with the highest priority. So a keystroke waits for less urgent work only if that's overdue, or tied to a lane that's at least as urgent as the keystroke.
- If anything is overdue, `work` takes the paused lane if that's overdue, and otherwise the one with the earliest deadline. The paused lane doesn't lose that turn through adding, filing, replacing or tying.
- Among equals, the lane with the oldest waiting update goes first.
- The very next slice shows a keystroke, whatever `should_pause` says, if its lane was empty and isn't tied, and all else that waits has a lower priority and isn't overdue.
- If an update is already overdue when you file to a lane that had nothing to show, the next slice doesn't go to that lane, whatever its priority and `max_wait`. That's if you call `work` next, and the clock doesn't go back.

### Working and tying
- A version from `work` adds all that waits in one lane and in those tied to it, in every cell, and nothing else. It lists just those lanes and cells, once each. The call leaves every other cell untouched, along with any paused work in it.
- If anything is overdue, `work` shows a version without asking `should_pause`. Otherwise it asks between every two updates. It pauses just when the answer is yes, applies nothing after that, and has got further with its lane by then.
- A tie lasts until its lanes are shown. It keeps the paused work in every cell, except one where that work skipped an update that's now to appear with it. Work that's kept gives the values that starting over would.

### Replacing and withdrawing
- `replace` drops just the waiting updates that were filed to that cell under that lane, and puts the new one last. Every lane then has the priority, deadline and age that `file` would have left it. So however often you replace an update, its lane is overdue once the first has waited for `max_wait`.
- `withdraw` drops just the waiting updates that were filed under that lane, and returns the cells that lost one, once each. If there are none, it changes nothing. Every lane is then ranked by what's left. The paused lane stays paused if something still waits in it or in one that's tied to it, and not otherwise.
- Neither call applies an update or changes a tie. A cell that neither loses nor gains an update keeps its paused work.

### Settling
- When `settle` returns, the cell is settled, and equals its updates in issue order, leaving out the dropped ones. It stays so through any calls but filing to it or replacing in it. No cell loses an update or gets a dropped one back.
- If the cell was settled already, `settle` applies nothing, changes nothing and returns none. Otherwise it returns a version.
- That version adds all that waits in the cell's lanes, in any overdue lane that `work` would have taken before one of them, and in the lanes tied to those. It adds nothing else, and lists just those lanes and their cells, once each. Those lanes are left with no tie, deadline or age.
- Every other lane keeps its ties, priority, deadline and age, and the paused lane stays paused unless it was shown. A cell that the version doesn't list is untouched, along with any paused work in it.
- If nothing is overdue, it shows only the cell's lanes and those tied to them. If it leaves overdue work waiting, all that it showed was overdue too.
- If you file to a lane that had nothing to show, and settle that cell next, the version also has all that was overdue when you filed. That's if the clock doesn't go back.

### Where the proofs stop
- They assume that `apply` and `should_pause` return without panicking, and that memory doesn't run out.
- They're checked for Int values and updates, and for the demo's types in the calls that it makes. They aren't all checked for your own types.
- If your program has any claim of its own, Stet proves part of the package again, for your types. That needs no step from you, and adds 10 to 20 s to the first proof or release, for each kind of scheduler. It's a search, so it can't be promised for every type, but it succeeds for all that were tried (see below).
- Code that calls the package can say `must only panic explicitly`, but not `must not panic`, since it can't prove where a cell or a lane came from. For the same reason, a function that passes on a cell or a lane that it was given can't `claim never panics`.
- `stet add` still reports calls of `panic`, unproved guards and loops that may not terminate, since it doesn't look at claims. The claims above rule those out, apart from the panic that refuses a bad call, and the guards stay in the code. Don't add `must not panic` to the package to quiet it, because importers' releases then fail.

## What's only tested
- **The costs.** Tests check that a cell lets go of the shown updates that it no longer needs, and how many updates `settle` applies. test/large.stet runs a million cells, keystrokes, replacements and settlings. test/memory.stet checks that memory is given back however a burst is shown or dropped, and test/withdrawing.stet times withdrawing behind many keystrokes.
- **Some of the keeping of paused work.** It's only tested that `work` and `settle` carry on from it after an interruption, and that `replace` keeps it in its own cell if it finds nothing to drop.
- **Another scheduler's cells and lanes.** It's only tested that every call panics if this scheduler doesn't have that number, and that one passes if it does.
- **That an importer can release a program.** test/importer.sh tries the example above, with and without an unrelated claim. test/strict_importer.sh makes every call under `must only panic explicitly`, and test/claim_on_apply.sh and test/claim_on_value.sh make every call in programs with claims. slow/importers.sh tries floats, maps, trees, optionals, frozen lists, updates that hold a function or can't be copied, and claims on code that calls the scheduler.

tests/model.tests also compares every step of generated runs with a plain model. Those runs add lanes and cells, replace and withdraw while work is paused or lanes are tied, use waits of zero and less, and move the clock both ways.

## The files
| Where | What's there |
|-|-|
| deferred.stet | The public types and calls, with their claims. Start here. |
| scheduler/ | The rest of that module. Each file has one subject's steps, the terms that its claims use, and its lemmas. |
| rank.stet | The order in which lanes take their turn. |
| cell.stet, cell/ | The state of one cell: its queue of updates and its working version. |
| stale.stet, skips.stet | Finding dropped updates in a queue and taking them out, and the hints that make that quick. |
| history.stet | A queue's entries, and what a cell's value should be, given its updates. |
| proved.stet | The laws, which are the claims about several calls. |
| cell.tests, deferred.tests | Tests that can see their module's private parts. |
| tests/ | Tests that use the package as a caller does, and the model. |
| test/ | Scripts that build a program, to check its time, its memory or its release. They share test/support/app.stet with the tests. |
| slow/ | A script that takes a few minutes, so `stet test` never runs it. |

`stet test` runs the .tests files, and with `--scripts` it runs test/ too. A change has to pass `stet prove --thorough` and `stet test --thorough --scripts`. If you change or prune a proof, also run `sh slow/importers.sh`. NOTES.md has the rules that must always hold.
