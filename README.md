# deferred
Lets urgent state updates appear ahead of earlier, slower ones across many cells, while the final state still honors the order in which they were issued.

You file updates to cells under lanes. Each call of `work` picks a lane, and builds a slice of a new version, which becomes visible all at once when it's whole. Updates that were skipped are kept, and those that overtook them are replayed on top. Work that has gone stale can be replaced or withdrawn while it still waits, and a cell whose final value you need at once can be settled.

## Using it
Add the package with `stet add DIR local/deferred`, where DIR is this folder.

```stet
import local/deferred { Scheduler }

type Change = add(Int) | times(Int)

fn apply(edit value: Int, change: Change) {
  match change {
    :add(n) => value += n
    :times(n) => value *= n
  }
}

fn main() {
  var state = Scheduler<Int, Change>.new(apply)
  urgent = state.add_lane(priority: 2, max_wait: 250ms)
  slow = state.add_lane(priority: 1, max_wait: 5s)
  total = state.add_cell(1)

  state.file(total, slow, :times(10), Clock.monotonic())
  state.file(total, urgent, :add(2), Clock.monotonic())

  // This prints 3, which is 1 + 2, and then 12, which is 1 * 10 + 2.
  loop {
    now = Clock.monotonic()
    match state.work(now, () => Clock.monotonic() - now >= 5ms) {
      :idle => break
      :paused => {}  // Take input here.
      :shown(_) => Console.print("{state.get(total)}")
    }
  }
}
```

demo/main.stet types into a search box, and each key replaces the filter that waits on 300,000 rows.

| Call | What it does |
|-|-|
| `Scheduler<Value, Update>.new(apply)` | Makes a scheduler. `apply` is a named function, and may be called several times for one update. |
| `add_cell(initial)` | Adds a cell. For cells of several kinds, make Value a variant. |
| `add_lane(priority, max_wait)` | Adds a lane. A higher priority goes first. Once an update has waited for `max_wait`, its lane is overdue: it goes ahead of those that aren't, and can't be interrupted. |
| `file(cell, lane, update, now)` | Queues an update. |
| `replace(cell, lane, update, now)` | Files the update, and drops those that were filed to that cell under that lane and still wait. The lane keeps its deadline and its turn. |
| `withdraw(lane)` | Drops every update that was filed under the lane and still waits, even if it's overdue, and returns the cells that lost one. Its ties stay, and so do the tied lanes' updates. |
| `tie(a, b)` | Makes two lanes appear in the same version. The tie ends when they're shown. |
| `work(now, should_pause)` | Does one slice, asking `should_pause` between updates. Returns `:idle`, `:paused` or `:shown(version)`, which lists the `lanes` shown and the `cells` to redraw. |
| `settle(cell, now)` | Shows all that waits in the cell, in one version and without pausing. Returns that version, or none if the cell was settled already. Lanes appear whole, so it has the cell's lanes and those tied to them, in all of their cells. It also has any overdue lane that `work` would have taken before one of those. |
| `get(cell)` | Returns the value in the latest version. |
| `is_settled(cell)` | Says whether all of the cell's updates have been shown or dropped. |
| `is_waiting(lane)` | Says whether the lane, or one tied to it, has anything left to show. |

The package reads no clock and starts no tasks. Use a Cell or a Lane only with the scheduler that returned it: with another, it panics or means a different one. Neither can be removed.

## What it costs
- Showing a keystroke applies just that update, however much is waiting in other lanes, as long as nothing has overtaken it. A million of them took about 0.1 s.
- A single update is never interrupted, so spread heavy work over many.
- A version copies the value of each cell that it changes. Hold the large parts of a value in a `Frozen`.
- Showing a finished version is one pass that applies no updates and isn't sliced. It took about 25 ms for a million cells.
- Paused work is kept, except in the cells that another lane works on meanwhile, those that lose an update to `replace` or `withdraw`, and those where it skipped an update that you then tie to it.
- A lane that was overtaken in a cell replays all that's been shown of the cell's queue, which goes back to its oldest waiting update. If that keeps happening while a slow lane waits there, the total time is quadratic: 10,000 keystrokes that were each overtaken took 0.5 s, and 20,000 took 2 s. A shorter `max_wait` on the slow lane limits it.
- A dropped update is freed at once. Replacing a million times in one cell took about 0.1 s, however much else waited there. Withdrawing from a million cells took about 0.1 s, and isn't sliced.
- Withdrawing a tied lane looks through all that waits in the lanes that it's tied to. Tied or not, it takes no longer for keystrokes that came before the updates that it drops, or for those in a cell where it drops nothing.
- A cell's memory goes by the updates that it still has to keep. It gives back its spare room once over half of them have gone, unless it had no more than 8.
- Dropping lets go of a cell's shown updates only if none of them has overtaken an update that still waits. Otherwise they're all kept, and replayed when that update's lane is worked on.
- Settling takes as long as the lanes that it shows, so give a field that's saved a lane of its own. If a large lane is overdue, settling waits for that too. Filing and settling a million times, beside 100,000 cells that went on waiting, took about 0.1 s. Settling a cell whose two lanes waited in a million cells took about 0.15 s.
- One call of `settle` applies each update at most once, however many lanes it shows. It carries on from its lanes' paused work, except in a cell where that skipped an update that's now to be shown.
- Each slice or settling looks at every lane, so reuse a few. 10,000 that all overtook each other in one cell took 3 s.

## What's proved
Tied lanes take their turn together, by the highest priority, the earliest deadline and the oldest of their waiting updates. The *paused lane* is the one that the latest call of `work` left unfinished. If that call showed a version, even of another lane, there's none.

What you see:
- A cell always shows just the updates that have been shown, applied in issue order. When `work` is idle, that's every update that was filed and not dropped.
- An update that has been shown is in every later version.
- Filing, replacing, withdrawing, tying and paused work change no cell's value.
- A version from `work` adds all that waits in one lane and in those tied to it, in every cell, and nothing else. It lists just those lanes and cells, once each. A tie lasts until then.
- A tie keeps the paused work in every cell, except one where that work skipped an update that's now to appear with it. Work that's kept gives the values that starting over would.
- `is_settled` and `is_waiting` give the answers that the table describes.

What's dropped:
- `replace` drops just the waiting updates that were filed to that cell under that lane, and puts the new one last. `withdraw` drops just those that were filed under that lane, and returns the cells that lost one, once each. If there are none, it changes nothing.
- A dropped update is in no later version, and nothing that has been shown is dropped.
- Neither call applies an update or changes a tie. A cell that neither loses nor gains an update keeps its paused work.
- After `replace`, every lane has the priority, deadline and age that `file` would have left it. So however often you replace an update, its lane is overdue once the first has waited for `max_wait`.
- After `withdraw`, every lane is ranked by what's left. The paused lane stays paused if something still waits in it or in one that's tied to it, and not otherwise.

What goes next, where a replaced update's deadline and age count until its lane is shown or withdrawn:
- An update has the priority that its lane was added with. It's overdue once it has waited for that lane's `max_wait`, and no sooner. A wait of less than zero counts as zero.
- If nothing is overdue, `work` takes a lane that has an update with the highest priority, or is tied to one that does. So a keystroke waits for less urgent work only if that's overdue, or tied to a lane that's at least as urgent as the keystroke.
- The very next slice shows a keystroke, whatever `should_pause` says, if its lane was empty and isn't tied, and all else that waits has a lower priority and isn't overdue.
- If anything is overdue, `work` shows an overdue lane without asking `should_pause`. It takes the paused lane if that's overdue, and otherwise one with the earliest deadline. The paused lane doesn't lose that turn through adding, filing, replacing or tying.
- If an update is already overdue when you file to a lane that had nothing to show, the next slice doesn't go to that lane, whatever its priority and `max_wait`. That's if you call `work` next, and the clock doesn't go back.
- Among equals, the lane with the oldest waiting update goes first.

What settling does:
- When `settle` returns, the cell is settled, and equals its updates in issue order, leaving out the dropped ones. It stays so through any calls but filing to it or replacing in it.
- No cell loses an update or gets a dropped one back.
- If the cell was settled already, it applies nothing, changes nothing and returns none. Otherwise it returns a version.
- That version adds all that waits in the cell's lanes, in any overdue lane that `work` would have taken before one of them, and in the lanes tied to those. It adds nothing else, and lists just those lanes and their cells, once each. Those lanes are left with no tie, deadline or age.
- If nothing is overdue, it shows only the cell's lanes and those tied to them. If it leaves overdue work waiting, all that it showed was overdue too.
- If you file to a lane that had nothing to show, and settle that cell next, the version also has all that was overdue when you filed. That's if the clock doesn't go back.
- Every other lane keeps its ties, priority, deadline and age, and the paused lane stays paused unless it was shown. A cell that the version doesn't list is untouched, along with any paused work in it.

That it gets done:
- If nothing is overdue, `work` asks `should_pause` between every two updates. It pauses just when the answer is yes, applies nothing after that, and has got further with its lane by then.
- If you do nothing but keep calling `work`, it becomes idle, with every cell equal to its updates in issue order, leaving out the dropped ones. That holds whatever `now` and `should_pause` say, even if the clock stops or goes back.
- `settle` always comes to an end.
- No call panics, if it's given the scheduler's own cells and lanes, and fewer than 2^56 updates have been filed.

### Where the proofs stop
- They assume that `apply` and `should_pause` return without panicking, and that memory doesn't run out. An update may be applied without earlier ones that were skipped or dropped, so `apply` has to cope with that, such as a change to an item that hasn't been added.
- They're checked for Int values and updates, and for the demo's types in the calls that it makes. They aren't all checked for your own types.
- If your program has any claim of its own, Stet proves part of the package again, for your types. That needs no step from you, and adds 10 to 20 s to the first proof or release, for each kind of scheduler. It's a search, so it can't be promised for every type, but it succeeds for all that were tried (see below).
- `stet add` still reports calls of `panic`, unproved guards and loops that may not terminate, since it doesn't look at claims. The claims above rule those out, apart from the panic that refuses a bad call, and the guards stay in the code. Don't add `must not panic` to quiet it: importers' releases then fail.
- Code that calls the package can say `must only panic explicitly`, but not `must not panic`, since it can't prove where a cell or a lane came from. For the same reason, a function that passes on a cell or a lane that it was given can't `claim never panics`.

The claims are in deferred.stet, and those about several calls are in proved.stet. The terms that they use are in cell.stet, history.stet, origins.stet, rank.stet, settling.stet and terms.stet.

## What's only tested
- What it costs: that a cell lets go of the shown updates that it no longer needs, and that paused work is kept when a keystroke interrupts it. test/large.stet runs a million cells, a million keystrokes, a million replacements and a million settlings. test/memory.stet checks that memory is given back however a burst is shown or dropped, and test/withdrawing.stet times withdrawing behind many keystrokes.
- That every call panics if it's given a cell or a lane whose number this scheduler doesn't have. One from another scheduler passes if the number is in use here.
- That `replace` keeps the paused work in its own cell if it finds nothing to drop.
- How many updates `settle` applies, and that it carries on from its lanes' paused work.
- That an importer can release a program, which test/importer.sh tries with the example above, with and without an unrelated claim. test/strict_importer.sh makes every call under `must only panic explicitly`, and test/claim_on_apply.sh and test/claim_on_value.sh do so with claims.
- That the same goes for other types. slow/importers.sh tries floats, maps, trees, optionals, frozen lists, updates that hold a function or can't be copied, and claims on code that calls the scheduler. It takes a few minutes and isn't part of `stet test --scripts`, so run it after you change or prune a proof.

tests/model.tests also compares every step of generated runs with a plain model. Those runs add lanes and cells, replace and withdraw while work is paused or lanes are tied, use waits of zero and less, and move the clock both ways.
