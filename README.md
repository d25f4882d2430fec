# deferred
Lets urgent state updates appear ahead of earlier, slower ones across many cells, while the final state still honors the order in which they were issued.

You file updates to cells under lanes. Each call of `work` picks a lane, and builds a slice of a new version, which becomes visible all at once when it's whole. Updates that were skipped are kept, and those that overtook them are replayed on top.

## Using it
Add the package with `stet add DIR local/deferred`, where DIR is this folder.

```stet
import local/deferred { Scheduler }

type Change = add(Int) | times(Int)

fn apply(edit value: Int, change: Change) {
  match change {
    :add(n) => value += n
    :times(n) => value *= n
  }
}

fn main() {
  var state = Scheduler<Int, Change>.new(apply)
  urgent = state.add_lane(priority: 2, max_wait: 250ms)
  slow = state.add_lane(priority: 1, max_wait: 5s)
  total = state.add_cell(1)

  state.file(total, slow, :times(10), Clock.monotonic())
  state.file(total, urgent, :add(2), Clock.monotonic())

  // This prints 3, which is 1 + 2, and then 12, which is 1 * 10 + 2.
  loop {
    now = Clock.monotonic()
    match state.work(now, () => Clock.monotonic() - now >= 5ms) {
      :idle => break
      :paused => {}  // Take input here.
      :shown(_) => Console.print("{state.get(total)}")
    }
  }
}
```

demo/main.stet types into a search box while a filter waits on 300,000 rows.

| Call | What it does |
|-|-|
| `Scheduler<Value, Update>.new(apply)` | Makes a scheduler. `apply` is a named function, and may be called several times for one update. |
| `add_cell(initial)` | Adds a cell. For cells of several kinds, make Value a variant. |
| `add_lane(priority, max_wait)` | Adds a lane. A higher priority goes first. Once an update has waited for `max_wait`, its lane is overdue: it goes ahead of those that aren't, and can't be interrupted. |
| `file(cell, lane, update, now)` | Queues an update. |
| `tie(a, b)` | Makes two lanes appear in the same version. The tie ends when they're shown. |
| `work(now, should_pause)` | Does one slice, asking `should_pause` between updates. Returns `:idle`, `:paused` or `:shown(version)`, which lists the `lanes` shown and the `cells` to redraw. |
| `get(cell)` | Returns the value in the latest version. |
| `is_settled(cell)` | Says whether all of the cell's updates have been shown. |
| `is_waiting(lane)` | Says whether the lane, or one tied to it, has anything left to show. |

The package reads no clock and starts no tasks. Use a Cell or a Lane only with the scheduler that returned it: with another, it panics or means a different one. Neither can be removed.

## What it costs
- Showing a keystroke applies just that update, however much is waiting in other lanes, as long as nothing has overtaken it. A million of them took about 0.1 s.
- A single update is never interrupted, so spread heavy work over many.
- A version copies the value of each cell that it changes. Hold the large parts of a value in a `Frozen`.
- Showing a finished version is one pass that applies no updates and isn't sliced. It took about 25 ms for a million cells.
- Each slice looks at every lane, and a lane that was overtaken in a cell replays that cell's queue, so reuse a few lanes. 10,000 that all overtook each other in one cell took 3 s.

## What's proved
- A cell always shows just the updates that have been shown, applied in issue order. When `work` is idle, that's every update that was filed.
- An update that has been shown is in every later version.
- Filing, tying and paused work change nothing that's visible.
- A version adds all that waits in one lane and in those tied to it, in every cell, and nothing else. It lists those lanes, and leaves out none of those cells. A tie lasts until then.
- Once an update has waited for `max_wait`, `work` doesn't pause: it shows an overdue lane. If the lane that it last paused is overdue, it's that one.
- If nothing is overdue, `work` takes a lane whose recorded priority is the highest.

The proofs are about calls that return, and are checked for the value types, update types and `should_pause` closures in the demo and in test/large.stet. The terms that they use are in history.stet and terms.stet.

## What's only tested
tests/model.tests compares every step of generated runs with a plain model. It's what checks that work always finishes and never panics, that the right priority is recorded for a lane, that no lane becomes overdue early, the order among overdue or equal lanes, `is_waiting`, and that a version lists no extra cells. That a draft is complete before it's shown is also checked at run time. test/large.stet runs a million cells and a million keystrokes.
