// A search box above a long list. Each key replaces the filter that's queued for every row, so the
// keys appear first, and then only the last filter is applied.
import deferred { Cell, Scheduler }

const row_count = 300_000

data Row { text: Text, is_visible: Bool = true }
type Change = append(Char) | filter(Text)

// Updates can be replayed, so all that one does is change the value that it's given.
fn apply(edit row: Row, change: Change) {
  match change {
    :append(letter) => row.text.push_char(letter)
    :filter(wanted) => row.is_visible = row.text.contains(wanted)
  }
}

fn draw(state: Scheduler<Row, Change>, search_box: Cell, rows: [Cell]) {
  visible = rows.count(row => state.get(row).is_visible)
  Console.print("[{state.get(search_box).text.pad_end(3)}] {visible.with_commas()} rows")
}

fn main() {
  var state = Scheduler<Row, Change>.new(apply)
  typing = state.add_lane(priority: 2, max_wait: 250ms)
  filtering = state.add_lane(priority: 1, max_wait: 5s)
  search_box = state.add_cell(Row { text: "" })
  rows = List.filled_by(row_count, number => state.add_cell(Row { text: "order {number}" }))
  draw(state, search_box, rows)

  // This is the event loop. It takes any input, and then works for a slice of 2 ms.
  var keys = "777".char_list().reversed(), typed = ""
  loop {
    now = Clock.monotonic()
    if keys.pop() is some(key) {
      typed.push_char(key)
      for row in rows { state.replace(row, filtering, :filter(typed), now) }
      state.file(search_box, typing, :append(key), now)
    }

    start = Clock.monotonic()
    match state.work(start, () => Clock.monotonic() - start >= 2ms) {
      :idle => break
      :paused => {}
      :shown(_) => draw(state, search_box, rows)
    }
  }
}
