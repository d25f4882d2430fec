// A search box above a long list. A filter is queued for every row, and the keys that the user
// types after that appear first.
import deferred { Cell, Scheduler }

const row_count = 300_000

data Row { text: Text, is_visible: Bool = true }
type Change = append(Char) | filter(Text)

// Updates can be replayed, so all that one does is change the value that it's given.
fn apply(edit row: Row, change: Change) {
  match change {
    :append(letter) => row.text.push_char(letter)
    :filter(wanted) => row.is_visible = row.text.contains(wanted)
  }
}

fn draw(state: Scheduler<Row, Change>, search_box: Cell, rows: [Cell]) {
  visible = rows.count(row => state.get(row).is_visible)
  Console.print("[{state.get(search_box).text.pad_end(3)}] {visible.with_commas()} rows")
}

fn main() {
  var state = Scheduler<Row, Change>.new(apply)
  typing = state.add_lane(priority: 2, max_wait: 250ms)
  filtering = state.add_lane(priority: 1, max_wait: 5s)
  search_box = state.add_cell(Row { text: "" })
  rows = List.filled_by(row_count, number => state.add_cell(Row { text: "order {number}" }))
  draw(state, search_box, rows)

  for row in rows {
    state.file(row, filtering, :filter("777"), Clock.monotonic())
  }

  // This is the event loop. It takes any input, and then works for a slice of 2 ms.
  var keys = "tea".char_list().reversed()
  loop {
    now = Clock.monotonic()
    if keys.pop() is some(key) { state.file(search_box, typing, :append(key), now) }
    match state.work(now, () => Clock.monotonic() - now >= 2ms) {
      :idle => break
      :paused => {}
      :shown(_) => draw(state, search_box, rows)
    }
  }
}
