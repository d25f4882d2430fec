// What the tests in this folder share: cells of whole numbers that start at 1.
import deferred { Cell, Lane }
import /test/support/app { App }

// Applying `:forbidden` fails the test, even if the result is never shown.
pub type Change = add(Int) | times(Int) | forbidden

fn apply(edit value: Int, change: Change) {
  match change {
    :add(n) => value += n
    :times(n) => value *= n
    :forbidden => panic("an update was applied that should have been dropped or left waiting")
  }
}

pub fn new_app() -> App<Int, Change> { App<Int, Change>.new(apply, initial: 1) }

// Files ×10 to 1,000 cells, and pauses after 600 of those have been applied.
pub fn pause_part_way(edit app: App<Int, Change>, lane: Lane) -> List<Cell> {
  cells = List.filled_by(1000, _ => app.add_cell())
  for cell in cells { app.file(cell, lane, :times(10)) }
  for _ in 0..600 { expect app.step() == :paused }
  cells
}
