#!/bin/sh
# A program with a claim proves much of the package again, for its own types and without the
# searches that are saved in proofs/. So a proof that only just passes here can fail there. This
# releases programs with many kinds of type and claim. Run it from the package's folder, whenever a
# proof changes.
set -eu

echo "Floats, which don't always equal themselves, and an unrelated claim"
sh test/importing/every_call.sh "3 4 10" <<'END'
type Value = F64
type Update = F64

pub fn larger(a: Int, b: Int) -> Int {
  claim result >= a

  max(a, b)
}

fn apply(edit value: F64, number: F64) { value = value * number + 1.0 }
fn initial() -> F64 { 1.0 }
fn update(number: Size) -> F64 { [0.5, 2.0, 2.25][number] }
fn describe(value: F64) -> Text { "{value}" }
END

echo "A map with a claim about all of its entries, and updates that own memory"
sh test/importing/every_call.sh "0 1 2" <<'END'
type Value { stock: Map<Text, Int> }
  claim every _, count in @stock { count > 0 }

type Update = stock(List<Text>) | sell(Text)

fn apply(edit shop: Value, change: Update) {
  match change {
    :stock(names) => for name in names { shop.stock[name] = 1 }
    :sell(name) => _ = shop.stock.swap_remove(name)
  }
}

fn initial() -> Value { Value { stock: Map() } }
fn update(number: Size) -> Update { if number == 1 { :sell("a") } else { :stock(["a", "b"]) } }
fn describe(shop: Value) -> Text { "{shop.stock.size}" }
END

echo "A tree with a recursive update function, and updates that can't be copied"
sh test/importing/every_call.sh "1 01 012" <<'END'
data Value { label: Text, children: List<Value> = [] }
unique type Update { number: Int }

fn apply(edit tree: Value, leaf: Update) {
  claim tree.children.size > 0

  if tree.children.is_empty() {
    tree.children.push(Value { label: "{leaf.number}" })
  } else {
    apply(edit tree.children[0], leaf)
  }
}

fn initial() -> Value { Value { label: "" } }
fn update(number: Size) -> Update { Update { number } }
fn describe(tree: Value) -> Text { tree.label + tree.children.map(describe).join("") }
END

echo "Optional values and updates, and an update function that may panic"
sh test/importing/every_call.sh "2 3 6" <<'END'
type Value = Int?
type Update = u8?

fn apply(edit total: Value, amount: Update) {
  claim total is not none

  total = (total else 0) + Int(amount else panic("there's no amount"))
}

fn initial() -> Value { none }
fn update(number: Size) -> Update { u8.of(number + 1) }
fn describe(total: Value) -> Text { "{total else 0}" }
END

echo "A frozen list, and claims on code that holds a scheduler and calls it"
sh test/importing/every_call.sh "1 2 3" <<'END'
type Value = Frozen<List<Int>>
type Update = (Int, Bool)

pub type App { state: Scheduler<Value, Update>, saves: Int }
  claim @saves >= 0

pub fn App.save(edit self, now: MonotonicTime) -> Bool {
  claim @saves == old @saves + 1

  // This one relies on the package's claims.
  claim result

  cell = @state.add_cell(initial())
  lane = @state.add_lane(priority: 1, max_wait: 1s)
  @state.file(cell, lane, update(0), now)
  _ = @state.work(now, () => true)
  _ = @state.settle(cell, now)
  @saves += 1
  @state.is_settled(cell)
}

fn apply(edit numbers: Value, pair: Update) { numbers.edit_value(list => list.push(pair.0)) }
fn initial() -> Value { Frozen.of(List<Int>()) }
fn update(number: Size) -> Update { (number, true) }
fn describe(numbers: Value) -> Text { "{numbers.size}" }
END

echo "Updates that hold a function, and a claim that working never panics or goes on forever"
sh test/importing/every_call.sh "2 12 123" <<'END'
type Value = Int
data Update { change: fn(Int) -> Int }

pub fn is_idle(edit state: Scheduler<Value, Update>, now: MonotonicTime) -> Bool {
  claim never panics
  claim terminates

  state.work(now, () => true) is :idle
}

fn with_digit(value: Int, digit: Int) -> Int { value *% 10 +% digit }
fn apply(edit value: Int, step: Update) { value = step.change(value) }
fn initial() -> Int { 0 }
fn update(number: Size) -> Update { Update { change: with_digit(_, number + 1) } }
fn describe(value: Int) -> Text { "{value}" }
END
