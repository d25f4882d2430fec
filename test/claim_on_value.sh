#!/bin/sh
# Releases a program whose value's type has a claim. slow/importers.sh tries many more types.
exec sh test/importing/every_call.sh "1..9 -4..9 -4..12" <<'END'
type Value { low: Int, high: Int }
  claim @low <= @high

type Update = Int

fn apply(edit range: Value, number: Int) {
  range = Value { low: min(range.low, number), high: max(range.high, number) }
}

fn initial() -> Value { Value { low: 1, high: 1 } }
fn update(number: Size) -> Int { [-4, 9, 12][number] }
fn describe(range: Value) -> Text { "{range.low}..{range.high}" }
END
