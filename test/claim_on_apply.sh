#!/bin/sh
# Releases a program whose update function has a claim. slow/importers.sh tries many more types.
exec sh test/importing/every_call.sh "y xy xyz" <<'END'
type Value = Text
type Update = Char

fn apply(edit text: Text, letter: Char) {
  claim text.size > old text.size

  text.push_char(letter)
}

fn initial() -> Text { "" }
fn update(number: Size) -> Char { "xyz".char_list()[number] }
fn describe(text: Text) -> Text { text }
END
