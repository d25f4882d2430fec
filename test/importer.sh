#!/bin/sh
# Releases README.md's example in a project of its own. The package's own proofs can pass while an
# importer's release fails, as it does if deferred.stet says `must not panic`.
set -eu

. test/importing/new_project.sh
sed -n '/^```stet$/,/^```$/p' "$package/README.md" | grep -v '^```' > src/main.stet
stet release
test "$(out/main)" = "$(printf '3\n12')"

# With any claim of its own, a program has to prove much of the package again.
cat >> src/main.stet <<'END'

pub fn larger(a: Int, b: Int) -> Int {
  claim result >= a

  max(a, b)
}
END

stet prove
stet release
test "$(out/main)" = "$(printf '3\n12')"
