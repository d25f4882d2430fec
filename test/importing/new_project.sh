# For a script to source. It goes to an empty project that has the package, and removes it at exit.
package=$PWD
project=$(mktemp -d)
trap 'rm -rf "$project"' EXIT
cd "$project"

stet new . tool empty
stet add "$package" local/deferred
rm -f src/*.tests

# A call that's added to the package has to be added to the program too.
check_every_call_is_made() {
  for call in $(sed -n 's/^pub fn Scheduler\.\([a-z_]*\).*/\1/p' "$package/deferred.stet"); do
    grep -q "\.$call(" src/main.stet || { echo "the program never calls $call"; exit 1; }
  done
}
