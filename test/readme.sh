#!/bin/sh
# README.md's example of a test has to pass as shown, in a project that has added this package and
# granted it just Random. Without its fake it has to fail, or it wouldn't show the danger.
set -eu

package=$PWD
folder=$(mktemp -d)
trap 'rm -rf "$folder"' EXIT

fail() {
  echo "$1"
  cat "$folder/said"
  exit 1
}

mkdir "$folder/twofingers"
cp -r package.stet twofingers.stet collector memory "$folder/twofingers"
cd "$folder"
stet new app tool empty > said
cd app
stet add ../twofingers local/twofingers > ../said 2>&1
echo '  may use Random' >> package.stet

sed -n '/^```stet file=heap.tests$/,/^```$/p' "$package/README.md" | sed '1d;$d' > ../shown
grep -q '^test ".*" (' ../shown || fail "README.md should show a test that has parameters"

mkdir tests
cp ../shown tests/heap.tests
stet test --thorough > ../said 2>&1 || fail "README.md's test should pass as shown"

sed '/^import clock/d; s/with Random = FakeRandom.new() //' ../shown > tests/heap.tests
if stet test --thorough > ../said 2>&1; then fail "README.md's test should need its fake"; fi
grep -q 'Random.below gave' ../said || fail "without its fake, it failed for some other reason"
