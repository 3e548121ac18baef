#!/bin/sh
# README.md's examples have to work as shown, in a project that has added this package and granted
# it just Random.
set -eu

package=$PWD
folder=$(mktemp -d)
trap 'rm -rf "$folder"' EXIT

fail() {
  echo "$1"
  cat "$folder/said"
  exit 1
}

# Prints the block of README.md whose opening fence is labeled $1.
block() { sed -n '/^```'"$1"'$/,/^```$/p' "$package/README.md" | sed '1d;$d'; }

mkdir "$folder/twofingers"
cp -r package.stet twofingers.stet collector heap memory "$folder/twofingers"
cd "$folder"
stet new app tool empty > said
cd app
stet add ../twofingers local/twofingers > ../said 2>&1
echo '  may use Random' >> package.stet

block 'stet file=main.stet' > src/main.stet
block text > ../expected
stet run src/main.stet > ../printed 2> ../said || fail "README.md's program should run as shown"
diff ../expected ../printed > ../said || fail "README.md should show what its program prints"

block 'stet file=heap.tests' > ../shown
grep -q '^test ".*" (' ../shown || fail "README.md should show a test that has parameters"

mkdir tests
cp ../shown tests/heap.tests
stet test --thorough > ../said 2>&1 || fail "README.md's test should pass as shown"

# Without its fake the test has to fail, or it wouldn't show the danger.
sed '/^import clock/d; s/with Random = FakeRandom.new() //' ../shown > tests/heap.tests
if stet test --thorough > ../said 2>&1; then fail "README.md's test should need its fake"; fi
grep -q 'Random.below gave' ../said || fail "without its fake, it failed for some other reason"
