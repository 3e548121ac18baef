#!/bin/sh
# Building linked cells has to stay as quick as it was at the commit below. Its speed depends on
# what the compiler inlines into the caller, which no claim or count of steps can see. So this
# builds users' programs with the package of then and of today, and counts their instructions.
set -eu

baseline=0e622ee
slack_percent=1
too_slow=

skip() {
  echo "$1" > "${SKIP_FILE:-/dev/stderr}"
  exit 0
}

fail() {
  echo "$1"
  exit 1
}

command -v valgrind > /dev/null || skip "it needs valgrind to count instructions"
git cat-file -e "$baseline" 2> /dev/null || skip "it needs the history back to $baseline"

folder=$(mktemp -d)
trap 'rm -rf "$folder"' EXIT
mkdir -p "$folder/baseline/twofingers" "$folder/today/twofingers"
git archive "$baseline" | tar -x -C "$folder/baseline/twofingers"
cp -r package.stet twofingers.stet collector heap memory "$folder/today/twofingers"
cd "$folder"

# Runs a command, and shows what it says only if it fails.
quietly() { "$@" > said 2>&1 || fail "$(cat said)"; }

for version in baseline today; do (
  cd $version
  quietly stet new app tool empty
  cd app
  quietly stet add ../twofingers local/twofingers
  echo '  may use Random' >> package.stet
) done

# Builds main.stet with version $1 of the package, and counts its instructions for $2 trees.
measure() (
  cd "$1/app"
  cp ../../main.stet src
  quietly stet build
  quietly valgrind --tool=callgrind --callgrind-out-file=counts --log-file=log tmp/main "$2"
  mv said ../printed
  sed -n 's/^summary: //p' counts > ../instructions
)

# Compares the two versions on main.stet, which is described by $1, for $2 trees.
compare() {
  measure baseline "$2"
  measure today "$2"
  cmp -s baseline/printed today/printed || fail "$1: the two versions print different answers"

  before=$(cat baseline/instructions)
  now=$(cat today/instructions)
  echo "$1: $now instructions, against $before"
  [ $((100 * now)) -le $(((100 + slack_percent) * before)) ] || too_slow="$too_slow
  $1"
}

cat > main.stet <<END
import local/twofingers { Heap, Value }

fn tree(edit heap: Heap, depth: Int) -> Value {
  cell = heap.allocate(2) catch _ { panic("no room") }
  if depth > 0 {
    left = tree(edit heap, depth - 1)
    right = tree(edit heap, depth - 1)
    heap.set(cell, 0, left)
    heap.set(cell, 1, right)
  }
  :link(cell)
}

fn main() {
  trees = if Env.args() is [a, ..] { a.to_int() else 1000 } else { 1000 }
  var heap = Heap(), roots = [Value.nil], freed = 0
  for _ in 0..trees {
    roots[0] = tree(edit heap, 10)
    if heap.page_count() >= 200 { freed += heap.collect(edit roots).freed }
  }
  Console.print("{freed} freed, {heap.page_count()} pages")
}
END

compare "trees of pairs" 1000
[ "$(cat today/printed)" = "2026530 freed, 20 pages" ] || fail "1,000 trees gave a wrong answer"
printed=$(today/app/tmp/main 20000)
[ "$printed" = "40935906 freed, 4 pages" ] || fail "20,000 trees gave a wrong answer"

# Prints the lines after $1 once for each of $1 children, with the child's number in place of #.
for_children() {
  last=$(($1 - 1))
  shift
  for child in $(seq 0 $last); do printf '%s\n' "$@" | sed "s/#/$child/g"; done
}

indent() { sed 's/^/  /'; }

# Prints the statements that make a cell with $1 children, in the order $2.
make_cell() {
  allocate="cell = heap.allocate($(($1 + 1)) + depth % 3)"
  build='child_# = tree(edit heap, depth - 1)'
  store='heap.set(cell, #, child_#)'
  case $2 in
    stores_last)
      printf '%s\n' "$allocate" 'if depth > 0 {'
      { for_children "$1" "$build"; for_children "$1" "$store"; } | indent
      echo '}' ;;
    stores_between)
      printf '%s\n' "$allocate" 'if depth > 0 {'
      for_children "$1" "$build" "$store" | indent
      echo '}' ;;
    cell_last)
      echo 'if depth == 0 { return :nil }'
      for_children "$1" "$build"
      echo "$allocate"
      for_children "$1" "$store" ;;
  esac
}

# Prints a program that builds and walks such trees. If $3 is "number", each cell holds one too.
builder() {
  depth=$(echo 500 9 6 | cut -d ' ' -f "$1")  # Each tree then has some hundreds of cells.
  cat <<END
import local/twofingers { Heap, Value }

fn tree(edit heap: Heap, depth: Int) -> Value {
$(make_cell "$1" "$2" | indent)
$([ "$3" != number ] || echo "  heap.set(cell, $1, :number(depth))")
  :link(cell)
}

fn walk(heap: Heap, value: Value) -> Int {
  :link(cell) = value else return 0
  1
$(for_children "$1" '+ walk(heap, heap.get(cell, #))' | indent | indent)
}

fn main() {
  trees = if Env.args() is [a] { a.to_int() else 0 } else { 0 }
  var heap = Heap(512), roots = [Value.nil], cells = 0
  for _ in 0..trees {
    roots[0] = tree(edit heap, $depth)
    cells += walk(heap, roots[0])
    if heap.page_count() >= 200 { heap.collect(edit roots) }
  }
  Console.print("{cells} cells")
}
END
}

for children in 1 2 3; do
  for order in stores_last stores_between cell_last; do
    for extra in nothing number; do
      builder $children $order $extra > main.stet
      compare "children $children, $order, extra $extra" 100
    done
  done
done

[ -z "$too_slow" ] || fail "These take over $slack_percent% more than they did:$too_slow"
