#!/bin/sh
# A copy of a heap would accept the original's links, so a program that makes one mustn't compile.
set -eu

mkdir -p tmp
folder=$(mktemp -d tmp/no_copies_XXXXXX)
trap 'rm -r "$folder"' EXIT

# Checks a program that gets a second heap from the expression $1, and then uses both.
compiles() {
  cat > "$folder/main.stet" <<END
import twofingers { Heap }

fn main() {
  heap = Heap()
  other = $1
  Console.print("{heap.page_count()} {other.page_count()}")
}
END
  stet check "$folder/main.stet" > "$folder/said" 2>&1
}

fail() {
  echo "$1"
  cat "$folder/said"
  exit 1
}

compiles 'Heap()' || fail "a program that makes two heaps should compile"
for other in 'copy heap' '(heap, 0).0' 'List.filled(2, heap)[0]'; do
  if compiles "$other"; then fail "a heap was copied by: $other"; fi
  grep -q 'be copied' "$folder/said" || fail "refused for some other reason: $other"
done
