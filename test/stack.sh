#!/bin/sh
# A collection doesn't allocate, so all of its working memory is on the stack, the marker included.
# No claim can measure that, but the header of a library for C says how large its frames are.
set -eu

limit=4096

mkdir -p tmp
folder=$(mktemp -d tmp/stack_XXXXXX)
trap 'rm -r "$folder"' EXIT

cat > "$folder/probe.stet" <<END
import twofingers { Heap, Value }

pub type Probe { heap: Heap, roots: List<Value> }

export fn Probe.collect(edit self) { @heap.collect(edit @roots) }
END

stet build --lib c "$folder/probe.stet" -o "$folder/c"
bytes=$(sed -n 's/^#define probe_stet_own_stack //p' "$folder/c/probe.h")
echo "A collection's frames take $bytes bytes, and may take $limit."
[ "$bytes" -le "$limit" ]
