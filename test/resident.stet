// Measures the process, to see that the operating system gets back the default pages that a
// collection returns. The allocator holds on to small ones, if others are kept here and there.

import random
import runtime
import tasks
import twofingers { Heap, Value }

const cell_size = 4

data StillResident { filled: Int, bytes: Int }

fn resident_bytes() -> Int {
  _ = tasks.sleep(50ms)  // The runtime's figure can be 10 ms old.
  runtime.read(:resident) else panic("a native build knows its memory")
}

// One cell in eight survives. The limit leaves room for those, their roots and the table of pages.
fn busy_spell(filled: Int) {
  start = resident_bytes()
  var heap = Heap(), roots = List<Value>(), rng = random.new(1)
  for _ in 0..filled / (8 * cell_size) {
    cell = heap.allocate(cell_size)
    if rng.below(8) == 0 { roots.push(:link(cell)) }
  }

  heap.collect(edit roots)
  deadline = Clock.monotonic() + 20s
  loop {
    bytes = resident_bytes() - start
    if bytes <= filled / 2 { break }
    if Clock.monotonic() > deadline { fail StillResident { filled, bytes } }
  }

  heap.collect(edit roots)  // This keeps the heap from being dropped before it's measured.
}

fn main() { busy_spell(4_000_000) }
