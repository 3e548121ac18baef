// Counts the bytes in use, to see that a size with no cells keeps no room for listing its pages. A
// claim can say that a list is empty, but not that it has given up its room.

import random
import tasks
import twofingers { Heap, Value, WordCount }
import ./support/counting { bytes_in_use, counted_task }

const busy_pages = 2000
const list_bytes = 8 * busy_pages

data TooMuchMemory { bytes: Int, limit: Int }

fn check_memory(start: Int, limit: Int) {
  bytes = bytes_in_use() - start
  if bytes >= limit { fail TooMuchMemory { bytes, limit } }
}

fn busy_spell(edit heap: Heap, size: WordCount, edit roots: [Value]) {
  while heap.page_count() < busy_pages { _ = heap.allocate(size) }
  heap.collect(edit roots)
}

// Only one cell of each of the `kept` sizes survives.
fn spell_in_each_size(kept: [WordCount]) {
  start = bytes_in_use()
  var heap = Heap(page_words: 512)
  var roots = kept.map(size => Value.link(heap.allocate(size)))
  for size in 1..=512 { busy_spell(edit heap, size, edit roots) }

  check_memory(start, 1_000_000)
  if heap.page_count() != kept.size { panic("just the kept sizes have a page") }
}

// Sizes come in a random order, and a cell of each outlives its spell by one collection. Apart from
// the latest size's list and page, the heap should stay as large as the first spell left it.
fn spells_in_drawn_sizes(seed: u32) {
  var heap = Heap(page_words: 64), roots = List<Value>(), rng = random.new(seed)
  busy_spell(edit heap, 64, edit roots)

  start = bytes_in_use()
  for _ in 0..40 {
    size = 1 + rng.below(64)
    roots = [:link(heap.allocate(size))]
    busy_spell(edit heap, size, edit roots)
    check_memory(start, 2 * list_bytes)
  }
}

// The table of sizes takes 5 MiB here, until the heap is left empty.
fn cell_that_fills_largest_page() {
  start = bytes_in_use()
  var heap = Heap(page_words: 65_536), roots = List<Value>()
  _ = heap.allocate(65_536)
  heap.collect(edit roots)

  check_memory(start, 1_000_000)
  if heap.page_count() != 0 { panic("no page is left") }
}

// The heap takes a large cell's room and little more, and has it back once the cell is freed.
fn large_cells() {
  start = bytes_in_use()
  var heap = Heap(page_words: 64)
  var roots = [Value.link(heap.allocate(2))]
  _ = heap.allocate(1_000_000)
  _ = heap.allocate_bytes(8_000_000)
  check_memory(start, 16_100_000)

  heap.collect(edit roots)
  check_memory(start, 30_000)  // Small blocks are counted in batches of about 12 KB.
  if heap.page_count() != 1 { panic("just the small cell has a page") }
}

fn main() {
  tasks.isolated(limits: counted_task(), () => {
    for seed in 0..5 { spells_in_drawn_sizes(u32(seed)) }
    spell_in_each_size([])
    spell_in_each_size([512])
    cell_that_fills_largest_page()
    large_cells()
  })
}
