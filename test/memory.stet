// Measures the process, to see that returned pages and emptied lists are really freed. A claim can
// say that a list has no items left, but not that it has given up the room for them.

import random
import runtime
import tasks
import twofingers { Heap, Value, WordCount }

const cell_size = 4
const cells = 2_000_000
const cell_bytes = 8 * cell_size * cells

data TooMuchMemory { page_words: WordCount, pages: Size, bytes: Int }

fn bytes_in_use() -> Int {
  _ = tasks.sleep(50ms)  // The runtime's figure can be 10 ms old.
  runtime.read(:memory) else panic("a native build knows its memory")
}

fn check_memory(heap: Heap, start: Int, limit: Int) {
  bytes = bytes_in_use() - start
  if bytes > limit {
    fail TooMuchMemory { page_words: heap.page_words, pages: heap.page_count(), bytes }
  }
}

// One cell in a thousand survives. The limits leave room for the marks and the table of pages.
fn busy_spell(page_words: WordCount) {
  start = bytes_in_use()
  var heap = Heap(page_words), roots = List<Value>()
  for number in 0..cells {
    cell = heap.allocate(cell_size)
    if number % 1000 == 0 { roots.push(:link(cell)) }
  }

  check_memory(heap, start, cell_bytes + cell_bytes / 4)
  heap.collect(edit roots)
  check_memory(heap, start, cell_bytes / 8)
}

// Each size in turn takes 2,000 pages. Only one cell of each of the `kept` sizes survives.
fn spell_in_each_size(kept: [WordCount]) {
  start = bytes_in_use()
  var heap = Heap(page_words: 512)
  var roots = kept.map(size => Value.link(heap.allocate(size)))
  for size in 1..=512 {
    while heap.page_count() < 2000 { _ = heap.allocate(size) }
    heap.collect(edit roots)
  }

  if heap.page_count() != kept.size { panic("just the kept sizes have a page") }
  check_memory(heap, start, 999_999)
}

// Sizes come in a random order, and a cell of each outlives its spell by one collection. Apart from
// the latest size's list and page, the heap should stay as large as the first spell left it.
fn spells_in_drawn_sizes(seed: u32) {
  var heap = Heap(page_words: 64), roots = List<Value>(), rng = random.new(seed)
  while heap.page_count() < 2000 { _ = heap.allocate(64) }
  heap.collect(edit roots)

  start = bytes_in_use()
  for _ in 0..40 {
    size = 1 + rng.below(64)
    roots = [:link(heap.allocate(size))]
    while heap.page_count() < 2000 { _ = heap.allocate(size) }
    heap.collect(edit roots)
  }

  check_memory(heap, start, 24_000)  // Each list takes 16 KiB, so there's no room for a second.
}

fn main() {
  busy_spell(512)
  busy_spell(8192)
  spell_in_each_size([])
  spell_in_each_size([512])
  for seed in 0..5 { spells_in_drawn_sizes(u32(seed)) }
}
