// Measures the process, to see that returned pages are really freed. A claim can say that a page
// has no words left, but not that it has given up the room for them.

import runtime
import tasks
import twofingers { Heap, Value, WordCount }

const cell_size = 4
const cells = 2_000_000
const cell_bytes = 8 * cell_size * cells

data TooMuchMemory { page_words: WordCount, pages: Size, bytes: Int }

fn bytes_in_use() -> Int {
  _ = tasks.sleep(50ms)  // The runtime's figure can be 10 ms old.
  runtime.read(:memory) else panic("a native build knows its memory")
}

fn check_memory(heap: Heap, start: Int, limit: Int) {
  bytes = bytes_in_use() - start
  if bytes > limit {
    fail TooMuchMemory { page_words: heap.page_words, pages: heap.page_count(), bytes }
  }
}

// One cell in a thousand survives. The limits leave room for the marks and the table of pages.
fn busy_spell(page_words: WordCount) {
  start = bytes_in_use()
  var heap = Heap(page_words), roots = List<Value>()
  for number in 0..cells {
    cell = heap.allocate(cell_size)
    if number % 1000 == 0 { roots.push(:link(cell)) }
  }

  check_memory(heap, start, cell_bytes + cell_bytes / 4)
  heap.collect(edit roots)
  check_memory(heap, start, cell_bytes / 8)
}

fn main() {
  busy_spell(512)
  busy_spell(8192)
}
