// Collects heaps, and copies runs, that are too large for an ordinary test.

import twofingers { Heap, Report, Value }
import ./support/cells { link_of }

const largest_page = 65_536

data Broken { rule: Text }

fn ensure(holds: Bool, rule: Str) {
  if not holds { fail Broken { rule } }
}

// Each cell of the spine has many leaves on each side of its link to the next, so a marker that
// had only a stack would need one as deep as the spine.
fn deep_spine() {
  length = 50_000
  var heap = Heap(page_words: 512), roots = [Value.nil]
  for number in 0..length {
    (cell, _) = (heap.allocate(32), heap.allocate(32))
    for field in 0..32 {
      leaf = heap.allocate(1)
      heap.set(leaf, 0, :number(number))
      heap.set(cell, field, if field == 16 { roots[0] } else { :link(leaf) })
    }

    roots[0] = :link(heap.link_to_field(cell, 16))
  }

  report = heap.collect(edit roots)
  ensure(report.survivors == 32 * length, "the spine and its leaves survive")
  ensure(heap.page_count() == length / 16 + (31 * length).ceil_div(512), "the pages are fewest")

  var rest = roots[0]
  for number in reverse 0..length {
    middle = link_of(rest)
    for field in -16..16 {
      if field == 0 { continue }
      ensure(heap.get(link_of(heap.get(middle, field)), 0) == :number(number), "a leaf is intact")
    }

    rest = heap.get(middle, 0)
  }

  ensure(rest == :nil, "the spine ends")
}

fn million_pairs() {
  length = 1_000_000
  var heap = Heap(), roots = [Value.nil]
  for number in 0..length {
    pair = heap.allocate(2)
    heap.set(pair, 0, :number(number))
    heap.set(pair, 1, roots[0])
    roots[0] = :link(pair)
  }

  ensure(heap.collect(edit roots) == Report { survivors: length }, "every pair survives")

  var rest = roots[0]
  for number in reverse 0..length {
    pair = link_of(rest)
    ensure(heap.get(pair, 0) == :number(number), "a pair is intact")
    rest = heap.get(pair, 1)
  }

  ensure(rest == :nil, "the pairs end")
}

// One cell fills the largest page, and leads to as many of the smallest cells as such a page holds.
// Each of those links back to the word that links to it.
fn hub_on_largest_page() {
  var heap = Heap(largest_page)
  hub = heap.allocate(largest_page)
  for field in 0..largest_page {
    (_, spoke) = (heap.allocate(1), heap.allocate(1))
    heap.set(hub, field, :link(spoke))
    heap.set(spoke, 0, :link(heap.link_to_field(hub, field)))
  }

  var roots = [Value.link(hub)]
  expected = Report { survivors: 65_537, freed: 65_536, moved: 32_768, pages_returned: 1 }
  ensure(heap.collect(edit roots) == expected, "two half-full pages become one")

  renewed = link_of(roots[0])
  for field in 0..largest_page {
    back = heap.get(link_of(heap.get(renewed, field)), 0)
    ensure(back == :link(heap.link_to_field(renewed, field)), "a link keeps its offset")
  }
}

// The longest cells of both kinds link to their last word and their last byte.
fn longest_cell_of_each_kind() {
  (last_word, last_byte) = (16_777_215, 134_217_726)
  var heap = Heap()
  (array, bytes) = (heap.allocate(last_word + 1), heap.allocate_bytes(last_byte + 1))
  heap.set_byte(bytes, last_byte, 7)
  heap.set(array, last_word, :link(heap.link_to_field(bytes, last_byte)))

  var roots = [Value.link(heap.link_to_field(array, last_word))]
  ensure(heap.collect(edit roots) == Report { survivors: 2 }, "both survive")
  ensure(heap.word_count() == 2 * 16_777_216, "each page is as long as its cell")

  end = link_of(heap.get(link_of(roots[0]), 0))
  ensure(link_of(roots[0]).offset() == last_word and end.offset() == last_byte, "offsets are kept")
  ensure(heap.get_byte(end, 0) == 7 and heap.cell_size(end) == last_byte + 1, "the bytes are kept")
}

// Shifts the longest cell of words up by one, and then copies it whole to another heap.
fn longest_run_of_words() {
  size = 16_777_216
  var heap = Heap(), other = Heap(page_words: 8)
  (array, message) = (heap.allocate(size), other.allocate(size))
  for field in 0..size { heap.set(array, field, :number(field)) }

  heap.copy_run(array, 0, array, 1, size - 1)
  ensure(heap.page_count() == 1 and heap.word_count() == size, "a copy adds no page")
  other.copy_run_from(heap, heap.link_to_field(array, size - 1), 1 - size, message, 0, size)
  for field in 0..size {
    expected = Value.number(max(field - 1, 0))
    ensure(heap.get(array, field) == expected, "each word has moved up")
    ensure(other.get(message, field) == expected, "each word has arrived")
  }
}

// Does the same for bytes, shifting them down.
fn longest_run_of_bytes() {
  size = 134_217_727
  var heap = Heap(), other = Heap(page_words: 8)
  (string, message) = (heap.allocate_bytes(size), other.allocate_bytes(size))
  bytes = List.filled_by(size, at => u8(at % 251))
  heap.set_bytes(string, 0, bytes)

  heap.copy_run(string, 1, string, 0, size - 1)
  other.copy_run_from(heap, heap.link_to_field(string, size - 1), 1 - size, message, 0, size)
  ensure(heap.get_bytes(string, 0, size - 1) == bytes[1..], "each byte has moved down")
  ensure(heap.get_byte(string, size - 1) == bytes[size - 1], "the last byte is left")
  ensure(other.get_bytes(message, 0, size) == heap.get_bytes(string, 0, size), "each has arrived")
  ensure(heap.cell_size(string) == size and other.cell_size(message) == size, "the sizes are kept")
}

// Returns the best of several timings of a thousand collections.
fn time_to_keep_bytes(size: Size) -> Duration {
  var heap = Heap(), best = 24h
  var roots = List.filled_by(10, _ => Value.link(heap.allocate(2)))
  roots.push(:link(heap.allocate_bytes(size)))
  for _ in 0..20 {
    start = Clock.monotonic()
    for _ in 0..1000 { heap.collect(edit roots) }
    best = min(best, Clock.monotonic() - start)
  }

  best
}

// Each cell of a chain links to the last word of the next, and a hub's leaves fill the marker's
// stack before it gets there.
fn chain_of(page_words: Size, sizes: [Size], length: Size) {
  var heap = Heap(page_words), chain = Value.nil
  for number in 0..length {
    size = sizes[number % sizes.size]
    last = heap.link_to_field(heap.allocate(size), size - 1)
    heap.set(last, 0, chain)
    chain = :link(last)
  }

  hub = heap.allocate(512)
  for field in 0..511 { heap.set(hub, field, :link(heap.allocate(1))) }
  heap.set(hub, 511, chain)

  var roots = [Value.link(hub)]
  ensure(heap.collect(edit roots) == Report { survivors: length + 512 }, "the chain survives")

  var rest = heap.get(link_of(roots[0]), 511)
  for number in reverse 0..length {
    last = link_of(rest)
    ensure(last.offset() == sizes[number % sizes.size] - 1, "a link keeps its offset")
    rest = heap.get(last, 0)
  }

  ensure(rest == :nil, "the chain ends")
}

fn main() {
  deep_spine()
  million_pairs()
  hub_on_largest_page()
  longest_cell_of_each_kind()
  longest_run_of_words()
  longest_run_of_bytes()
  ensure(time_to_keep_bytes(134_217_727) < time_to_keep_bytes(8) * 4, "bytes aren't scanned")
  chain_of(2048, [1], 5_000_000)  // Marking this by recursion would use up the stack.
  chain_of(4, [5, 2], 400_000)
  chain_of(largest_page, [32_768, 32_768, 32_769, 1, 70_000], 100)
}
