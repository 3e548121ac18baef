// The ordinary calls, given good arguments. tests/ has a file for each other subject.

import ./test/support/cells { link_of, link_to, renewed }

// Only this file can see a heap's fields, so tests/ reaches them through these.
pub fn listed_sizes(heap: Heap, kind: Kind) -> Size { heap.sizes.list_of(kind).classes.size }
pub fn use_up_epochs(edit heap: Heap) { heap.epoch = Int.max_value() }

// Returns the report for a cell of 8 bytes that's the only root, beside a dead cell of 2 words.
fn collect_beside_bytes(bits_for: fn(Link) -> u64) -> Report {
  var heap = Heap()
  bytes = bits_for(heap.allocate(2)).le_bytes()
  cell = heap.allocate_bytes(8)
  heap.set_bytes(cell, 0, bytes)

  var roots = [Value.link(cell)]
  report = heap.collect(edit roots)
  expect roots[0] is :link(kept) and heap.get_bytes(kept, 0, 8) == bytes
  report
}

test "a new cell is nil, and keeps what's stored in it" (number: Number) {
  var heap = Heap()
  cell = heap.allocate(3)
  neighbor = heap.allocate(3)
  heap.set(cell, 0, :link(neighbor))
  heap.set(cell, 2, :number(number))

  expect heap.get(cell, 0) == :link(neighbor)
  expect heap.get(cell, 1) == :nil
  expect heap.get(cell, 2) == :number(number)
  for field in 0..3 { expect heap.get(neighbor, field) == :nil }
}

test "a link into a cell's middle reaches the words on both sides" {
  var heap = Heap()
  cell = heap.allocate(5)
  middle = heap.link_to_field(cell, 3)
  heap.set(middle, -3, :number(10))
  heap.set(middle, 1, :number(14))

  expect middle.offset() == 3 and heap.cell_size(middle) == 5
  expect heap.get(cell, 0) == :number(10) and heap.get(cell, 4) == :number(14)
  expect heap.link_to_field(middle, -3) == cell
}

test "a link to a cell's last word can store in the word before it" {
  var heap = Heap()
  cell = heap.allocate(2)
  heap.set(heap.link_to_field(cell, 1), -1, :number(7))
  expect heap.get(cell, 0) == :number(7) and heap.get(cell, 1) == :nil
}

test "a page holds one size, and is filled before another is added" {
  var heap = Heap(page_words: 8)
  for size in [3, 2, 3, 8, 3, 2] { _ = heap.allocate(size) }
  expect heap.fullness(2) == [2] and heap.fullness(3) == [2, 1] and heap.fullness(8) == [1]
  expect heap.fullness(1).is_empty() and heap.fullness(9).is_empty()
  expect heap.page_count() == 4
}

test "the count of words is of whole pages, and falls as they're returned" {
  var heap = Heap(page_words: 8)
  expect heap.word_count() == 0

  cells = [3, 3, 3, 5].map(size => heap.allocate(size))
  expect heap.word_count() == 24

  _ = renewed(edit heap, cells[0])
  expect heap.word_count() == 8
}

test "a default page has 2,048 words" {
  var heap = Heap()
  expect heap.page_words == 2048
  _ = heap.allocate(1)
  expect heap.word_count() == 2048
}

test "a cell that doesn't fit on a page gets one of its own, just as long as it is" {
  var heap = Heap(page_words: 8)
  cells = [8, 9, 20, 9].map(size => heap.allocate(size))
  expect heap.page_count() == 4 and heap.word_count() == 46
  expect heap.fullness(8) == [1] and heap.fullness(9) == [1, 1] and heap.fullness(20) == [1]
  expect heap.fullness(10).is_empty()

  heap.set(cells[3], 8, :number(7))
  last = heap.link_to_field(cells[3], 8)
  var roots = [Value.link(last)]
  expect heap.collect(edit roots) == Report { survivors: 1, freed: 3, pages_returned: 3 }
  expect roots[0] is :link(kept)
    and kept.place() == last.place()
    and heap.get(kept, 0) == :number(7)
  expect heap.word_count() == 9 and heap.fullness(9) == [1] and heap.fullness(20).is_empty()
}

test "a busy spell leaves one page, of the default size or a named one" {
  is_default = each(true, false)
  var heap = if is_default { Heap() } else { Heap(page_words: 512) }, roots = List<Value>()
  for number in 0..100_000 {
    cell = heap.allocate(4)
    if number % 1000 == 0 { roots.push(:link(cell)) }
  }

  pages_returned = if is_default { 195 } else { 781 }
  report = heap.collect(edit roots)
  expect report == Report { survivors: 100, freed: 99_900, moved: 99, pages_returned }
  expect heap.page_count() == 1
}

test "a new cell of bytes is zeros, and keeps what's stored in it" {
  var heap = Heap()
  cell = heap.allocate_bytes(5)
  expect heap.cell_kind(cell) == :bytes and heap.cell_kind(heap.allocate(1)) == :words
  expect heap.cell_size(cell) == 5 and heap.get_bytes(cell, 0, 5) == [0, 0, 0, 0, 0]

  heap.set_bytes(cell, 0, "hello")
  expect heap.get_bytes(cell, 1, 3) == "ell".bytes
  last = heap.link_to_field(cell, 4)
  expect last.offset() == 4 and heap.get_byte(last, -4) == 104

  heap.set_byte(last, -3, 'a')
  heap.set_bytes(cell, 2, copy heap.get_bytes(cell, 0, 3))
  expect heap.get_bytes(last, -4, 5) == "hahal".bytes and heap.cell_size(last) == 5
}

test "bytes go to another heap even if they're just a link's bits" {
  var heap = Heap(), other = Heap()
  (target, source) = (heap.allocate_bytes(8), other.allocate_bytes(8))
  bytes = u64(source.address.word()).le_bytes()
  other.set_bytes(source, 0, bytes)
  heap.copy_run_from(other, source, 0, target, 0, 8)
  expect heap.get_bytes(target, 0, 8) == bytes
}

test "byte cells share pages just if they take equally many words" {
  var heap = Heap()
  var roots = [0, 7, 8, 15, 16].map(size => Value.link(heap.allocate_bytes(size)))
  roots.push(:link(heap.allocate(2)))
  expect heap.page_count() == 4 and heap.word_count() == 8192
  expect [0, 7, 8, 15, 16].map(size => heap.byte_fullness(size)) == [[2], [2], [2], [2], [1]]
  expect heap.fullness(2) == [1]
    and heap.fullness(1).is_empty()
    and heap.byte_fullness(24).is_empty()

  expect heap.collect(edit roots) == Report { survivors: 6 }
  for at, size in [0, 7, 8, 15, 16, 2] {
    expect roots[at] is :link(cell) and heap.cell_size(cell) == size and cell.offset() == 0
  }
}

test "no bytes are taken for a link, even if they're just its bits" (bits: u64) {
  expected = Report { survivors: 1, freed: 1, pages_returned: 1 }
  expect collect_beside_bytes(dead => u64(dead.address.word())) == expected
  expect collect_beside_bytes(_ => bits) == expected
}

test "with no roots, every page is returned, even under a cycle" {
  var heap = Heap(), roots = List<Value>()
  expect heap.collect(edit roots) == Report {}

  (a, b) = (heap.allocate(1), heap.allocate(2))
  heap.set(a, 0, :link(b))
  heap.set(b, 1, :link(a))
  expect heap.collect(edit roots) == Report { freed: 2, pages_returned: 2 }
  expect heap.page_count() == 0
}

test "a string outlives the sizes of words that come and go beside it" {
  var heap = Heap(page_words: 8)
  hello = heap.allocate_bytes(5)
  heap.set_bytes(hello, 0, "hello")
  _ = heap.allocate_bytes(63)
  cells = List.filled_by(8, at => heap.allocate(at + 1))
  expect heap.page_count() == 10

  heap.set(cells[2], 0, :link(heap.link_to_field(hello, 4)))
  var roots = [Value.link(cells[2])]
  expect heap.collect(edit roots) == Report { survivors: 2, freed: 8, pages_returned: 8 }

  _ = (heap.allocate(8), heap.allocate_bytes(63))
  expect heap.page_count() == 4
  expect roots[0] is :link(kept)
    and heap.get(kept, 0) is :link(last)
    and last.offset() == 4
    and heap.get_bytes(last, -4, 5) == "hello".bytes
}

test "links into the middle of both kinds of cell are kept when both cells move" {
  var heap = Heap(page_words: 6)
  pairs = List.filled_by(4, _ => heap.allocate(2))
  strings = List.filled_by(4, _ => heap.allocate_bytes(12))
  heap.set_bytes(strings[3], 0, "hello, world")
  heap.set(pairs[3], 0, :number(-(1 << 62)))
  heap.set(pairs[3], 1, link_to(heap, strings[3], 7))

  var roots = (pairs[..2] + strings[..2]).map(cell => Value.link(cell))
  roots.push(link_to(heap, pairs[3], 1))
  expect heap.collect(edit roots) == Report { survivors: 6, freed: 2, moved: 2, pages_returned: 2 }
  expect heap.page_count() == 2

  second = link_of(roots[4])
  expect second.offset() == 1 and heap.get(second, -1) == :number(-(1 << 62))
  tail = link_of(heap.get(second, 0))
  expect tail.offset() == 7 and heap.get_bytes(tail, 0, 5) == "world".bytes
}

test "on pages of one word, each cell has a page of its own" {
  var heap = Heap(page_words: 1)
  for size in [1, 2] { _ = heap.allocate(size) }
  strings = [0, 7, 8].map(size => heap.allocate_bytes(size))
  expect heap.page_count() == 5 and heap.word_count() == 7

  var roots = [Value.link(strings[0]), Value.link(strings[2])]
  expect heap.collect(edit roots) == Report { survivors: 2, freed: 3, pages_returned: 3 }
  expect heap.word_count() == 3 and roots.map(root => heap.cell_size(link_of(root))) == [0, 8]
}

test "the fullness of a large size counts just the cells of its kind that take as many words" {
  var heap = Heap(page_words: 8)
  for size in [72, 9] { _ = heap.allocate(size) }
  for size in [64, 71, 72] { _ = heap.allocate_bytes(size) }
  expect heap.page_count() == 5 and heap.word_count() == 109
  expect heap.fullness(72) == [1] and heap.fullness(9) == [1] and heap.fullness(10).is_empty()
  expect heap.byte_fullness(64) == [1, 1] and heap.byte_fullness(72) == [1]
  expect heap.byte_fullness(63).is_empty()
}
