// Byte cells and large cells, in numbers and sizes that are too much for the model.

import twofingers { Heap, Link, Place, Report, Value }
import ../test/support/cells { link_of }

fn link_to(heap: Heap, cell: Link, field: Int) -> Value { :link(heap.link_to_field(cell, field)) }

test "byte cells of mixed lengths are packed as one size, and leave nothing behind" {
  var heap = Heap(), roots = List<Value>()
  for number in 0..100_000 {
    size = 24 + number / 1000 % 8
    cell = heap.allocate_bytes(size)
    heap.set_bytes(cell, 0, [u8(255); 31][..size])
    if number % 1000 == 0 { roots.push(link_to(heap, cell, size - 1)) }
  }

  report = heap.collect(edit roots)
  expect report == Report { survivors: 100, freed: 99_900, moved: 99, pages_returned: 195 }
  for at, root in roots {
    (last, size) = (link_of(root), 24 + at % 8)
    expect heap.cell_size(last) == size and last.offset() == size - 1
    expect heap.get_bytes(last, 1 - size, size).all(byte => byte == 255)
  }

  cell = heap.allocate_bytes(31)
  expect heap.get_bytes(cell, 0, 31) == [u8(0); 31] and heap.page_count() == 1
}

test "a large cell stays where it is, and the pages of dead ones are returned" {
  var heap = Heap()
  for size in [2048, 2049] { _ = heap.allocate(size) }
  for size in [16_383, 16_384] { _ = heap.allocate_bytes(size) }
  array = heap.allocate(1_000_000)
  expect heap.page_count() == 5 and heap.word_count() == 1_008_194
  expect heap.byte_fullness(16_391) == [1] and heap.byte_fullness(16_392).is_empty()

  var roots = [link_to(heap, array, 999_999)]
  expect heap.collect(edit roots) == Report { survivors: 1, freed: 4, pages_returned: 4 }
  expect heap.word_count() == 1_000_000
  expect link_of(roots[0]).place() == array.place() and link_of(roots[0]).offset() == 999_999
  expect heap.fullness(1_000_000) == [1] and heap.fullness(2049).is_empty()
}

test "links from and to a large cell are kept when the small cells move" {
  var heap = Heap()
  array = heap.allocate(100_000)
  for number in 0..100_000 {
    cell = heap.allocate(4)
    if number % 1000 != 0 { continue }
    heap.set(array, number, link_to(heap, cell, 3))
    heap.set(cell, 0, link_to(heap, array, 99_999))
    heap.set(cell, 1, :number(number))
  }

  var roots = [Value.link(array)]
  report = heap.collect(edit roots)
  expect report == Report { survivors: 101, freed: 99_900, moved: 99, pages_returned: 195 }
  expect heap.page_count() == 2 and heap.word_count() == 102_048

  kept = link_of(roots[0])
  for number in 0..100_000 by 1000 {
    last = link_of(heap.get(kept, number))
    expect last.offset() == 3 and heap.get(last, -2) == :number(number)
    expect heap.get(last, -3) == link_to(heap, kept, 99_999)
  }
}

// The first array's cells fill the marker's stack, so it reaches the second by pointer reversal.
test "far links are kept through a wide array, a small cell and a second array" {
  var heap = Heap()
  (first, second) = (heap.allocate(100_000), heap.allocate(100_000))
  bytes = heap.allocate_bytes(1_000_000)
  cells = List.filled_by(100_000, _ => heap.allocate(1))
  for at, cell in cells { heap.set(first, at, :link(cell)) }
  heap.set(cells[99_999], 0, link_to(heap, second, 99_999))
  heap.set(second, 70_000, link_to(heap, bytes, 999_999))

  var roots = [Value.link(first)]
  expect heap.collect(edit roots) == Report { survivors: 100_003 }

  kept = link_of(roots[0])
  for at, cell in cells { expect target_of(heap.get(kept, at)) == (cell.place(), 0) }
  into_second = heap.get(link_of(heap.get(kept, 99_999)), 0)
  expect target_of(into_second) == (second.place(), 99_999)
  expect target_of(heap.get(link_of(into_second), -29_999)) == (bytes.place(), 999_999)
}

fn target_of(value: Value) -> (Place, Size) { (link_of(value).place(), link_of(value).offset()) }

test "a link to a far byte follows its cell to any hole on the largest page" {
  size = each(32_768, 32_769, 262_143)
  capacity = 65_536 / (size / 8 + 1)
  var heap = Heap(page_words: 65_536)
  holder = heap.allocate(2 * capacity)
  for at in 0..2 * capacity {
    cell = heap.allocate_bytes(size)
    heap.set_byte(cell, size - 1, u8(at))

    // The first page's last cell dies, and the second page's last takes its place.
    if at < capacity - 1 or at == 2 * capacity - 1 {
      heap.set(holder, at, link_to(heap, cell, size - 1))
    }
  }

  var roots = [Value.link(holder), heap.get(holder, 2 * capacity - 1)]
  expect heap.collect(edit roots).moved == 1
  for at in 0..2 * capacity {
    :link(last) = heap.get(link_of(roots[0]), at) else continue
    expect last.offset() == size - 1 and heap.get_byte(last, 0) == at
  }

  expect heap.get(link_of(roots[0]), 2 * capacity - 1) == roots[1]
}
