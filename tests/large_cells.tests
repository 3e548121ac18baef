// Large cells, which don't fit on a page, in sizes that are too much for the model.

import twofingers { Heap, Place, Report, Value }
import ../test/support/cells { link_of, link_to }

fn target_of(value: Value) -> (Place, Size) { (link_of(value).place(), link_of(value).offset()) }

test "a large cell stays where it is, and the pages of dead ones are returned" {
  var heap = Heap()
  for size in [2048, 2049] { _ = heap.allocate(size) }
  for size in [16_383, 16_384] { _ = heap.allocate_bytes(size) }
  array = heap.allocate(1_000_000)
  expect heap.page_count() == 5 and heap.word_count() == 1_008_194
  expect heap.byte_fullness(16_391) == [1] and heap.byte_fullness(16_392).is_empty()

  var roots = [link_to(heap, array, 999_999)]
  expect heap.collect(edit roots) == Report { survivors: 1, freed: 4, pages_returned: 4 }
  expect heap.word_count() == 1_000_000
  expect link_of(roots[0]).place() == array.place() and link_of(roots[0]).offset() == 999_999
  expect heap.fullness(1_000_000) == [1] and heap.fullness(2049).is_empty()
}

test "links from and to a large cell are kept when the small cells move" {
  var heap = Heap()
  array = heap.allocate(100_000)
  for number in 0..100_000 {
    cell = heap.allocate(4)
    if number % 1000 != 0 { continue }
    heap.set(array, number, link_to(heap, cell, 3))
    heap.set(cell, 0, link_to(heap, array, 99_999))
    heap.set(cell, 1, :number(number))
  }

  var roots = [Value.link(array)]
  report = heap.collect(edit roots)
  expect report == Report { survivors: 101, freed: 99_900, moved: 99, pages_returned: 195 }
  expect heap.page_count() == 2 and heap.word_count() == 102_048

  kept = link_of(roots[0])
  for number in 0..100_000 by 1000 {
    last = link_of(heap.get(kept, number))
    expect last.offset() == 3 and heap.get(last, -2) == :number(number)
    expect heap.get(last, -3) == link_to(heap, kept, 99_999)
  }
}

// The first array's cells fill the marker's stack, so it reaches the second by pointer reversal.
test "far links are kept through a wide array, a small cell and a second array" {
  var heap = Heap()
  (first, second) = (heap.allocate(100_000), heap.allocate(100_000))
  bytes = heap.allocate_bytes(1_000_000)
  cells = List.filled_by(100_000, _ => heap.allocate(1))
  for at, cell in cells { heap.set(first, at, :link(cell)) }
  heap.set(cells[99_999], 0, link_to(heap, second, 99_999))
  heap.set(second, 70_000, link_to(heap, bytes, 999_999))

  var roots = [Value.link(first)]
  expect heap.collect(edit roots) == Report { survivors: 100_003 }

  kept = link_of(roots[0])
  for at, cell in cells { expect target_of(heap.get(kept, at)) == (cell.place(), 0) }
  into_second = heap.get(link_of(heap.get(kept, 99_999)), 0)
  expect target_of(into_second) == (second.place(), 99_999)
  expect target_of(heap.get(link_of(into_second), -29_999)) == (bytes.place(), 999_999)
}
