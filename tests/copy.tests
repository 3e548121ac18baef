// Copies of runs that succeed. Those that panic are in twofingers.tests.

import twofingers { Heap, Link, Report, Value }

fn cell_of_words(edit heap: Heap, values: [Value]) -> Link {
  cell = heap.allocate(values.size)
  for field, value in values { heap.set(cell, field, value) }
  cell
}

fn cell_of_bytes(edit heap: Heap, bytes: [u8]) -> Link {
  cell = heap.allocate_bytes(bytes.size)
  heap.set_bytes(cell, 0, bytes)
  cell
}

fn words_of(heap: Heap, cell: Link) -> List<Value> {
  List.filled_by(heap.cell_size(cell), field => heap.get(cell, field))
}

fn bytes_of(heap: Heap, cell: Link) -> [u8] { heap.get_bytes(cell, 0, heap.cell_size(cell)) }

test "an array grows by a copy, whose link keeps its cell alive" {
  var heap = Heap()
  pair = heap.allocate(2)
  values: List<Value> = [:number(7), :nil, :link(heap.link_to_field(pair, 1)), :number(-1)]
  (array, grown) = (cell_of_words(edit heap, values), heap.allocate(8))
  heap.copy_run(array, 0, grown, 0, 4)
  expect words_of(heap, grown) == values + [:nil, :nil, :nil, :nil]

  var roots = [Value.link(grown)]
  expect heap.collect(edit roots) == Report { survivors: 2, freed: 1, pages_returned: 1 }
  expect roots[0] is :link(kept) and heap.get(kept, 2) is :link(link) and link.offset() == 1
}

test "strings are joined by copies, and cut through a link into the middle" {
  var heap = Heap()
  (hello, world) = (cell_of_bytes(edit heap, "hello, "), cell_of_bytes(edit heap, "world"))
  joined = heap.allocate_bytes(12)
  heap.copy_run(hello, 0, joined, 0, 7)
  heap.copy_run(world, 0, joined, 7, 5)
  expect bytes_of(heap, joined) == "hello, world".bytes and heap.cell_size(joined) == 12

  head = heap.allocate_bytes(5)
  heap.copy_run(heap.link_to_field(joined, 7), -7, head, 0, 5)
  expect bytes_of(heap, head) == "hello".bytes
}

test "runs of bytes may overlap in either direction" {
  (from, to, expected) = each((0, 2, "ababcd"), (2, 0, "cdefef"))
  var heap = Heap()
  cell = cell_of_bytes(edit heap, "abcdef")
  heap.copy_run(cell, from, cell, to, 4)
  expect bytes_of(heap, cell) == expected.bytes
}

test "so may runs of words" {
  (from, to, expected) = each((0, 2, [1, 2, 1, 2, 3, 4]), (2, 0, [3, 4, 5, 6, 5, 6]))
  var heap = Heap()
  cell = cell_of_words(edit heap, [1, 2, 3, 4, 5, 6].map(number => Value.number(number)))
  heap.copy_run(cell, from, cell, to, 4)
  expect words_of(heap, cell) == expected.map(number => Value.number(number))
}

test "an empty run can be copied between empty cells" {
  var heap = Heap()
  (source, target) = (heap.allocate_bytes(0), heap.allocate_bytes(0))
  heap.copy_run(source, 0, target, 0, 0)
  expect heap.cell_size(source) == 0 and heap.cell_size(target) == 0
}

test "what's copied to a heap of other pages outlives its source" {
  var first = Heap(), second = Heap(page_words: 8), roots = List<Value>()
  bytes = List.filled_by(100, at => u8(at))
  values: List<Value> = [:number(1), :nil, :number((1 << 62) - 1)]
  (string, array) = (cell_of_bytes(edit first, bytes), cell_of_words(edit first, values))
  (string_copy, array_copy) = (second.allocate_bytes(100), second.allocate(3))
  second.copy_run_from(first, string, 0, string_copy, 0, 100)
  second.copy_run_from(first, array, 0, array_copy, 0, 3)
  expect bytes_of(second, string_copy) == bytes and words_of(second, array_copy) == values

  expect first.collect(edit roots) == Report { freed: 2, pages_returned: 2 }
  expect bytes_of(second, string_copy) == bytes and words_of(second, array_copy) == values
}
