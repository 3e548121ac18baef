// Byte cells, in numbers and sizes that are too much for the model.

import twofingers { Heap, Report, Value }
import ../test/support/cells { link_of, link_to }

test "byte cells of mixed lengths are packed as one size, and leave nothing behind" {
  var heap = Heap(), roots = List<Value>()
  for number in 0..100_000 {
    size = 24 + number / 1000 % 8
    cell = heap.allocate_bytes(size)
    heap.set_bytes(cell, 0, [u8(255); 31][..size])
    if number % 1000 == 0 { roots.push(link_to(heap, cell, size - 1)) }
  }

  report = heap.collect(edit roots)
  expect report == Report { survivors: 100, freed: 99_900, moved: 99, pages_returned: 195 }
  for at, root in roots {
    (last, size) = (link_of(root), 24 + at % 8)
    expect heap.cell_size(last) == size and last.offset() == size - 1
    expect heap.get_bytes(last, 1 - size, size).all(byte => byte == 255)
  }

  cell = heap.allocate_bytes(31)
  expect heap.get_bytes(cell, 0, 31) == [u8(0); 31] and heap.page_count() == 1
}

test "a link to a far byte follows its cell to any hole on the largest page" {
  size = each(32_768, 32_769, 262_143)
  capacity = 65_536 / (size / 8 + 1)
  var heap = Heap(page_words: 65_536)
  holder = heap.allocate(2 * capacity)
  for at in 0..2 * capacity {
    cell = heap.allocate_bytes(size)
    heap.set_byte(cell, size - 1, u8(at))

    // The first page's last cell dies, and the second page's last takes its place.
    if at < capacity - 1 or at == 2 * capacity - 1 {
      heap.set(holder, at, link_to(heap, cell, size - 1))
    }
  }

  var roots = [Value.link(holder), heap.get(holder, 2 * capacity - 1)]
  expect heap.collect(edit roots).moved == 1
  for at in 0..2 * capacity {
    :link(last) = heap.get(link_of(roots[0]), at) else continue
    expect last.offset() == size - 1 and heap.get_byte(last, 0) == at
  }

  expect heap.get(link_of(roots[0]), 2 * capacity - 1) == roots[1]
}
