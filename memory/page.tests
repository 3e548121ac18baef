test "a page gives out each whole cell once, and is then full" {
  (cell_size, capacity) = each((1, 200), (3, 66), (100, 2), (101, 1), (200, 1))
  var page = Page(200, Extent { kind: :words, size: cell_size })
  for cell in 0..capacity { expect not page.is_full() and page.take_hole() == cell }
  expect page.is_full()
}

test "marked cells are visited, and the rest are holes" (marked: List<u8>) {
  var page = Page(512, Extent { kind: :words, size: 2 })
  while not page.is_full() { _ = page.take_hole() }
  page.unmark_all()
  for at, cell in marked { expect page.mark(cell) == not marked[..at].has(cell) }

  var visited = List<Int>(), holes = List<Int>(), cursor = Cursor()
  while page.next_used(edit cursor) is some(cell) { visited.push(cell) }
  while not page.is_full() { holes.push(page.take_hole()) }

  cells = List.filled_by(256, cell => cell)
  expect visited == cells.filter(cell => marked.has(u8(cell)))
  expect holes == cells.filter(cell => not marked.has(u8(cell)))
}

test "a cleared cell of bytes has its exact size, all zeros, and leaves its neighbors alone" {
  size = each(0..24)
  extent = Extent { kind: :bytes, size }
  var page = Page(9, extent)
  expect page.capacity == 9 / (size / 8 + 1) and page.length() == 9
  for cell in 0..3 { page.cell_bytes(cell).fill(255) }

  page.clear(1, extent)
  expect page.cell_size(1) == size and page.cell_bytes(1)[..size].all(byte => byte == 0)
  expect page.cell_bytes(each(0, 2)).all(byte => byte == 255)
}
