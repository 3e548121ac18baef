const pair = Extent { kind: :words, size: 2 }

test "a returned page keeps no memory, and its id is used again" {
  var pages = PageTable()
  for id in 0..3 { expect pages.add(Page(8, pair)) == id }
  pages.give_back(0)
  pages.give_back(2)
  expect pages.page_count == 1 and pages.page(0).words.is_empty()

  for id in [2, 0, 3] {
    expect pages.add(Page(8, Extent { kind: :bytes, size: 30 })) == id
  }

  expect pages.page_count == 4
}

test "a table has only the addresses in cells that are in use" {
  var pages = PageTable()
  for _ in 0..2 { _ = pages.add(Page(8, pair)) }
  _ = pages.fill_hole(0, pair)
  pages.give_back(1)

  (page, cell, offset) = (each(0..3), each(0, 1, 64), each(0..3))
  expect pages.has(Address(page, cell, offset)) == (page == 0 and cell == 0 and offset < 2)
}

test "a note reads back from the smallest cell of either kind, and spares its neighbor" {
  extent = each(Extent { kind: :words, size: 1 }, Extent { kind: :bytes, size: 0 })
  var pages = PageTable()
  _ = pages.add(Page(2, extent))
  (to, hole) = (each(0, 258, word.max_pages - 1), each(0, 258, word.max_page_words - 1))
  pages.leave_note(0, 1, 7, 7)
  pages.leave_note(0, 0, to, hole)
  expect pages.read_note(0, 0) == Address(to, hole, 0) and pages.read_note(0, 1) == Address(7, 7, 0)
}
