test "a returned page keeps no memory, and its id is used again" {
  var pages = PageTable()
  for id in 0..3 { expect pages.add(Page(8, 2)) == id }
  pages.give_back(0)
  pages.give_back(2)
  expect pages.page_count == 1 and pages.page(0).words.is_empty()

  for id in [2, 0, 3] { expect pages.add(Page(8, 4)) == id }
  expect pages.page_count == 4
}

test "it has only the words of cells that are in use" {
  var pages = PageTable()
  for _ in 0..2 { _ = pages.add(Page(8, 2)) }
  _ = pages.fill_hole(0)
  pages.give_back(1)

  (page, cell, offset) = (each(0..3), each(0, 1, 64), each(0..3))
  expect pages.has(Address(page, cell, offset)) == (page == 0 and cell == 0 and offset < 2)
}
