test "an address survives being stored, at the ends of each of its parts" {
  page = each(0, 1, max_pages - 1)
  cell = each(0, 1, max_page_words - 1)
  offset = each(0, 1, max_page_words - 1)
  address = target(Address(page, cell, offset).word()) else panic("it's a link")
  expect (address.page(), address.cell(), address.offset()) == (page, cell, offset)
}

test "nil and the extreme numbers aren't links" {
  expect target(each(nil, -(1 << 62), 0, (1 << 62) - 1)) is none
}
