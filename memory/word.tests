fn expect_round_trip(page: PageId, cell: Position, offset: Offset) {
  address = target(Address(page, cell, offset).word()) else panic("it's a link")
  expect (address.page(), address.cell(), address.offset()) == (page, cell, offset)
}

test "a near address survives being stored, at the ends of each of its parts" {
  page = each(0, 1, max_pages - 1)
  expect_round_trip(page, each(0, 1, max_page_words - 1), each(0, 1, near_offsets - 1))
}

test "a far address survives being stored, at the ends of each of its parts" {
  page = each(0, 1, max_pages - 1)
  expect_round_trip(page, each(0, 1, far_cells - 1), each(near_offsets, 65_535, (1 << 27) - 1))
}

test "a word has one address, whichever form it's reached from" (from: Offset, to: Offset) {
  expect Address(3, far_cells - 1, from).with_offset(to) == Address(3, far_cells - 1, to)
}

test "nil and the extreme numbers aren't links" {
  expect target(each(nil, -(1 << 62), 0, (1 << 62) - 1)) is none
}
