// How the bits of a page stand for a set of cells.

part of page

spec fn is_set(groups: [u64], at: Int) -> Bool {
  opaque
  0 <= at < groups.size * 64 and has_bit(groups[at / 64], at % 64)
}

spec fn is_pending(groups: [u64], cursor: Cursor, at: Int) -> Bool {
  opaque
  end = cursor.next_group * 64
  if at >= end { is_set(groups, at) } else { at >= 0 and has_bit(cursor.bits, at + 64 - end) }
}

spec fn positions() -> [Int] {
  opaque

  claim result.size == word.max_page_words
  claim every at in 0..result.size { result[at] == at }

  range_list(0, word.max_page_words)
}

spec fn count_set(groups: [u64]) -> Int {
  opaque
  positions().count(at => is_set(groups, at))
}

spec fn count_pending(groups: [u64], cursor: Cursor) -> Int {
  opaque

  claim result >= 0

  positions().count(at => is_pending(groups, cursor, at))
}

proof fn full_group(groups: [u64], group: Int) {
  require 0 <= group < groups.size and groups[group] == u64.max_value()

  claim every at in group * 64..group * 64 + 64 { is_set(groups, at) }
}

proof fn one_more_set(before: [u64], after: [u64], cell: Position) {
  require cell / 64 < before.size and not is_set(before, cell)
  require after == before.with_item_at(cell / 64, before[cell / 64] | bit_of(cell))

  claim every at: Int { is_set(after, at) == (is_set(before, at) or at == cell) }
  claim count_set(after) == count_set(before) + 1

  count_differs_at(positions(), cell, at => is_set(after, at), at => is_set(before, at))
}

proof fn set_prefix_counts(groups: [u64], end: Int) {
  require 0 <= end <= word.max_page_words and every at in 0..end { is_set(groups, at) }

  claim end <= count_set(groups)

  all = positions()
  prove all[..end].count(at => is_set(groups, at)) == end
}

proof fn count_is_bounded(groups: [u64], end: Size) {
  require every at: Int {
    if is_set(groups, at) { at < end }
  }

  claim count_set(groups) <= end

  if end <= positions().size {
    count_join(positions()[..end], positions()[end..], at => is_set(groups, at))
  }
}

proof fn walk_leaves_group(groups: [u64], cursor: Cursor) {
  require cursor.bits == 0 and groups.size <= 1 << 48

  claim if groups.get(cursor.next_group) is some(bits) {
    next = Cursor { next_group: cursor.next_group + 1, bits }
    (every at: Int {
      is_pending(groups, next, at) == is_pending(groups, cursor, at)
    }) and count_pending(groups, next) == count_pending(groups, cursor)
  } else {
    (every at: Int { not is_pending(groups, cursor, at) }) and count_pending(groups, cursor) == 0
  }
}

proof fn walk_visits(groups: [u64], before: Cursor, after: Cursor, cell: Position) {
  require before.bits != 0 and cell == (before.next_group - 1) * 64 + before.bits.trailing_zeros()
  require after.next_group == before.next_group and after.bits == before.bits & (before.bits - 1)

  claim is_pending(groups, before, cell)
  claim every at: Int {
    is_pending(groups, after, at) == (is_pending(groups, before, at) and at != cell)
  }

  claim count_pending(groups, after) == count_pending(groups, before) - 1

  prove every at: Int {
    is_pending(groups, after, at) == (is_pending(groups, before, at) and at != cell)
  }

  count_differs_at(
    positions(),
    cell,
    at => is_pending(groups, after, at),
    at => is_pending(groups, before, at),
  )
}
