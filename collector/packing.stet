// What compaction does to the fullness of a class's pages. All of this is for proofs.

import ../memory/page_table { PageTable }
import ../memory/ranking { is_ranked }
import ../memory/size_class { SizeClass }
import ../memory/size_table { SizeTable }
import ../memory/word { PageId }

// Says that the `kept` pages hold as many cells as survived on the pages `ids`, and that one page
// fewer couldn't.
pub spec fn has_fewest_pages(
  ids: [PageId],
  marked: PageTable,
  kept: [PageId],
  after: PageTable,
) -> Bool {
  opaque

  survivors = marked.cells_on(ids)

  after.cells_on(kept) == survivors
    and every id in kept { (kept.size - 1) * marked.capacity(id) < survivors }
}

// How many survivors have to move if, of the pages `ids`, only those in `kept` stay.
pub spec fn moves_to_keep(kept: [PageId], ids: [PageId], marked: PageTable) -> Int {
  opaque

  ids.sum(id => if kept.has(id) { 0 } else { marked.fullness(id) })
}

// Says that no other choice of as few pages needs fewer moves.
pub spec fn has_fewest_moves(ids: [PageId], marked: PageTable, kept: [PageId]) -> Bool {
  opaque

  every other: List<PageId> {
    ids.count(id => other.has(id)) > kept.size
      or moves_to_keep(other, ids, marked) >= moves_to_keep(kept, ids, marked)
  }
}

// How many survivors were on the pages that the classes have lost.
pub spec fn displaced(before: [SizeClass], marked: PageTable, after: SizeTable) -> Int {
  opaque

  range_list(0, before.size)
    .sum(at => moves_to_keep(after.ids_of(before[at].shape), before[at].ids, marked))
}

// How many survivors were on the pages of a packed class that are now empty.
pub spec fn evacuated(class: SizeClass, marked: PageTable, packed: PageTable) -> Int {
  opaque

  marked.cells_on(class.ids[class.occupied(packed)..])
}

// Says that the survivors are all on the pages that were fullest, and that one page fewer couldn't
// hold them.
pub spec fn is_packed(class: SizeClass, marked: PageTable, packed: PageTable) -> Bool {
  opaque

  kept = class.occupied(packed)
  survivors = marked.cells_on(class.ids)

  is_ranked(class.ids, marked)
    and class.has_empty_pages_last(packed)
    and packed.cells_on(class.ids[..kept]) == survivors
    and (kept == 0 or (kept - 1) * marked.capacity(class.ids[0]) < survivors)
}

// Says that the first `kept` pages have gained what was on those from `from` on, which are empty.
pub spec fn has_emptied(
  class: SizeClass,
  kept: Int,
  from: Int,
  before: PageTable,
  after: PageTable,
) -> Bool {
  ids = class.ids

  0 <= kept <= from <= ids.size
    and after.has_same_pages(before)
    and after.cells_on(ids[..kept]) == before.cells_on(ids[..kept]) + before.cells_on(ids[from..])
    and (every at in 0..kept { after.fullness(ids[at]) >= before.fullness(ids[at]) })
    and (every at in kept..from { after.fullness(ids[at]) == before.fullness(ids[at]) })
    and (every at in from..ids.size { after.fullness(ids[at]) == 0 })
    and every id: Int {
      before.shape(id) == class.shape or after.fullness(id) == before.fullness(id)
    }
}

// Says that the kept pages have gained `count` cells, and that only `source` may have lost any.
pub spec fn has_received(
  kept: [PageId],
  source: Int,
  count: Int,
  before: PageTable,
  after: PageTable,
) -> Bool {
  after.has_same_pages(before)
    and after.cells_on(kept) == before.cells_on(kept) + count
    and (every id in kept { after.fullness(id) >= before.fullness(id) })
    and every id: Int {
      id == source or after.fullness(id) == before.fullness(id) or any each in kept { each == id }
    }
}

// The finger that looks for holes never passes the last kept page.
pub proof fn hole_is_left(kept: [PageId], capacity: Int, pages: PageTable) {
  require every id in kept { pages.capacity(id) == capacity }
  require pages.cells_on(kept) < kept.size * capacity

  claim not pages.are_full(kept, kept.size)
}

// Whether a class is packed depends only on its own pages.
pub proof fn other_pages_are_ignored(
  class: SizeClass,
  marked: PageTable,
  packed: PageTable,
  other_marked: PageTable,
  other_packed: PageTable,
) {
  require is_packed(class, marked, packed)
  require every id in class.ids {
    other_marked.capacity(id) == marked.capacity(id)
      and other_marked.fullness(id) == marked.fullness(id)
      and other_packed.fullness(id) == packed.fullness(id)
  }

  claim is_packed(class, other_marked, other_packed)
  claim evacuated(class, other_marked, other_packed) == evacuated(class, marked, packed)

  prove class.occupied(other_packed) == class.occupied(packed)
}

// The same, for all of a kind's classes.
pub proof fn all_ignore_other_pages(
  classes: [SizeClass],
  marked: PageTable,
  packed: PageTable,
  other_marked: PageTable,
  other_packed: PageTable,
) {
  require other_marked.has_same_pages(marked)
  require every class in classes { is_packed(class, marked, packed) }
  require every class in classes {
    every id in class.ids {
      other_marked.fullness(id) == marked.fullness(id)
        and other_packed.fullness(id) == packed.fullness(id)
    }
  }

  claim every class in classes { is_packed(class, other_marked, other_packed) }
  claim classes.sum(class => evacuated(class, other_marked, other_packed))
    == classes.sum(class => evacuated(class, marked, packed))

  prove every class in classes {
    is_packed(class, other_marked, other_packed)
      and evacuated(class, other_marked, other_packed) == evacuated(class, marked, packed)
  } by {
    other_pages_are_ignored(class, marked, packed, other_marked, other_packed)
  }
}

// Emptying all but the pages that are needed packs a ranked class.
pub proof fn emptying_packs(class: SizeClass, kept: Int, marked: PageTable, packed: PageTable) {
  require class.ids.size > 0 and class.lists_pages(marked) and marked.has_equal_pages()
  require is_ranked(class.ids, marked) and has_emptied(class, kept, kept, marked, packed)
  require (kept - 1) * marked.capacity(class.ids[0]) < marked.cells_on(class.ids)

  claim is_packed(class, marked, packed) and class.occupied(packed) == kept

  ids = class.ids

  // The last kept page has a survivor, since those before it couldn't hold them all.
  prove if kept > 0 { marked.fullness(ids[kept - 1]) > 0 } by {
    sum_bounds(ids[..kept - 1], id => marked.fullness(id), 0, marked.capacity(ids[0]))
  }

  prove class.occupied(packed) == kept
}

// Each large cell fills its page, so ranking them is enough.
pub proof fn large_cells_are_packed(class: SizeClass, pages: PageTable) {
  require class.shape.is_large() and class.lists_pages(pages) and is_ranked(class.ids, pages)

  claim is_packed(class, pages, pages) and evacuated(class, pages, pages) == 0

  // The pages that are kept hold one cell each, so they are as many as the survivors.
  kept = class.occupied(pages)
  sum_bounds(class.ids[..kept], id => pages.fullness(id), 1, 1)
}

// What's true of packed classes once their empty pages are returned.
pub proof fn all_are_best(
  before: [SizeClass],
  ranked: [SizeClass],
  kept: SizeTable,
  marked: PageTable,
  packed: PageTable,
  repaired: PageTable,
  after: PageTable,
) {
  require before.size == ranked.size
  require marked.has_equal_pages()
    and repaired.has_same_marks(packed)
    and after.has_same_marks(packed)
  require every at, class in ranked {
    is_permutation(class.ids, before[at].ids)
      and is_packed(class, marked, packed)
      and class.lists_pages(marked)
      and kept.ids_of(before[at].shape) == class.ids[..class.occupied(repaired)]
  }

  claim every class in before {
    has_fewest_pages(class.ids, marked, kept.ids_of(class.shape), after)
  }

  claim every class in before {
    has_fewest_moves(class.ids, marked, kept.ids_of(class.shape))
  }

  claim displaced(before, marked, kept) == ranked.sum(class => evacuated(class, marked, packed))

  prove every at, class in before {
    has_fewest_pages(class.ids, marked, kept.ids_of(class.shape), after)
      and has_fewest_moves(class.ids, marked, kept.ids_of(class.shape))
      and moves_to_keep(kept.ids_of(class.shape), class.ids, marked)
        == evacuated(ranked[at], marked, packed)
  } by {
    packing_is_best(before[at].ids, ranked[at], marked, packed, after)
  }
}

proof fn packing_is_best(
  ids: [PageId],
  ranked: SizeClass,
  marked: PageTable,
  packed: PageTable,
  after: PageTable,
) {
  require is_permutation(ranked.ids, ids) and is_packed(ranked, marked, packed)
  require ranked.lists_pages(marked) and marked.has_equal_pages() and after.has_same_marks(packed)

  spec kept = ranked.ids[..ranked.occupied(packed)]
  claim has_fewest_pages(ids, marked, kept, after) and has_fewest_moves(ids, marked, kept)
  claim moves_to_keep(kept, ids, marked) == evacuated(ranked, marked, packed)

  prove after.cells_on(kept) == packed.cells_on(kept)
  keeping_the_first(ids, ranked.ids, kept.size, marked)
  prove every other: List<PageId> {
    if ids.count(id => other.has(id)) <= kept.size {
      moves_to_keep(other, ids, marked) >= moves_to_keep(kept, ids, marked)
    }
  } by {
    keeping_others(ids, ranked.ids, kept.size, marked, other)
  }
}

// Why keeping the fullest pages takes the fewest moves. Every survivor on a page that's emptied has
// to move, so the best choice of pages to keep is the one that leaves the most survivors in place.
data Choice { survivors: Size, is_kept: Bool }

spec fn moves(pages: [Choice]) -> Int {
  pages.sum(page => if page.is_kept { 0 } else { page.survivors })
}

// No choice of `kept` pages or fewer moves less than emptying all but the first `kept` in the
// ranking does.
proof fn fullest_pages_are_best(ranked: [Choice], kept: Int) {
  require 0 <= kept <= ranked.size
  require ranked.count(page => page.is_kept) <= kept
  require every i in 0..ranked.size {
    every j in i..ranked.size { ranked[i].survivors >= ranked[j].survivors }
  }

  claim moves(ranked) >= ranked[kept..].sum(page => page.survivors)

  if kept < ranked.size {
    last = ranked[ranked.size - 1]
    fullest_pages_are_best(ranked[..ranked.size - 1], if last.is_kept { kept - 1 } else { kept })
  }
}

proof fn keeping_the_first(ids: [PageId], ranked: [PageId], kept: Int, marked: PageTable) {
  require is_permutation(ranked, ids) and ranked.all_distinct(id => id) and 0 <= kept <= ranked.size

  claim moves_to_keep(ranked[..kept], ids, marked) == marked.cells_on(ranked[kept..])

  (first, rest) = (ranked[..kept], ranked[kept..])
  sum_same(
    rest,
    id => if first.has(id) { 0 } else { marked.fullness(id) },
    id => marked.fullness(id),
  )
}

proof fn keeping_others(
  ids: [PageId],
  ranked: [PageId],
  kept: Int,
  marked: PageTable,
  other: [PageId],
) {
  require is_permutation(ranked, ids) and is_ranked(ranked, marked)
  require ids.count(id => other.has(id)) <= kept <= ranked.size

  claim moves_to_keep(other, ids, marked) >= marked.cells_on(ranked[kept..])

  choices = ranked.map(id => Choice { survivors: marked.fullness(id), is_kept: other.has(id) })
  fullest_pages_are_best(choices, kept)
}
