// What compaction does to the fullness of a class's pages. All of this is for proofs.

import ../memory/page_table { PageTable }
import ../memory/ranking { is_ranked }
import ../memory/size_class { SizeClass }
import ../memory/word { PageId }

// Says that the `kept` pages hold as many cells as survived on the pages `ids`, and that one page
// fewer couldn't.
pub spec fn has_fewest_pages(
  ids: [PageId],
  marked: PageTable,
  kept: [PageId],
  after: PageTable,
) -> Bool {
  opaque

  survivors = marked.cells_on(ids)

  after.cells_on(kept) == survivors
    and every id in kept { (kept.size - 1) * marked.capacity(id) < survivors }
}

// Says that the survivors are all on the pages that were fullest, and that one page fewer couldn't
// hold them.
pub spec fn is_packed(class: SizeClass, marked: PageTable, packed: PageTable) -> Bool {
  opaque

  kept = class.occupied(packed)
  survivors = marked.cells_on(class.ids)

  is_ranked(class.ids, marked)
    and class.has_empty_pages_last(packed)
    and packed.cells_on(class.ids[..kept]) == survivors
    and (kept == 0 or (kept - 1) * marked.capacity(class.ids[0]) < survivors)
}

// Says that the first `kept` pages have gained what was on those from `from` on, which are empty.
pub spec fn has_emptied(
  class: SizeClass,
  kept: Int,
  from: Int,
  before: PageTable,
  after: PageTable,
) -> Bool {
  ids = class.ids

  0 <= kept <= from <= ids.size
    and after.has_same_pages(before)
    and after.cells_on(ids[..kept]) == before.cells_on(ids[..kept]) + before.cells_on(ids[from..])
    and (every at in 0..kept { after.fullness(ids[at]) >= before.fullness(ids[at]) })
    and (every at in kept..from { after.fullness(ids[at]) == before.fullness(ids[at]) })
    and (every at in from..ids.size { after.fullness(ids[at]) == 0 })
    and every id: Int {
      before.cell_size(id) == class.cell_size or after.fullness(id) == before.fullness(id)
    }
}

// Says that the kept pages have gained `count` cells, and that only `source` may have lost any.
pub spec fn has_received(
  kept: [PageId],
  source: Int,
  count: Int,
  before: PageTable,
  after: PageTable,
) -> Bool {
  after.has_same_pages(before)
    and after.cells_on(kept) == before.cells_on(kept) + count
    and (every id in kept { after.fullness(id) >= before.fullness(id) })
    and every id: Int {
      id == source or after.fullness(id) == before.fullness(id) or any each in kept { each == id }
    }
}

// Whether a class is packed depends only on its own pages.
pub proof fn other_pages_are_ignored(
  class: SizeClass,
  marked: PageTable,
  packed: PageTable,
  other_marked: PageTable,
  other_packed: PageTable,
) {
  require is_packed(class, marked, packed)
  require every id in class.ids {
    other_marked.capacity(id) == marked.capacity(id)
      and other_marked.fullness(id) == marked.fullness(id)
      and other_packed.fullness(id) == packed.fullness(id)
  }

  claim is_packed(class, other_marked, other_packed)

  prove class.occupied(other_packed) == class.occupied(packed)
}

// Emptying all but the pages that are needed packs a ranked class.
pub proof fn emptying_packs(class: SizeClass, kept: Int, marked: PageTable, packed: PageTable) {
  require class.ids.size > 0 and class.lists_pages(marked) and marked.has_equal_pages()
  require is_ranked(class.ids, marked) and has_emptied(class, kept, kept, marked, packed)
  require (kept - 1) * marked.capacity(class.ids[0]) < marked.cells_on(class.ids)

  claim is_packed(class, marked, packed) and class.occupied(packed) == kept

  ids = class.ids

  // The last kept page has a survivor, since those before it couldn't hold them all.
  prove if kept > 0 { marked.fullness(ids[kept - 1]) > 0 } by {
    sum_bounds(ids[..kept - 1], id => marked.fullness(id), 0, marked.capacity(ids[0]))
    prove marked.cells_on(ids)
      == marked.cells_on(ids[..kept - 1]) + marked.cells_on(ids[kept - 1..])
    prove marked.cells_on(ids[kept - 1..]) > 0
  }

  prove class.occupied(packed) == kept
  prove marked.cells_on(ids) == marked.cells_on(ids[..kept]) + marked.cells_on(ids[kept..])
}

// What's true of a packed class once its empty pages are returned.
pub proof fn packing_is_best(
  ids: [PageId],
  ranked: SizeClass,
  marked: PageTable,
  packed: PageTable,
  after: PageTable,
) {
  require is_permutation(ranked.ids, ids) and is_packed(ranked, marked, packed)
  require ranked.lists_pages(marked) and marked.has_equal_pages() and after.has_same_marks(packed)

  spec kept = ranked.ids[..ranked.occupied(packed)]
  claim has_fewest_pages(ids, marked, kept, after)

  permutation_sum(ranked.ids, ids, id => marked.fullness(id))
  prove after.cells_on(kept) == packed.cells_on(kept)
}
