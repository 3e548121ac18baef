// Moves survivors off sparse pages, and repairs the links to them.
//
// A cell that has been vacated holds a note of its new place in its first word. A page is either
// emptied or loses nothing, so no cell needs a flag to say that it holds such a note: a survivor's
// link that leads to an empty page always leads to one.

import ../memory/page { Cursor }
import ../memory/page_table { PageTable }
import ../memory/size_class { SizeClass, have_same_shapes }
import ../memory/size_list { SizeList, max_cells_in }
import ../memory/size_table { SizeTable }
import ../memory/word { Address, Cell, PageId, Position, cell_at }
import ./packing { is_packed }
import ./relocation { can_repair, destination, is_forwarded, is_relocation, is_repaired_if }

// Compacts each class, and returns how many cells it moved.
pub fn compact_all(edit pages: PageTable, edit sizes: SizeTable) -> Int {
  proved require sizes.has_every_page(pages) and pages.has_equal_pages()

  claim terminates
  claim never panics except ["deep recursion"]
  claim pages.has_same_pages(old pages) and sizes.has_every_page(pages)
  claim have_same_shapes(sizes.classes(), (old sizes).classes())
  claim every id: Int {
    not pages.is_large(id) or pages.fullness(id) == (old pages).fullness(id)
  }

  claim every at, class in sizes.classes() {
    is_permutation(class.ids, (old sizes).classes()[at].ids) and is_packed(class, old pages, pages)
  }

  claim result == sizes.classes().sum(class => packing.evacuated(class, old pages, pages))
  claim result == PageTable.copy_to_hole.calls.size
  claim is_relocation(old pages, pages) and result >= 0
  claim if result == 0 { pages.has_same_fullness(old pages) }

  of_words = compact_list(edit pages, edit sizes.of_words)
  spec between = pages
  of_bytes = compact_list(edit pages, edit sizes.of_bytes)

  // Neither kind's moves touch the other's pages.
  prove every id: Int {
    if pages.kind(id) == :words {
      pages.fullness(id) == between.fullness(id)
    } else {
      between.fullness(id) == (old pages).fullness(id)
    }
  }

  prove every class in sizes.of_words.classes {
    every id in class.ids { pages.kind(id) == :words }
  }

  prove every class in sizes.of_bytes.classes {
    every id in class.ids { pages.kind(id) == :bytes }
  }

  proof relocation.relocations_combine(old pages, between, pages)
  proof packing.all_ignore_other_pages(sizes.of_words.classes, old pages, between, old pages, pages)
  proof packing.all_ignore_other_pages(sizes.of_bytes.classes, between, pages, old pages, pages)
  of_words + of_bytes
}

inline fn compact_list(edit pages: PageTable, edit list: SizeList) -> Int {
  proved require list.covers(pages) and pages.has_equal_pages()

  claim terminates
  claim never panics except ["deep recursion"]
  claim pages.has_same_pages(old pages) and list.covers(pages)
  claim list.kind == old list.kind and list.classes.size == old list.classes.size
  claim every id: Int {
    pages.kind(id) == list.kind and not pages.is_large(id)
      or pages.fullness(id) == (old pages).fullness(id)
  }

  claim every at, class in list.classes {
    is_permutation(class.ids, (old list.classes)[at].ids) and is_packed(class, old pages, pages)
  }

  claim result == list.classes.sum(class => packing.evacuated(class, old pages, pages))
  claim result == PageTable.copy_to_hole.calls.size
  claim is_relocation(old pages, pages)
  claim 0 <= result <= max_cells_in(list.classes.size)
  claim if result == 0 { pages.has_same_fullness(old pages) }

  var moved = 0
  proof relocation.staying_is_relocation(pages)
  for at in 0..list.classes.size {
    // The moves of all the classes so far make one relocation.
    invariant is_relocation(old pages, pages) and 0 <= moved <= max_cells_in(at)
    invariant pages.has_same_pages(old pages) and list.covers(pages)

    // A later class's moves leave the earlier ones packed.
    invariant every done in 0..at { is_packed(list.classes[done], old pages, pages) }
    invariant list.kind == old list.kind and list.classes.size == old list.classes.size
    invariant every id: Int {
      list.is_among_first(at, pages.shape(id)) and not pages.is_large(id)
        or pages.fullness(id) == (old pages).fullness(id)
    }

    spec (before, earlier) = (pages, list.classes[..at])
    moved += compact(edit pages, edit list.classes[at])
    prove every done in 0..at {
      every id in list.classes[done].ids { pages.fullness(id) == before.fullness(id) }
    }

    proof relocation.relocations_combine(old pages, before, pages)
    proof packing.other_pages_are_ignored(list.classes[at], before, pages, old pages, pages)
    prove every done in 0..at {
      is_packed(list.classes[done], old pages, pages)
        and packing.evacuated(list.classes[done], old pages, pages)
          == packing.evacuated(list.classes[done], old pages, before)
    } by {
      packing.other_pages_are_ignored(list.classes[done], old pages, before, old pages, pages)
    }

    proof sum_same(
      earlier,
      class => packing.evacuated(class, old pages, pages),
      class => packing.evacuated(class, old pages, before),
    )
  }

  moved
}

// Packs a class's marked cells onto its fullest pages, and returns how many it moved. The other
// pages are left empty and last in the class, and have to stay until the links are repaired.
fn compact(edit pages: PageTable, edit class: SizeClass) -> Int {
  proved require class.lists_pages(pages) and pages.has_equal_pages()

  claim terminates
  claim never panics except ["deep recursion"]
  claim pages.has_same_pages(old pages) and class.lists_pages(pages)
  claim is_permutation(class.ids, old class.ids) and is_packed(class, old pages, pages)
  claim result == packing.evacuated(class, old pages, pages)
  claim result == PageTable.copy_to_hole.calls.size
  claim every id: Int {
    pages.shape(id) == class.shape and not class.shape.is_large()
      or pages.fullness(id) == (old pages).fullness(id)
  }

  claim is_relocation(old pages, pages) and 0 <= result <= class.max_cells()
  claim if result == 0 { pages.has_same_fullness(old pages) }

  proof relocation.staying_is_relocation(pages)
  if class.ids.is_empty() { return 0 }
  class.rank(pages)
  if class.shape.is_large() {
    // Each of these pages is full or empty, so there's nothing to gain by a move.
    proof packing.large_cells_are_packed(class, pages)
    return 0
  }

  fullest = class.ids[0]
  proof sum_bounds(class.ids, id => pages.fullness(id), 0, pages.capacity(fullest))
  kept = pages_needed(class.cell_count(pages), pages.page(fullest).capacity)
  moved = evacuate(edit pages, class, kept)
  proof packing.emptying_packs(class, kept, old pages, pages)
  moved
}

fn pages_needed(survivors: Size, capacity: Size) -> Size {
  require capacity > 0

  // They're enough, and one fewer wouldn't be.
  claim (result - 1) * capacity < survivors <= result * capacity

  survivors.ceil_div(capacity)
}

// The two fingers. One starts at the fullest page and looks for holes, and the other starts at the
// emptiest and looks for survivors. Each stops at the boundary, and not when it meets the other,
// since a move between two pages that are both kept would free nothing.
fn evacuate(edit pages: PageTable, class: SizeClass, kept: Size) -> Int {
  require kept <= class.ids.size
  proved require class.lists_pages(pages) and pages.has_equal_pages() and not class.shape.is_large()
  proved require pages.cells_on(class.ids) <= word.max_cells
  proved require every id in class.ids { pages.cells_on(class.ids) <= kept * pages.capacity(id) }

  claim terminates
  claim never panics
  claim result == (old pages).cells_on(class.ids[kept..])
  claim result == PageTable.copy_to_hole.calls.size
  claim if result == 0 { pages.has_same_fullness(old pages) }
  claim packing.has_emptied(class, kept, kept, old pages, pages) and is_relocation(old pages, pages)

  var open = 0, moved = 0
  proof relocation.staying_is_relocation(pages)
  for at in reverse kept..class.ids.size {
    invariant moved == (old pages).cells_on(class.ids[at..])
    invariant moved == PageTable.copy_to_hole.calls.size
    invariant if moved == 0 { pages.has_same_fullness(old pages) }
    invariant packing.has_emptied(class, kept, at, old pages, pages)
    invariant is_relocation(old pages, pages) and pages.are_full(class.ids[..kept], open)

    spec before = pages
    prove (old pages).cells_on(class.ids[at..]) == moved + pages.fullness(class.ids[at])
    prove (old pages).cells_on(class.ids[at..]) <= (old pages).cells_on(class.ids)
    moved += empty_page(edit pages, class.ids[at], class.ids[..kept], edit open)
    proof relocation.relocations_combine(old pages, before, pages)
  }

  moved
}

// Moves a page's survivors to the pages from `kept[open]` on, and returns how many it had.
fn empty_page(edit pages: PageTable, id: PageId, kept: [PageId], edit open: Int) -> Int {
  proved require kept.all_distinct(each => each)
  proved require every each in kept { each != id and pages.is_like(each, id) }
  proved require pages.room(id) > 0 and pages.has_equal_pages() and pages.are_full(kept, open)
  proved require pages.cells_on(kept) + pages.fullness(id) <= kept.size * pages.capacity(id)

  claim terminates
  claim never panics
  claim pages.are_full(kept, open)
  claim result == (old pages).fullness(id) and pages.fullness(id) == 0
  claim result == PageTable.copy_to_hole.calls.size
  claim if result == 0 { pages.has_same_fullness(old pages) }
  claim packing.has_received(kept, id, result, old pages, pages) and is_relocation(old pages, pages)

  var cursor = Cursor(), moved = 0
  spec var passed = cursor
  proof relocation.emptying_starts(pages, id)
  proof page_table.walk_starts(pages, id)
  while pages.page(id).next_used(edit cursor) is some(cell) {
    invariant moved + pages.count_ahead(id, cursor) == (old pages).fullness(id)
    invariant moved == PageTable.copy_to_hole.calls.size
    invariant moved > 0 or moved == 0 and pages.has_same_fullness(old pages)
    invariant packing.has_received(kept, id, moved, old pages, pages)
    invariant pages.walks_like(old pages, id) and (old pages).is_walk(id, cursor)
    invariant relocation.is_emptying(old pages, pages, id, cursor) and passed == cursor
    invariant pages.are_full(kept, open)
    decreases (old pages).fullness(id) - moved

    // The walk has passed just this cell, which is a survivor.
    prove every other: Cell {
      if other.page == id {
        (old pages).is_ahead(passed, other)
          == ((old pages).is_ahead(cursor, other) or other == cell_at(id, cell))
      }
    }

    prove (old pages).is_ahead(passed, cell_at(id, cell))
    prove (old pages).holds(cell_at(id, cell))
    prove cell < pages.capacity(id) and moved < (old pages).fullness(id)
    proof packing.hole_is_left(kept, pages.capacity(id), pages)
    open = find_open(pages, kept, open)
    spec before = pages
    move_cell(edit pages, id, cell, kept[open])
    proof sum_differs_at(kept, open, each => pages.fullness(each), each => before.fullness(each))
    proof relocation.emptying_goes_on(old pages, before, pages, cell_at(id, cell), passed, cursor)
    spec passed = cursor
    moved += 1
  }

  spec copied = pages
  pages.unmark_all(id)
  proof relocation.emptying_ends(old pages, copied, pages, id, passed)
  moved
}

// Returns the position in `kept` of the first page that has a hole, looking from `start` on.
inline fn find_open(pages: PageTable, kept: [PageId], start: Int) -> Int {
  proved require pages.are_full(kept, start) and not pages.are_full(kept, kept.size)
  proved require every id in kept { pages.room(id) > 0 }

  claim terminates
  claim never panics
  claim pages.are_full(kept, result) and result < kept.size and not pages.is_full(kept[result])

  var open = start
  while pages.page(kept[open]).is_full() {
    invariant pages.are_full(kept, open) and open < kept.size

    open += 1
  }

  open
}

// Copies a cell into a hole on another page, and leaves the forwarding note in its place.
fn move_cell(edit pages: PageTable, from: PageId, cell: Position, to: PageId) {
  proved require from != to and pages.is_like(from, to)
  proved require cell < pages.capacity(from) and not pages.is_full(to)

  claim never panics
  claim relocation.is_move(old pages, pages, cell_at(from, cell))
  claim relocation.noted(pages, cell_at(from, cell)).page == to
    and pages.walks_like(old pages, from)

  hole = pages.copy_to_hole(from, cell, to)
  pages.leave_note(from, cell, to, hole)
}

// Returns where a word or a byte of a survivor is now.
pub fn forward(pages: PageTable, address: Address) -> Address {
  proved require relocation.can_forward(pages, address)

  claim never panics
  claim result.offset() == address.offset() and result.home() == destination(pages, address.home())

  if pages.page(address.page()).fullness > 0 { return address }
  address.moved_to(pages.read_note(address.page(), address.cell()))
}

// Forwards each link that the survivors hold. Only cells of words have any.
pub fn repair_links(edit pages: PageTable, sizes: SizeTable) {
  proved require sizes.has_every_page(pages)
  proved require every cell: Cell { can_repair(pages, cell) }

  claim terminates
  claim never panics
  claim pages.has_same_pages(old pages) and pages.has_same_marks(old pages)
  claim every cell: Cell { is_repaired_if(true, cell, old pages, pages) }

  for at, class in sizes.of_words.classes {
    // The earlier classes are repaired, and the rest are untouched.
    invariant every cell: Cell {
      is_done = sizes.of_words.is_among_first(at, pages.shape(cell.page))
      is_repaired_if(is_done, cell, old pages, pages)
    }

    for done, id in class.ids {
      invariant pages.has_same_pages(old pages) and pages.has_same_marks(old pages)
      invariant every cell: Cell {
        is_done = sizes.of_words.is_among_first(at, pages.shape(cell.page))
          or any earlier in 0..done { class.ids[earlier] == cell.page }
        is_repaired_if(is_done, cell, old pages, pages)
      }

      proof relocation.notes_are_kept(old pages, pages)
      repair_page(edit pages, id)
    }
  }
}

fn repair_page(edit pages: PageTable, id: PageId) {
  proved require pages.room(id) > 0 and pages.kind(id) == :words
  proved require every cell: Cell { cell.page != id or can_repair(pages, cell) }

  claim terminates
  claim never panics
  claim pages.has_same_pages(old pages) and pages.has_same_marks(old pages)
  claim every other: Cell { is_repaired_if(other.page == id, other, old pages, pages) }

  var cursor = Cursor()
  while pages.page(id).next_used(edit cursor) is some(cell) {
    invariant pages.has_same_pages(old pages) and pages.has_same_marks(old pages)
    invariant pages.walks_like(old pages, id) and (old pages).is_walk(id, cursor)
    invariant every other: Cell {
      is_done = other.page == id and not (old pages).is_ahead(cursor, other)
      is_repaired_if(is_done, other, old pages, pages)
    }

    decreases pages.count_ahead(id, cursor)

    proof relocation.notes_are_kept(old pages, pages)
    repair_cell(edit pages, id, cell)
  }
}

inline fn repair_cell(edit pages: PageTable, id: PageId, cell: Position) {
  spec home = cell_at(id, cell)
  proved require pages.kind(id) == :words and pages.holds(home) and can_repair(pages, home)

  claim never panics
  claim pages.has_rewritten(old pages, home)
  claim every offset: Int {
    is_forwarded(old pages, (old pages).field_at(home, offset), pages.field_at(home, offset))
  }

  for field in 0..pages.page(id).room {
    invariant pages.has_rewritten(old pages, home)
    invariant every offset: Int {
      (before, after) = ((old pages).field_at(home, offset), pages.field_at(home, offset))
      if offset < field { is_forwarded(old pages, before, after) } else { after == before }
    }

    address = word.target(pages.read(id, cell, field)) else continue
    proof relocation.notes_are_kept(old pages, pages)
    pages.write(id, cell, field, forward(pages, address).word())
  }
}
