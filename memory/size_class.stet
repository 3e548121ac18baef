// The pages of one kind and size of cell, or those of one kind's large cells, whatever their sizes.

import ./page { Page }
import ./page_table { PageTable }
import ./ranking
import ./shape { Extent, Kind, Shape }
import ./word { Address, PageId, WordCount }

pub type SizeClass {
  pub readonly shape: Shape,
  pub readonly ids: List<PageId> = [],

  // The pages before this position in `ids` are full.
  first_open: Size = 0,
}
  claim @ids.all_distinct(id => id)

// Says that the class lists all the pages of its shape, and no others.
pub spec fn SizeClass.lists_pages(self, pages: PageTable) -> Bool {
  opaque

  (every id in @ids { pages.shape(id) == @shape }) and every id: Int {
    pages.shape(id) != @shape or any listed in @ids { listed == id }
  }
}

// Says that the search for a hole won't pass one by, or find one among large cells.
pub spec fn SizeClass.skips_no_hole(self, pages: PageTable) -> Bool {
  @first_open <= @ids.size and every at, id in @ids {
    at >= @first_open and not @shape.is_large() or pages.is_full(id)
  }
}

// How many pages come before the first empty one.
pub spec fn SizeClass.occupied(self, pages: PageTable) -> Int {
  opaque

  claim 0 <= result <= @ids.size and (result == @ids.size or pages.fullness(@ids[result]) == 0)
  claim every at in 0..result { pages.fullness(@ids[at]) > 0 }

  @ids.find_where(id => pages.fullness(id) == 0) else @ids.size
}

pub spec fn SizeClass.has_empty_pages_last(self, pages: PageTable) -> Bool {
  every at in @occupied(pages)..@ids.size { pages.fullness(@ids[at]) == 0 }
}

pub spec fn SizeClass.max_cells(self) -> Int { word.max_pages * @shape.max_capacity() }

pub spec fn have_same_shapes(classes: [SizeClass], others: [SizeClass]) -> Bool {
  classes.size == others.size and every at, class in classes { class.shape == others[at].shape }
}

// How many cells are in use, of all sizes.
pub spec fn cells_in(classes: [SizeClass], pages: PageTable) -> Int {
  opaque

  classes.sum(class => pages.cells_on(class.ids))
}

pub spec fn SizeClass.is_new(self, kind: Kind, word_count: Int) -> Bool {
  @shape.kind == kind and @shape.word_count == word_count and @ids.is_empty() and @first_open == 0
}

pub fn SizeClass.new(shape: Shape) -> SizeClass { SizeClass { shape } }

// Returns a cell that's full of nils or zeros, or none if that needs a page and the table has no
// room.
pub fn SizeClass.allocate(
  edit self,
  edit pages: PageTable,
  page_words: WordCount,
  extent: Extent,
) -> Address? {
  proved require @shape == Shape(page_words, extent)
  proved require @lists_pages(pages) and @skips_no_hole(pages) and pages.has_page_size(page_words)

  claim @lists_pages(pages) and @skips_no_hole(pages) and pages.has_page_size(page_words)
  claim if result is some(cell) {
    pages.has_allocated(old pages, cell.home(), extent, page_words) and cell.offset() == 0
  } else {
    pages.page_count >= word.max_pages and pages.has_no_hole(@shape) and identical(pages, old pages)
  }

  while @first_open < @ids.size and pages.page(@ids[@first_open]).is_full() { @first_open += 1 }
  if @first_open == @ids.size { @ids.push(try pages.add(Page(page_words, extent))) }

  id = @ids[@first_open]
  Address(id, pages.fill_hole(id, extent), 0)
}

pub fn SizeClass.cell_count(self, pages: PageTable) -> Int {
  proved require @lists_pages(pages)

  claim never panics
  claim result == pages.cells_on(@ids) and 0 <= result <= @max_cells()

  proof pigeonhole_in_range(@ids, id => id, 0, word.max_pages)
  var count = 0
  for at, id in @ids {
    invariant count == pages.cells_on(@ids[..at]) and 0 <= count <= at * @shape.max_capacity()

    count += pages.page(id).fullness
  }

  count
}

// Orders the pages from the fullest to the emptiest.
pub fn SizeClass.rank(edit self, pages: PageTable) {
  proved require @lists_pages(pages)

  // No page is lost, or listed twice.
  claim is_permutation(@ids, old @ids)
  claim ranking.is_ranked(@ids, pages)

  ranking.rank(edit @ids, pages)
  @first_open = 0
}

// Gives back the empty pages at the end of the ranking, and the list's own room if none is left.
pub fn SizeClass.return_empty_pages(edit self, edit pages: PageTable) {
  proved require @lists_pages(pages) and @has_empty_pages_last(pages)

  spec occupied = (old self).occupied(old pages)
  claim terminates
  claim never panics
  claim @ids == (old @ids)[..occupied] and @lists_pages(pages) and @first_open == 0
  claim pages.has_returned_pages(old pages)
  claim every id: Int {
    (old pages).shape(id) == @shape or pages.shape(id) == (old pages).shape(id)
  }

  while @ids.last() is some(id) and pages.page(id).fullness == 0 {
    invariant occupied <= @ids.size <= old @ids.size and @ids == (old @ids)[..@ids.size]
    invariant @lists_pages(pages) and @ids.all_distinct(each => each)
    invariant pages.has_returned_pages(old pages)

    pages.give_back(id)
    @ids.pop()
  }

  if @ids.is_empty() { @ids = [] }
  @first_open = 0
}
