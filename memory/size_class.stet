// The pages of one cell size.

import ./page { Page }
import ./page_table { PageTable }
import ./ranking
import ./word { Address, PageId, WordCount }

pub type SizeClass {
  pub readonly cell_size: WordCount,
  pub readonly ids: List<PageId> = [],

  // The pages before this position in `ids` are full.
  first_open: Size = 0,
}

pub fn SizeClass.new(cell_size: WordCount) -> SizeClass { SizeClass { cell_size } }

// Returns a cell that's full of nil, or none if that needs a page and the table has no room.
pub fn SizeClass.allocate(edit self, edit pages: PageTable, page_words: WordCount) -> Address? {
  while @first_open < @ids.size and pages.page(@ids[@first_open]).is_full() { @first_open += 1 }
  if @first_open == @ids.size { @ids.push(try pages.add(Page(page_words, @cell_size))) }

  id = @ids[@first_open]
  Address(id, pages.fill_hole(id), 0)
}

pub fn SizeClass.cell_count(self, pages: PageTable) -> Int {
  @ids.sum(id => pages.page(id).fullness)
}

// Orders the pages from the fullest to the emptiest.
pub fn SizeClass.rank(edit self, pages: PageTable) {
  // No page is lost, or listed twice.
  claim is_permutation(@ids, old @ids)
  claim ranking.is_ranked(@ids, pages)

  ranking.rank(edit @ids, pages)
  @first_open = 0
}

// Gives back the empty pages at the end of the ranking.
pub fn SizeClass.return_empty_pages(edit self, edit pages: PageTable) {
  while @ids.last() is some(id) and pages.page(id).fullness == 0 {
    pages.give_back(id)
    @ids.pop()
  }

  @first_open = 0
}
