// The pages of one cell size.

import ./page { Page }
import ./page_table { PageTable }
import ./ranking
import ./word { Address, PageId, WordCount }

pub type SizeClass {
  pub readonly cell_size: WordCount,
  pub readonly ids: List<PageId> = [],

  // The pages before this position in `ids` are full.
  first_open: Size = 0,
}
  claim @ids.all_distinct(id => id)

// Says that the class lists all the pages of its size, and no others.
pub spec fn SizeClass.lists_pages(self, pages: PageTable) -> Bool {
  opaque

  (every id in @ids { pages.cell_size(id) == @cell_size }) and every id: Int {
    pages.cell_size(id) != @cell_size or any listed in @ids { listed == id }
  }
}

// Says that the search for a hole won't pass one by.
pub spec fn SizeClass.skips_no_hole(self, pages: PageTable) -> Bool {
  @first_open <= @ids.size and every at in 0..@first_open { pages.is_full(@ids[at]) }
}

// How many pages come before the first empty one.
pub spec fn SizeClass.occupied(self, pages: PageTable) -> Int {
  opaque

  claim 0 <= result <= @ids.size and (result == @ids.size or pages.fullness(@ids[result]) == 0)
  claim every at in 0..result { pages.fullness(@ids[at]) > 0 }

  @ids.find_where(id => pages.fullness(id) == 0) else @ids.size
}

pub spec fn SizeClass.has_empty_pages_last(self, pages: PageTable) -> Bool {
  every at in @occupied(pages)..@ids.size { pages.fullness(@ids[at]) == 0 }
}

// Says that each page is in the class for its size, which is at size - 1.
pub spec fn list_all_pages(classes: [SizeClass], pages: PageTable) -> Bool {
  (every at, class in classes { class.cell_size == at + 1 and class.lists_pages(pages) })
    and every id: Int { pages.cell_size(id) <= classes.size }
}

// A size above the largest class has no pages.
pub spec fn ids_at(classes: [SizeClass], at: Int) -> [PageId] {
  if classes.get(at) is some(class) { class.ids } else { [] }
}

// How many cells are in use, of all sizes.
pub spec fn cells_in(classes: [SizeClass], pages: PageTable) -> Int {
  opaque

  classes.sum(class => pages.cells_on(class.ids))
}

pub fn SizeClass.new(cell_size: WordCount) -> SizeClass { SizeClass { cell_size } }

// Returns a cell that's full of nil, or none if that needs a page and the table has no room.
pub fn SizeClass.allocate(edit self, edit pages: PageTable, page_words: WordCount) -> Address? {
  proved require @lists_pages(pages) and @skips_no_hole(pages) and pages.has_page_size(page_words)

  claim @lists_pages(pages) and @skips_no_hole(pages) and pages.has_page_size(page_words)
  claim if result is some(cell) {
    pages.has_allocated(old pages, cell.home(), @cell_size) and cell.offset() == 0
  } else {
    pages.page_count >= word.max_pages
      and pages.has_no_hole(@cell_size)
      and identical(pages, old pages)
  }

  while @first_open < @ids.size and pages.page(@ids[@first_open]).is_full() { @first_open += 1 }
  if @first_open == @ids.size { @ids.push(try pages.add(Page(page_words, @cell_size))) }

  id = @ids[@first_open]
  Address(id, pages.fill_hole(id), 0)
}

pub fn SizeClass.cell_count(self, pages: PageTable) -> Int {
  proved require @lists_pages(pages)

  claim never panics
  claim result == pages.cells_on(@ids) and 0 <= result <= word.max_cells

  proof pigeonhole_in_range(@ids, id => id, 0, word.max_pages)
  var count = 0
  for at, id in @ids {
    invariant count == pages.cells_on(@ids[..at]) and 0 <= count <= at * word.max_page_words

    count += pages.page(id).fullness
  }

  count
}

// Orders the pages from the fullest to the emptiest.
pub fn SizeClass.rank(edit self, pages: PageTable) {
  proved require @lists_pages(pages)

  // No page is lost, or listed twice.
  claim is_permutation(@ids, old @ids)
  claim ranking.is_ranked(@ids, pages)

  ranking.rank(edit @ids, pages)
  @first_open = 0
}

// Gives back the empty pages at the end of the ranking, and the list's own room if none is left.
fn SizeClass.return_empty_pages(edit self, edit pages: PageTable) {
  proved require @lists_pages(pages) and @has_empty_pages_last(pages)

  spec occupied = (old self).occupied(old pages)
  claim terminates
  claim never panics
  claim @ids == (old @ids)[..occupied] and @lists_pages(pages) and @first_open == 0
  claim pages.has_returned_pages(old pages)
  claim every id: Int {
    (old pages).cell_size(id) == @cell_size or pages.cell_size(id) == (old pages).cell_size(id)
  }

  while @ids.last() is some(id) and pages.page(id).fullness == 0 {
    invariant occupied <= @ids.size <= old @ids.size and @ids == (old @ids)[..@ids.size]
    invariant @lists_pages(pages) and @ids.all_distinct(each => each)
    invariant pages.has_returned_pages(old pages)

    pages.give_back(id)
    @ids.pop()
  }

  if @ids.is_empty() { @ids = [] }
  @first_open = 0
}

pub fn return_empty_pages(edit classes: List<SizeClass>, edit pages: PageTable) {
  proved require list_all_pages(classes, pages)
  proved require every class in classes { class.has_empty_pages_last(pages) }

  claim list_all_pages(classes, pages) and pages.has_returned_pages(old pages)
  claim every class in classes { class.skips_no_hole(pages) }
  claim every id: Int { pages.cell_size(id) == 0 or pages.fullness(id) > 0 }
  claim classes.size <= old classes.size
  claim if classes.last() is some(largest) { not largest.ids.is_empty() }
  claim every at, class in old classes {
    ids_at(classes, at) == class.ids[..class.occupied(old pages)]
  }

  for at in 0..classes.size {
    invariant list_all_pages(classes, pages) and pages.has_returned_pages(old pages)
    invariant every id: Int { not 1 <= pages.cell_size(id) <= at or pages.fullness(id) > 0 }

    classes[at].return_empty_pages(edit pages)
  }

  // Otherwise every later collection would visit these sizes.
  while classes.last() is some(largest) and largest.ids.is_empty() { classes.pop() }
  if classes.is_empty() { classes = [] }  // Unlike `pop`, this frees the list's room.
}
