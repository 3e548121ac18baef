// Finds pages by their ids. Each page owns its memory, so any one can be returned by itself.

import ./page { Page }
import ./word { Address, PageId, Word, WordCount }

// The entries of returned pages are chained together, so returning one needs no memory.
type Entry { page: Page, next_spare: PageId? = none }

pub type PageTable { entries: List<Entry>, first_spare: PageId?, pub readonly page_count: Size }

pub fn PageTable.new() -> PageTable { PageTable { entries: [], first_spare: none, page_count: 0 } }

pub fn PageTable.page(self, id: PageId) -> edit Page { @entries[id].page }

// How many cells are in use on a page, or 0 if there's no such page.
pub spec fn PageTable.fullness(self, id: Int) -> Int {
  if 0 <= id < @entries.size { @entries[id].page.fullness } else { 0 }
}

pub fn PageTable.edit_two(edit self, a: PageId, b: PageId, change: fn(edit Page, edit Page)) {
  require a != b

  @entries.edit_two(a, b, (edit first, edit second) => change(edit first.page, edit second.page))
}

pub fn PageTable.word_at(self, address: Address) -> edit Word {
  edit page = @page(address.page())
  page.words[page.start_of(address.cell()) + address.offset()]
}

// Starts loading a cell into the processor's cache.
pub fn PageTable.prefetch(self, address: Address) {
  page = @page(address.page())
  page.words.prefetch(page.start_of(address.cell()))
}

// Returns whether an address is that of a word in a cell that's in use.
pub fn PageTable.has(self, address: Address) -> Bool {
  if address.page() >= @entries.size { return false }
  page = @page(address.page())

  address.cell() < page.capacity
    and address.offset() < page.cell_size
    and page.is_used(address.cell())
}

// Returns the page's id, or none if every id is taken.
pub fn PageTable.add(edit self, take page: Page) -> PageId? {
  id = @first_spare else try PageId.of(@entries.size)
  if id == @entries.size {
    @entries.push(Entry { page })
  } else {
    @first_spare = @entries[id].next_spare
    @entries[id] = Entry { page }
  }

  @page_count += 1
  id
}

// Frees an empty page's memory, and lets a later page have its id.
pub fn PageTable.give_back(edit self, id: PageId) {
  require @page(id).fullness == 0

  @entries[id] = Entry { page: Page.returned(), next_spare: @first_spare }
  @first_spare = id
  @page_count -= 1
}
