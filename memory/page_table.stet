// Finds pages by their ids. Each page owns its memory, so any one can be returned by itself.

import ./page { Cursor, Page, Shape }
import ./word { Address, Cell, CellWords, Offset, PageId, Position, Word, WordCount, cell_at }

part page_table_terms

// The entries of returned pages are chained together, so returning one needs no memory. The marker
// may chain the others.
type Entry { page: Page, next: PageId? = none }

pub type PageTable {
  entries: List<Entry>,
  first_spare: PageId?,
  pub readonly page_count: Size,
  pub readonly word_count: Size,
  spares: ProofOnly<List<PageId>> = proof_only([]),
}
  claim @entries.size <= word.max_pages
  claim @page_count == @entries.count(entry => entry.page.capacity > 0)
  claim @word_count == @entries.sum(entry => entry.page.length())

  // A returned page has no words. That their memory is freed is up to test/memory.stet.
  claim every entry in @entries { entry.page.capacity > 0 or entry.page.words.is_empty() }

  // The chain runs from the last of `spares` to the first, so it never leads to a page in use.
  claim @spares.all_distinct(id => id)
  claim every id in @spares { id < @entries.size and @entries[id].page.capacity == 0 }
  claim @first_spare == @spares.last() and @page_count + @spares.size == @entries.size
  claim every at, id in @spares {
    @entries.get(id) is some(entry) and entry.next == @spares.get(at - 1)
  }

pub fn PageTable.new() -> PageTable {
  claim every id: Int { result.cell_size(id) == 0 }

  PageTable { entries: [], first_spare: none, page_count: 0, word_count: 0 }
}

// Only the methods below change a page, so their claims say all that can happen to one.
pub fn PageTable.page(self, id: PageId) -> read Page { @entries[id].page }

pub inline fn PageTable.read(self, id: PageId, cell: Position, offset: Offset) -> Word {
  proved require cell < @capacity(id) and offset < @cell_size(id)

  claim never panics
  claim result == @word(cell_at(id, cell), offset)

  page = @page(id)
  page.words[page.start_of(cell) + offset]
}

pub inline fn PageTable.write(edit self, id: PageId, cell: Position, offset: Offset, stored: Word) {
  proved require cell < @capacity(id) and offset < @cell_size(id)

  claim never panics
  claim @has_same_pages(old self) and @has_same_marks(old self)
  claim @hole_count() == (old self).hole_count() and @has_same_chain(old self)
  claim every other: Cell {
    every at: Int {
      @word(other, at)
        == if other == cell_at(id, cell) and at == offset {
          stored
        } else {
          (old self).word(other, at)
        }
    }
  }

  @entries[id].page.write(cell, offset, stored)
}

// Marks the cell that an address points into. Returns false if it was marked already.
pub fn PageTable.mark(edit self, address: Address) -> Bool {
  proved require address.cell() < @capacity(address.page())

  claim never panics
  claim result == not (old self).holds(address.home())
  claim @hole_count() == (old self).hole_count() - Int(result)
  claim every cell: Cell {
    @holds(cell) == ((old self).holds(cell) or cell == address.home())
  }

  claim @has_same_pages(old self) and @has_same_words(old self) and @has_same_chain(old self)

  @entries[address.page()].page.mark(address.cell())
}

// Returns the page that was last chained after this one.
pub fn PageTable.next(self, id: PageId) -> PageId? {
  proved require @capacity(id) > 0

  claim never panics
  claim result == @successor(id)

  @entries[id].next
}

pub fn PageTable.set_next(edit self, id: PageId, next: PageId?) {
  proved require @capacity(id) > 0

  claim never panics
  claim @has_same_pages(old self) and @has_same_marks(old self) and @has_same_words(old self)
  claim @hole_count() == (old self).hole_count()
  claim every other: Int {
    @successor(other) == if other == id { next } else { (old self).successor(other) }
  }

  @entries[id].next = next
}

// Makes every cell of a page a hole, and leaves its words alone.
pub fn PageTable.unmark_all(edit self, id: PageId) {
  claim @fullness(id) == 0 and @is_same_except(old self, id)
  claim @has_same_pages(old self) and @has_same_words(old self)

  @entries[id].page.unmark_all()
}

// Puts a page's first hole to use as a cell of nils.
pub fn PageTable.fill_hole(edit self, id: PageId) -> Position {
  claim @has_filled(old self, cell_at(id, result))
  claim every offset: Int { @word(cell_at(id, result), offset) == word.nil }

  edit page = @entries[id].page
  hole = page.take_hole()
  page.cell_words(hole).fill(word.nil)
  hole
}

// Puts the first hole on page `to` to use as a copy of a cell on page `from`.
pub fn PageTable.copy_to_hole(edit self, from: PageId, cell: Position, to: PageId) -> Position {
  proved require from != to and @is_like(from, to)
  proved require cell < @capacity(from) and not @is_full(to)

  claim never panics
  claim @has_filled(old self, cell_at(to, result))
  claim every offset: Int {
    @word(cell_at(to, result), offset) == (old self).word(cell_at(from, cell), offset)
  }

  @entries.edit_two(from, to, (edit source, edit destination) => {
    hole = destination.page.take_hole()
    destination.page.cell_words(hole).copy_from(source.page.cell_words(cell))
    hole
  })
}

// Starts loading a cell into the processor's cache.
pub fn PageTable.prefetch(self, address: Address) {
  page = @page(address.page())
  page.words.prefetch(page.start_of(address.cell()))
}

// Returns whether an address is that of a word in a cell that's in use.
pub fn PageTable.has(self, address: Address) -> Bool {
  claim result == @has_word(address)

  if address.page() >= @entries.size { return false }
  page = @page(address.page())

  address.cell() < page.capacity
    and address.offset() < page.cell_size
    and page.is_used(address.cell())
}

// Returns the page's id, or none if every id is taken.
pub fn PageTable.add(edit self, take page: Page) -> PageId? {
  require page.capacity > 0 and page.fullness == 0

  claim @has_same_marks(old self)
  claim if result is some(added) {
    (old self).cell_size(added) == 0
      and @shape(added) == page.shape
      and @cell_size(added) == page.cell_size
      and @capacity(added) == page.capacity
      and @page_count == old @page_count + 1
      and @word_count == old @word_count + page.length()
      and @is_same_except(old self, added)
  } else {
    @page_count >= word.max_pages and identical(self, old self)
  }

  id = @first_spare else try PageId.of(@entries.size)
  @word_count += page.length()
  if id == @entries.size {
    @entries.push(Entry { page })
  } else {
    @first_spare = @entries[id].next
    @entries[id] = Entry { page }
    @spares = proof_only(@spares[..@spares.size - 1])
  }

  @page_count += 1
  id
}

// Frees an empty page's memory, and lets a later page have its id.
pub fn PageTable.give_back(edit self, id: PageId) {
  require @page(id).fullness == 0
  require @page(id).capacity > 0

  claim @cell_size(id) == 0 and @page_count == old @page_count - 1
  claim @has_same_marks(old self) and @is_same_except(old self, id)

  @word_count -= @page(id).length()
  @entries[id] = Entry { page: Page.returned(), next: @first_spare }
  @first_spare = id
  @spares = proof_only(@spares + [id])
  @page_count -= 1
}
