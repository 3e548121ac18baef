// The terms in which claims describe a table. Each takes any number, and treats a page that was
// returned, or never existed, as one with no cells.

part of page_table

pub spec fn PageTable.capacity(self, id: Int) -> Int {
  opaque
  if 0 <= id < @entries.size { @entries[id].page.capacity } else { 0 }
}

// How many words or bytes each of a page's cells takes, spare ones included. This is 0 just if the
// table has no such page.
pub spec fn PageTable.room(self, id: Int) -> Int {
  opaque

  claim 0 <= result <= 8 * word.max_cell_words and (result > 0) == (@capacity(id) > 0)
  claim result <= word.near_offsets or @capacity(id) <= word.far_cells

  if @entries.get(id) is some(entry) and entry.page.capacity > 0 { entry.page.room } else { 0 }
}

pub spec fn PageTable.shape(self, id: Int) -> Shape? {
  opaque

  claim (result is none) == (@room(id) == 0)
  claim if result is some(shape) { @capacity(id) <= shape.max_capacity() }
  claim if result is some(shape) {
    if shape.is_large() {
      @capacity(id) == 1
    } else {
      @room(id) == room_in(shape.kind, shape.word_count)
    }
  }

  claim if result is some(shape) {
    if shape.kind == :bytes {
      @room(id) >= 8
    } else {
      @capacity(id) == 1
        or @room(id) <= word.near_offsets and @capacity(id) * @room(id) <= word.max_page_words
    }
  }

  if @entries.get(id) is some(entry) and entry.page.capacity > 0 { entry.page.shape } else { none }
}

pub spec fn PageTable.kind(self, id: Int) -> Kind {
  if @shape(id) is some(shape) { shape.kind } else { :words }
}

pub spec fn PageTable.is_large(self, id: Int) -> Bool {
  @shape(id) is some(shape) and shape.is_large()
}

// Says that a cell of one page could move to the other.
pub spec fn PageTable.is_like(self, id: Int, other: Int) -> Bool {
  @shape(id) == @shape(other) and @room(id) == @room(other)
}

// How many of a page's cells are in use.
pub spec fn PageTable.fullness(self, id: Int) -> Int {
  opaque

  claim 0 <= result <= @capacity(id) <= word.max_page_words

  if 0 <= id < @entries.size { @entries[id].page.fullness } else { 0 }
}

// How many words the pages have in all.
pub spec fn PageTable.total_length(self) -> Int { @entries.sum(entry => entry.page.length()) }

// How many cells aren't in use, on all the pages. Marking ends because this goes down.
pub spec fn PageTable.hole_count(self) -> Int {
  opaque

  claim 0 <= result <= word.max_cells

  @entries.sum(entry => entry.page.capacity - entry.page.fullness)
}

// Says whether a cell is in use, or during a collection, whether it's marked.
pub spec fn PageTable.holds(self, cell: Cell) -> Bool {
  opaque

  claim if result {
    @fullness(cell.page) > 0 and 0 <= cell.position < @capacity(cell.page)
  }

  @entries.get(cell.page) is some(entry) and entry.page.holds(cell.position)
}

// A field is one word of a word cell or one byte of a byte cell, so a claim about fields covers
// both kinds. This reads one, whether or not its cell is in use. A byte reads as a number, and a
// field that doesn't exist as nil.
pub spec fn PageTable.field_at(self, cell: Cell, offset: Int) -> Word {
  opaque

  claim Int.min_value() <= result <= Int.max_value()
  claim 0 <= offset < @room(cell.page) or result == word.nil
  claim @kind(cell.page) == :words or result <= 255

  if @entries.get(cell.page) is some(entry)
      and entry.page.capacity > 0
      and 0 <= offset < entry.page.room {
    at = cell.position * entry.page.room + offset
    if entry.page.holds_bytes() {
      if entry.page.bytes.get(at) is some(byte) { Int(byte) } else { word.nil }
    } else {
      entry.page.words.get(at) else word.nil
    }
  } else {
    word.nil
  }
}

// Exactly how many words or bytes a cell has.
pub spec fn PageTable.cell_size(self, cell: Cell) -> Int {
  room = @room(cell.page)
  if @kind(cell.page) == :words { room } else { room - 8 + @field_at(cell, room - 1) % 8 }
}

// Says that a cell has just this many nils or zeros.
pub spec fn PageTable.is_blank(self, cell: Cell, extent: Extent) -> Bool {
  @kind(cell.page) == extent.kind
    and @cell_size(cell) == extent.size
    and every offset in 0..extent.size {
      @field_at(cell, offset) == if extent.kind == :words { word.nil } else { 0 }
    }
}

// Where a cell's first word leads, if it's read as a forwarding note.
pub spec fn PageTable.note(self, cell: Cell) -> Cell? {
  opaque

  if @kind(cell.page) == :words {
    return if word.target(@field_at(cell, 0)) is some(link) and link.offset() == 0 {
      link.home()
    } else {
      none
    }
  }

  id = @number_at(cell, 0) + 65_536 * @number_at(cell, 2)
  if 0 <= id < word.max_pages { cell_at(id, @number_at(cell, 4)) } else { none }
}

// The number in two bytes of a cell.
spec fn PageTable.number_at(self, cell: Cell, offset: Int) -> Int {
  @field_at(cell, offset) + 256 * @field_at(cell, offset + 1)
}

pub spec fn PageTable.has_field(self, address: Address) -> Bool {
  @holds(address.home()) and address.offset() < @room(address.page())
}

// Says that each link in a cell that's in use leads to a field of such a cell.
pub spec fn PageTable.has_no_dangling_link(self) -> Bool {
  opaque

  every cell: Cell {
    every offset: Int {
      if @holds(cell) and word.target(@field_at(cell, offset)) is some(link) {
        @has_field(link)
      } else {
        true
      }
    }
  }
}

// The page that's chained after this one.
pub spec fn PageTable.successor(self, id: Int) -> PageId? {
  opaque
  if 0 <= id < @entries.size { @entries[id].next } else { none }
}

pub spec fn PageTable.has_same_chain(self, other: PageTable) -> Bool {
  every id: Int { @successor(id) == other.successor(id) }
}

// Says whether a walk over a cell's page has yet to visit it.
pub spec fn PageTable.is_ahead(self, cursor: Cursor, cell: Cell) -> Bool {
  opaque

  @entries.get(cell.page) is some(entry) and entry.page.is_ahead(cursor, cell.position)
}

// How many cells a walk over a page has yet to visit.
pub spec fn PageTable.count_ahead(self, id: Int, cursor: Cursor) -> Int {
  if @entries.get(id) is some(entry) { entry.page.count_ahead(cursor) } else { 0 }
}

// Says that all the cells ahead of a walk are in use.
pub spec fn PageTable.is_walk(self, id: Int, cursor: Cursor) -> Bool {
  every cell: Cell {
    cell.page != id or not @is_ahead(cursor, cell) or @holds(cell)
  }
}

// Says that a walk over a page would visit the same cells in both tables.
pub spec fn PageTable.walks_like(self, other: PageTable, id: Int) -> Bool {
  @entries.size == other.entries.size
    and (not 0 <= id < @entries.size or @entries[id].page.has_same_marks(other.entries[id].page))
}

pub proof fn walk_starts(pages: PageTable, id: Int) {
  claim pages.count_ahead(id, Cursor()) == pages.fullness(id)
  claim every cell: Cell {
    if cell.page == id { pages.is_ahead(Cursor(), cell) == pages.holds(cell) }
  }

  if pages.entries.get(id) is some(entry) { page.walk_starts(entry.page) }
}

// Says that pages of one shape hold equally many cells.
pub spec fn PageTable.has_equal_pages(self) -> Bool {
  every a: Int {
    every b: Int { @shape(a) != @shape(b) or @capacity(a) == @capacity(b) }
  }
}

pub spec fn PageTable.cells_on(self, ids: [PageId]) -> Int { ids.sum(id => @fullness(id)) }

pub spec fn PageTable.of_room(self, ids: [PageId], room: Int) -> [PageId] {
  ids.filter(id => @room(id) == room)
}

pub spec fn PageTable.is_full(self, id: Int) -> Bool { @fullness(id) == @capacity(id) }

// Says that the first `count` of these pages are full.
pub spec fn PageTable.are_full(self, ids: [PageId], count: Int) -> Bool {
  0 <= count <= ids.size and every at in 0..count { @is_full(ids[at]) }
}

pub spec fn PageTable.has_no_hole(self, shape: Shape) -> Bool {
  every id: Int { @shape(id) != shape or @is_full(id) }
}

// Says that each page has as many cells as fit in this many words, or is large just if none does.
pub spec fn PageTable.has_page_size(self, page_words: Int) -> Bool {
  (every id: Int { @capacity(id) == cells_per_page(page_words, @shape(id)) }) and every id: Int {
    @is_large(id) == (@room(id) > room_in(@kind(id), page_words))
  }
}

pub spec fn cells_per_page(page_words: Int, of: Shape?) -> Int {
  opaque

  shape = of else return 0
  if shape.is_large() { 1 } else { page_words / shape.word_count }
}

pub spec fn PageTable.has_same_pages(self, other: PageTable) -> Bool {
  @page_count == other.page_count
    and (every id: Int { @shape(id) == other.shape(id) })
    and (every id: Int { @room(id) == other.room(id) })
    and (every id: Int { @capacity(id) == other.capacity(id) })
}

pub spec fn PageTable.has_same_fullness(self, other: PageTable) -> Bool {
  every id: Int { @fullness(id) == other.fullness(id) }
}

pub spec fn PageTable.has_same_marks(self, other: PageTable) -> Bool {
  @has_same_fullness(other) and (every cell: Cell { @holds(cell) == other.holds(cell) })
}

pub spec fn PageTable.has_same_fields(self, other: PageTable) -> Bool {
  every cell: Cell {
    every offset: Int { @field_at(cell, offset) == other.field_at(cell, offset) }
  }
}

pub spec fn PageTable.has_same_cell(self, other: PageTable, cell: Cell) -> Bool {
  @holds(cell) == other.holds(cell)
    and every offset: Int { @field_at(cell, offset) == other.field_at(cell, offset) }
}

// Says that two tables differ in one page at most.
pub spec fn PageTable.is_same_except(self, other: PageTable, changed: Int) -> Bool {
  (every id: Int { id == changed or @shape(id) == other.shape(id) })
    and (every id: Int { id == changed or @room(id) == other.room(id) })
    and (every id: Int { id == changed or @capacity(id) == other.capacity(id) })
    and (every id: Int { id == changed or @fullness(id) == other.fullness(id) })
    and (every cell: Cell { cell.page == changed or @has_same_cell(other, cell) })
}

// Says that nothing has changed but the fields of one cell.
pub spec fn PageTable.has_rewritten(self, before: PageTable, changed: Cell) -> Bool {
  @has_same_pages(before)
    and @has_same_marks(before)
    and @walks_like(before, changed.page)
    and every cell: Cell { cell == changed or @has_same_cell(before, cell) }
}

// Says that a cell has these bytes from `start` on, and that nothing else has changed.
pub spec fn PageTable.has_written(
  self,
  before: PageTable,
  cell: Cell,
  start: Int,
  run: [u8],
) -> Bool {
  @has_rewritten(before, cell) and every at: Int {
    @field_at(cell, at)
      == if start <= at < start + run.size {
        Int(run[at - start])
      } else {
        before.field_at(cell, at)
      }
  }
}

// Says that there's such a cell, and that it takes at least this many words or bytes.
pub spec fn PageTable.has_room(self, cell: Cell, room: Int) -> Bool {
  0 <= cell.position < @capacity(cell.page) and room <= @room(cell.page)
}

pub spec fn PageTable.has_link(self, cell: Cell, start: Int, count: Int) -> Bool {
  any offset in start..start + count { word.target(@field_at(cell, offset)) is not none }
}

// Says that a run of `target` reads as a run of `source` does in `origin`, and that nothing else
// has changed.
pub spec fn PageTable.has_copied(
  self,
  before: PageTable,
  target: Cell,
  to: Int,
  origin: PageTable,
  source: Cell,
  from: Int,
  count: Int,
) -> Bool {
  @has_rewritten(before, target) and every at: Int {
    @field_at(target, at)
      == if to <= at < to + count {
        origin.field_at(source, from + at - to)
      } else {
        before.field_at(target, at)
      }
  }
}

// Says that a cell which was a hole is now in use, and that nothing else has changed.
pub spec fn PageTable.has_filled(self, before: PageTable, hole: Cell) -> Bool {
  @holds(hole)
    and not before.holds(hole)
    and @has_same_pages(before)
    and (every id: Int { @fullness(id) == before.fullness(id) + Int(id == hole.page) })
    and (every cell: Cell { cell == hole or @has_same_cell(before, cell) })
}

// Says that a blank cell is now in use, and that those which were in use are as they were. It
// took a new page only if each page of its shape was full.
pub spec fn PageTable.has_allocated(
  self,
  before: PageTable,
  new: Cell,
  extent: Extent,
  page_words: WordCount,
) -> Bool {
  shape = Shape(page_words, extent)
  is_new_page = before.room(new.page) == 0

  @holds(new)
    and not before.holds(new)
    and @shape(new.page) == shape
    and @room(new.page) == extent.room()
    and @is_blank(new, extent)
    and (every cell: Cell { cell == new or @holds(cell) == before.holds(cell) })
    and (every cell: Cell { not before.holds(cell) or @has_same_cell(before, cell) })
    and (every id: Int { id == new.page or @shape(id) == before.shape(id) })
    and (every id: Int { id == new.page or @room(id) == before.room(id) })
    and (every id: Int { id == new.page or @fullness(id) == before.fullness(id) })
    and @page_count == before.page_count + Int(is_new_page)
    and @word_count
      == before.word_count + (if is_new_page { max(page_words, extent.word_count()) } else { 0 })
    and if is_new_page {
      before.has_no_hole(shape)
    } else {
      before.shape(new.page) == shape and before.room(new.page) == extent.room()
    }
}

// Says that some empty pages may have gone, and that nothing else has changed.
pub spec fn PageTable.has_returned_pages(self, before: PageTable) -> Bool {
  @has_same_marks(before)
    and (every id: Int {
      @room(id) == 0 or @room(id) == before.room(id) and @shape(id) == before.shape(id)
    })
    and (every id: Int { @capacity(id) == 0 or @capacity(id) == before.capacity(id) })
    and (every cell: Cell { not @holds(cell) or @has_same_cell(before, cell) })
}
