// Finds pages by their ids. Each page owns its memory, so any one can be returned by itself.

import ./page { Cursor, Page }
import ./shape { Extent, Kind, Shape, room_in }
import ./word { Address, Cell, PageId, Position, Word, WordCount, cell_at }

part page_table_terms

// The entries of returned pages are chained together, so returning one needs no memory. The marker
// may chain the others.
type Entry { page: Page, next: PageId? = none }

pub type PageTable {
  entries: List<Entry>,
  first_spare: PageId?,
  pub readonly page_count: Size,
  pub readonly word_count: Size,
  spares: ProofOnly<List<PageId>> = proof_only([]),
}
  claim @entries.size <= word.max_pages
  claim @page_count == @entries.count(entry => entry.page.capacity > 0)
  claim @word_count == @entries.sum(entry => entry.page.length())

  // A returned page has no words. That their memory is freed is up to test/memory.stet.
  claim every entry in @entries {
    entry.page.capacity > 0 or entry.page.words.is_empty() and entry.page.bytes.is_empty()
  }

  // The chain runs from the last of `spares` to the first, so it never leads to a page in use.
  claim @spares.all_distinct(id => id)
  claim every id in @spares { id < @entries.size and @entries[id].page.capacity == 0 }
  claim @first_spare == @spares.last() and @page_count + @spares.size == @entries.size
  claim every at, id in @spares {
    @entries.get(id) is some(entry) and entry.next == @spares.get(at - 1)
  }

pub fn PageTable.new() -> PageTable {
  claim every id: Int { result.room(id) == 0 }

  PageTable { entries: [], first_spare: none, page_count: 0, word_count: 0 }
}

// Only the methods below change a page, so their claims say all that can happen to one.
pub fn PageTable.page(self, id: PageId) -> read Page { @entries[id].page }

pub inline fn PageTable.read(self, id: PageId, cell: Position, offset: Size) -> Word {
  proved require @kind(id) == :words and cell < @capacity(id) and offset < @room(id)

  claim never panics
  claim result == @field_at(cell_at(id, cell), offset)

  page = @page(id)
  page.words[page.start_of(cell) + offset]
}

// Does the same for a loop that has found where its cell starts, which saves a product per word.
pub inline fn PageTable.read_from(self, cell: Address, start: Size, offset: Size) -> Word {
  spec id = cell.page()
  proved require @kind(id) == :words and cell.cell() < @capacity(id) and offset < @room(id)
  proved require start == cell.cell() * @room(id)

  claim never panics
  claim result == @field_at(cell.home(), offset)

  @page(cell.page()).words[start + offset]
}

pub inline fn PageTable.write(edit self, id: PageId, cell: Position, offset: Size, stored: Word) {
  proved require @kind(id) == :words and cell < @capacity(id) and offset < @room(id)

  claim never panics
  claim @has_same_pages(old self) and @has_same_marks(old self)
  claim @hole_count() == (old self).hole_count() and @has_same_chain(old self)
  claim every other: Cell {
    every at: Int {
      @field_at(other, at)
        == if other == cell_at(id, cell) and at == offset {
          stored
        } else {
          (old self).field_at(other, at)
        }
    }
  }

  @entries[id].page.write(cell, offset, stored)
}

// Returns `count` bytes of a cell, from `start` on.
pub inline fn PageTable.read_bytes(
  self,
  id: PageId,
  cell: Position,
  start: Size,
  count: Size,
) -> [u8] {
  proved require @kind(id) == :bytes and cell < @capacity(id) and start + count <= @room(id)

  claim never panics
  claim result.size == count
  claim every at, byte in result { byte == @field_at(cell_at(id, cell), start + at) }

  @page(id).cell_bytes(cell)[start..start + count]
}

pub inline fn PageTable.write_bytes(edit self, id: PageId, cell: Position, start: Size, run: [u8]) {
  proved require @kind(id) == :bytes and cell < @capacity(id) and start + run.size <= @room(id)

  claim never panics
  claim @has_written(old self, cell_at(id, cell), start, run)

  @entries[id].page.cell_bytes(cell)[start..start + run.size].copy_from(run)
}

// Copies a run of words or bytes between the cells that two addresses point into, which may be one
// cell. `from` and `to` count from the cells' starts.
pub fn PageTable.copy_run(
  edit self,
  source: Address,
  from: Size,
  target: Address,
  to: Size,
  count: Size,
) {
  proved require @kind(source.page()) == @kind(target.page())
  proved require @has_room(source.home(), from + count) and @has_room(target.home(), to + count)

  claim never panics
  claim @has_copied(old self, target.home(), to, old self, source.home(), from, count)

  source_start = @page(source.page()).start_of(source.cell()) + from
  target_start = @page(target.page()).start_of(target.cell()) + to
  if source.page() == target.page() {
    @entries[target.page()].page.copy_run(source_start, target_start, count)
  } else {
    @entries.edit_two(source.page(), target.page(), (edit origin, edit destination) => {
      destination.page.copy_run_from(origin.page, source_start, target_start, count)
    })
  }

  // The run doesn't reach the page's other cells.
  prove every cell: Cell {
    every offset: Int {
      if cell.page == target.page() and cell.position != target.cell() {
        @field_at(cell, offset) == (old self).field_at(cell, offset)
      }
    }
  }
}

// Does the same for a source in another table.
pub fn PageTable.copy_run_from(
  edit self,
  origin: PageTable,
  source: Address,
  from: Size,
  target: Address,
  to: Size,
  count: Size,
) {
  proved require origin.kind(source.page()) == @kind(target.page())
  proved require origin.has_room(source.home(), from + count)
  proved require @has_room(target.home(), to + count)

  claim never panics
  claim @has_copied(old self, target.home(), to, origin, source.home(), from, count)

  page = origin.page(source.page())
  source_start = page.start_of(source.cell()) + from
  target_start = @page(target.page()).start_of(target.cell()) + to
  @entries[target.page()].page.copy_run_from(page, source_start, target_start, count)
}

// Returns whether a run of the cell that an address points into holds a link.
pub fn PageTable.finds_link(self, address: Address, start: Size, count: Size) -> Bool {
  proved require @has_room(address.home(), start + count)

  claim never panics
  claim result == @has_link(address.home(), start, count)

  page = @page(address.page())
  if page.holds_bytes() { return false }
  run = page.cell_words(address.cell())[start..start + count]
  run.any(stored => word.target(stored) is not none)
}

// Marks the cell that an address points into. Returns false if it was marked already.
pub fn PageTable.mark(edit self, address: Address) -> Bool {
  proved require address.cell() < @capacity(address.page())

  claim never panics
  claim result == not (old self).holds(address.home())
  claim @hole_count() == (old self).hole_count() - Int(result)
  claim every cell: Cell {
    @holds(cell) == ((old self).holds(cell) or cell == address.home())
  }

  claim @has_same_pages(old self) and @has_same_fields(old self) and @has_same_chain(old self)

  @entries[address.page()].page.mark(address.cell())
}

// Returns the page that was last chained after this one.
pub fn PageTable.next(self, id: PageId) -> PageId? {
  proved require @capacity(id) > 0

  claim never panics
  claim result == @successor(id)

  @entries[id].next
}

pub fn PageTable.set_next(edit self, id: PageId, next: PageId?) {
  proved require @capacity(id) > 0

  claim never panics
  claim @has_same_pages(old self) and @has_same_marks(old self) and @has_same_fields(old self)
  claim @hole_count() == (old self).hole_count()
  claim every other: Int {
    @successor(other) == if other == id { next } else { (old self).successor(other) }
  }

  @entries[id].next = next
}

// Makes every cell of a page a hole, and leaves its fields alone.
pub fn PageTable.unmark_all(edit self, id: PageId) {
  claim @fullness(id) == 0 and @is_same_except(old self, id)
  claim @has_same_pages(old self) and @has_same_fields(old self)

  @entries[id].page.unmark_all()
}

// Puts a page's first hole to use as a cell of nils or zeros.
pub fn PageTable.fill_hole(edit self, id: PageId, extent: Extent) -> Position {
  proved require @kind(id) == extent.kind and @room(id) == extent.room()
  proved require not @is_full(id)

  claim never panics
  claim @has_filled(old self, cell_at(id, result)) and @is_blank(cell_at(id, result), extent)
  claim @word_count == old @word_count

  edit page = @entries[id].page
  hole = page.take_hole()
  page.clear(hole, extent)
  hole
}

// Puts the first hole on page `to` to use as a copy of a cell on page `from`.
pub fn PageTable.copy_to_hole(edit self, from: PageId, cell: Position, to: PageId) -> Position {
  proved require from != to and @is_like(from, to)
  proved require cell < @capacity(from) and not @is_full(to)

  claim never panics
  claim @has_filled(old self, cell_at(to, result))
  claim every offset: Int {
    @field_at(cell_at(to, result), offset) == (old self).field_at(cell_at(from, cell), offset)
  }

  @entries.edit_two(from, to, (edit source, edit destination) => {
    hole = destination.page.take_hole()
    if source.page.holds_bytes() {
      destination.page.cell_bytes(hole).copy_from(source.page.cell_bytes(cell))
    } else {
      destination.page.cell_words(hole).copy_from(source.page.cell_words(cell))
    }

    hole
  })
}

// Notes in a cell's first word where it has gone. Bytes get the page's number, and then the cell's.
pub inline fn PageTable.leave_note(
  edit self,
  id: PageId,
  cell: Position,
  to: PageId,
  hole: Position,
) {
  proved require cell < @capacity(id)

  claim never panics
  claim @has_rewritten(old self, cell_at(id, cell))
    and @note(cell_at(id, cell)) == cell_at(to, hole)

  if @page(id).holds_bytes() {
    @write_bytes(id, cell, 0, u64((hole << 32) + to).le_bytes())
  } else {
    @write(id, cell, 0, Address(to, hole, 0).word())
  }
}

// Returns the start of the cell that a note leads to.
pub inline fn PageTable.read_note(self, id: PageId, cell: Position) -> Address {
  proved require cell < @capacity(id) and @note(cell_at(id, cell)) is not none

  claim never panics
  claim result.home() == @note(cell_at(id, cell)) and result.offset() == 0

  if @page(id).holds_bytes() {
    note = @read_bytes(id, cell, 0, 6)
    return Address(note.load_le32(0), note.load_le16(4), 0)
  }

  word.target(@read(id, cell, 0)) else panic("a vacated cell holds a note")
}

// Starts loading a cell of words into the processor's cache.
pub fn PageTable.prefetch(self, address: Address) {
  page = @page(address.page())
  page.words.prefetch(page.start_of(address.cell()))
}

// Returns whether an address is that of a field in a cell that's in use.
pub fn PageTable.has(self, address: Address) -> Bool {
  claim result == @has_field(address)

  entry = @entries.get(address.page()) else return false
  address.offset() < entry.page.room and entry.page.is_used(address.cell())
}

// Picks out the pages whose cells each take this many words or bytes.
pub fn PageTable.with_room(self, ids: [PageId], room: Size) -> List<PageId> {
  proved require every id in ids { @room(id) > 0 }

  claim never panics
  claim identical(result, @of_room(ids, room))

  proof filter_same(ids, id => @page(id).room == room, id => @room(id) == room)
  ids.filter(id => @page(id).room == room)
}

// Returns the page's id, or none if every id is taken.
pub fn PageTable.add(edit self, take page: Page) -> PageId? {
  require page.capacity > 0 and page.fullness == 0

  claim @has_same_marks(old self)
  claim if result is some(added) {
    (old self).room(added) == 0
      and @shape(added) == page.shape
      and @room(added) == page.room
      and @capacity(added) == page.capacity
      and @page_count == old @page_count + 1
      and @word_count == old @word_count + page.length()
      and @is_same_except(old self, added)
  } else {
    @page_count >= word.max_pages and identical(self, old self)
  }

  id = @first_spare else try PageId.of(@entries.size)
  @word_count += page.length()
  if id == @entries.size {
    @entries.push(Entry { page })
  } else {
    @first_spare = @entries[id].next
    @entries[id] = Entry { page }
    @spares = proof_only(@spares[..@spares.size - 1])
  }

  @page_count += 1
  id
}

// Frees an empty page's memory, and lets a later page have its id.
pub fn PageTable.give_back(edit self, id: PageId) {
  require @page(id).fullness == 0
  require @page(id).capacity > 0

  claim @room(id) == 0 and @page_count == old @page_count - 1
  claim @has_same_marks(old self) and @is_same_except(old self, id)

  @word_count -= @page(id).length()
  @entries[id] = Entry { page: Page.returned(), next: @first_spare }
  @first_spare = id
  @spares = proof_only(@spares + [id])
  @page_count -= 1
}
