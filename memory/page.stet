// A page of equal cells. A cell has no header: one bit says that it's in use, and the same bit is
// its mark during a collection, so there's nothing to sweep.

import ./shape { Extent, Shape, room_in }
import ./word { Position, Word, WordCount }

part proofs/page

// The fields that marking reads come first, so that they tend to share a line of the cache.
pub type Page {
  pub readonly shape: Shape,

  // How many words or bytes each cell takes, spare ones included.
  pub readonly room: u32,
  pub readonly capacity: u32,

  // How many cells are in use.
  pub readonly fullness: u32 = 0,

  // The groups of 64 cells before this one have no holes.
  first_open_group: u32 = 0,
  used: List<u64>,

  // The one that isn't of the page's kind is empty, so bytes can't be read as words.
  pub readonly words: List<Word>,
  pub readonly bytes: List<u8>,
}
  claim if @shape.kind == :words {
    @capacity * @room <= @words.size <= word.max_cell_words and @bytes.is_empty()
  } else {
    @capacity * @room <= @bytes.size <= 8 * word.max_cell_words and @words.is_empty() and @room >= 8
  }
  claim @capacity <= 1 or @words.size <= word.max_page_words and not @shape.is_large()
  claim @shape.is_large() or @room == room_in(@shape.kind, @shape.word_count)
  claim @room >= 1 and @capacity <= @shape.max_capacity()
  claim @room <= word.near_offsets or @capacity <= word.far_cells
  claim @used.size == @capacity.ceil_div(64)
  claim every cell: Int {
    if is_set(@used, cell) { 0 <= cell < @capacity and @fullness > 0 }
  }
  claim @fullness == count_set(@used) and @fullness <= @capacity
  claim every cell in 0..@first_open_group * 64 { is_set(@used, cell) }

// Says whether a cell is in use. Unlike `is_used`, it takes any number.
pub spec fn Page.holds(self, cell: Int) -> Bool { is_set(@used, cell) }

pub spec fn Page.has_same_marks(self, other: Page) -> Bool { @used == other.used }

pub fn Page.new(page_words: WordCount, extent: Extent) -> Page {
  length = max(page_words, extent.word_count())
  capacity = length / extent.word_count()

  Page {
    shape: Shape(page_words, extent),
    room: u32(extent.room()),
    capacity: u32(capacity),
    words: if extent.kind == :words { List.filled(length, word.nil) } else { [] },
    bytes: if extent.kind == :bytes { List.filled(8 * length, u8(0)) } else { [] },
    used: List.filled(capacity.ceil_div(64), u64(0)),
  }
}

// Stands in for a page that has been returned. It has no cells, and owns no memory.
pub fn Page.returned() -> Page {
  Page {
    shape: Shape { kind: :words, word_count: 1 },
    room: 1,
    capacity: 0,
    words: [],
    bytes: [],
    used: [],
  }
}

// Returns how many words the page has, whether or not they're in a cell.
pub fn Page.length(self) -> Size { @words.size + @bytes.size / 8 }

pub fn Page.holds_bytes(self) -> Bool { @shape.kind == :bytes }

pub fn Page.is_full(self) -> Bool { @fullness == @capacity }

pub fn Page.is_used(self, cell: Position) -> Bool {
  claim result == @holds(cell)

  @used.get(cell / 64) is some(group) and (group & bit_of(cell)) != 0
}

// Returns where a cell begins in `words` or `bytes`.
pub fn Page.start_of(self, cell: Position) -> Size { cell * @room }

pub fn Page.cell_words(self, cell: Position) -> edit [Word] {
  start = @start_of(cell)
  @words[start..start + @room]
}

pub fn Page.cell_bytes(self, cell: Position) -> edit [u8] {
  start = @start_of(cell)
  @bytes[start..start + @room]
}

// Returns exactly how many words or bytes a cell has.
pub fn Page.cell_size(self, cell: Position) -> Size {
  if not @holds_bytes() { return @room }
  @room - 8 + Int(@bytes[@start_of(cell) + @room - 1]) % 8
}

// Makes a cell all nils, or all zeros.
pub inline fn Page.clear(edit self, cell: Position, extent: Extent) {
  if extent.kind == :bytes {
    @cell_bytes(cell).fill(0)
    @bytes[@start_of(cell) + @room - 1] = u8(extent.size % 8)
  } else {
    @cell_words(cell).fill(word.nil)
  }
}

pub inline fn Page.write(edit self, cell: Position, offset: Size, stored: Word) {
  @words[@start_of(cell) + offset] = stored
}

// Copies a run of words or bytes to a place that it may overlap. Both count from the page's start.
pub inline fn Page.copy_run(edit self, from: Size, to: Size, count: Size) {
  if @holds_bytes() {
    @bytes.copy_items(from, to, count)
  } else {
    @words.copy_items(from, to, count)
  }
}

// Does the same for a run on another page of the same kind.
pub inline fn Page.copy_run_from(edit self, origin: Page, from: Size, to: Size, count: Size) {
  if @holds_bytes() {
    @bytes[to..to + count].copy_from(origin.bytes[from..from + count])
  } else {
    @words[to..to + count].copy_from(origin.words[from..from + count])
  }
}

// Puts the first hole to use, and returns it. It still holds what its last owner left there.
pub fn Page.take_hole(edit self) -> Position {
  require not @is_full()

  claim never panics
  claim not (old self).holds(result) and @fullness == old @fullness + 1
  claim every other: Int {
    @holds(other) == ((old self).holds(other) or other == result)
  }

  proof set_prefix_counts(@used, @first_open_group * 64)
  while @used[@first_open_group] == u64.max_value() {
    proof full_group(@used, @first_open_group)
    @first_open_group += 1
    proof set_prefix_counts(@used, @first_open_group * 64)
  }

  // Every earlier cell is in use, and the page isn't full, so this one is on the page.
  cell: Position = @first_open_group * 64 + (~@used[@first_open_group]).trailing_zeros()
  proof set_prefix_counts(@used, cell)
  @used[@first_open_group] |= bit_of(cell)
  proof one_more_set(old @used, @used, cell)
  @fullness += 1
  cell
}

// Marks a cell as in use. Returns false if it already was.
pub fn Page.mark(edit self, cell: Position) -> Bool {
  proved require cell < @capacity

  claim result == not (old self).holds(cell)
  claim every other: Int { @holds(other) == ((old self).holds(other) or other == cell) }

  edit group = @used[cell / 64]
  if (group & bit_of(cell)) != 0 { return false }
  group |= bit_of(cell)
  proof one_more_set(old @used, @used, cell)
  proof count_is_bounded(@used, @capacity)
  @fullness += 1
  true
}

// Makes every cell a hole, and leaves its fields alone.
pub fn Page.unmark_all(edit self) {
  claim @fullness == 0

  @used.fill(0)
  @fullness = 0
  @first_open_group = 0
}

// A place in a walk over the cells that are in use. It borrows nothing, so the walker is free to
// read and edit other pages as it goes.
pub type Cursor { next_group: Size, bits: u64 }

pub fn Cursor.new() -> Cursor { Cursor { next_group: 0, bits: 0 } }

// Says whether a walk has yet to visit a cell.
pub spec fn Page.is_ahead(self, cursor: Cursor, cell: Int) -> Bool {
  is_pending(@used, cursor, cell)
}

pub spec fn Page.count_ahead(self, cursor: Cursor) -> Int { count_pending(@used, cursor) }

// A new walk has every cell that's in use ahead of it.
pub proof fn walk_starts(page: Page) {
  claim every cell: Int { page.is_ahead(Cursor(), cell) == page.holds(cell) }
  claim page.count_ahead(Cursor()) == page.fullness
}

pub fn Page.next_used(self, edit cursor: Cursor) -> Position? {
  claim every other: Int {
    @is_ahead(old cursor, other)
      == (result is some(found) and (other == found or @is_ahead(cursor, other)))
  }

  claim if result is some(found) {
    not @is_ahead(cursor, found) and @count_ahead(cursor) == @count_ahead(old cursor) - 1
  } else {
    @count_ahead(old cursor) == 0
  }

  while cursor.bits == 0 {
    invariant every other: Int { @is_ahead(cursor, other) == @is_ahead(old cursor, other) }
    invariant @count_ahead(cursor) == @count_ahead(old cursor)

    proof walk_leaves_group(@used, cursor)
    cursor.bits = try @used.get(cursor.next_group)
    cursor.next_group += 1
  }

  cell: Position = (cursor.next_group - 1) * 64 + cursor.bits.trailing_zeros()
  spec before = cursor
  cursor.bits &= cursor.bits - 1
  proof walk_visits(@used, before, cursor, cell)
  cell
}

fn bit_of(cell: Position) -> u64 { u64(1) << (cell % 64) }
