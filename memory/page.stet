// A page of equal cells. A cell has no header: one bit says that it's in use, and the same bit is
// its mark during a collection, so there's nothing to sweep.

import ./word { Position, Word, WordCount }

pub type Page {
  pub readonly cell_size: WordCount,
  pub readonly capacity: Size,

  // How many cells are in use.
  pub readonly fullness: Size = 0,
  pub words: List<Word>,
  used: List<u64>,

  // The groups of 64 cells before this one have no holes.
  first_open_group: Size = 0,
}

pub fn Page.new(page_words: WordCount, cell_size: WordCount) -> Page {
  capacity = page_words / cell_size

  Page {
    cell_size,
    capacity,
    words: List.filled(page_words, word.nil),
    used: List.filled(capacity.ceil_div(64), u64(0)),
  }
}

// Stands in for a page that has been returned. It has no cells, and owns no memory.
pub fn Page.returned() -> Page { Page { cell_size: 1, capacity: 0, words: [], used: [] } }

pub fn Page.is_full(self) -> Bool { @fullness == @capacity }

pub fn Page.is_used(self, cell: Position) -> Bool { (@used[cell / 64] & bit_of(cell)) != 0 }

// Returns where a cell begins in `words`.
pub fn Page.start_of(self, cell: Position) -> Size { cell * @cell_size }

pub fn Page.cell_words(self, cell: Position) -> edit [Word] {
  start = @start_of(cell)
  @words[start..start + @cell_size]
}

// Puts the first hole to use, and returns it. It still holds what its last owner left there.
pub fn Page.take_hole(edit self) -> Position {
  require not @is_full()

  while @used[@first_open_group] == u64.max_value() { @first_open_group += 1 }
  cell = @first_open_group * 64 + (~@used[@first_open_group]).trailing_zeros()
  @used[@first_open_group] |= bit_of(cell)
  @fullness += 1
  cell
}

// Marks a cell as in use. Returns false if it already was.
pub fn Page.mark(edit self, cell: Position) -> Bool {
  if @is_used(cell) { return false }
  @used[cell / 64] |= bit_of(cell)
  @fullness += 1
  true
}

// Makes every cell a hole, and leaves its words alone.
pub fn Page.unmark_all(edit self) {
  @used.fill(0)
  @fullness = 0
  @first_open_group = 0
}

// A place in a walk over the cells that are in use. It borrows nothing, so the walker is free to
// read and edit other pages as it goes.
pub type Cursor { next_group: Size, bits: u64 }

pub fn Cursor.new() -> Cursor { Cursor { next_group: 0, bits: 0 } }

pub fn Page.next_used(self, edit cursor: Cursor) -> Position? {
  while cursor.bits == 0 {
    cursor.bits = try @used.get(cursor.next_group)
    cursor.next_group += 1
  }

  cell = (cursor.next_group - 1) * 64 + cursor.bits.trailing_zeros()
  cursor.bits &= cursor.bits - 1
  cell
}

fn bit_of(cell: Position) -> u64 { u64(1) << (cell % 64) }
