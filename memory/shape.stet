// What cells hold, how much room they take, and which of them share pages.

import ./word { CellWords, WordCount }

pub type Kind = words | bytes
pub type Room = Int where 1 <= it <= 8 * word.max_cell_words

// How many words or bytes a cell has. A byte cell's last word always has a byte to spare, which
// says how many of that word's bytes are the cell's.
pub data Extent { kind: Kind, size: Size }
  where if kind == :words {
    1 <= size <= word.max_cell_words
  } else {
    size < 8 * word.max_cell_words
  }

pub fn Extent.word_count(self) -> CellWords {
  if @kind == :words { @size } else { @size / 8 + 1 }
}

// Returns how many words or bytes the cell takes, spare ones included.
pub fn Extent.room(self) -> Room {
  if @kind == :words { @size } else { 8 * @word_count() }
}

// Pages of one shape are listed and packed together. `word_count` is how many words each of their
// cells takes, or 0 if those are large. A large cell is one that doesn't fit on the usual page, so
// it has a longer page of its own.
pub data Shape { kind: Kind, word_count: u32 }

pub fn Shape.new(page_words: WordCount, extent: Extent) -> Shape {
  count = extent.word_count()
  Shape { kind: extent.kind, word_count: if count > page_words { 0 } else { u32(count) } }
}

pub fn Shape.is_large(self) -> Bool { @word_count == 0 }

// A bound on the cells of a page, which is just tight enough to show that their total fits an Int.
pub spec fn Shape.max_capacity(self) -> Int {
  if @word_count == 1 { word.max_page_words } else { word.max_page_words / 2 }
}

// The same as `Extent.room`, for any number of words.
pub spec fn room_in(kind: Kind, word_count: Int) -> Int {
  if kind == :words { word_count } else { 8 * word_count }
}
