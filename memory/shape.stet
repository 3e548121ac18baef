// What cells hold, how much room they take, and which of them share pages.

import ./word { CellWords, WordCount }

pub type Kind = words | bytes
pub type Room = Int where 1 <= it <= 8 * word.max_cell_words

// How many words or bytes a cell has. A byte cell's last word always has a byte to spare, which
// says how many of that word's bytes are the cell's.
pub data Extent { kind: Kind, size: Size }
  where if kind == :words {
    1 <= size <= word.max_cell_words
  } else {
    size < 8 * word.max_cell_words
  }

pub fn Extent.words(self) -> CellWords {
  if @kind == :words { @size } else { @size / 8 + 1 }
}

// Returns how many words or bytes the cell takes, spare ones included.
pub fn Extent.room(self) -> Room {
  if @kind == :words { @size } else { 8 * @words() }
}

// Pages of one shape are listed and packed together. `words` is how many each of their cells takes,
// or 0 if they're large. A large cell doesn't fit on the usual page, so it has one of its own.
pub data Shape { kind: Kind, words: u32 }

pub fn Shape.new(page_words: WordCount, extent: Extent) -> Shape {
  words = extent.words()
  Shape { kind: extent.kind, words: if words > page_words { 0 } else { u32(words) } }
}

pub fn Shape.is_large(self) -> Bool { @words == 0 }

// A bound on the cells of a page, which is just tight enough to show that their total fits an Int.
pub spec fn Shape.max_capacity(self) -> Int {
  if @words == 1 { word.max_page_words } else { word.max_page_words / 2 }
}

// The same as `Extent.room`, for any number of words.
pub spec fn room_in(kind: Kind, words: Int) -> Int {
  if kind == :words { words } else { 8 * words }
}
