// How nil, numbers and links are packed into the 64-bit words of a cell.
//
//     -2^63              nil
//     -2^62 .. 2^62 - 1  a number, as itself
//      2^62 .. 2^63 - 1  a link, as 2^62 plus its address
//
// An address names its cell and its offset apart, so finding the cell that a link points into
// takes no search and no division.
//
//     | page: 30 bits | cell: 16 bits | offset: 16 bits |

pub const max_pages = 1 << 30
pub const max_page_words = 1 << 16
pub const max_cells = max_pages * max_page_words
pub const nil = Int.min_value()
const first_link = 1 << 62

pub type Word = Int where it == nil or it >= -first_link
pub type Number = Int where -first_link <= it < first_link
pub type PageId = Int where 0 <= it < max_pages

// The position of a cell or a word on its page, or of a word in its cell.
pub type Position = Int where 0 <= it < max_page_words

// The size of a page or a cell.
pub type WordCount = Int where 1 <= it <= max_page_words

type AddressBits = Int where 0 <= it < first_link
pub type Address { bits: AddressBits }

Address is Equal

pub fn Address.new(page: PageId, cell: Position, offset: Position) -> Address {
  claim result.page() == page and result.cell() == cell and result.offset() == offset

  Address { bits: (page << 32) + (cell << 16) + offset }
}

pub fn Address.page(self) -> PageId { @bits >> 32 }
pub fn Address.cell(self) -> Position { (@bits >> 16) & 0xffff }
pub fn Address.offset(self) -> Position { @bits & 0xffff }

// How claims name a cell.
pub spec data Cell { page: Int, position: Int }

pub spec fn cell_at(page: Int, position: Int) -> Cell { Cell { page, position } }

// The cell that an address points into.
pub spec fn Address.home(self) -> Cell { cell_at(@page(), @cell()) }

// Returns the address of another word in the same cell.
pub fn Address.with_offset(self, offset: Position) -> Address {
  claim result.page() == @page() and result.cell() == @cell() and result.offset() == offset

  Address { bits: @bits - @offset() + offset }
}

// Returns the word that links to this address.
pub fn Address.word(self) -> Word {
  claim target(result) == self

  first_link + @bits
}

// Returns the address that a word links to, or none if it isn't a link.
pub fn target(word: Word) -> Address? {
  // The collector never follows or rewrites something that only looks like a link.
  claim if word == nil or Number.of(word) is not none { result is none }

  if word >= first_link { Address { bits: word - first_link } } else { none }
}

// A link is nothing more than a cell and an offset.
pub proof fn same_link(a: Word, b: Word) {
  require target(a) is some(first)
    and target(b) is some(second)
    and first.home() == second.home()
    and first.offset() == second.offset()

  claim a == b
}
