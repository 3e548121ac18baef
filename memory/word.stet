// How nil, numbers and links are packed into the 64-bit words of a cell.
//
//     -2^63              nil
//     -2^62 .. 2^62 - 1  a number, as itself
//      2^62 .. 2^63 - 1  a link, as 2^62 plus its address
//
// An address names its cell and its offset apart, so finding the cell that a link points into
// takes no search and no division. There aren't enough bits for both to be large, but a page has
// only a few cells if they're long. So an offset of 2^15 or more has a form of its own.
//
//     near  | page: 30 bits | 0 | offset: 15 bits |       cell: 16 bits |
//     far   | page: 30 bits | 1 | offset - 2^15: 27 bits | cell: 4 bits |

pub const max_pages = 1 << 30
pub const max_page_words = 1 << 16
pub const max_cell_words = 1 << 24
pub const max_cells = max_pages * max_page_words
pub const nil = Int.min_value()
pub const near_offsets = 1 << 15
pub const far_cells = 1 << 4
const far_offsets = 1 << 27
const far_flag = 1 << 31
const first_link = 1 << 62

pub type Word = Int where it == nil or it >= -first_link
pub type Number = Int where -first_link <= it < first_link
pub type PageId = Int where 0 <= it < max_pages

// The position of a cell or a word on a page of the usual length.
pub type Position = Int where 0 <= it < max_page_words

// How far into its cell an address points.
pub type Offset = Int where 0 <= it < near_offsets + far_offsets

// The usual length of a page.
pub type WordCount = Int where 1 <= it <= max_page_words

// How many words a cell takes.
pub type CellWords = Int where 1 <= it <= max_cell_words

type AddressBits = Int where 0 <= it < first_link
pub type Address { bits: AddressBits }

Address is Equal

// Says whether one of the two forms has room for both.
pub spec fn is_addressable(cell: Int, offset: Int) -> Bool {
  offset < near_offsets or cell < far_cells
}

pub fn Address.new(page: PageId, cell: Position, offset: Offset) -> Address {
  proved require is_addressable(cell, offset)

  claim never panics
  claim result.page() == page and result.cell() == cell and result.offset() == offset

  if offset < near_offsets {
    return Address { bits: (page << 32) + (offset << 16) + cell }
  }

  Address { bits: (page << 32) + far_flag + ((offset - near_offsets) << 4) + cell }
}

fn Address.is_far(self) -> Bool { (@bits & far_flag) != 0 }

pub fn Address.page(self) -> PageId { @bits >> 32 }

pub fn Address.cell(self) -> Position {
  if @is_far() { @bits & 0xf } else { @bits & 0xffff }
}

pub fn Address.offset(self) -> Offset {
  if @is_far() { near_offsets + ((@bits >> 4) & 0x7ff_ffff) } else { (@bits >> 16) & 0x7fff }
}

// How claims name a cell.
pub spec data Cell { page: Int, position: Int }

pub spec fn cell_at(page: Int, position: Int) -> Cell { Cell { page, position } }

// The cell that an address points into.
pub spec fn Address.home(self) -> Cell { cell_at(@page(), @cell()) }

// Returns the address of another field in the same cell.
pub fn Address.with_offset(self, offset: Offset) -> Address {
  proved require is_addressable(@cell(), offset)

  claim never panics
  claim result.page() == @page() and result.cell() == @cell() and result.offset() == offset

  if @is_far() or offset >= near_offsets { return Address(@page(), @cell(), offset) }
  Address { bits: @bits + ((offset - @offset()) << 16) }
}

// Returns the address that's as far into another cell as this one is into its own. Both forms end
// with the cell, so the offset's bits stay as they are.
pub fn Address.moved_to(self, start: Address) -> Address {
  proved require start.offset() == 0 and is_addressable(start.cell(), @offset())

  claim never panics
  claim result.home() == start.home() and result.offset() == @offset()

  Address { bits: start.bits + (@bits & 0xffff_ffff) - @cell() }
}

// Returns the word that links to this address.
pub fn Address.word(self) -> Word {
  claim target(result) == self

  first_link + @bits
}

// Returns the address that a word links to, or none if it isn't a link.
pub fn target(word: Word) -> Address? {
  // The collector never follows or rewrites something that only looks like a link.
  claim if word == nil or Number.of(word) is not none { result is none }

  if word >= first_link { Address { bits: word - first_link } } else { none }
}

// A link is nothing more than a cell and an offset.
pub proof fn same_link(a: Word, b: Word) {
  require target(a) is some(first)
    and target(b) is some(second)
    and first.home() == second.home()
    and first.offset() == second.offset()

  claim a == b
}
