// Marks the reachable cells, in the same small space however deep they go. A stack of fixed size
// does the work while it has room, since that visits each cell only once. What doesn't fit is
// marked by pointer reversal, which needs no stack.

import ../memory/page_table { PageTable }
import ../memory/size_class { SizeClass }
import ../memory/word { Address, PageId, Position, Word }

const stack_size = 256
const queue_size = 8

// Holds the cells that are marked but not yet scanned. Each passes from the stack through a short
// queue, which gives its words time to arrive from memory.
pub type Marker {
  stack: [Address; stack_size],
  stacked: Size = 0,
  queue: [Address; queue_size],
  queue_start: Size = 0,
  queued: Size = 0,
}

pub fn Marker.new() -> Marker {
  unused = Address(0, 0, 0)
  Marker { stack: [unused; stack_size], queue: [unused; queue_size] }
}

pub fn unmark_all(edit pages: PageTable, classes: [SizeClass]) {
  claim pages.has_same_pages(old pages)

  for class in classes {
    for id in class.ids { pages.unmark_all(id) }
  }
}

// Marks the cell that `root` points into, and every cell that it leads to.
pub fn Marker.mark_from(edit self, edit pages: PageTable, root: Address) {
  claim pages.has_same_pages(old pages)

  @reach(edit pages, root)
  while @next_cell(pages) is some(cell) {
    for field in 0..pages.page(cell.page()).cell_size {
      child = word.target(pages.read(cell.page(), cell.cell(), field)) else continue
      @reach(edit pages, child)
    }
  }
}

inline fn Marker.reach(edit self, edit pages: PageTable, cell: Address) {
  claim pages.has_same_pages(old pages)

  if not pages.mark(cell) { return }
  if @stacked < stack_size {
    @stack[@stacked] = cell
    @stacked += 1
  } else {
    trace_by_reversal(edit pages, cell)
  }
}

inline fn Marker.next_cell(edit self, pages: PageTable) -> Address? {
  // Along a list there's only one cell to wait for, so the queue wouldn't help.
  if @queued == 0 and @stacked == 1 {
    @stacked = 0
    return @stack[0]
  }

  while @queued < queue_size and @stacked > 0 {
    @stacked -= 1
    pages.prefetch(@stack[@stacked])
    @queue[(@queue_start + @queued) % queue_size] = @stack[@stacked]
    @queued += 1
  }

  if @queued == 0 { return none }
  cell = @queue[@queue_start]
  @queue_start = (@queue_start + 1) % queue_size
  @queued -= 1
  cell
}

// Where a link is stored. `index` counts words from the start of the page, which takes 16 bits
// fewer than a cell and an offset do.
type Slot { page: PageId, index: Position }

fn Slot.new(pages: PageTable, address: Address) -> Slot {
  start = pages.page(address.page()).start_of(address.cell())
  Slot { page: address.page(), index: start + address.offset() }
}

fn Slot.address(self, pages: PageTable) -> Address {
  cell_size = pages.page(@page).cell_size
  Address(@page, @index / cell_size, @index % cell_size)
}

// What a slot holds while its link is being followed: the way further back, and the link's offset.
// The rest of the link needn't be kept, since it's the cell that the search comes back from.
type Crumb { back: Slot, offset: Position }

// A crumb's three parts are as wide as an address's, so it's packed as one.
fn Crumb.word(self) -> Word {
  claim Crumb.from_word(result) == self

  Address(@back.page, @back.index, @offset).word()
}

fn Crumb.from_word(stored: Word) -> Crumb {
  packed = word.target(stored) else panic("each slot on the way back holds a crumb")
  Crumb { back: Slot { page: packed.page(), index: packed.cell() }, offset: packed.offset() }
}

// Marks all that a marked cell leads to through unmarked ones, by the pointer reversal of Deutsch,
// Schorr and Waite. The way back is kept in the links that were followed, and each is restored on
// the way out. It names a slot and not a cell, so no cell needs a count of the fields that are
// done.
fn trace_by_reversal(edit pages: PageTable, first: Address) {
  claim pages.has_same_pages(old pages)

  var cell = first, field = 0, depth = 0
  var back = Slot { page: 0, index: 0 }  // It isn't followed at depth 0.
  loop {
    if field < pages.page(cell.page()).cell_size {
      stored = pages.read(cell.page(), cell.cell(), field)
      if word.target(stored) is some(child) and pages.mark(child) {
        pages.write(cell.page(), cell.cell(), field, Crumb { back, offset: child.offset() }.word())
        back = Slot(pages, cell.with_offset(field))
        (cell, field) = (child, 0)
        depth += 1
      } else {
        field += 1
      }
    } else {
      if depth == 0 { return }
      slot = back.address(pages)
      crumb = Crumb.from_word(pages.read(slot.page(), slot.cell(), slot.offset()))
      pages.write(slot.page(), slot.cell(), slot.offset(), cell.with_offset(crumb.offset).word())
      (cell, field) = (slot, slot.offset() + 1)
      back = crumb.back
      depth -= 1
    }
  }
}
