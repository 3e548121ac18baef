// What compaction does to cells and their fields. All of this is for proofs.

import ../memory/page { Cursor }
import ../memory/page_table { PageTable }
import ../memory/word { Address, Cell, Word }

// Where a survivor is once the moves are made, going by the notes on the emptied pages.
pub spec fn destination(pages: PageTable, cell: Cell) -> Cell {
  opaque

  if pages.fullness(cell.page) > 0 { cell } else { noted(pages, cell) }
}

pub spec fn noted(pages: PageTable, cell: Cell) -> Cell {
  opaque

  pages.note(cell) else cell
}

// Says that a link leads to a page that's kept, or to a note.
pub spec fn can_forward(pages: PageTable, link: Address) -> Bool {
  pages.fullness(link.page()) > 0
    or link.cell() < pages.capacity(link.page())
      and pages.note(link.home()) is some(note)
      and word.is_addressable(note.position, link.offset())
}

// Says that if a cell is in use, each of its links can be forwarded.
pub spec fn can_repair(pages: PageTable, cell: Cell) -> Bool {
  opaque

  not pages.holds(cell) or every offset: Int {
    if word.target(pages.field_at(cell, offset)) is some(link) {
      can_forward(pages, link)
    } else {
      true
    }
  }
}

// Says that the destinations pair off the cells in use before with those in use after, and that
// each has kept its fields.
pub spec fn is_relocation(before: PageTable, after: PageTable) -> Bool {
  opaque

  after.has_same_pages(before)
    and (every cell: Cell {
      not before.holds(cell) or is_copy(before, cell, after, destination(after, cell))
    })
    and is_one_to_one(before, after)
    and (every cell: Cell { not after.holds(cell) or has_origin(before, after, cell) })
    and every cell: Cell {
      before.fullness(cell.page) != after.fullness(cell.page) or after.has_same_cell(before, cell)
    }
}

pub spec fn is_copy(before: PageTable, from: Cell, after: PageTable, to: Cell) -> Bool {
  after.holds(to)
    and after.shape(to.page) == before.shape(from.page)
    and after.room(to.page) == before.room(from.page)
    and every offset: Int { after.field_at(to, offset) == before.field_at(from, offset) }
}

// Says that no two survivors have the same destination.
pub spec fn is_one_to_one(before: PageTable, after: PageTable) -> Bool {
  opaque

  every a: Cell {
    every b: Cell {
      not before.holds(a)
        or not before.holds(b)
        or a == b
        or destination(after, a) != destination(after, b)
    }
  }
}

// Says that a cell is some survivor's destination.
pub spec fn has_origin(before: PageTable, after: PageTable, cell: Cell) -> Bool {
  opaque

  any origin: Cell { before.holds(origin) and destination(after, origin) == cell }
}

// Says that a link has kept its offset and now leads to its cell's destination, or that some other
// field is unchanged.
pub spec fn is_forwarded(packed: PageTable, before: Word, after: Word) -> Bool {
  link = word.target(before) else return after == before

  word.target(after) is some(renewed)
    and renewed.home() == destination(packed, link.home())
    and renewed.offset() == link.offset()
}

// Says that a cell's links have been forwarded if it's in use and `is_done`, and that otherwise
// it's unchanged.
pub spec fn is_repaired_if(is_done: Bool, cell: Cell, packed: PageTable, after: PageTable) -> Bool {
  every offset: Int {
    if is_done and packed.holds(cell) {
      is_forwarded(packed, packed.field_at(cell, offset), after.field_at(cell, offset))
    } else {
      after.field_at(cell, offset) == packed.field_at(cell, offset)
    }
  }
}

// Says that a survivor is in use at its destination, with each of its fields forwarded.
pub spec fn has_arrived(
  cell: Cell,
  before: PageTable,
  packed: PageTable,
  after: PageTable,
) -> Bool {
  opaque

  to = destination(packed, cell)

  after.holds(to)
    and after.shape(to.page) == before.shape(cell.page)
    and after.room(to.page) == before.room(cell.page)
    and every offset: Int {
      is_forwarded(packed, before.field_at(cell, offset), after.field_at(to, offset))
    }
}

// Says that a walk over page `id` has passed a cell.
spec fn is_passed(before: PageTable, id: Int, cursor: Cursor, cell: Cell) -> Bool {
  cell.page == id and before.holds(cell) and not before.is_ahead(cursor, cell)
}

// Says that each cell that the walk has passed has been copied to a hole of its own, and notes it,
// and that no other cell has changed.
pub spec fn is_emptying(before: PageTable, after: PageTable, id: Int, cursor: Cursor) -> Bool {
  opaque

  (every cell: Cell {
    to = noted(after, cell)
    not is_passed(before, id, cursor, cell)
      or is_copy(before, cell, after, to)
        and not before.holds(to)
        and to.page != id
        and after.fullness(to.page) > before.fullness(to.page)
  })
    and (every a: Cell {
      every b: Cell {
        not is_passed(before, id, cursor, a)
          or not is_passed(before, id, cursor, b)
          or a == b
          or noted(after, a) != noted(after, b)
      }
    })
    and every cell: Cell {
      is_passed(before, id, cursor, cell)
        or is_arrival(before, after, id, cursor, cell)
        or after.has_same_cell(before, cell)
    }
}

spec fn is_arrival(
  before: PageTable,
  after: PageTable,
  id: Int,
  cursor: Cursor,
  cell: Cell,
) -> Bool {
  opaque

  any origin: Cell {
    is_passed(before, id, cursor, origin) and noted(after, origin) == cell
  }
}

// Says that one cell has been copied to a hole, and notes it.
pub spec fn is_move(before: PageTable, after: PageTable, from: Cell) -> Bool {
  to = noted(after, from)

  is_copy(before, from, after, to)
    and not before.holds(to)
    and to.page != from.page
    and after.has_same_pages(before)
    and (every id: Int {
      after.fullness(id) == before.fullness(id) + Int(id == to.page)
    })
    and every cell: Cell {
      cell == from or cell == to or after.has_same_cell(before, cell)
    }
}

pub proof fn staying_is_relocation(pages: PageTable) { claim is_relocation(pages, pages) }

pub proof fn emptying_starts(pages: PageTable, id: Int) {
  claim is_emptying(pages, pages, id, Cursor())
}

pub proof fn emptying_goes_on(
  start: PageTable,
  before: PageTable,
  after: PageTable,
  from: Cell,
  cursor: Cursor,
  next: Cursor,
) {
  require is_emptying(start, before, from.page, cursor) and before.has_same_pages(start)
  require every id: Int { before.fullness(id) >= start.fullness(id) }
  require is_move(before, after, from) and start.holds(from) and start.is_ahead(cursor, from)
  require every cell: Cell {
    if cell.page == from.page {
      start.is_ahead(next, cell) == (start.is_ahead(cursor, cell) and cell != from)
    }
  }

  claim is_emptying(start, after, from.page, next)

  id = from.page
  to = noted(after, from)
  prove before.has_same_cell(start, from)
  prove before.has_same_cell(start, to)
  prove every cell: Cell {
    if is_passed(start, id, cursor, cell) { noted(after, cell) == noted(before, cell) }
  }

  prove every cell: Cell {
    if cell == to or is_arrival(start, before, id, cursor, cell) {
      is_arrival(start, after, id, next, cell)
    }
  }
}

pub proof fn emptying_ends(
  start: PageTable,
  before: PageTable,
  after: PageTable,
  id: Int,
  cursor: Cursor,
) {
  require is_emptying(start, before, id, cursor) and before.has_same_pages(start)
  require every cell: Cell { cell.page != id or not start.is_ahead(cursor, cell) }
  require after.fullness(id) == 0 and after.is_same_except(before, id)
  require after.has_same_pages(before) and after.has_same_fields(before)

  claim is_relocation(start, after)

  prove every cell: Cell {
    if start.holds(cell) and cell.page != id { after.has_same_cell(start, cell) }
  }

  prove every cell: Cell {
    if start.holds(cell) {
      destination(after, cell) == if cell.page == id { noted(before, cell) } else { cell }
    }
  }

  prove is_one_to_one(start, after)
  prove every cell: Cell {
    if after.holds(cell) { has_origin(start, after, cell) }
  }
}

// Two rounds of moves make one relocation if no page both gains and loses cells. Otherwise a cell
// might move twice, and its first note would be out of date.
pub proof fn relocations_combine(start: PageTable, middle: PageTable, end: PageTable) {
  require is_relocation(start, middle) and is_relocation(middle, end)
  require every id: Int {
    (a, b, c) = (start.fullness(id), middle.fullness(id), end.fullness(id))
    a == b or b == c or a < b < c
  }

  claim is_relocation(start, end)

  prove every cell: Cell {
    if start.holds(cell) {
      destination(end, cell) == destination(end, destination(middle, cell))
    }
  } by {
    to = destination(middle, cell)
    if middle.fullness(cell.page) == 0 {
      prove destination(middle, to) == to
      prove end.fullness(to.page) > 0
    }
  }

  prove every cell: Cell {
    if end.holds(cell) { has_origin(start, end, cell) }
  }
}

// Each survivor has stayed, or has left a note.
pub proof fn notes_are_left(marked: PageTable, packed: PageTable) {
  require is_relocation(marked, packed) and marked.has_no_dangling_link()

  claim every link: Address { not marked.has_field(link) or can_forward(packed, link) }
  claim every cell: Cell { can_repair(packed, cell) }
}

// Repairs only write to cells that are in use, and no note is in one of those.
pub proof fn notes_are_kept(packed: PageTable, after: PageTable) {
  require after.has_same_fullness(packed) and after.has_same_pages(packed)
  require every cell: Cell {
    every offset: Int {
      packed.holds(cell) or after.field_at(cell, offset) == packed.field_at(cell, offset)
    }
  }

  claim every cell: Cell { packed.holds(cell) or after.note(cell) == packed.note(cell) }
  claim every cell: Cell { destination(after, cell) == destination(packed, cell) }
}

// Follows each survivor through the phases of a collection.
pub proof fn survivors_arrive(
  before: PageTable,
  marked: PageTable,
  packed: PageTable,
  repaired: PageTable,
  after: PageTable,
) {
  require marked.has_same_pages(before) and marked.has_same_fields(before)
  require is_relocation(marked, packed)
  require repaired.has_same_pages(packed) and repaired.has_same_marks(packed)
  require every cell: Cell { is_repaired_if(true, cell, packed, repaired) }
  require after.has_returned_pages(repaired)

  claim every cell: Cell {
    if marked.holds(cell) { has_arrived(cell, before, packed, after) }
  }

  claim every cell: Cell {
    if after.holds(cell) { has_origin(marked, packed, cell) }
  }

  claim is_one_to_one(marked, packed)
}

// If nothing has moved, and no link leads out of the marked cells, there's nothing to repair.
pub proof fn no_repair_is_needed(marked: PageTable, packed: PageTable) {
  require is_relocation(marked, packed) and packed.has_same_fullness(marked)
  require marked.has_no_dangling_link()

  claim every cell: Cell { is_repaired_if(true, cell, packed, packed) }
}

pub proof fn no_link_dangles(
  before: PageTable,
  marked: PageTable,
  packed: PageTable,
  after: PageTable,
) {
  require marked.has_same_pages(before) and marked.has_same_fields(before)
  require marked.has_no_dangling_link()
  require every cell: Cell {
    if marked.holds(cell) { has_arrived(cell, before, packed, after) }
  }

  require every cell: Cell {
    if after.holds(cell) { has_origin(marked, packed, cell) }
  }

  claim after.has_no_dangling_link()
}
