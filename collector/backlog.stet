// Lists the lone cells that are marked but not yet scanned. Each is the only cell on its page, so
// they're chained through their pages' entries in the table, and any number take no memory.

import ../memory/page_table { PageTable }
import ../memory/word { Address, Cell, PageId, cell_at }

pub type Backlog { latest: PageId?, ids: ProofOnly<List<PageId>> }
  claim @latest == @ids.last() and @ids.all_distinct(id => id)

pub spec fn Backlog.size(self) -> Int { @ids.size }

pub spec fn Backlog.has(self, cell: Cell) -> Bool {
  opaque

  cell.position == 0 and any id in @ids { id == cell.page }
}

// Says that the table's chain runs from the latest cell to the earliest.
pub spec fn Backlog.is_chained(self, pages: PageTable) -> Bool {
  every at, id in @ids {
    pages.capacity(id) > 0 and pages.successor(id) == @ids.get(at - 1)
  }
}

pub fn Backlog.new() -> Backlog {
  claim result.size() == 0

  Backlog { latest: none, ids: proof_only([]) }
}

pub fn Backlog.push(edit self, edit pages: PageTable, id: PageId) {
  proved require @is_chained(pages) and pages.capacity(id) > 0 and not @has(cell_at(id, 0))

  claim never panics
  claim @is_chained(pages) and @size() == (old self).size() + 1
  claim every cell: Cell {
    @has(cell) == ((old self).has(cell) or cell == cell_at(id, 0))
  }

  claim pages.has_same_pages(old pages) and pages.has_same_marks(old pages)
  claim pages.has_same_fields(old pages) and pages.hole_count() == (old pages).hole_count()

  pages.set_next(id, @latest)
  @latest = id
  @ids = proof_only(@ids + [id])
}

pub fn Backlog.pop(edit self, pages: PageTable) -> Address? {
  proved require @is_chained(pages)

  claim never panics
  claim @is_chained(pages)
  claim if result is none { @size() == 0 } else { @size() == (old self).size() - 1 }
  claim every cell: Cell {
    (old self).has(cell) == (@has(cell) or result is some(next) and cell == next.home())
  }

  id = try @latest
  @latest = pages.next(id)
  @ids = proof_only(@ids[..@ids.size - 1])
  Address(id, 0, 0)
}
