// What it means for a cell to be reachable. All of this is for proofs.

import ../memory/page_table { PageTable }
import ../memory/word { Address, Cell }

// A heap as it was when a collection began.
pub spec data Graph { pages: PageTable, roots: List<Cell> }

pub spec fn Graph.link(self, cell: Cell, offset: Int) -> Address? {
  word.target(@pages.field_at(cell, offset))
}

// Says whether some chain of links leads from a root to a cell.
pub spec fn Graph.reaches(self, cell: Cell) -> Bool {
  opaque

  any chain: Chain { @leads_to(chain, cell) }
}

spec data Chain { cells: List<Cell> }

spec fn Graph.leads_to(self, chain: Chain, end: Cell) -> Bool {
  opaque

  cells = chain.cells

  cells.last() == end
    and @roots.has(cells[0])
    and every at in 1..cells.size { @has_link(cells[at - 1], cells[at]) }
}

spec fn Graph.has_link(self, from: Cell, to: Cell) -> Bool {
  opaque

  any offset: Int { @link(from, offset) is some(target) and target.home() == to }
}

// Says that the links in a cell's fields before `end` lead to marked cells.
pub spec fn Graph.is_scanned_to(self, end: Int, cell: Cell, marked: PageTable) -> Bool {
  every offset in 0..end {
    if @link(cell, offset) is some(target) { marked.holds(target.home()) } else { true }
  }
}

pub spec fn Graph.is_scanned(self, cell: Cell, marked: PageTable) -> Bool {
  @is_scanned_to(@pages.room(cell.page), cell, marked)
}

// Says that a table differs from the graph's only in its marks, and has each reachable cell, and
// that no link dangles.
pub spec fn Graph.is_in(self, pages: PageTable) -> Bool {
  pages.has_same_pages(@pages)
    and pages.has_same_fields(@pages)
    and @pages.has_no_dangling_link()
    and every cell: Cell { not @reaches(cell) or @pages.holds(cell) }
}

// Says that no mark was lost, and that each new one is on a reachable cell.
pub spec fn Graph.justifies(self, before: PageTable, after: PageTable) -> Bool {
  every cell: Cell {
    if before.holds(cell) { after.holds(cell) } else { not after.holds(cell) or @reaches(cell) }
  }
}

// Says also that each newly marked cell has been scanned, and that no field has changed.
pub spec fn Graph.is_traced(self, before: PageTable, after: PageTable) -> Bool {
  @is_in(after) and @justifies(before, after) and every cell: Cell {
    before.holds(cell) or not after.holds(cell) or @is_scanned(cell, after)
  }
}

pub proof fn link_is_reached(graph: Graph, from: Cell, offset: Int) {
  require graph.reaches(from)

  claim if graph.link(from, offset) is some(target) { graph.reaches(target.home()) }

  if graph.link(from, offset) is some(target) {
    prove graph.has_link(from, target.home())
    prove every chain: Chain {
      if graph.leads_to(chain, from) { graph.reaches(target.home()) }
    } by {
      reached_by(graph, Chain { cells: chain.cells + [target.home()] }, target.home())
    }
  }
}

pub proof fn link_is_inside(graph: Graph, from: Cell, offset: Int) {
  require graph.pages.has_no_dangling_link() and graph.pages.holds(from)

  claim if graph.link(from, offset) is some(target) { graph.pages.has_field(target) }
}

// No bytes count as a link, so they keep nothing alive.
pub proof fn bytes_are_not_links(graph: Graph, cell: Cell, offset: Int) {
  require graph.pages.kind(cell.page) == :bytes

  claim graph.link(cell, offset) is none
}

pub proof fn root_is_reached(graph: Graph, root: Cell) {
  require graph.roots.has(root)

  claim graph.reaches(root)

  reached_by(graph, Chain { cells: [root] }, root)
}

proof fn reached_by(graph: Graph, chain: Chain, cell: Cell) {
  require graph.leads_to(chain, cell)

  claim graph.reaches(cell)
}

// Says that the roots are marked, and that no link leads from a marked cell to an unmarked one.
pub spec fn Graph.is_covered(self, marked: PageTable) -> Bool {
  (every root in @roots { marked.holds(root) })
    and every cell: Cell { not marked.holds(cell) or @is_scanned(cell, marked) }
}

pub proof fn none_is_missed(graph: Graph, marked: PageTable) {
  require graph.is_covered(marked)

  claim every cell: Cell {
    if graph.reaches(cell) { marked.holds(cell) }
  }

  prove every cell: Cell {
    if graph.reaches(cell) { marked.holds(cell) }
  } by {
    prove every chain: Chain {
      if graph.leads_to(chain, cell) { marked.holds(cell) }
    } by {
      chain_is_marked(graph, marked, chain, cell)
    }
  }
}

proof fn chain_is_marked(graph: Graph, marked: PageTable, chain: Chain, end: Cell) {
  require graph.is_covered(marked) and graph.leads_to(chain, end)
  decreases chain.cells.size

  claim marked.holds(end)

  if chain.cells.size > 1 {
    shorter = chain.cells[..chain.cells.size - 1]
    previous = shorter[shorter.size - 1]
    chain_is_marked(graph, marked, Chain { cells: shorter }, previous)
    prove graph.has_link(previous, end)
  }
}
