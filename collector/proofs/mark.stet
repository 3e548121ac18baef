// What's true partway through marking.

part of mark

// Says whether a cell is on the stack, in the queue or in the backlog.
spec fn Marker.is_waiting(self, cell: Cell) -> Bool {
  is_stacked(@stack, @stacked, cell)
    or is_queued(@queue, @queue_start, @queued, cell)
    or @backlog.has(cell)
}

spec fn is_stacked(stack: [Address; stack_size], count: Int, cell: Cell) -> Bool {
  opaque

  any at in 0..min(count, stack_size) { stack[at].home() == cell }
}

spec fn is_queued(queue: [Address; queue_size], start: Size, count: Int, cell: Cell) -> Bool {
  opaque

  any at in 0..queue_size {
    (start <= at < start + count or at + queue_size < start + count) and queue[at].home() == cell
  }
}

// The most cells that could still be scanned.
spec fn Marker.work_left(self, pages: PageTable) -> Int {
  pages.hole_count() + @stacked + @queued + @backlog.size()
}

// Says that no field has changed, and that each waiting cell is fit to be scanned.
spec fn Marker.is_sound(self, graph: Graph, pages: PageTable) -> Bool {
  graph.is_in(pages)
    and @backlog.is_chained(pages)
    and every cell: Cell { not @is_waiting(cell) or can_wait(cell, graph, pages) }
}

spec fn can_wait(cell: Cell, graph: Graph, pages: PageTable) -> Bool {
  pages.holds(cell) and graph.reaches(cell) and graph.pages.kind(cell.page) == :words
}

spec fn is_sound_backlog(backlog: Backlog, graph: Graph, pages: PageTable) -> Bool {
  backlog.is_chained(pages)
    and every cell: Cell { not backlog.has(cell) or can_wait(cell, graph, pages) }
}

// Says that if a cell is newly marked, it's either scanned or waiting to be.
spec fn Marker.accounts_for(
  self,
  cell: Cell,
  graph: Graph,
  before: PageTable,
  pages: PageTable,
) -> Bool {
  before.holds(cell) or not pages.holds(cell) or @is_waiting(cell) or graph.is_scanned(cell, pages)
}

// The rest is about a pointer reversal. Its `trail` lists the words whose links it has followed
// and not yet restored, from the first to the latest.

// Says that a page's cells hold words and aren't lone, so a reversal can pass through them.
spec fn allows_reversal(id: Int, pages: PageTable) -> Bool {
  pages.kind(id) == :words and pages.capacity(id) > 1
}

// Says that the trail's links led from each of its cells to the next, and then to `current`, and
// that each now holds a crumb from which it can be restored.
spec fn has_crumbs(graph: Graph, pages: PageTable, trail: [Address], current: Cell) -> Bool {
  every at in 0..trail.size { has_crumb(graph, pages, trail, at, current) }
}

spec fn has_crumb(
  graph: Graph,
  pages: PageTable,
  trail: [Address],
  at: Int,
  current: Cell,
) -> Bool {
  opaque

  slot = trail.get(at) else return false
  stored = pages.field_at(slot.home(), slot.offset())

  graph.link(slot.home(), slot.offset()) is some(link)
    and link.home() == (if at + 1 < trail.size { trail[at + 1].home() } else { current })
    and is_crumb(stored, link.offset(), trail.get(at - 1), graph.pages)
}

spec fn is_crumb(stored: Word, offset: Int, previous: Address?, pages: PageTable) -> Bool {
  word.target(stored) is some(packed)
    and packed.offset() == offset
    and is_way_back(way_back(packed), previous, pages)
}

spec fn is_way_back(slot: Slot, previous: Address?, pages: PageTable) -> Bool {
  opaque

  address = previous else return true
  slot.is_at(address, pages)
}

// Says that only the trail's words have changed.
spec fn is_intact_off(trail: [Address], graph: Graph, pages: PageTable) -> Bool {
  every cell: Cell {
    every offset: Int {
      pages.field_at(cell, offset) == graph.pages.field_at(cell, offset)
        or any slot in trail { slot.home() == cell and slot.offset() == offset }
    }
  }
}

// Says that the trail passes through marked cells, each once, and that each is scanned as far as
// its slot.
spec fn is_marked_path(trail: [Address], current: Cell, graph: Graph, pages: PageTable) -> Bool {
  trail.all_distinct(slot => slot.home()) and every slot in trail {
    slot.home() != current
      and pages.holds(slot.home())
      and graph.reaches(slot.home())
      and graph.is_scanned_to(slot.offset(), slot.home(), pages)
  }
}

// Says that the only newly marked cells that aren't yet scanned are the trail's, the backlog's and
// `current`.
spec fn is_scanned_off(
  trail: [Address],
  current: Cell,
  backlog: Backlog,
  graph: Graph,
  before: PageTable,
  pages: PageTable,
) -> Bool {
  every cell: Cell {
    before.holds(cell)
      or not pages.holds(cell)
      or cell == current
      or backlog.has(cell)
      or graph.is_scanned(cell, pages)
      or any slot in trail { slot.home() == cell }
  }
}

proof fn crumb_is_left(
  graph: Graph,
  before: PageTable,
  after: PageTable,
  trail: [Address],
  slot: Address,
  child: Address,
) {
  require has_crumbs(graph, before, trail, slot.home())
  require every earlier in trail {
    after.field_at(earlier.home(), earlier.offset())
      == before.field_at(earlier.home(), earlier.offset())
  }

  require graph.link(slot.home(), slot.offset()) == child
  require is_crumb(
    after.field_at(slot.home(), slot.offset()),
    child.offset(),
    trail.last(),
    graph.pages,
  )

  claim has_crumbs(graph, after, trail + [slot], child.home())
}

proof fn crumb_is_taken(
  graph: Graph,
  before: PageTable,
  after: PageTable,
  trail: [Address],
  current: Cell,
) {
  require trail.size > 0 and has_crumbs(graph, before, trail, current)

  spec rest = trail[..trail.size - 1]

  require every earlier in rest {
    after.field_at(earlier.home(), earlier.offset())
      == before.field_at(earlier.home(), earlier.offset())
  }

  claim has_crumbs(graph, after, rest, trail[rest.size].home())
}
