// Marks the reachable cells, in the same small space however deep they go. A stack of fixed size
// does the work while it has room, since that visits each cell only once. What doesn't fit is
// marked by pointer reversal, which needs no stack, or waits in the backlog if it's a lone cell.
//
// A lone cell is one whose page can't hold a second. That's each cell that takes more than half a
// page, whether or not it's large.

import ../memory/page_table { PageTable }
import ../memory/size_list { SizeList }
import ../memory/size_table { SizeTable }
import ../memory/word { Address, Cell, PageId, Position, Word }
import ./backlog { Backlog }
import ./reachable { Graph, link_is_inside, link_is_reached }

part proofs/mark

const stack_size = 256
const queue_size = 8

// Holds the cells that are marked but not yet scanned. Each passes from the stack through a short
// queue, which gives its words time to arrive from memory.
pub type Marker {
  stack: [Address; stack_size],
  stacked: Size = 0,
  queue: [Address; queue_size],
  queue_start: Size = 0,
  queued: Size = 0,
  backlog: Backlog,
}
  claim @stacked <= stack_size and @queued <= queue_size and @queue_start < queue_size

  // Its addresses, its three counts and the backlog's two words fit in 4 KiB. test/stack.sh
  // measures the whole collection.
  claim 8 * (@stack.size + @queue.size + 5) <= 4096

pub spec fn Marker.is_idle(self) -> Bool { @stacked == 0 and @queued == 0 and @backlog.size() == 0 }

pub fn Marker.new() -> Marker {
  claim result.is_idle()

  unused = Address(0, 0, 0)
  Marker { stack: [unused; stack_size], queue: [unused; queue_size], backlog: Backlog() }
}

pub fn unmark_all(edit pages: PageTable, sizes: SizeTable) {
  proved require sizes.has_every_page(pages)

  claim never panics
  claim pages.has_same_pages(old pages) and pages.has_same_fields(old pages)
  claim every id: Int { pages.fullness(id) == 0 }

  unmark_list(edit pages, sizes.of_words)
  unmark_list(edit pages, sizes.of_bytes)
}

fn unmark_list(edit pages: PageTable, list: SizeList) {
  proved require list.covers(pages)

  claim never panics
  claim pages.has_same_pages(old pages) and pages.has_same_fields(old pages)
  claim every id: Int { pages.fullness(id) <= (old pages).fullness(id) }
  claim every id: Int { pages.kind(id) != list.kind or pages.fullness(id) == 0 }

  for at, class in list.classes {
    for done, id in class.ids {
      invariant every other: Int {
        not list.is_among_first(at, pages.shape(other)) or pages.fullness(other) == 0
      }

      invariant every other in class.ids[..done] { pages.fullness(other) == 0 }

      pages.unmark_all(id)
    }
  }
}

// Marks the cell that `root` points into, and every cell that it leads to.
pub inline fn Marker.mark_from(
  edit self,
  edit pages: PageTable,
  root: Address,
  graph: ProofOnly<Graph>,
) {
  proved require @is_idle() and graph.is_in(pages) and graph.reaches(root.home())

  claim terminates
  claim never panics
  claim @is_idle() and graph.is_traced(old pages, pages) and pages.holds(root.home())

  @reach(edit pages, root, graph)
  while @next_cell(pages) is some(cell) {
    invariant @is_sound(graph, pages) and graph.justifies(old pages, pages)
    invariant every other: Cell { @accounts_for(other, graph, old pages, pages) }
    decreases @work_left(pages)

    spec work_left = @work_left(pages)
    prove pages.holds(cell.home()) and pages.kind(cell.page()) == :words
    start = pages.page(cell.page()).start_of(cell.cell())
    for field in 0..pages.page(cell.page()).room {
      invariant @work_left(pages) <= work_left
      invariant @is_sound(graph, pages) and graph.justifies(old pages, pages)
      invariant every other: Cell {
        other == cell.home() or @accounts_for(other, graph, old pages, pages)
      }

      invariant graph.is_scanned_to(field, cell.home(), pages)

      child = word.target(pages.read_from(cell, start, field)) else continue
      proof link_is_reached(graph, cell.home(), field)
      @reach(edit pages, child, graph)
    }
  }
}

inline fn Marker.reach(edit self, edit pages: PageTable, cell: Address, graph: ProofOnly<Graph>) {
  proved require @is_sound(graph, pages) and graph.reaches(cell.home())

  claim never panics
  claim @work_left(pages) <= (old self).work_left(old pages)
  claim @is_sound(graph, pages) and graph.justifies(old pages, pages) and pages.holds(cell.home())
  claim every other: Cell { @accounts_for(other, graph, old pages, pages) }
  claim every other: Cell {
    if (old self).is_waiting(other) { @is_waiting(other) }
  }

  if not discover(edit pages, cell) { return }
  if @stacked < stack_size {
    @stack[@stacked] = cell
    @stacked += 1
    prove every other: Cell {
      @is_waiting(other) == ((old self).is_waiting(other) or other == cell.home())
    }
  } else if not set_aside(edit pages, edit @backlog, cell) {
    trace_by_reversal(edit pages, edit @backlog, cell, graph)
  }
}

// Marks a cell, and returns whether that leaves it to be scanned. Bytes never are.
inline fn discover(edit pages: PageTable, cell: Address) -> Bool {
  proved require cell.cell() < pages.capacity(cell.page())

  pages.mark(cell) and not pages.page(cell.page()).holds_bytes()
}

// Keeps a newly marked cell out of a reversal if it's lone, and returns whether it is. Any other
// takes at most half a page, so a crumb has enough bits for the positions in it.
inline fn set_aside(edit pages: PageTable, edit backlog: Backlog, cell: Address) -> Bool {
  proved require backlog.is_chained(pages)
  proved require pages.holds(cell.home()) and not backlog.has(cell.home())

  claim never panics
  claim result == (pages.capacity(cell.page()) == 1)
  claim backlog.is_chained(pages) and backlog.size() <= (old backlog).size() + Int(result)
  claim every other: Cell {
    backlog.has(other) == ((old backlog).has(other) or result and other == cell.home())
  }

  claim pages.has_same_pages(old pages) and pages.has_same_marks(old pages)
  claim pages.has_same_fields(old pages) and pages.hole_count() == (old pages).hole_count()

  if pages.page(cell.page()).capacity > 1 { return false }
  backlog.push(edit pages, cell.page())
  true
}

inline fn Marker.next_cell(edit self, pages: PageTable) -> Address? {
  proved require every cell: Cell { not @is_waiting(cell) or pages.holds(cell) }
  proved require @backlog.is_chained(pages)

  claim never panics
  claim @backlog.is_chained(pages)
  claim if result is none { @is_idle() } else { @work_left(pages) < (old self).work_left(pages) }
  claim every other: Cell {
    (old self).is_waiting(other)
      == (@is_waiting(other) or result is some(next) and other == next.home())
  }

  // Along a list there's only one cell to wait for, so the queue wouldn't help.
  if @queued == 0 and @stacked == 1 {
    @stacked = 0
    return @stack[0]
  }

  while @queued < queue_size and @stacked > 0 {
    invariant every other: Cell { @is_waiting(other) == (old self).is_waiting(other) }

    @stacked -= 1
    pages.prefetch(@stack[@stacked])
    @queue[(@queue_start + @queued) % queue_size] = @stack[@stacked]
    @queued += 1
  }

  if @queued == 0 { return @backlog.pop(pages) }
  cell = @queue[@queue_start]
  @queue_start = (@queue_start + 1) % queue_size
  @queued -= 1
  cell
}

// Where a link is stored. `index` counts words from the start of the page, which takes 15 bits
// fewer than a cell and an offset do.
type Slot { page: PageId, index: Position }

spec fn Slot.is_at(self, address: Address, pages: PageTable) -> Bool {
  @page == address.page()
    and address.offset() < pages.room(@page)
    and @index == address.cell() * pages.room(@page) + address.offset()
}

fn Slot.new(pages: PageTable, cell: Address, field: Size) -> Slot {
  proved require pages.holds(cell.home()) and allows_reversal(cell.page(), pages)
  proved require field < pages.room(cell.page())

  claim never panics
  claim every address: Address {
    if address.home() == cell.home() and address.offset() == field { result.is_at(address, pages) }
  }

  Slot { page: cell.page(), index: pages.page(cell.page()).start_of(cell.cell()) + field }
}

// Returns which cell of its page a slot is in, and which of that cell's fields it is.
fn Slot.cell_and_field(self, pages: PageTable) -> (Position, Position) {
  proved require allows_reversal(@page, pages)

  claim never panics
  claim every address: Address {
    if @is_at(address, pages) { result.0 == address.cell() and result.1 == address.offset() }
  }

  room = pages.page(@page).room
  (@index / room, @index % room)
}

// Returns what a slot holds while its link is being followed. That's the link's offset, with the
// way further back in place of its cell, which needn't be kept since the search comes back from
// there.
fn crumb_for(link: Address, back: Slot) -> Word {
  proved require link.offset() < word.near_offsets

  claim never panics
  claim word.target(result) is some(crumb)
    and crumb.offset() == link.offset()
    and way_back(crumb) == back

  link.moved_to(Address(back.page, back.index, 0)).word()
}

fn way_back(crumb: Address) -> Slot { Slot { page: crumb.page(), index: crumb.cell() } }

// Marks a cell that a reversal has come to, and returns whether to go into it.
inline fn enters(
  edit pages: PageTable,
  edit backlog: Backlog,
  cell: Address,
  graph: ProofOnly<Graph>,
) -> Bool {
  spec home = cell.home()
  proved require pages.has_same_pages(graph.pages) and is_sound_backlog(backlog, graph, pages)
  proved require graph.reaches(home) and graph.pages.holds(home)

  claim never panics
  claim pages.has_same_pages(old pages) and pages.has_same_fields(old pages)
  claim every other: Cell {
    pages.holds(other) == ((old pages).holds(other) or other == home)
  }

  claim is_sound_backlog(backlog, graph, pages)
  claim every other: Cell { not (old backlog).has(other) or backlog.has(other) }
  claim pages.hole_count() + Int(result) <= (old pages).hole_count()
  claim pages.hole_count() + backlog.size() <= (old pages).hole_count() + (old backlog).size()
  claim if result {
    not (old pages).holds(home) and allows_reversal(home.page, graph.pages)
  } else {
    (old pages).holds(home) or backlog.has(home) or graph.is_scanned(home, pages)
  }

  discover(edit pages, cell) and not set_aside(edit pages, edit backlog, cell)
}

// Marks all that a marked cell leads to through unmarked ones, by the pointer reversal of Deutsch,
// Schorr and Waite. The way back is kept in the links that were followed, and each is restored on
// the way out. It names a slot and not a cell, so no cell needs a count of the fields that are
// done. It stops at the cells that it sets aside.
fn trace_by_reversal(
  edit pages: PageTable,
  edit backlog: Backlog,
  first: Address,
  graph: ProofOnly<Graph>,
) {
  proved require graph.is_in(pages) and pages.holds(first.home()) and graph.reaches(first.home())
  proved require is_sound_backlog(backlog, graph, pages) and allows_reversal(first.page(), pages)

  claim terminates
  claim never panics
  claim graph.is_in(pages) and graph.justifies(old pages, pages)
  claim graph.is_scanned(first.home(), pages) and is_sound_backlog(backlog, graph, pages)
  claim every cell: Cell {
    (old pages).holds(cell)
      or not pages.holds(cell)
      or graph.is_scanned(cell, pages)
      or backlog.has(cell)
  }

  claim every cell: Cell { not (old backlog).has(cell) or backlog.has(cell) }
  claim pages.hole_count() + backlog.size() <= (old pages).hole_count() + (old backlog).size()

  var cell = first, field = 0, depth = 0
  var back = Slot { page: 0, index: 0 }  // It isn't followed at depth 0.

  // The slots that hold crumbs, from the first to the latest.
  spec var trail = List<Address>()
  loop {
    invariant depth == trail.size
      and field >= 0
      and (trail.first() else cell).home() == first.home()
    invariant pages.has_same_pages(graph.pages) and graph.justifies(old pages, pages)
    invariant pages.holds(cell.home()) and graph.reaches(cell.home())
    invariant graph.is_scanned_to(field, cell.home(), pages)
    invariant is_way_back(back, trail.last(), graph.pages)
    invariant is_marked_path(trail, cell.home(), graph, pages)
    invariant has_crumbs(graph, pages, trail, cell.home())
    invariant is_intact_off(trail, graph, pages)
    invariant is_scanned_off(trail, cell.home(), backlog, graph, old pages, pages)
    invariant is_sound_backlog(backlog, graph, pages)
    invariant every other: Cell { not (old backlog).has(other) or backlog.has(other) }
    invariant allows_reversal(cell.page(), graph.pages)
    invariant every slot in trail { allows_reversal(slot.page(), graph.pages) }
    invariant depth + pages.hole_count() <= (old pages).hole_count()
    invariant pages.hole_count() + backlog.size() <= (old pages).hole_count() + (old backlog).size()
    invariant field <= word.max_page_words
    decreases (pages.hole_count(), depth, word.max_page_words - field)

    spec before = pages
    prove pages.room(cell.page()) > 0
    if field < pages.page(cell.page()).room {
      stored = pages.read(cell.page(), cell.cell(), field)
      prove stored == graph.pages.field_at(cell.home(), field)
      proof link_is_reached(graph, cell.home(), field)
      proof link_is_inside(graph, cell.home(), field)
      if word.target(stored) is some(child) and enters(edit pages, edit backlog, child, graph) {
        pages.write(cell.page(), cell.cell(), field, crumb_for(child, back))
        back = Slot(pages, cell, field)
        proof crumb_is_left(graph, before, pages, trail, cell.with_offset(field), child)
        spec trail = trail + [cell.with_offset(field)]
        (cell, field) = (child, 0)
        depth += 1
      } else {
        field += 1
      }
    } else {
      if depth == 0 { return }
      spec slot = trail[depth - 1]
      prove back.is_at(slot, pages) and pages.has_field(slot)
      (parent, followed) = back.cell_and_field(pages)
      prove parent == slot.cell() and followed == slot.offset()
      prove has_crumb(graph, pages, trail, depth - 1, cell.home())
      stored = pages.page(back.page).words[back.index]  // This needn't wait for the division.
      prove stored == pages.field_at(slot.home(), slot.offset())
      proof link_is_inside(graph, slot.home(), slot.offset())
      prove word.target(stored) is not none
      crumb = word.target(stored) else panic("each slot on the way back holds a crumb")
      prove graph.link(slot.home(), slot.offset()) is some(link)
        and link.home() == cell.home()
        and link.offset() == crumb.offset()
      restored = crumb.moved_to(Address(cell.page(), cell.cell(), 0)).word()
      proof word.same_link(restored, graph.pages.field_at(slot.home(), slot.offset()))
      pages.write(back.page, parent, followed, restored)
      proof crumb_is_taken(graph, before, pages, trail, cell.home())
      (cell, field) = (Address(back.page, parent, 0), followed + 1)
      back = way_back(crumb)
      depth -= 1
      spec trail = trail[..depth]
    }
  }
}
