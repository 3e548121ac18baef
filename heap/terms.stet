// The terms in which claims describe a heap. All of this is for proofs.

part of twofingers

// A link is good if it's from after the last collection, and points into a cell that's in use.
spec fn Heap.is_good(self, link: Link) -> Bool {
  link.epoch == @epoch and @pages.has_field(link.address)
}

// A link is stale if it's from one of this heap's earlier epochs.
spec fn Heap.is_stale(self, link: Link) -> Bool { @first_epoch <= link.epoch < @epoch }

// Says that a link's cell has `count` words or bytes that begin `start` after the link's own.
spec fn Heap.has_run(self, link: Link, start: Int, count: Int) -> Bool {
  first = link.offset() + start
  @is_good(link) and 0 <= first <= first + count <= @pages.cell_size(link.address.home())
}

spec fn Heap.has_word(self, link: Link, field: Int) -> Bool {
  @has_run(link, field, 1) and @pages.kind(link.address.page()) == :words
}

spec fn Heap.has_bytes(self, link: Link, position: Int, count: Int) -> Bool {
  @has_run(link, position, count) and @pages.kind(link.address.page()) == :bytes
}

spec fn Heap.accepts(self, value: Value) -> Bool {
  if value is :link(link) { @is_good(link) } else { true }
}

spec fn Heap.is_out_of_pages(self, extent: Extent) -> Bool {
  @pages.page_count >= 1 << 30 and @pages.has_no_hole(Shape(@page_words, extent))
}

spec fn Heap.has_allocated(self, before: PageTable, link: Link, extent: Extent) -> Bool {
  @is_good(link)
    and link.offset() == 0
    and @pages.has_allocated(before, link.address.home(), extent, @page_words)
}

// Says that a run in `origin` and a run in this heap are each inside a cell, of the same kind.
spec fn Heap.has_runs(
  self,
  origin: Heap,
  source: Link,
  from: Int,
  target: Link,
  to: Int,
  count: Int,
) -> Bool {
  origin.has_run(source, from, count)
    and @has_run(target, to, count)
    and origin.pages.kind(source.address.page()) == @pages.kind(target.address.page())
}

// Says that the target's run reads as the source's does in `origin`, and that no other word or byte
// has changed, nor the target's exact length.
spec fn Heap.has_copied(
  self,
  before: PageTable,
  origin: PageTable,
  source: Link,
  from: Int,
  target: Link,
  to: Int,
  count: Int,
) -> Bool {
  (source_cell, source_offset) = (source.address.home(), source.offset() + from)
  (target_cell, target_offset) = (target.address.home(), target.offset() + to)
  @pages.has_copied(before, target_cell, target_offset, origin, source_cell, source_offset, count)
    and @pages.cell_size(target_cell) == before.cell_size(target_cell)
}

spec fn graph_of(pages: PageTable, roots: [Value]) -> Graph {
  Graph { pages, roots: cells_of(roots) }
}

spec fn cells_of(roots: [Value]) -> List<Cell> {
  opaque

  claim every root in roots {
    if root is :link(link) { result.has(link.address.home()) }
  }

  claim every cell in result {
    any root in roots { root is :link(link) and link.address.home() == cell }
  }

  roots.filter_map(root => if root is :link(link) { some(link.address.home()) } else { none })
}

// Says that a link has kept its offset and now leads to its cell's destination, or that some other
// value is unchanged.
spec fn is_renewal(before: Value, after: Value, packed: PageTable) -> Bool {
  :link(link) = before else return after == before

  after is :link(renewed)
    and renewed.address.home() == destination(packed, link.address.home())
    and renewed.offset() == link.offset()
}

spec fn Heap.is_fullness(self, counts: [Size], extent: Extent) -> Bool {
  ids = @ids_of(extent)
  counts.size == ids.size and every at, id in ids { counts[at] == @pages.fullness(id) }
}

// Lists each page of one kind and size once.
spec fn Heap.ids_of(self, extent: Extent) -> [PageId] {
  claim result.all_distinct(id => id)
  claim every id: PageId {
    result.has(id) == (@pages.kind(id) == extent.kind and @pages.room(id) == extent.room())
  }

  wanted = Shape(@page_words, extent)
  listed = @sizes.ids_of(wanted)
  prove every id: PageId { listed.has(id) == (@pages.shape(id) == wanted) }
  if wanted.is_large() { @pages.of_room(listed, extent.room()) } else { listed }
}
