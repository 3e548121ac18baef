// The checks of a caller's arguments.

part of twofingers

type Misuse = stale_link | foreign_link | holds_bytes | holds_words | bad_field

// The claims allow no other panic, and allow this one only for a caller's mistake. It takes the
// heap so that they can say that it's unchanged.
fn Heap.refuse(self, misuse: Misuse) -> never {
  match misuse {
    :stale_link => panic("stale link: it wasn't a root of the last collection")
    :foreign_link => panic("the link is from another heap")
    :holds_bytes => panic("the cell holds bytes")
    :holds_words => panic("the cell holds words")
    :bad_field => panic("the field is outside its cell")
  }
}

fn Heap.address_of(self, link: Link) -> Address { @address_in(self, link) }

// Every link from a caller comes through here, so none that dangles gets into a cell. `owner`
// judges the link, but the refusal is this heap's, since that's the one that the call could have
// changed.
fn Heap.address_in(self, owner: Heap, link: Link) -> Address {
  claim before Heap.refuse(_, misuse) {
    misuse == if owner.is_stale(link) { :stale_link } else { :foreign_link }
  }

  if link.epoch != owner.epoch or not owner.pages.has(link.address) {
    @refuse_link(owner, link.epoch)
  }

  link.address
}

// This is a function of its own so that choosing the message takes no registers from a good call.
fn Heap.refuse_link(self, owner: Heap, epoch: Int) -> never {
  @refuse(if owner.first_epoch <= epoch < owner.epoch { :stale_link } else { :foreign_link })
}

// A bad link is reported before the wrong kind, even if it's the one to be stored.
fn Heap.refuse_to_store(self, value: Value) -> never {
  _ = @encode(value)
  @refuse(:holds_bytes)
}

// Checks a link, then its cell's kind and then a word's position, and returns the word's offset.
inline fn Heap.field_offset(self, link: Link, field: Int) -> Size {
  if @cell_kind(link) != :words { @refuse(:holds_bytes) }
  @offset_within(@pages.page(link.address.page()).room, link, field)
}

inline fn Heap.offset_within(self, cell_size: Size, link: Link, field: Int) -> Size {
  offset = link.offset().checked_add(field) else @refuse(:bad_field)
  if not 0 <= offset < cell_size { @refuse(:bad_field) }
  offset
}

// Does the same for a run of bytes.
inline fn Heap.run_offset(self, link: Link, position: Int, count: Int) -> Size {
  if @cell_kind(link) != :bytes { @refuse(:holds_words) }
  @run_offset_in(self, link, position, count)
}

// Checks both links of a copy, then their cells' kinds and then both runs, and returns the runs'
// offsets. The source is in `origin`.
inline fn Heap.copy_offsets(
  self,
  origin: Heap,
  source: Link,
  from: Int,
  target: Link,
  to: Int,
  count: Int,
) -> (Size, Size) {
  kind = origin.pages.page(@address_in(origin, source).page()).shape.kind
  if @cell_kind(target) != kind {
    @refuse(if kind == :bytes { :holds_bytes } else { :holds_words })
  }

  (@run_offset_in(origin, source, from, count), @run_offset_in(self, target, to, count))
}

// Checks just the position of a run of either kind in `owner`, against its cell's exact length.
inline fn Heap.run_offset_in(self, owner: Heap, link: Link, position: Int, count: Int) -> Size {
  size = owner.pages.page(link.address.page()).cell_size(link.address.cell())
  offset = link.offset().checked_add(position) else @refuse(:bad_field)
  if offset < 0 or not 0 <= count <= size - offset { @refuse(:bad_field) }
  offset
}

fn Heap.check_roots(self, roots: [Value]) {
  claim every root in roots { @accepts(root) }

  for root in roots {
    if root is :link(link) { _ = @address_of(link) }
  }
}

// Starting over would revive stale links.
fn Heap.out_of_epochs(self) -> never {
  panic("the heap has had all the collections that it can count")
}
