// A garbage-collected heap for a small interpreter, made of pages of equal cells of words or bytes.

pub module

import ./collector/compact
import ./collector/mark { Marker }
import ./collector/packing
import ./collector/reachable { Graph }
import ./collector/relocation { destination }
import ./memory/page { Page }
import ./memory/page_table { PageTable }
import ./memory/shape { Extent, Shape }
import ./memory/size_class
import ./memory/size_list
import ./memory/size_table { SizeTable }
import ./memory/word { Address, Cell, PageId, Word }

part heap/checks, heap/roots, heap/terms

// A whole number from -2^62 to 2^62 - 1.
pub type Number = word.Number

// The size of a page, from 1 to 65,536 words of eight bytes.
pub type WordCount = word.WordCount

// The size of a cell of words, from 1 to 2^24.
pub type CellWords = word.CellWords

// The size of a cell of bytes, from 0 to 2^27 - 1.
pub type CellBytes = Int where 0 <= it < 1 << 27

// What a cell holds, which is `:words` or `:bytes`.
pub type Kind = shape.Kind

// What a word of a cell holds.
pub type Value = nil | number(Number) | link(Link)

// Points to any one word or byte of a cell. A link is good until the next collection, which renews
// those in the roots and in the heap. Using any other after that panics, even if its cell didn't
// move. So does giving it to another heap.
pub type Link { address: Address, epoch: Int }

Link is Equal

// Returns how many words or bytes into its cell the link points.
pub fn Link.offset(self) -> Size { @address.offset() }

// Where a cell is until the next collection, for a debugger or a map of the heap. Two links point
// into the same cell if their places are equal.
pub data Place { page: Size, cell: Size }

pub fn Link.place(self) -> Place {
  claim terminates
  claim never panics
  claim word.cell_at(result.page, result.cell) == @address.home()

  Place { page: @address.page(), cell: @address.cell() }
}

pub type AllocationError = bad_size(Int) | out_of_pages

AllocationError is Shown {
  fn text(self) -> Text {
    match self {
      :bad_size(size) =>
        "a cell's size has to be from 1 to 2^24 words or 0 to 2^27 - 1 bytes, and not {size}"
      :out_of_pages => "the heap has all the pages that a link can address"
    }
  }
}

// What one collection did. The first three count cells.
pub data Report { survivors: Int = 0, freed: Int = 0, moved: Int = 0, pages_returned: Int = 0 }

// Each heap starts at a random one of this many epochs, so one comparison tells a good link from
// both a stale and a foreign one. The rest of an Int leaves room for 2^62 collections.
const first_epochs = 1 << 62

// A heap can be moved but not copied, since a copy would accept the original's links.
pub unique type Heap {
  pub readonly page_words: WordCount,
  pages: PageTable,

  // Each collection adds one to the epoch, and a link carries the epoch in which it was given out.
  first_epoch: Int,
  epoch: Int,

  // This comes after the epoch, which most calls read, since a near field takes less code to reach.
  sizes: SizeTable = SizeTable {},

  // The pages as they were when the last collection had marked them, and then when it had made its
  // moves. These are only for its claims to refer to, and aren't stored.
  marked: ProofOnly<PageTable> = proof_only(PageTable()),
  packed: ProofOnly<PageTable> = proof_only(PageTable()),
}
  claim @sizes.describes(@pages) and @pages.has_page_size(@page_words)
  claim @pages.has_no_dangling_link()
  claim 0 <= @first_epoch < 1 << 62 and @first_epoch <= @epoch
  claim every method {
    @page_words == old @page_words and @first_epoch == old @first_epoch
  }

  // A stale link is never taken as good again.
  claim every method { @epoch >= old @epoch }

  // Only a collection makes a link stale.
  claim every method except [collect] { @epoch == old @epoch }

  // A call that's refused changes nothing. Each one's claims allow it no other panic than these.
  claim every method {
    before Heap.refuse(heap, _) { identical(heap, old self) }
  }

  claim every method {
    before Heap.out_of_epochs(heap) { identical(heap, old self) }
  }

// Makes an empty heap. By default a page is 16 KiB, since the allocator keeps much of the memory of
// smaller ones after they're returned. In a test that has parameters, heaps often draw the same
// number and then accept each other's links, unless it says `with Random = FakeRandom.new()`.
pub fn Heap.new(page_words: WordCount = 2048) -> Heap uses Random {
  claim never panics
  claim result.page_words == page_words and result.pages.page_count == 0
  claim result.epoch == result.first_epoch and Random.below(1 << 62) returned result.epoch

  Heap.starting_at(Random.below(first_epochs), page_words)
}

// Returns a link to the start of a new cell of `size` words, each of them nil. It never collects.
// A cell that doesn't fit on a page gets one of its own.
pub fn Heap.allocate(edit self, size: Int) -> Link fails AllocationError {
  claim terminates
  claim never panics
  claim (fails :bad_size(_)) == not 1 <= size <= 1 << 24
  claim if fails :out_of_pages { @is_out_of_pages(Extent { kind: :words, size }) }
  claim if succeeds {
    @has_allocated(old @pages, result, Extent { kind: :words, size })
  } else {
    identical(@pages, old @pages)
  }

  @allocate_cell(Extent { kind: :words, size: CellWords.of(size) else fail :bad_size(size) })
}

// Does the same for a cell of `size` bytes, each of them zero.
pub fn Heap.allocate_bytes(edit self, size: Int) -> Link fails AllocationError {
  claim terminates
  claim never panics
  claim (fails :bad_size(_)) == not 0 <= size < 1 << 27
  claim if fails :out_of_pages { @is_out_of_pages(Extent { kind: :bytes, size }) }
  claim if succeeds {
    @has_allocated(old @pages, result, Extent { kind: :bytes, size })
  } else {
    identical(@pages, old @pages)
  }

  // It takes a word for each whole eight bytes, and one more.
  claim if succeeds { @pages.room(result.address.page()) == 8 * (size / 8 + 1) }

  @allocate_cell(Extent { kind: :bytes, size: CellBytes.of(size) else fail :bad_size(size) })
}

// Reads the word that's `field` words after the one that `link` points to, or before it if `field`
// is negative. This and `set` panic if the cell holds bytes, or if that's outside it.
pub fn Heap.get(self, link: Link, field: Int) -> Value {
  claim terminates
  claim never panics except [Heap.refuse]
  claim before Heap.refuse { not @has_word(link, field) }
  claim @has_word(link, field) and @accepts(result)
  claim result == @decode(@pages.field_at(link.address.home(), link.offset() + field))

  @check_link(self, link)
  @check_kind(self, link, :words)
  offset = @check_word(link, field)
  @decode(@pages.read(link.address.page(), link.address.cell(), offset))
}

pub inline fn Heap.set(edit self, link: Link, field: Int, value: Value) {
  claim terminates
  claim never panics except [Heap.refuse]
  claim before Heap.refuse {
    not (old self).has_word(link, field) or not (old self).accepts(value)
  }

  claim (old self).has_word(link, field) and (old self).accepts(value)
  claim @decode(@pages.field_at(link.address.home(), link.offset() + field)) == value

  // No other field changes.
  claim @pages.has_same_pages(old @pages) and @pages.has_same_marks(old @pages)
  claim every cell: Cell {
    every offset: Int {
      if cell != link.address.home() or offset != link.offset() + field {
        @pages.field_at(cell, offset) == (old @pages).field_at(cell, offset)
      }
    }
  }

  @check_holder(link, value)
  offset = @check_word(link, field)
  @pages.write(link.address.page(), link.address.cell(), offset, @encode(value))
}

// Reads the `count` bytes that begin `position` after the one that `link` points to, or before it
// if `position` is negative. This and the other calls on bytes panic if the cell holds words, or if
// they reach outside it. An empty run may begin just past the last byte.
pub fn Heap.get_bytes(self, link: Link, position: Int, count: Int) -> [u8] {
  claim terminates
  claim never panics except [Heap.refuse]
  claim before Heap.refuse { not @has_bytes(link, position, count) }
  claim @has_bytes(link, position, count) and result.size == count
  claim every at, byte in result {
    byte == @pages.field_at(link.address.home(), link.offset() + position + at)
  }

  @check_link(self, link)
  @check_kind(self, link, :bytes)
  start = @check_run(self, link, position, count)
  @pages.read_bytes(link.address.page(), link.address.cell(), start, count)
}

pub fn Heap.set_bytes(edit self, link: Link, position: Int, bytes: [u8]) {
  claim terminates
  claim never panics except [Heap.refuse]
  claim before Heap.refuse { not (old self).has_bytes(link, position, bytes.size) }
  claim (old self).has_bytes(link, position, bytes.size)
  claim @pages.has_written(old @pages, link.address.home(), link.offset() + position, bytes)
  claim @pages.cell_size(link.address.home()) == (old @pages).cell_size(link.address.home())

  @check_link(self, link)
  @check_kind(self, link, :bytes)
  start = @check_run(self, link, position, bytes.size)
  @pages.write_bytes(link.address.page(), link.address.cell(), start, bytes)
}

pub fn Heap.get_byte(self, link: Link, position: Int) -> u8 {
  claim terminates
  claim never panics except [Heap.refuse]
  claim before Heap.refuse { not @has_bytes(link, position, 1) }
  claim @has_bytes(link, position, 1)
  claim result == @pages.field_at(link.address.home(), link.offset() + position)

  @get_bytes(link, position, 1)[0]
}

pub fn Heap.set_byte(edit self, link: Link, position: Int, byte: u8) {
  claim terminates
  claim never panics except [Heap.refuse]
  claim before Heap.refuse { not (old self).has_bytes(link, position, 1) }
  claim (old self).has_bytes(link, position, 1)
  claim @pages.has_written(old @pages, link.address.home(), link.offset() + position, [byte])

  @set_bytes(link, position, [byte])
}

// Copies the `count` words or bytes that begin `from` after where `source` points, so that they
// begin `to` after where `target` points. The two runs may overlap. It panics if the cells are of
// different kinds, or if a run is outside its cell. An empty run may begin just past the end.
pub fn Heap.copy_run(edit self, source: Link, from: Int, target: Link, to: Int, count: Int) {
  spec is_valid = (old self).has_runs(old self, source, from, target, to, count)
  claim never allocates
  claim terminates
  claim never panics except [Heap.refuse]
  claim before Heap.refuse { not is_valid }
  claim is_valid and @has_copied(old @pages, old @pages, source, from, target, to, count)

  (source_offset, target_offset) = @check_copy(self, source, from, target, to, count)
  @pages.copy_run(source.address, source_offset, target.address, target_offset, count)
}

// Does the same for a source in another heap, whose pages may be of any size. It also panics if the
// run holds a link, since that belongs to `origin` and can't be stored in this heap.
pub fn Heap.copy_run_from(
  edit self,
  origin: Heap,
  source: Link,
  from: Int,
  target: Link,
  to: Int,
  count: Int,
) {
  spec is_valid = (old self).has_runs(origin, source, from, target, to, count)
    and not origin.pages.has_link(source.address.home(), source.offset() + from, count)
  claim never allocates
  claim terminates
  claim never panics except [Heap.refuse]
  claim before Heap.refuse { not is_valid }
  claim is_valid and @has_copied(old @pages, origin.pages, source, from, target, to, count)

  // No link of the other heap's gets into this one.
  claim not @pages.has_link(target.address.home(), target.offset() + to, count)

  (source_offset, target_offset) = @check_copy(origin, source, from, target, to, count)
  if origin.pages.finds_link(source.address, source_offset, count) { @refuse(:foreign_link) }
  @pages.copy_run_from(
    origin.pages, source.address, source_offset, target.address, target_offset, count,
  )
}

// Returns a link to a word or a byte in a cell's middle, or panics if the cell has no such one. The
// link keeps the whole cell alive.
pub fn Heap.link_to_field(self, link: Link, field: Int) -> Link {
  claim terminates
  claim never panics except [Heap.refuse]
  claim before Heap.refuse { not @has_run(link, field, 1) }
  claim @has_run(link, field, 1) and @is_good(result)
  claim result.place() == link.place() and result.offset() == link.offset() + field

  @check_link(self, link)
  @link_to(link.address.with_offset(@check_run(self, link, field, 1)))
}

// Returns how many words or bytes there are in the whole cell that a link points into.
pub fn Heap.cell_size(self, link: Link) -> Size {
  claim terminates
  claim never panics except [Heap.refuse]
  claim before Heap.refuse { not @is_good(link) }
  claim @is_good(link) and result == @pages.cell_size(link.address.home())

  @check_link(self, link)
  @pages.page(link.address.page()).cell_size(link.address.cell())
}

pub fn Heap.cell_kind(self, link: Link) -> Kind {
  claim terminates
  claim never panics except [Heap.refuse]
  claim before Heap.refuse { not @is_good(link) }
  claim @is_good(link) and result == @pages.kind(link.address.page())

  @check_link(self, link)
  @kind_of(link)
}

// Frees the cells that `roots` don't lead to, packs each size's survivors onto the fewest pages in
// the fewest moves, and returns the other pages. The links in `roots` are renewed in place, and any
// other link that's held outside the heap becomes stale.
pub fn Heap.collect(edit self, edit roots: [Value]) -> ignorable Report {
  claim never allocates

  // With good roots it finishes. The only recursion is the ranking's, of 18 levels at most.
  claim terminates
  claim never panics except [Heap.refuse, Heap.out_of_epochs, "deep recursion"]
  claim before Heap.out_of_epochs { old @epoch - old @first_epoch >= 1 << 62 }
  claim before Heap.refuse {
    any root in old roots { not (old self).accepts(root) }
  }

  // A bad root is refused before anything has changed, even the other roots.
  claim never uses Heap.refuse except [Heap.check_roots]
  claim before Heap.check_roots(_, given) { identical(given, old roots) }
  claim every root in old roots { (old self).accepts(root) }

  // Every earlier link goes stale, and each root is replaced by a good one.
  claim @epoch == old @epoch + 1
  claim every link: Link {
    if (old self).is_good(link) or (old self).is_stale(link) { @is_stale(link) }
  }

  claim every at, root in old roots { is_renewal(root, roots[at], @packed) and @accepts(roots[at]) }

  // The survivors are just the cells that the roots lead to.
  claim every cell: Cell {
    @marked.holds(cell) == graph_of(old @pages, old roots).reaches(cell)
  }

  // Each has a cell of its own, with the same fields and its links forwarded. No other is kept.
  claim every cell: Cell {
    if @marked.holds(cell) { relocation.has_arrived(cell, old @pages, @packed, @pages) }
  }

  // A cell of bytes keeps its exact length and each of its bytes.
  claim every cell: Cell {
    if @marked.holds(cell) and (old @pages).kind(cell.page) == :bytes {
      @pages.cell_size(destination(@packed, cell)) == (old @pages).cell_size(cell)
        and relocation.is_copy(old @pages, cell, @pages, destination(@packed, cell))
    }
  }

  claim relocation.is_one_to_one(@marked, @packed)
  claim every cell: Cell {
    if @pages.holds(cell) { relocation.has_origin(@marked, @packed, cell) }
  }

  // No page is added and no empty one is kept, and a cell only moves if its page is returned.
  claim every id: Int {
    if @pages.room(id) > 0 {
      @pages.room(id) == (old @pages).room(id) and @pages.fullness(id) > 0
    }
  }

  claim every cell: Cell {
    if @pages.room(cell.page) > 0 { destination(@packed, cell) == cell }
  }

  // A large cell never moves.
  claim every cell: Cell {
    if @marked.holds(cell) and (old @pages).is_large(cell.page) {
      destination(@packed, cell) == cell
    }
  }

  // Later collections have no size to visit above the largest that has a cell.
  claim @sizes.of_words.is_trimmed() and @sizes.of_bytes.is_trimmed()

  // Each size still has all its survivors, and one page fewer couldn't hold them.
  claim every class in (old @sizes).classes() {
    packing.has_fewest_pages(class.ids, @marked, @sizes.ids_of(class.shape), @pages)
  }

  // No other choice of pages needs fewer moves. Each survivor of a returned page has to be copied,
  // and there are only that many copies, so no cell moves twice.
  claim every class in (old @sizes).classes() {
    packing.has_fewest_moves(class.ids, @marked, @sizes.ids_of(class.shape))
  }

  claim PageTable.copy_to_hole.calls.size
    == packing.displaced((old @sizes).classes(), @marked, @sizes)
  claim result.moved == PageTable.copy_to_hole.calls.size
  claim never uses Page.take_hole except [PageTable.copy_to_hole]

  // The rest of the report is true too.
  claim result.survivors == size_class.cells_in(@sizes.classes(), @pages)
  claim result.freed == size_class.cells_in((old @sizes).classes(), old @pages) - result.survivors
  claim result.pages_returned == old @pages.page_count - @pages.page_count

  @check_roots(roots)
  next_epoch = @epoch.checked_add(1) else @out_of_epochs()

  cells_before = @sizes.total_cells(@pages)
  pages_before = @page_count()
  mark_survivors(edit @pages, @sizes, roots)
  @marked = proof_only(@pages)

  moved = compact.compact_all(edit @pages, edit @sizes)
  @packed = proof_only(@pages)
  proof relocation.notes_are_left(@marked, @packed)
  proof if moved == 0 { relocation.no_repair_is_needed(@marked, @packed) }
  if moved > 0 { compact.repair_links(edit @pages, @sizes) }

  // The repairs have left the notes as they were, so the roots go by the same ones.
  proof relocation.notes_are_kept(@packed, @pages)
  @epoch = next_epoch
  renew(edit roots, @pages, @epoch)

  // This comes last, since the forwarding notes go with these pages.
  spec (ranked, repaired) = (@sizes.classes(), @pages)
  @sizes.shrink(edit @pages)
  proof packing.all_are_best(
    (old @sizes).classes(),
    ranked,
    @sizes,
    @marked,
    @packed,
    repaired,
    @pages,
  )
  proof relocation.survivors_arrive(old @pages, @marked, @packed, repaired, @pages)
  proof relocation.no_link_dangles(old @pages, @marked, @packed, @pages)

  survivors = @sizes.total_cells(@pages)
  pages_returned = pages_before - @page_count()
  Report { survivors, freed: cells_before - survivors, moved, pages_returned }
}

// Returns how many pages the heap holds, of all cell sizes.
pub fn Heap.page_count(self) -> Size { @pages.page_count }

// Returns how many words there are on all the heap's pages, whether or not they're in use.
pub fn Heap.word_count(self) -> Size {
  claim result == @pages.total_length()

  @pages.word_count
}

// Returns how many cells are in use on each page for cells of this many words.
pub fn Heap.fullness(self, cell_size: CellWords) -> List<Size> {
  claim terminates
  claim never panics
  claim @is_fullness(result, Extent { kind: :words, size: cell_size })

  @fullness_for(Extent { kind: :words, size: cell_size })
}

// Does the same for cells of this many bytes, along with the others that take as many words.
pub fn Heap.byte_fullness(self, cell_size: CellBytes) -> List<Size> {
  claim terminates
  claim never panics
  claim @is_fullness(result, Extent { kind: :bytes, size: cell_size })

  @fullness_for(Extent { kind: :bytes, size: cell_size })
}

// This is all of `new` but the draw. It's apart so that it can claim to terminate, which `new`
// can't, since `Random` might never answer.
fn Heap.starting_at(epoch: Int, page_words: WordCount) -> Heap {
  proved require 0 <= epoch < first_epochs

  claim terminates

  Heap { page_words, pages: PageTable(), first_epoch: epoch, epoch }
}

inline fn Heap.allocate_cell(edit self, extent: Extent) -> Link fails AllocationError {
  claim terminates
  claim never panics
  claim if succeeds {
    @has_allocated(old @pages, result, extent)
  } else {
    (fails :out_of_pages) and @is_out_of_pages(extent) and identical(@pages, old @pages)
  }

  wanted = Shape(@page_words, extent)
  if not @sizes.has(wanted) { @sizes.add(wanted, proof_only(@pages)) }
  spec listed = @sizes
  address = @sizes.class(wanted).allocate(edit @pages, @page_words, extent)
  proof size_list.one_class_may_change(listed.of_words, @sizes.of_words, wanted, old @pages, @pages)
  proof size_list.one_class_may_change(listed.of_bytes, @sizes.of_bytes, wanted, old @pages, @pages)
  @link_to(address else fail :out_of_pages)
}

inline fn Heap.fullness_for(self, extent: Extent) -> List<Size> {
  claim terminates
  claim never panics
  claim @is_fullness(result, extent)

  wanted = Shape(@page_words, extent)
  if not @sizes.has(wanted) { return [] }
  listed = @sizes.class(wanted).ids

  // Large cells of all sizes share a class, but any other class has just this size.
  ids: [PageId] = if wanted.is_large() { @pages.with_room(listed, extent.room()) } else { listed }
  ids.map(id => @pages.page(id).fullness)
}

inline fn Heap.kind_of(self, link: Link) -> Kind {
  proved require @is_good(link)

  claim never panics
  claim result == @pages.kind(link.address.page())

  @pages.page(link.address.page()).shape.kind
}

fn Heap.link_to(self, address: Address) -> Link { Link { address, epoch: @epoch } }

// Returns the word to store, or refuses a bad link. Calling `check_value` first would be slower.
fn Heap.encode(self, value: Value) -> Word {
  claim @decode(result) == value

  match value {
    :nil => word.nil
    :number(number) => number
    :link(link) => {
      @check_link(self, link)
      link.address.word()
    }
  }
}

fn Heap.decode(self, stored: Word) -> Value {
  if word.target(stored) is some(address) { return :link(@link_to(address)) }
  if stored == word.nil { :nil } else { :number(stored) }
}
