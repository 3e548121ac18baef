// The checks of a caller's arguments. A call makes those that it needs in this order, before it
// changes anything:
//
//     1. check_link  Each link that it follows is good, and not stale or another heap's.
//     2. check_kind  The cell holds the kind that the call is for.
//     3. check_run   The words or bytes that it names are inside the cell. For one word of a word
//                    cell, that's check_word.
//
// A link that's to be stored comes last, whether it's given to `set` or is in a run from another
// heap. The one exception is `set` on a byte cell, which reports a bad value before the kind.
//
// `owner` is the heap that a link should belong to. That's `self`, except for the source of a copy
// from another heap. Even then `self` refuses, since it's the one that the call could have changed.

part of twofingers

// Every link from a caller comes through here, so none that dangles gets into a cell.
fn Heap.check_link(self, owner: Heap, link: Link) {
  claim before Heap.refuse(_, misuse) {
    misuse == if owner.is_stale(link) { :stale_link } else { :foreign_link }
  }

  if link.epoch != owner.epoch or not owner.pages.has(link.address) {
    @refuse_link(owner, link.epoch)
  }
}

inline fn Heap.check_kind(self, owner: Heap, link: Link, wanted: Kind) {
  proved require owner.is_good(link)

  if owner.kind_of(link) != wanted {
    @refuse(if wanted == :words { :holds_bytes } else { :holds_words })
  }
}

// Returns how far into its cell the run begins. One word or byte is a run of one.
inline fn Heap.check_run(self, owner: Heap, link: Link, position: Int, count: Int) -> Size {
  size = owner.pages.page(link.address.page()).cell_size(link.address.cell())
  @check_within(size, link, position, count)
}

// Does the same for one word. A word cell's size is its room, so this leaves out the code for a
// byte cell's size, which would use up what the compiler is willing to inline into a caller.
inline fn Heap.check_word(self, link: Link, field: Int) -> Size {
  proved require @is_good(link) and @pages.kind(link.address.page()) == :words

  @check_within(@pages.page(link.address.page()).room, link, field, 1)
}

inline fn Heap.check_within(self, size: Size, link: Link, position: Int, count: Int) -> Size {
  offset = link.offset().checked_add(position) else @refuse(:bad_field)

  // Written this way, a run of one takes a single comparison.
  if count < 0 or not 0 <= offset < size + 1 - count { @refuse(:bad_field) }
  offset
}

inline fn Heap.check_value(self, value: Value) {
  if value is :link(link) { @check_link(self, link) }
}

// Checks the link, and then the kind, of the cell that `value` is to be stored in. With these lines
// in `set` itself, the compiler leaves `check_link` as a call in a recursive caller, which then has
// to find the cell again. test/building.sh measures that.
fn Heap.check_holder(self, link: Link, value: Value) {
  @check_link(self, link)
  if @kind_of(link) != :words {
    @check_value(value)  // A bad link is reported before the wrong kind, even this one.
    @refuse(:holds_bytes)
  }
}

// Makes each check of the source, which is in `origin`, and then of the target. Returns how far
// into their cells the runs begin.
inline fn Heap.check_copy(
  self,
  origin: Heap,
  source: Link,
  from: Int,
  target: Link,
  to: Int,
  count: Int,
) -> (Size, Size) {
  @check_link(origin, source)
  @check_link(self, target)
  @check_kind(origin, source, @kind_of(target))
  (@check_run(origin, source, from, count), @check_run(self, target, to, count))
}

fn Heap.check_roots(self, roots: [Value]) {
  claim every root in roots { @accepts(root) }

  for root in roots { @check_value(root) }
}

type Misuse = stale_link | foreign_link | holds_bytes | holds_words | bad_field

// The claims allow no other panic, and allow this one only for a caller's mistake. It takes the
// heap so that they can say that it's unchanged.
fn Heap.refuse(self, misuse: Misuse) -> never {
  match misuse {
    :stale_link => panic("stale link: it wasn't a root of the last collection")
    :foreign_link => panic("the link is from another heap")
    :holds_bytes => panic("the cell holds bytes")
    :holds_words => panic("the cell holds words")
    :bad_field => panic("the field is outside its cell")
  }
}

// This is a function of its own so that choosing the message takes no registers from a good call.
fn Heap.refuse_link(self, owner: Heap, epoch: Int) -> never {
  @refuse(if owner.first_epoch <= epoch < owner.epoch { :stale_link } else { :foreign_link })
}

// Starting over would revive stale links.
fn Heap.out_of_epochs(self) -> never {
  panic("the heap has had all the collections that it can count")
}
