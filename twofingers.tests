import ./test/support/cells { allocate_cell, renewed }
import ./tests/misuse { foreign, outside, panic_of, stale }

// Only this file can see a heap's fields, so tests/ reaches them through these.
pub fn listed_sizes(heap: Heap, kind: Kind) -> Size { heap.sizes.classes_of(kind).size }

// Each way to read or write one byte.
type ByteCall = get_byte | set_byte | get_bytes | set_bytes

fn touch_byte(edit heap: Heap, call: ByteCall, link: Link, position: Int) {
  match call {
    :get_byte => _ = heap.get_byte(link, position)
    :set_byte => heap.set_byte(link, position, 255)
    :get_bytes => _ = heap.get_bytes(link, position, 1)
    :set_bytes => heap.set_bytes(link, position, [255])
  }
}

test "a new cell is nil, and keeps what's stored in it" (number: Number) {
  var heap = Heap()
  cell = heap.allocate(3)
  neighbor = heap.allocate(3)
  heap.set(cell, 0, :link(neighbor))
  heap.set(cell, 2, :number(number))

  expect heap.get(cell, 0) == :link(neighbor)
  expect heap.get(cell, 1) == :nil
  expect heap.get(cell, 2) == :number(number)
  for field in 0..3 { expect heap.get(neighbor, field) == :nil }
}

test "a link into a cell's middle reaches the words on both sides" {
  var heap = Heap()
  cell = heap.allocate(5)
  middle = heap.link_to_field(cell, 3)
  heap.set(middle, -3, :number(10))
  heap.set(middle, 1, :number(14))

  expect middle.offset() == 3 and heap.cell_size(middle) == 5
  expect heap.get(cell, 0) == :number(10) and heap.get(cell, 4) == :number(14)
  expect heap.link_to_field(middle, -3) == cell
}

test "a page holds one size, and is filled before another is added" {
  var heap = Heap(page_words: 8)
  for size in [3, 2, 3, 8, 3, 2] { _ = heap.allocate(size) }
  expect heap.fullness(2) == [2] and heap.fullness(3) == [2, 1] and heap.fullness(8) == [1]
  expect heap.fullness(1).is_empty() and heap.fullness(9).is_empty()
  expect heap.page_count() == 4
}

test "the count of words is of whole pages, and falls as they're returned" {
  var heap = Heap(page_words: 8)
  expect heap.word_count() == 0

  cells = [3, 3, 3, 5].map(size => heap.allocate(size))
  expect heap.word_count() == 24

  _ = renewed(edit heap, cells[0])
  expect heap.word_count() == 8
}

test "a size out of range is refused" {
  var heap = Heap(page_words: 512)
  size = each(Int.min_value(), 0, (1 << 24) + 1, Int.max_value())
  expect heap.allocate(size) fails :bad_size(size)
  expect heap.page_count() == 0
}

test "a default page has 2,048 words" {
  var heap = Heap()
  expect heap.page_words == 2048
  _ = heap.allocate(1)
  expect heap.word_count() == 2048
}

test "a cell that doesn't fit on a page gets one of its own, just as long as it is" {
  var heap = Heap(page_words: 8)
  cells = [8, 9, 20, 9].map(size => heap.allocate(size))
  expect heap.page_count() == 4 and heap.word_count() == 46
  expect heap.fullness(8) == [1] and heap.fullness(9) == [1, 1] and heap.fullness(20) == [1]
  expect heap.fullness(10).is_empty()

  heap.set(cells[3], 8, :number(7))
  last = heap.link_to_field(cells[3], 8)
  var roots = [Value.link(last)]
  expect heap.collect(edit roots) == Report { survivors: 1, freed: 3, pages_returned: 3 }
  expect roots[0] is :link(kept)
    and kept.place() == last.place()
    and heap.get(kept, 0) == :number(7)
  expect heap.word_count() == 9 and heap.fullness(9) == [1] and heap.fullness(20).is_empty()
}

test "a busy spell leaves one page, of the default size or a named one" {
  is_default = each(true, false)
  var heap = if is_default { Heap() } else { Heap(page_words: 512) }, roots = List<Value>()
  for number in 0..100_000 {
    cell = heap.allocate(4)
    if number % 1000 == 0 { roots.push(:link(cell)) }
  }

  pages_returned = if is_default { 195 } else { 781 }
  report = heap.collect(edit roots)
  expect report == Report { survivors: 100, freed: 99_900, moved: 99, pages_returned }
  expect heap.page_count() == 1
}

test "the README's example keeps its array, its cells and its string" {
  var heap = Heap()
  array = heap.allocate(100_000)
  for number in 0..100_000 {
    cell = heap.allocate(4)
    heap.set(cell, 2, :number(number))
    if number % 1000 == 0 { heap.set(array, number, :link(heap.link_to_field(cell, 2))) }
  }

  string = heap.allocate_bytes(12)
  heap.set_bytes(string, 0, "hello, world")

  var roots = [Value.link(array), Value.link(heap.link_to_field(string, 7))]
  expect heap.collect(edit roots).pages_returned == 195 and heap.page_count() == 3

  [:link(kept), :link(tail)] = roots else panic("a link stays a link")
  expect heap.get(kept, 7000) is :link(middle)
    and middle.offset() == 2
    and heap.get(middle, 0) == :number(7000)
  expect heap.get_bytes(tail, 0, 5).utf8_lossy() == "world"
}

test "a field can't reach a neighboring cell" {
  field = each(Int.min_value(), -2, 3, Int.max_value())
  message = panic_of(() => {
    var heap = Heap()
    cells = List.filled_by(3, _ => heap.allocate(4))
    heap.set(heap.link_to_field(cells[1], 1), field, :nil)
  })

  expect message == outside
}

test "a new cell of bytes is zeros, and keeps what's stored in it" {
  var heap = Heap()
  cell = heap.allocate_bytes(5)
  expect heap.cell_kind(cell) == :bytes and heap.cell_kind(heap.allocate(1)) == :words
  expect heap.cell_size(cell) == 5 and heap.get_bytes(cell, 0, 5) == [0, 0, 0, 0, 0]

  heap.set_bytes(cell, 0, "hello")
  expect heap.get_bytes(cell, 1, 3) == "ell".bytes
  last = heap.link_to_field(cell, 4)
  expect last.offset() == 4 and heap.get_byte(last, -4) == 104

  heap.set_byte(last, -3, 'a')
  heap.set_bytes(cell, 2, copy heap.get_bytes(cell, 0, 3))
  expect heap.get_bytes(last, -4, 5) == "hahal".bytes and heap.cell_size(last) == 5
}

test "a byte outside a cell's exact length can't be read, written or linked to" {
  (size, call) = (each(0, 5, 7, 8), each(ByteCall.all.map(call => some(call)) + [none]))
  position = each(Int.min_value(), -1, size, Int.max_value())
  message = panic_of(() => {
    var heap = Heap()
    cells = List.filled_by(3, _ => heap.allocate_bytes(size))
    if call is some(touch) {
      touch_byte(edit heap, touch, cells[1], position)
    } else {
      _ = heap.link_to_field(cells[1], position)
    }
  })

  expect message == outside
}

test "a run has to lie within its cell, and an empty one may start just past it" {
  (offset, start, count) = (each(0, 4), each(-1, 0, 4, 5, 6), each(0, 1, 2, 5))
  is_write = each(false, true)
  message = panic_of(() => {
    var heap = Heap()
    link = heap.link_to_field(heap.allocate_bytes(5), offset)
    if is_write {
      heap.set_bytes(link, start - offset, List.filled(count, u8(1)))
    } else {
      expect heap.get_bytes(link, start - offset, count).size == count
    }
  })

  expect message == if start >= 0 and start + count <= 5 { none } else { some(outside) }
}

test "a run of a negative or a huge number of bytes is outside its cell" {
  (position, count) = (each(0, 3), each(Int.min_value(), -1, Int.max_value()))
  message = panic_of(() => {
    var heap = Heap()
    cell = heap.allocate_bytes(5)
    _ = heap.get_bytes(cell, position, count)
  })

  expect message == outside
}

// What's wrong with a link, apart from its kind.
type Fault = good | stale | foreign

// Returns a link to a new cell, which is from another heap or from before a collection if need be.
fn link_with(edit heap: Heap, fault: Fault, kind: Kind) -> Link {
  var other = Heap()
  edit owner = if fault == :foreign { other } else { heap }
  link = allocate_cell(edit owner, kind, 5)
  if fault == :stale { _ = renewed(edit heap, link) }
  link
}

fn message_for(fault: Fault, if_good: Str) -> Str {
  match fault {
    :good => if_good
    :stale => stale
    :foreign => foreign
  }
}

test "a word of a byte cell is refused for its link, then its kind, and not for its position" {
  (fault, field, is_write) = (each(Fault.all), each(0, 9), each(false, true))
  message = panic_of(() => {
    var heap = Heap()
    link = link_with(edit heap, fault, :bytes)
    if is_write { heap.set(link, field, :nil) } else { _ = heap.get(link, field) }
  })

  expect message == message_for(fault, "the cell holds bytes")
}

test "so is a byte of a word cell" {
  (fault, position, call) = (each(Fault.all), each(0, 99), each(ByteCall.all))
  message = panic_of(() => {
    var heap = Heap()
    link = link_with(edit heap, fault, :words)
    touch_byte(edit heap, call, link, position)
  })

  expect message == message_for(fault, "the cell holds words")
}

test "a bad link to be stored is reported before the wrong kind, but after a word's position" {
  (fault, kind) = (each(Fault.all), each(Kind.all))
  message = panic_of(() => {
    var heap = Heap()
    link = link_with(edit heap, fault, :bytes)
    holder = link_with(edit heap, :good, kind)
    heap.set(holder, 9, :link(link))
  })

  expect message
    == if kind == :words { outside } else { message_for(fault, "the cell holds bytes") }
}

// Where a copy's source is.
type Origin = same_heap | other_heap

// Returns what a copy between two cells of 5 panics with. The links point `offset` into them.
fn panic_of_copy(origin: Origin, kind: Kind, offset: Int, from: Int, to: Int, count: Int) -> Text? {
  panic_of(() => {
    var heap = Heap(), other = Heap(64)
    cells = List.filled_by(4, _ => allocate_cell(edit heap, kind, 5))
    others = List.filled_by(3, _ => allocate_cell(edit other, kind, 5))
    target = heap.link_to_field(cells[2], offset)
    if origin == :same_heap {
      heap.copy_run(heap.link_to_field(cells[1], offset), from, target, to, count)
    } else {
      heap.copy_run_from(other, other.link_to_field(others[1], offset), from, target, to, count)
    }
  })
}

test "both runs of a copy have to lie within their cells, and empty ones may start just past" {
  (origin, kind, offset) = (each(Origin.all), each(Kind.all), each(0, 4))
  (count, from, to, is_inside) = each(
    (0, 5, 5, true),
    (5, 0, 0, true),
    (0, 6, 0, false),
    (0, 0, 6, false),
    (0, -1, 0, false),
    (0, 0, -1, false),
    (2, 4, 0, false),
    (2, 0, 4, false),
    (1, -1, 0, false),
    (1, 0, -1, false),
    (-1, 0, 0, false),
    (Int.min_value(), 1, 1, false),
    (Int.max_value(), 1, 1, false),
  )

  message = panic_of_copy(origin, kind, offset, from - offset, to - offset, count)
  expect message == if is_inside { none } else { some(outside) }
}

test "a copy's position can't wrap around" {
  (kind, far, count) = (each(Kind.all), each(Int.min_value(), Int.max_value()), each(0, 1))
  (from, to) = each((far, 0), (0, far))
  expect panic_of_copy(each(Origin.all), kind, 4, from, to, count) == outside
}

test "a copy between kinds is refused for its source's kind, and not for its positions" {
  (kind, position, count) = (each(Kind.all), each(0, 99), each(0, 1))
  message = panic_of(() => {
    var heap = Heap()
    (bytes, words) = (heap.allocate_bytes(5), heap.allocate(5))
    (source, target) = if kind == :bytes { (bytes, words) } else { (words, bytes) }
    heap.copy_run(source, position, target, position, count)
  })

  expect message == "the cell holds {kind.name}"
}

test "it's refused as stale if just one of the two was a root" {
  (source, root) = (each(0, 1), each(0, 1))
  message = panic_of(() => {
    var heap = Heap()
    var cells = [heap.allocate_bytes(5), heap.allocate(5)]
    cells[root] = renewed(edit heap, cells[root])
    heap.copy_run(cells[source], 0, cells[1 - source], 0, 1)
  })

  expect message == stale
}

test "a copy reports its source's link, then its target's, and then the kind" {
  (source_fault, target_fault) = (each(Fault.all), each(Fault.all))
  message = panic_of(() => {
    var heap = Heap()
    var source = link_with(edit heap, source_fault, :bytes)
    target = link_with(edit heap, target_fault, :words)

    // Making the target stale took a collection, which a good source has to come after.
    if source_fault == :good { source = heap.allocate_bytes(5) }
    heap.copy_run(source, 99, target, 99, 1)
  })

  expect message == message_for(source_fault, message_for(target_fault, "the cell holds bytes"))
}

test "so does a copy between heaps, and each heap judges its own link" {
  (source_fault, target_fault, kind) = (each(Fault.all), each(Fault.all), each(Kind.all))
  message = panic_of(() => {
    var heap = Heap(), other = Heap(8)
    source = link_with(edit other, source_fault, kind)
    target = link_with(edit heap, target_fault, if kind == :words { :bytes } else { :words })
    heap.copy_run_from(other, source, 99, target, 99, 1)
  })

  wrong_kind = "the cell holds {kind.name}"
  expect message == message_for(source_fault, message_for(target_fault, wrong_kind))
}

test "a copy between heaps refuses a link from the wrong one of the two" {
  (source, target) = each((0, 0), (1, 1), (0, 1))
  message = panic_of(() => {
    var heap = Heap(), other = Heap()
    cells = [heap.allocate(1), other.allocate(1)]
    heap.copy_run_from(other, cells[source], 0, cells[target], 0, 1)
  })

  expect message == foreign
}

// The two heaps are laid out alike, so the link's bits would lead to a live cell in the target's.
test "a run can't go to another heap if it holds a link, which is reported after the positions" {
  (from, count, to) = (each(0..=3), each(0..=2), each(0, 9))
  message = panic_of(() => {
    var heap = Heap(), other = Heap()
    _ = (heap.allocate(5), other.allocate(5))
    (target, source) = (heap.allocate(5), other.allocate(5))
    other.set(source, 2, :link(source))
    heap.copy_run_from(other, other.link_to_field(source, 4), from - 4, target, to, count)
  })

  holds_link = from <= 2 < from + count
  expect message == if to == 9 { some(outside) } else if holds_link { some(foreign) } else { none }
}

// Copies the first `count` words of a cell of 7 and a link over another heap's 1 and 2.
fn copy_of_message(count: Int) -> List<Value> {
  var heap = Heap(), other = Heap()
  (target, source, string) = (heap.allocate(2), other.allocate(2), other.allocate_bytes(5))
  for field in 0..2 { heap.set(target, field, :number(field + 1)) }
  other.set(source, 0, :number(7))
  other.set(source, 1, :link(string))
  heap.copy_run_from(other, source, 0, target, 0, count)
  [heap.get(target, 0), heap.get(target, 1)]
}

test "a number goes to another heap, but not along with the link beside it" {
  expect panic_of(() => { _ = copy_of_message(2) }) == foreign
  expect copy_of_message(1) == [:number(7), :number(2)]
}

test "bytes go to another heap even if they're just a link's bits" {
  var heap = Heap(), other = Heap()
  (target, source) = (heap.allocate_bytes(8), other.allocate_bytes(8))
  bytes = u64(source.address.word()).le_bytes()
  other.set_bytes(source, 0, bytes)
  heap.copy_run_from(other, source, 0, target, 0, 8)
  expect heap.get_bytes(target, 0, 8) == bytes
}

test "byte cells share pages just if they take equally many words" {
  var heap = Heap()
  var roots = [0, 7, 8, 15, 16].map(size => Value.link(heap.allocate_bytes(size)))
  roots.push(:link(heap.allocate(2)))
  expect heap.page_count() == 4 and heap.word_count() == 8192
  expect [0, 7, 8, 15, 16].map(size => heap.byte_fullness(size)) == [[2], [2], [2], [2], [1]]
  expect heap.fullness(2) == [1]
    and heap.fullness(1).is_empty()
    and heap.byte_fullness(24).is_empty()

  expect heap.collect(edit roots) == Report { survivors: 6 }
  for at, size in [0, 7, 8, 15, 16, 2] {
    expect roots[at] is :link(cell) and heap.cell_size(cell) == size and cell.offset() == 0
  }
}

// Returns the report for a cell of 8 bytes that's the only root, beside a dead cell of 2 words.
fn collect_beside_bytes(bits_for: fn(Link) -> u64) -> Report {
  var heap = Heap()
  bytes = bits_for(heap.allocate(2)).le_bytes()
  cell = heap.allocate_bytes(8)
  heap.set_bytes(cell, 0, bytes)

  var roots = [Value.link(cell)]
  report = heap.collect(edit roots)
  expect roots[0] is :link(kept) and heap.get_bytes(kept, 0, 8) == bytes
  report
}

test "no bytes are taken for a link, even if they're just its bits" (bits: u64) {
  expected = Report { survivors: 1, freed: 1, pages_returned: 1 }
  expect collect_beside_bytes(dead => u64(dead.address.word())) == expected
  expect collect_beside_bytes(_ => bits) == expected
}

test "a number of bytes out of range is refused" {
  var heap = Heap()
  size = each(Int.min_value(), -1, 1 << 27, Int.max_value())
  expect heap.allocate_bytes(size) fails :bad_size(size)
  expect heap.page_count() == 0 and heap.word_count() == 0
}

test "with no roots, every page is returned, even under a cycle" {
  var heap = Heap(), roots = List<Value>()
  expect heap.collect(edit roots) == Report {}

  (a, b) = (heap.allocate(1), heap.allocate(2))
  heap.set(a, 0, :link(b))
  heap.set(b, 1, :link(a))
  expect heap.collect(edit roots) == Report { freed: 2, pages_returned: 2 }
  expect heap.page_count() == 0
}

test "a string outlives the sizes of words that come and go beside it" {
  var heap = Heap(page_words: 8)
  hello = heap.allocate_bytes(5)
  heap.set_bytes(hello, 0, "hello")
  _ = heap.allocate_bytes(63)
  cells = List.filled_by(8, at => heap.allocate(at + 1))
  expect heap.page_count() == 10

  heap.set(cells[2], 0, :link(heap.link_to_field(hello, 4)))
  var roots = [Value.link(cells[2])]
  expect heap.collect(edit roots) == Report { survivors: 2, freed: 8, pages_returned: 8 }

  _ = (heap.allocate(8), heap.allocate_bytes(63))
  expect heap.page_count() == 4
  expect roots[0] is :link(kept)
    and heap.get(kept, 0) is :link(last)
    and last.offset() == 4
    and heap.get_bytes(last, -4, 5) == "hello".bytes
}

test "a heap whose count has run out refuses to collect, and reports a bad root first" {
  fault = each(Fault.good, Fault.foreign)
  message = panic_of(() => {
    var heap = Heap()
    heap.epoch = Int.max_value()
    link = link_with(edit heap, fault, :words)
    _ = renewed(edit heap, link)
  })

  expect message == message_for(fault, "the heap has had all the collections that it can count")
}
