// What each call refuses, with which message, and in what order.

import twofingers { Heap, Kind, Link, Value, use_up_epochs }
import ../test/support/cells { allocate_cell, renewed }
import ./misuse { foreign, outside, panic_of, stale }

// What's wrong with a link, apart from its kind.
type Fault = good | stale | foreign

// Returns a link to a new cell, which is from another heap or from before a collection if need be.
fn link_with(edit heap: Heap, fault: Fault, kind: Kind) -> Link {
  var other = Heap()
  edit owner = if fault == :foreign { other } else { heap }
  link = allocate_cell(edit owner, kind, 5)
  if fault == :stale { _ = renewed(edit heap, link) }
  link
}

fn message_for(fault: Fault, if_good: Str) -> Str {
  match fault {
    :good => if_good
    :stale => stale
    :foreign => foreign
  }
}

// Each way to read or write one byte.
type ByteCall = get_byte | set_byte | get_bytes | set_bytes

fn touch_byte(edit heap: Heap, call: ByteCall, link: Link, position: Int) {
  match call {
    :get_byte => _ = heap.get_byte(link, position)
    :set_byte => heap.set_byte(link, position, 255)
    :get_bytes => _ = heap.get_bytes(link, position, 1)
    :set_bytes => heap.set_bytes(link, position, [255])
  }
}

// Where a copy's source is.
type Origin = same_heap | other_heap

// Returns what a copy between two cells of 5 panics with. The links point `offset` into them.
fn panic_of_copy(origin: Origin, kind: Kind, offset: Int, from: Int, to: Int, count: Int) -> Text? {
  panic_of(() => {
    var heap = Heap(), other = Heap(64)
    cells = List.filled_by(4, _ => allocate_cell(edit heap, kind, 5))
    others = List.filled_by(3, _ => allocate_cell(edit other, kind, 5))
    target = heap.link_to_field(cells[2], offset)
    if origin == :same_heap {
      heap.copy_run(heap.link_to_field(cells[1], offset), from, target, to, count)
    } else {
      heap.copy_run_from(other, other.link_to_field(others[1], offset), from, target, to, count)
    }
  })
}

// Copies the first `count` words of a cell of 7 and a link over another heap's 1 and 2.
fn copy_of_message(count: Int) -> List<Value> {
  var heap = Heap(), other = Heap()
  (target, source, string) = (heap.allocate(2), other.allocate(2), other.allocate_bytes(5))
  for field in 0..2 { heap.set(target, field, :number(field + 1)) }
  other.set(source, 0, :number(7))
  other.set(source, 1, :link(string))
  heap.copy_run_from(other, source, 0, target, 0, count)
  [heap.get(target, 0), heap.get(target, 1)]
}

test "allocating a number of words that's out of range fails" {
  var heap = Heap(page_words: 512)
  size = each(Int.min_value(), 0, (1 << 24) + 1, Int.max_value())
  expect heap.allocate(size) fails :bad_size(size)
  expect heap.page_count() == 0
}

test "allocating a number of bytes that's out of range fails" {
  var heap = Heap()
  size = each(Int.min_value(), -1, 1 << 27, Int.max_value())
  expect heap.allocate_bytes(size) fails :bad_size(size)
  expect heap.page_count() == 0 and heap.word_count() == 0
}

test "the error for a bad size gives the ranges of both kinds" {
  var heap = Heap(), text = ""
  _ = heap.allocate(0) catch error { text = "{error}" }
  expect text == "a cell's size has to be from 1 to 2^24 words or 0 to 2^27 - 1 bytes, and not 0"
}

test "a field can't reach a neighboring cell" {
  field = each(Int.min_value(), -2, 3, Int.max_value())
  message = panic_of(() => {
    var heap = Heap()
    cells = List.filled_by(3, _ => heap.allocate(4))
    heap.set(heap.link_to_field(cells[1], 1), field, :nil)
  })

  expect message == outside
}

test "a link to a cell's last word can't read or write beyond either end" {
  (field, is_write) = (each(Int.min_value(), -2, 1, Int.max_value()), each(false, true))
  message = panic_of(() => {
    var heap = Heap()
    last = heap.link_to_field(heap.allocate(2), 1)
    if is_write { heap.set(last, field, :number(7)) } else { _ = heap.get(last, field) }
  })

  expect message == outside
}

test "a byte outside a cell's exact length can't be read, written or linked to" {
  (size, call) = (each(0, 5, 7, 8), each(ByteCall.all.map(call => some(call)) + [none]))
  position = each(Int.min_value(), -1, size, Int.max_value())
  message = panic_of(() => {
    var heap = Heap()
    cells = List.filled_by(3, _ => heap.allocate_bytes(size))
    if call is some(touch) {
      touch_byte(edit heap, touch, cells[1], position)
    } else {
      _ = heap.link_to_field(cells[1], position)
    }
  })

  expect message == outside
}

test "a run has to lie within its cell, and an empty one may start just past it" {
  (offset, start, count) = (each(0, 4), each(-1, 0, 4, 5, 6), each(0, 1, 2, 5))
  is_write = each(false, true)
  message = panic_of(() => {
    var heap = Heap()
    link = heap.link_to_field(heap.allocate_bytes(5), offset)
    if is_write {
      heap.set_bytes(link, start - offset, List.filled(count, u8(1)))
    } else {
      expect heap.get_bytes(link, start - offset, count).size == count
    }
  })

  expect message == if start >= 0 and start + count <= 5 { none } else { some(outside) }
}

test "a run of a negative or a huge number of bytes is outside its cell" {
  (position, count) = (each(0, 3), each(Int.min_value(), -1, Int.max_value()))
  message = panic_of(() => {
    var heap = Heap()
    cell = heap.allocate_bytes(5)
    _ = heap.get_bytes(cell, position, count)
  })

  expect message == outside
}

test "a word of a byte cell is refused for its link, then its kind, and not for its position" {
  (fault, field, is_write) = (each(Fault.all), each(0, 9), each(false, true))
  message = panic_of(() => {
    var heap = Heap()
    link = link_with(edit heap, fault, :bytes)
    if is_write { heap.set(link, field, :nil) } else { _ = heap.get(link, field) }
  })

  expect message == message_for(fault, "the cell holds bytes")
}

test "a byte of a word cell is refused for its link, then its kind, and not for its position" {
  (fault, position, call) = (each(Fault.all), each(0, 99), each(ByteCall.all))
  message = panic_of(() => {
    var heap = Heap()
    link = link_with(edit heap, fault, :words)
    touch_byte(edit heap, call, link, position)
  })

  expect message == message_for(fault, "the cell holds words")
}

test "a bad link to be stored is reported before the wrong kind, but after a word's position" {
  (fault, kind) = (each(Fault.all), each(Kind.all))
  message = panic_of(() => {
    var heap = Heap()
    link = link_with(edit heap, fault, :bytes)
    holder = link_with(edit heap, :good, kind)
    heap.set(holder, 9, :link(link))
  })

  expect message
    == if kind == :words { outside } else { message_for(fault, "the cell holds bytes") }
}

test "another heap's link is refused in a cell's last word, and for its position just past that" {
  (field, expected) = each((1, foreign), (2, outside))
  message = panic_of(() => {
    var heap = Heap()
    cell = heap.allocate(2)
    heap.set(cell, field, :link(link_with(edit heap, :foreign, :words)))
  })

  expect message == expected
}

test "a byte cell refuses a number for the cell's kind, and a stale link for being stale" {
  is_link = each(false, true)
  message = panic_of(() => {
    var heap = Heap()
    link = link_with(edit heap, :stale, :words)
    cell = heap.allocate_bytes(8)
    heap.set(cell, 0, if is_link { :link(link) } else { :number(7) })
  })

  expect message == if is_link { stale } else { "the cell holds bytes" }
}

test "both runs of a copy have to lie within their cells, and empty ones may start just past" {
  (origin, kind, offset) = (each(Origin.all), each(Kind.all), each(0, 4))
  (count, from, to, is_inside) = each(
    (0, 5, 5, true),
    (5, 0, 0, true),
    (0, 6, 0, false),
    (0, 0, 6, false),
    (0, -1, 0, false),
    (0, 0, -1, false),
    (2, 4, 0, false),
    (2, 0, 4, false),
    (1, -1, 0, false),
    (1, 0, -1, false),
    (-1, 0, 0, false),
    (Int.min_value(), 1, 1, false),
    (Int.max_value(), 1, 1, false),
  )

  message = panic_of_copy(origin, kind, offset, from - offset, to - offset, count)
  expect message == if is_inside { none } else { some(outside) }
}

test "a copy's position can't wrap around" {
  (kind, far, count) = (each(Kind.all), each(Int.min_value(), Int.max_value()), each(0, 1))
  (from, to) = each((far, 0), (0, far))
  expect panic_of_copy(each(Origin.all), kind, 4, from, to, count) == outside
}

test "a copy between kinds is refused for its source's kind, and not for its positions" {
  (kind, position, count) = (each(Kind.all), each(0, 99), each(0, 1))
  message = panic_of(() => {
    var heap = Heap()
    (bytes, words) = (heap.allocate_bytes(5), heap.allocate(5))
    (source, target) = if kind == :bytes { (bytes, words) } else { (words, bytes) }
    heap.copy_run(source, position, target, position, count)
  })

  expect message == "the cell holds {kind.name}"
}

test "a copy between kinds is refused as stale if just one of its cells was a root" {
  (source, root) = (each(0, 1), each(0, 1))
  message = panic_of(() => {
    var heap = Heap()
    var cells = [heap.allocate_bytes(5), heap.allocate(5)]
    cells[root] = renewed(edit heap, cells[root])
    heap.copy_run(cells[source], 0, cells[1 - source], 0, 1)
  })

  expect message == stale
}

test "a copy reports its source's link, then its target's, and then the kind" {
  (source_fault, target_fault) = (each(Fault.all), each(Fault.all))
  message = panic_of(() => {
    var heap = Heap()
    var source = link_with(edit heap, source_fault, :bytes)
    target = link_with(edit heap, target_fault, :words)

    // Making the target stale took a collection, which a good source has to come after.
    if source_fault == :good { source = heap.allocate_bytes(5) }
    heap.copy_run(source, 99, target, 99, 1)
  })

  expect message == message_for(source_fault, message_for(target_fault, "the cell holds bytes"))
}

test "a copy between heaps reports its source's link, then its target's, and then the kind" {
  (source_fault, target_fault, kind) = (each(Fault.all), each(Fault.all), each(Kind.all))
  message = panic_of(() => {
    var heap = Heap(), other = Heap(8)
    source = link_with(edit other, source_fault, kind)
    target = link_with(edit heap, target_fault, if kind == :words { :bytes } else { :words })
    heap.copy_run_from(other, source, 99, target, 99, 1)
  })

  wrong_kind = "the cell holds {kind.name}"
  expect message == message_for(source_fault, message_for(target_fault, wrong_kind))
}

test "a copy between heaps refuses a link from the wrong one of the two" {
  (source, target) = each((0, 0), (1, 1), (0, 1))
  message = panic_of(() => {
    var heap = Heap(), other = Heap()
    cells = [heap.allocate(1), other.allocate(1)]
    heap.copy_run_from(other, cells[source], 0, cells[target], 0, 1)
  })

  expect message == foreign
}

// The two heaps are laid out alike, so the link's bits would lead to a live cell in the target's.
test "a run can't go to another heap if it holds a link, which is reported after the positions" {
  (from, count, to) = (each(0..=3), each(0..=2), each(0, 9))
  message = panic_of(() => {
    var heap = Heap(), other = Heap()
    _ = (heap.allocate(5), other.allocate(5))
    (target, source) = (heap.allocate(5), other.allocate(5))
    other.set(source, 2, :link(source))
    heap.copy_run_from(other, other.link_to_field(source, 4), from - 4, target, to, count)
  })

  holds_link = from <= 2 < from + count
  expect message == if to == 9 { some(outside) } else if holds_link { some(foreign) } else { none }
}

test "a number goes to another heap, but not along with the link beside it" {
  expect panic_of(() => { _ = copy_of_message(2) }) == foreign
  expect copy_of_message(1) == [:number(7), :number(2)]
}

test "a collection reports the first of its bad roots" {
  is_stale_first = each(true, false)
  message = panic_of(() => {
    var heap = Heap()
    links = [Fault.stale, :foreign, :good].map(fault => link_with(edit heap, fault, :words))
    var roots = [links[2], links[0], links[1]].map(link => Value.link(link))
    if not is_stale_first { roots.swap(1, 2) }
    heap.collect(edit roots)
  })

  expect message == if is_stale_first { stale } else { foreign }
}

test "a heap whose count has run out refuses to collect, and reports a bad root first" {
  fault = each(Fault.good, Fault.foreign)
  message = panic_of(() => {
    var heap = Heap()
    use_up_epochs(edit heap)
    link = link_with(edit heap, fault, :words)
    _ = renewed(edit heap, link)
  })

  expect message == message_for(fault, "the heap has had all the collections that it can count")
}
