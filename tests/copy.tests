// Copies of runs that succeed. Those that panic are in refusals.tests.

import clock { FakeRandom }
import random
import twofingers { Heap, Kind, Link, Report, Value }
import ./model { Content, Spot, World }

fn cell_of_words(edit heap: Heap, values: [Value]) -> Link {
  cell = heap.allocate(values.size)
  for field, value in values { heap.set(cell, field, value) }
  cell
}

fn cell_of_bytes(edit heap: Heap, bytes: [u8]) -> Link {
  cell = heap.allocate_bytes(bytes.size)
  heap.set_bytes(cell, 0, bytes)
  cell
}

fn words_of(heap: Heap, cell: Link) -> List<Value> {
  List.filled_by(heap.cell_size(cell), field => heap.get(cell, field))
}

fn bytes_of(heap: Heap, cell: Link) -> [u8] { heap.get_bytes(cell, 0, heap.cell_size(cell)) }

test "an array grows by a copy, whose link keeps its cell alive" {
  var heap = Heap()
  pair = heap.allocate(2)
  values: List<Value> = [:number(7), :nil, :link(heap.link_to_field(pair, 1)), :number(-1)]
  (array, grown) = (cell_of_words(edit heap, values), heap.allocate(8))
  heap.copy_run(array, 0, grown, 0, 4)
  expect words_of(heap, grown) == values + [:nil, :nil, :nil, :nil]

  var roots = [Value.link(grown)]
  expect heap.collect(edit roots) == Report { survivors: 2, freed: 1, pages_returned: 1 }
  expect roots[0] is :link(kept) and heap.get(kept, 2) is :link(link) and link.offset() == 1
}

test "strings are joined by copies, and cut through a link into the middle" {
  var heap = Heap()
  (hello, world) = (cell_of_bytes(edit heap, "hello, "), cell_of_bytes(edit heap, "world"))
  joined = heap.allocate_bytes(12)
  heap.copy_run(hello, 0, joined, 0, 7)
  heap.copy_run(world, 0, joined, 7, 5)
  expect bytes_of(heap, joined) == "hello, world".bytes and heap.cell_size(joined) == 12

  head = heap.allocate_bytes(5)
  heap.copy_run(heap.link_to_field(joined, 7), -7, head, 0, 5)
  expect bytes_of(heap, head) == "hello".bytes
}

test "runs of bytes may overlap in either direction" {
  (from, to, expected) = each((0, 2, "ababcd"), (2, 0, "cdefef"))
  var heap = Heap()
  cell = cell_of_bytes(edit heap, "abcdef")
  heap.copy_run(cell, from, cell, to, 4)
  expect bytes_of(heap, cell) == expected.bytes
}

test "runs of words may overlap in either direction" {
  (from, to, expected) = each((0, 2, [1, 2, 1, 2, 3, 4]), (2, 0, [3, 4, 5, 6, 5, 6]))
  var heap = Heap()
  cell = cell_of_words(edit heap, [1, 2, 3, 4, 5, 6].map(number => Value.number(number)))
  heap.copy_run(cell, from, cell, to, 4)
  expect words_of(heap, cell) == expected.map(number => Value.number(number))
}

test "an empty run can be copied between empty cells" {
  var heap = Heap()
  (source, target) = (heap.allocate_bytes(0), heap.allocate_bytes(0))
  heap.copy_run(source, 0, target, 0, 0)
  expect heap.cell_size(source) == 0 and heap.cell_size(target) == 0
}

test "what's copied to a heap of other pages outlives its source" {
  var first = Heap(), second = Heap(page_words: 8), roots = List<Value>()
  bytes = List.filled_by(100, at => u8(at))
  values: List<Value> = [:number(1), :nil, :number((1 << 62) - 1)]
  (string, array) = (cell_of_bytes(edit first, bytes), cell_of_words(edit first, values))
  (string_copy, array_copy) = (second.allocate_bytes(100), second.allocate(3))
  second.copy_run_from(first, string, 0, string_copy, 0, 100)
  second.copy_run_from(first, array, 0, array_copy, 0, 3)
  expect bytes_of(second, string_copy) == bytes and words_of(second, array_copy) == values

  expect first.collect(edit roots) == Report { freed: 2, pages_returned: 2 }
  expect bytes_of(second, string_copy) == bytes and words_of(second, array_copy) == values
}

// Adds a cell whose words or bytes differ from each other, and from those of the cells near it.
fn add_numbered_cell(edit world: World, size: Size, kind: Kind) -> Int {
  id = world.allocate(size, kind)
  if kind == :words {
    for field in 0..size { world.set(id, field, :number(100 * id + field)) }
  } else {
    world.set_bytes(id, 0, List.filled_by(size, at => u8((20 * id + at) % 256)))
  }

  id
}

test "every copy within a cell, on its page and to another page matches the model" {
  (kind, target_id, count) = (each(Kind.all), each(0..4), each(0..=7))
  (from, to) = (each(0..=7 - count), each(0..=7 - count))

  // Three cells fit on a page.
  var world = World(if kind == :words { 21 } else { 3 })
  for _ in 0..5 { _ = add_numbered_cell(edit world, 7, kind) }
  source = Spot { id: 1, start: from, link_offset: 6 }
  world.copy_run(source, Spot { id: target_id, start: to, link_offset: 3 }, count)
  world.expect_same_contents()
}

fn any_spot(world: World, id: Int, count: Int, edit rng: random.Rng) -> Spot {
  start = rng.below(world.cell_size(id) - count + 1)
  Spot { id, start, link_offset: world.any_offset(id, edit rng) }
}

// Adds cells of both kinds, and some links from the word cells.
fn add_cells(edit world: World, edit rng: random.Rng) {
  for _ in 0..8 {
    _ = add_numbered_cell(edit world, rng.below(48), :bytes)
    id = add_numbered_cell(edit world, 1 + rng.below(7), :words)
    world.set(id, world.any_offset(id, edit rng), world.any_link(edit rng))
  }
}

test "random copies in and between two heaps match the model, over several collections" (seed: u32)
    with Random = FakeRandom.new() {
  var rng = random.new(seed), worlds = List.filled_by(2, _ => World([1, 4, 12, 64][rng.below(4)]))
  for _ in 0..3 {
    for edit world in worlds { add_cells(edit world, edit rng) }
    for _ in 0..60 {
      (from, to) = (rng.below(2), rng.below(2))
      (source_id, target_id) = (worlds[from].any_id(edit rng), worlds[to].any_id(edit rng))
      if worlds[from].kind_of(source_id) != worlds[to].kind_of(target_id) { continue }

      count = rng.below(min(worlds[from].cell_size(source_id), worlds[to].cell_size(target_id)) + 1)
      source = any_spot(worlds[from], source_id, count, edit rng)
      target = any_spot(worlds[to], target_id, count, edit rng)
      if from == to {
        worlds[to].copy_run(source, target, count)
      } else if not worlds[from].run_at(source, count).any(content => content is :link(_, _)) {
        worlds.edit_two(from, to, (edit origin, edit world) => {
          world.copy_run_from(origin, source, target, count)
        })
      }
    }

    for edit world in worlds {
      world.expect_same_contents()
      world.collect(List.filled_by(8, _ => world.any_link(edit rng)))
    }
  }
}
