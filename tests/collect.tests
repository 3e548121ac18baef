// `World.collect` checks each collection here against the model.

import random
import twofingers { Report, WordCount }
import ./model { Content, World }

test "random graphs keep every rule, over several busy spells" (seed: u32) {
  var rng = random.new(seed), world = World([7, 12, 16, 70][rng.below(4)])
  for _ in 0..4 {
    for _ in 0..=rng.below(80) {
      id = world.allocate([1, 1, 2, 2, 3, 3, 3, 7, 13, 17][rng.below(10)])
      world.set(id, 0, :number(id))
    }

    ids = world.ids()
    for _ in 0..rng.below(2 * ids.size) {
      id = ids[rng.below(ids.size)]
      content = if rng.below(8) == 0 { Content.nil } else { world.any_link(edit rng) }
      world.set(id, rng.below(world.cell_size(id)), content)
    }

    world.expect_same_contents()
    var roots: List<Content> = [:nil, :number(-1)]
    for _ in 0..rng.below(16) { roots.push(world.any_link(edit rng)) }
    world.collect(roots)
  }
}

// Writes a run of drawn bytes, which is often the whole cell.
fn scribble(edit world: World, id: Int, edit rng: random.Rng) {
  size = world.cell_size(id)
  start = rng.below(2) * rng.below(size + 1)
  count = size - start - rng.below(2) * rng.below(size - start + 1)
  world.set_bytes(id, start, List.filled_by(count, _ => u8(rng.below(256))))
}

test "random graphs of words and bytes keep every rule, with large cells among them" (seed: u32) {
  var rng = random.new(seed), world = World([1, 2, 5, 12][rng.below(4)])
  for _ in 0..4 {
    for _ in 0..rng.below(30) { _ = world.allocate(1 + rng.below(7)) }
    for _ in 0..=rng.below(60) {
      _ = world.allocate(rng.below([8, 24, 120][rng.below(3)]), :bytes)
    }

    world.expect_same_contents()

    ids = world.ids()
    for id in ids {
      if world.kind_of(id) == :bytes {
        scribble(edit world, id, edit rng)
      } else {
        for _ in 0..2 {
          world.set(id, rng.below(world.cell_size(id)), world.any_link(edit rng))
        }
      }
    }

    world.expect_same_contents()
    world.collect(List.filled_by(rng.below(24), _ => world.any_link(edit rng)))
  }
}

test "byte cells of each length in a word keep it when they move" {
  var world = World(2)
  ids = List.filled_by(16, at => world.allocate(at / 2, :bytes))
  for id in ids { world.set_bytes(id, 0, List.filled(id / 2, u8(255))) }
  parity = each(0, 1)
  roots = ids.filter(id => id % 2 == parity).map(id => Content.link(id, max(id / 2 - 1, 0)))
  expect world.collect(roots).moved == 4
}

test "every way to link two cells of two words keeps every rule" {
  contents: List<Content> = [:number(7), :link(0, 0), :link(0, 1), :link(1, 0), :link(1, 1)]
  var world = World(4)
  for _ in 0..2 { _ = world.allocate(2) }
  for slot in 0..4 { world.set(slot / 2, slot % 2, each(contents)) }
  world.collect([:link(0, 1)])
}

// Fills a page for each count, and collects with that many of its last cells as the roots.
fn collect_pages(page_words: WordCount, cell_size: Size, counts: [Int]) -> Report {
  capacity = page_words / cell_size
  var world = World(page_words), roots = List<Content>()
  for count in counts {
    for cell in 0..capacity {
      id = world.allocate(cell_size)
      world.set(id, 0, :link(id, cell_size - 1))
      if cell >= capacity - count { roots.push(:link(id, cell_size / 2)) }
    }
  }

  world.collect(roots)
}

test "every fullness of four small pages keeps every rule" {
  _ = collect_pages(6, 2, [each(0..=3), each(0..=3), each(0..=3), each(0..=3)])
}

test "the fullest pages stay, wherever they are" {
  report = collect_pages(16, 2, [1, 0, 6, 2, 7])
  expect report == Report { survivors: 16, freed: 24, moved: 3, pages_returned: 3 }
}

test "nothing moves unless that empties a page" {
  expect collect_pages(16, 2, [6, 6, 5]) == Report { survivors: 17, freed: 7 }
  expect collect_pages(16, 2, [6, 5, 5, 1]).moved == 1
}

test "pages with more cells than one word of marks are packed" {
  report = collect_pages(130, 1, [64, 129, 2, 65])
  expect report == Report { survivors: 260, freed: 260, moved: 66, pages_returned: 2 }
}

test "a number that has a moved cell's address is left alone" {
  var world = World(4)
  for _ in 0..4 { _ = world.allocate(2) }
  for id in [0, 2] {
    world.set(id, 0, :number(0))
    world.set(id, 1, :number(1 << 32))
  }

  expect world.collect([:link(0, 0), :link(2, 0), :number(0), :number(1 << 32)]).moved == 1
}

test "a second collection has nothing to do" {
  var world = World(8)
  for _ in 0..12 { _ = world.allocate(2) }
  roots: List<Content> = [:link(1, 0), :link(5, 1), :link(9, 0), :link(5, 1)]
  expect world.collect(roots).moved == 2
  expect world.collect(roots) == Report { survivors: 3 }
}

test "the holes that a collection leaves are filled before a page is added" {
  var world = World(8)
  ids = List.filled_by(12, _ => world.allocate(2))
  world.collect(ids.filter(id => id % 4 != 1).map(id => Content.link(id, 0)))
  expect world.heap.fullness(2) == [3, 3, 3]

  for _ in 0..3 { _ = world.allocate(2) }
  expect world.heap.fullness(2) == [4, 4, 4]
  world.expect_same_contents()
}
