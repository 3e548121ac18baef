// Times one collection of a heap that a busy spell has left mostly empty, and checks what's left.
// Its argument is the number of 16 KiB pages, which is 125 by default.

import random
import twofingers { Heap, Link, Value }

const cell_size = 4
const cells_per_page = 512
const cells_per_survivor = 8
const rounds = 5

// Each survivor holds its number and two links, and every shape reaches them all from number 0.
type Shape = ring | tree | tangle

fn children(shape: Shape, id: Int, count: Int) -> [Int; 2] {
  match shape {
    :ring => [(id + 1) % count, id]
    :tree => [min(2 * id + 1, count - 1), min(2 * id + 2, count - 1)]
    :tangle => [(id * id + 7919 * id) % count, (id + 1) % count]
  }
}

// Fills the heap, and returns a link to the first of `count` survivors, each in a random place.
fn busy_spell(edit heap: Heap, shape: Shape, count: Int) -> Link {
  var rng = random.new(1), survivors = List<Link>()
  for left in reverse 1..=count * cells_per_survivor {
    cell = heap.allocate(cell_size)
    if rng.below(left) < count - survivors.size { survivors.push(cell) }
  }

  for id, cell in survivors {
    heap.set(cell, 0, :number(id))
    for at, child in children(shape, id, count) {
      heap.set(cell, at + 1, :link(heap.link_to_field(survivors[child], id % cell_size)))
    }
  }

  survivors[0]
}

fn is_intact(heap: Heap, root: Value, shape: Shape, count: Int) -> Bool {
  var seen = List.filled(count, false), pending: List<(Value, Int, Int)> = [(root, 0, 0)]
  while pending.pop() is some((value, id, offset)) {
    :link(link) = value else return false
    if link.offset() != offset or heap.get(link, -offset) != :number(id) { return false }
    if replace(edit seen[id], true) { continue }
    for at, child in children(shape, id, count) {
      pending.push((heap.get(link, at + 1 - offset), child, id % cell_size))
    }
  }

  not seen.has(false) and heap.page_count() == count.ceil_div(cells_per_page)
}

fn measure(shape: Shape, pages: Int) {
  count = pages * cells_per_page / cells_per_survivor
  var best = 24h
  for round in 1..=rounds {
    var heap = Heap(page_words: cells_per_page * cell_size)
    var roots = [Value.link(busy_spell(edit heap, shape, count))]
    start = Clock.monotonic()
    report = heap.collect(edit roots)
    best = min(best, Clock.monotonic() - start)
    if not is_intact(heap, roots[0], shape, count) { panic("the collection spoiled the heap") }
    if round == rounds {
      cells = "{report.moved} of {report.survivors} survivors moved"
      Console.print("{shape.name}: {pages} pages to {heap.page_count()}, {cells}, in {best}")
    }
  }
}

fn main() -> u8 {
  pages = if Env.args() is [argument, ..] { argument.to_int() } else { some(125) }
  if pages is some(count) and count > 0 {
    for shape in Shape.all { measure(shape, count) }
    return 0
  }

  Log.line("usage: bench [PAGES]")
  2
}
