// An interpreter's busy spell: it makes thousands of pairs, and keeps a list of only a few.

import random
import twofingers { Heap, Link, Value }

const pair_size = 2
const pairs_per_page = 256
const busy_pages = 240
const head = 0
const tail = 1

// Returns the last pair that it kept, which begins the list.
fn busy_spell(edit heap: Heap) -> Link {
  var rng = random.new(7), list = heap.allocate(pair_size)
  heap.set(list, head, :number(0))
  for number in 1..busy_pages * pairs_per_page {
    pair = heap.allocate(pair_size)
    heap.set(pair, head, :number(number))
    heap.set(pair, tail, :link(list))

    // Now and then comes a burst of useful work.
    percent_kept = if number % 5000 < 400 { 80 } else { 4 }
    if rng.below(100) < percent_kept { list = pair }
  }

  list
}

fn total(heap: Heap, list: Value) -> Int {
  var sum = 0, rest = list
  while rest is :link(pair) and heap.get(pair, head) is :number(number) {
    sum += number
    rest = heap.get(pair, tail)
  }

  sum
}

// Draws a bar for each page, as tall as the list's share of it.
fn show(title: Str, heap: Heap, roots: [Value; 2]) {
  var on_page = List.filled(busy_pages, 0), rest = roots[0]
  while rest is :link(pair) {
    on_page[pair.place().page] += 1
    rest = heap.get(pair, tail)
  }

  Console.print("{title}: {heap.page_count()} pages")
  bars = ["·", "▁", "▂", "▃", "▄", "▅", "▆", "▇", "█"]
  for row in on_page.chunks(60) {
    Console.print("  " + row.map(count => bars[(8 * count).ceil_div(pairs_per_page)]).join(""))
  }

  :link(middle) = roots[1] else panic("a link stays a link")
  Console.print("  The list adds up to {total(heap, roots[0])}.")
  Console.print("  A link to a tail is on page {middle.place().page}, at offset {middle.offset()}.")
}

fn main() {
  var heap = Heap(page_words: pairs_per_page * pair_size)
  list = busy_spell(edit heap)
  var roots = [Value.link(list), Value.link(heap.link_to_field(list, tail))]
  show("Before", heap, roots)

  // After this, `list` is stale, and the links in `roots` are the ones to use.
  report = heap.collect(edit roots)
  show("After", heap, roots)
  moves = "{report.moved} of {report.survivors} survivors"
  Console.print("Moving {moves} returned {report.pages_returned} pages.")
}
