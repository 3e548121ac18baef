// Counts the bytes that heaps keep, to see that their tables are within README.md's figures. A
// claim can say how long a list is, but not how much room it has.

import random
import tasks
import twofingers { AllocationError, Heap, Kind, Link, Report, Value, WordCount }
import ./support/cells { allocate_cell, longest_in }
import ./support/counting { bytes_in_use, counted_task }

const readme: [u8] = embed "../README.md"
const bytes_per_page = 224
const bytes_per_listed_page = 16
const bytes_per_size = 80
const bytes_per_block = 256

// Small blocks are counted in batches, so the count can be this far out.
const batch_bytes = 16_384

data TooMuchMemory { history: Text, bytes: Int, limit: Int }

// Pages of one class share a list. `words` is 0 for large cells.
data Class { kind: Kind, words: Size }
data Pages { now: Size = 0, most: Size = 0 }

// A heap, and the peaks by which its user would budget for it.
type Budgeted {
  heap: Heap,
  most_pages: Size = 0,
  lists: Map<Class, Pages> = Map(),
  largest: Map<Kind, Size> = Map(),
}

fn Budgeted.new(page_words: WordCount) -> Budgeted { Budgeted { heap: Heap(page_words) } }

fn Budgeted.class_of(self, link: Link) -> Class {
  (kind, size) = (@heap.cell_kind(link), @heap.cell_size(link))
  words = if kind == :words { size } else { size / 8 + 1 }
  Class { kind, words: if words > @heap.page_words { 0 } else { words } }
}

fn Budgeted.allocate(edit self, kind: Kind, words: Size) -> Link {
  pages_before = @heap.page_count()
  link = allocate_cell(edit @heap, kind, longest_in(kind, words))
  if @heap.page_count() == pages_before { return link }

  class = @class_of(link)
  @most_pages = max(@most_pages, @heap.page_count())
  @largest[kind] = max(@largest.get(kind) else 0, class.words)
  edit pages = @lists.get_or_insert(class, Pages {})
  pages.now += 1
  pages.most = max(pages.most, pages.now)
  link
}

// The roots have to be links to different cells, which hold no links.
fn Budgeted.collect(edit self, edit roots: [Value]) -> ignorable Report {
  report = @heap.collect(edit roots)
  var survivors = Map<Class, Int>()
  for root in roots {
    if root is :link(link) { survivors.increment(@class_of(link)) }
  }

  @lists.retain((class, _) => survivors.has(class))
  for class, count in survivors {
    per_page = if class.words == 0 { 1 } else { @heap.page_words / class.words }
    @lists[class].now = count.ceil_div(per_page)
  }

  if roots.is_empty() { @largest = Map() }
  report
}

// Returns the most that the heap may keep, with its pages and their bit for each cell.
fn Budgeted.limit(self) -> Int {
  var bytes = 8 * @heap.word_count() + bytes_per_page * @most_pages + bytes_per_block
  for _, words in @largest { bytes += bytes_per_size * words + bytes_per_block }
  for class, pages in @lists {
    marks = if class.words == 0 { 0 } else { @heap.page_words / class.words / 8 }
    bytes += pages.now * (marks + bytes_per_block)
    bytes += bytes_per_listed_page * pages.most + bytes_per_block
  }

  bytes
}

// Keeps that many heaps with one history, and compares what they take with what they may.
fn check(history: Str, copies: Size, make: concurrent fn() -> Budgeted fails AllocationError) {
  tasks.isolated(limits: counted_task(), () => {
    var heaps = List<Heap>(), limit = 0
    heaps.reserve(copies)
    start = bytes_in_use()
    for _ in 0..copies {
      budgeted = make()
      limit += budgeted.limit()
      heaps.push(take budgeted.heap)
    }

    bytes = bytes_in_use() - start
    if bytes > limit + batch_bytes { fail TooMuchMemory { history, bytes, limit } }
    if heaps.any(heap => heap.page_count() != heaps[0].page_count()) {
      panic("the copies are alike")
    }
  })
}

fn after_whole_pages(count: Size) -> Budgeted {
  var budgeted = Budgeted(2048), roots = List<Value>()
  for _ in 0..count { _ = budgeted.allocate(:words, 2048) }
  if budgeted.collect(edit roots) != Report { freed: count, pages_returned: count } {
    panic("every page is returned")
  }

  budgeted
}

fn after_longest_cells(page_words: WordCount) -> Budgeted {
  var budgeted = Budgeted(page_words)
  var roots = [Value.link(budgeted.allocate(:words, 1))]
  for kind in Kind.all { _ = budgeted.allocate(kind, page_words) }
  if budgeted.collect(edit roots) != Report { survivors: 1, freed: 2, pages_returned: 2 } {
    panic("just the root is kept")
  }

  budgeted
}

// Draws a number from 1 to just over 2^bits. Half are just past a power of two, where a list that
// doubles has the most room to spare.
fn draw(edit rng: random.Rng, bits: Size) -> Size {
  power = 1 << rng.below(bits + 1)
  if rng.below(2) == 0 { power + 1 } else { 1 + rng.below(power) }
}

// Each spell adds pages of one class, and most end in a collection that keeps a few cells.
fn after_drawn_spells(seed: u32) -> Budgeted {
  var rng = random.new(seed), roots = List<Value>()
  page_bits = rng.below(17)
  var budgeted = Budgeted((1 << page_bits) - rng.below(2) * rng.below(1 << page_bits))
  for _ in 0..1 + rng.below(5) {
    (kind, words) = (Kind.all[rng.below(2)], draw(edit rng, page_bits))
    goal = budgeted.heap.page_count() + draw(edit rng, max(12 - page_bits, 0))
    roots.push(:link(budgeted.allocate(kind, words)))
    while budgeted.heap.page_count() < goal { _ = budgeted.allocate(kind, words) }
    if rng.below(4) > 0 {
      roots.retain(_ => rng.below(3) > 0)
      budgeted.collect(edit roots)
    }
  }

  budgeted
}

fn check_readme() {
  figures = [
    "| The table of pages | {bytes_per_page} bytes for each",
    "| A size's list of pages | {bytes_per_listed_page} bytes for each",
    "| The table of sizes, for each kind | {bytes_per_size} bytes for each",
    "Add {bytes_per_block} bytes for each",
  ]

  for figure in figures {
    if not readme.contains(figure) { panic("README.md should say: {figure}") }
  }
}

fn main() {
  check_readme()
  for count in [8193, 8192, 12_000] {
    check("{count} whole pages", 1, () => after_whole_pages(count))
  }

  for page_words in [2048, 65_536] {
    check("the longest cells on pages of {page_words}", 1, () => after_longest_cells(page_words))
  }

  // With many copies, a batch hides little of any one heap.
  for seed in 0..300 {
    check("seed {seed}", 64, () => after_drawn_spells(u32(seed)))
  }
}
