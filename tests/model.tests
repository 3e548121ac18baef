// A plain model of a heap, in which cells have numbers and never move, and a World that takes each
// step in both it and the real heap. The model calls nothing of the package's.

import twofingers { Heap, Link, Number, Report, Value, WordCount }

pub type Content = nil | number(Number) | link(Int, Int)  // A link has a cell and an offset.

pub type World {
  pub readonly heap: Heap,
  cells: Map<Int, List<Content>> = Map(),

  // The start of each cell in the real heap.
  links: Map<Int, Link> = Map(),
  allocated: Int = 0,
}

pub fn World.new(page_words: WordCount) -> World { World { heap: Heap(page_words) } }

pub fn World.ids(self) -> List<Int> { @cells.keys() }
pub fn World.size_of(self, id: Int) -> Size { @cells[id].size }

// A cell that doesn't fit on a page has one of its own.
fn World.page_length(self, size: Size) -> Size { max(@heap.page_words, size) }

pub fn World.allocate(edit self, size: Size) -> Int {
  peers = @cells.count((_, words) => words.size == size)
  has_hole = peers % (@page_length(size) / size) != 0
  (pages_before, words_before) = (@heap.page_count(), @heap.word_count())
  link = @heap.allocate(size)

  // A size's holes are all filled before it gets a new page.
  expect @heap.page_count() == pages_before + if has_hole { 0 } else { 1 }
  expect @heap.word_count() == words_before + if has_hole { 0 } else { @page_length(size) }
  expect @links.all((_, other) => other.place() != link.place())

  id = @allocated
  @allocated += 1
  @cells[id] = List.filled(size, Content.nil)
  @links[id] = link
  id
}

pub fn World.set(edit self, id: Int, field: Int, content: Content) {
  @cells[id][field] = content
  @heap.set(@links[id], field, @value_of(content))
}

// What a World had before a collection.
data Snapshot { cells: Map<Int, List<Content>>, links: Map<Int, Link>, page_count: Size }

// Collects both heaps, and expects the real one to have kept every rule.
pub fn World.collect(edit self, roots: [Content]) -> ignorable Report {
  before = Snapshot { cells: @cells, links: @links, page_count: @heap.page_count() }
  var values = roots.map(root => @value_of(root))
  report = @heap.collect(edit values)
  @find_survivors(roots, values)

  expect values == roots.map(root => @value_of(root))
  @expect_same_contents()
  expect report.survivors == @cells.size and report.freed == before.cells.size - @cells.size
  expect report.pages_returned == before.page_count - @heap.page_count()

  var displaced = 0, pages = 0, length = 0
  for size in Set.of(before.cells.map((_, words) => words.size)) {
    displaced += @expect_best_packing(before, size)
    pages += @heap.fullness(size).size
    length += @heap.fullness(size).size * @page_length(size)
  }

  expect report.moved == displaced
  expect @heap.page_count() == pages and @heap.word_count() == length
  report
}

// Returns how many survivors of this size are in a new place.
fn World.expect_best_packing(self, before: Snapshot, size: Size) -> Int {
  survivors = @ids().filter(id => @size_of(id) == size)
  var on_page = Map<Int, Int>()
  for id in survivors { on_page.increment(before.links[id].place().page) }

  (pages, moves) = best_packing(on_page.values(), @page_length(size) / size)
  expect @heap.fullness(size).size == pages
  expect @heap.fullness(size).sum() == survivors.size
  expect survivors.count(id => @links[id].place() != before.links[id].place()) == moves
  moves
}

// Returns the fewest pages, and the fewest moves for that many. It considers keeping or emptying
// each page in turn, so it doesn't assume that the fullest are the ones to keep.
fn best_packing(counts: [Int], capacity: Int) -> (Int, Int) {
  var outcomes = Set.of([(0, 0)])
  for count in counts {
    for (pages, moves) in replace(edit outcomes, Set()) {
      outcomes.add((pages + 1, moves))
      outcomes.add((pages, moves + count))
    }
  }

  roomy = outcomes.keys().filter(((pages, _)) => pages * capacity >= counts.sum())
  roomy.min() else panic("there's room if every page is kept")
}

pub fn World.expect_same_contents(self) {
  for id, words in @cells {
    expect @heap.cell_size(@links[id]) == words.size
    for field, content in words { expect @heap.get(@links[id], field) == @value_of(content) }
  }
}

fn World.value_of(self, content: Content) -> Value {
  match content {
    :nil => :nil
    :number(number) => :number(number)
    :link(id, offset) => :link(@heap.link_to_field(@links[id], offset))
  }
}

// Walks both heaps from their roots, to learn where each reachable cell is now, and drops the rest.
fn World.find_survivors(edit self, roots: [Content], values: [Value]) {
  @links = Map()
  var pending = List.filled_by(roots.size, at => (roots[at], values[at]))
  while pending.pop() is some((content, value)) {
    :link(id, offset) = content else continue
    :link(link) = value else panic("a link has turned into something else")
    expect link.offset() == offset
    if @links.has(id) { continue }

    start = @heap.link_to_field(link, -offset)
    @links[id] = start
    for field, inner in @cells[id] { pending.push((inner, @heap.get(start, field))) }
  }

  @cells.retain((id, _) => @links.has(id))
}
